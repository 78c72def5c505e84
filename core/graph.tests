import random
import ./tidy { Turn }

// Slot 0 is a goalie. No two marks share a second, so their order is plain from their times.
fn random_turns(edit rng: random.Rng) -> List<Turn> {
  slot_count = [4, 9, 32, 300][rng.below(4)]
  longest_gap = [2, 63, 64, 1_000_000][rng.below(4)]
  var turns = List<Turn>(), entered = List<Second?>.filled(slot_count, none), now = Second(0)
  changes = List.filled_by([0, 31, 250, 2200][rng.below(4)], _ => rng.between(1, slot_count - 1))
  for slot in [0].list() + changes + List.filled_by(slot_count, i => slot_count - 1 - i) {
    now += Second(rng.between(1, longest_gap))
    if entered[slot].take() is some(enter) {
      turns.push(Turn { slot: Slot(slot), enter, exit: now })
    } else {
      entered[slot] = now
    }
  }

  if rng.chance(0.1) { [] } else { turns }
}

fn graph_of(outings: [List<Turn>]) -> Graph {
  var graph = Graph.new()
  for turns in outings { graph.add(marks.arrange(turns, []), [], []) }
  graph
}

fn marks_of(turns: [Turn]) -> List<(Second, Bool, Slot)> {
  turns.flat_map(turn => [(turn.enter, true, turn.slot), (turn.exit, false, turn.slot)]).sorted()
}

test "each mark's kind, slot and gap read back" (seed: u32) {
  var rng = random.new(seed), slot_bytes = List<MarkBytes>()
  added = List.filled_by(3, _ => random_turns(edit rng))
  graph = graph_of(added)
  for number, turns in added {
    outing = graph.outing(number)
    outing.unpack_slots(edit slot_bytes)
    expected = marks_of(turns)
    for position, (time, is_entrance, slot) in expected {
      (index, k) = (position / 64, position % 64)
      expect time + outing.gaps(index)[k] == expected[min(position + 1, expected.size - 1)].0
      expect ((outing.blocks[index].entrances >> k) & 1) == u64(Int(is_entrance))
      expect slot_bytes[index][k] == min(slot, large_slot)
    }
  }
}

fn Graph.slots_at(self, number: Size, second: Second) -> List<Slot> {
  @prefetch_second(number, second)
  bits = @finish_search(@start_search(number, second))
  vectors.chosen(List.filled_by(code_limit, slot => Slot(slot)), bits)
    + @large_slots(number, second)
}

test "each second has the slots that have entered and not left" (seed: u32) {
  var rng = random.new(seed)
  added = List.filled_by(3, _ => random_turns(edit rng))
  graph = graph_of(added)
  for number, turns in added {
    times = marks_of(turns).map(mark => mark.0)
    for time in rng.sample(times, 40) + [0, times.first() else 0, times.last() else 0] {
      for second in [time, time + 1] {
        on = turns.filter(turn => turn.enter < second <= turn.exit)
        expect graph.slots_at(number, second) == on.map(turn => turn.slot).sorted()
      }
    }
  }
}

test "a gap can be as long as a game" {
  most = u32.max_value()
  graph = graph_of([[Turn { slot: 5, enter: 0, exit: most }]])
  expect graph.slots_at(0, 0) == []
  expect graph.slots_at(0, each(1, most)) == [5]
}

test "a second is found on every lap of a block's one-byte clock" {
  length = each(4, 32, 63)
  turns = List.filled_by(32, i => {
    Turn { slot: Slot(i), enter: Second(2 * i * length), exit: Second((2 * i + 1) * length) }
  })

  graph = graph_of([turns])
  for second in 0..=64 * length + 600 {
    on = turns.filter(turn => turn.enter < second <= turn.exit)
    expect graph.slots_at(0, Second(second)) == on.map(turn => turn.slot)
  }
}

test "a goalie's shift is found whether or not it covers all the other marks" {
  goalie = Turn { slot: each(0, 31, 32), enter: each(5, 10, 11), exit: each(49, 50, 60) }
  runs = List.filled_by(40, i => Turn { slot: 1, enter: Second(10 + i), exit: Second(11 + i) })
  graph = graph_of([runs + [goalie]])
  for second in 0..=61 {
    expect graph.slots_at(0, Second(second)).has(goalie.slot)
      == (goalie.enter < second <= goalie.exit)
  }
}
