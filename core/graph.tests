import random

const slot_count = 9

// Slot 0 is a goalie, whose one shift covers the whole game.
fn random_marks(edit rng: random.Rng) -> List<Mark> {
  var is_on = [true; slot_count]
  var marks = List.filled_by(slot_count, slot => Mark { slot: Slot(slot), is_entrance: true })
  for _ in 0..rng.below(250) {
    slot = rng.between(1, slot_count - 1)
    is_on[slot] = not is_on[slot]
    marks.push(Mark { slot: Slot(slot), is_entrance: is_on[slot] })
  }

  for slot in reverse 0..slot_count {
    if is_on[slot] { marks.push(Mark { slot: Slot(slot), is_entrance: false }) }
  }

  marks
}

test "links lead through each player's entrances and exits" (seed: u32) {
  var rng = random.new(seed), graph = Graph.new()
  games = List.filled_by(3, _ => random_marks(edit rng))
  firsts = games.map(marks => graph.extend(marks, slot_count))

  var start = 0
  for game, marks in games {
    for slot, first in firsts[game] {
      var spans = List<Span>(), expected = List<Size>()
      graph.follow(start + first, edit spans)
      for offset, mark in marks {
        if mark.slot == slot { expected.push(start + offset) }
      }

      expect spans.flat_map(span => [span.from, span.to]) == expected
    }

    start += marks.size
  }
}

test "every place has the slots that have entered and not left" (seed: u32) {
  var rng = random.new(seed), graph = Graph.new(), all_marks = List<Mark>()
  for _ in 0..3 {
    marks = random_marks(edit rng)
    _ = graph.extend(marks, slot_count)
    all_marks.extend(marks)
  }

  var open = List<Slot>()
  for place, mark in all_marks {
    expect graph.slots_at(place).sorted() == open.sorted()
    if mark.is_entrance { open.push(mark.slot) } else { open.retain(slot => slot != mark.slot) }
  }

  expect graph.slots_at(graph.size()) == []
}

test "a game replays as it was added" (seed: u32) {
  var rng = random.new(seed), graph = Graph.new()
  for _ in 0..3 {
    marks = random_marks(edit rng)
    start = graph.size()
    _ = graph.extend(marks, slot_count)
    var replayed = List<Mark>()
    graph.replay(start, graph.size(), (_, mark) => replayed.push(mark))
    expect replayed == marks
  }
}
