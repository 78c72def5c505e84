// Goes through an outing one mark at a time, with a running score. It works for a roster of any
// size.

part proofs/sweep

import ./blocks { MarkBytes }
import ./graph as graphs { Added, Graph, Outing }
import ./marks { Marks, block_size }
import ./stretches
import ./tally { Measure, Shared, Tally, measured }
import ./tidy { Slot }
import ./vectors

// What one place adds to the score, apart from its gap.
type Happening { place: Size, shared: Shared }

// An outing's marks, unpacked. The last block's padding has no slots.
type Unpacked { slots: List<Slot>, gaps: List<u32>, happenings: List<Happening> }

simd fn unpack(outing: Outing) -> Unpacked {
  spec team = outing.added.marks

  claim never panics
  claim result.is_of(outing.added)

  var slot_bytes = List<MarkBytes>(), slots = List<Slot>(), gaps = List<u32>(), size = 0
  outing.unpack_slots(edit slot_bytes)
  slots.reserve(slot_bytes.size * block_size)
  gaps.reserve(slot_bytes.size * block_size)
  for index, block in outing.blocks {
    invariant slots.size == block_size * index
      and every position, slot in slots { slot == graphs.byte_at(slot_bytes, position) }
    invariant gaps.size == block_size * index
      and every place, gap in gaps { gap == graphs.gap(team, place) }
    invariant size == 2 * entrances_in(team.codes, block_size * index)

    var block_slots = [Slot(0); block_size]
    for k in 0..block_size { block_slots[k] = slot_bytes[index][k] }
    slots.extend(block_slots)
    gaps.extend(outing.gaps(index))
    proof ones_are_entrances(outing, index, block_size)
    size += 2 * block.entrances.count_ones()
  }

  proof half_are_entrances(team)
  slots.truncate(size)
  proof large_slots_are_long(team)
  outing.notes.each_long_shift((_done, slot, from, to) => {
    invariant slots.size == team.size and every position, known in slots {
      known == team.slot_at(position)
        or any shift in team.long_shifts[_done..] { shift.from == position or shift.to == position }
    }

    prove team.long_shifts[_done].turn.slot == slot
      and team.long_shifts[_done].from == from
      and team.long_shifts[_done].to == to
    proof graphs.long_shift_has_slots(team, _done)
    slots[from] = slot
    slots[to] = slot
  })

  Unpacked { slots, gaps, happenings: happenings(outing) }
}

// Returns the goals and the flagged parts, in order of their places.
fn happenings(outing: Outing) -> List<Happening> {
  spec added = outing.added

  claim are_happenings_of(result, added)

  var all = List<Happening>()
  outing.notes.each_goal((_done, goal) => {
    invariant add_up_to(all, Added { ..added, goals: added.goals[.._done], flagged: [] })

    prove goal == added.goals[_done] and added.goals[.._done + 1] == added.goals[.._done] + [goal]
    all.push(Happening {
      place: goal.place,
      shared: Shared { total: tally.one_goal(goal.is_against) },
    })
  })

  prove added.goals[..added.goals.size] == added.goals
  outing.notes.each_flagged_part((_done, part) => {
    invariant add_up_to(all, Added { ..added, flagged: added.flagged[.._done] })

    prove part == added.flagged[_done]
      and added.flagged[.._done + 1] == added.flagged[.._done] + [part]
    all.push(Happening { place: part.place, shared: Shared { flagged: part.tally } })
  })

  prove added.flagged[..added.flagged.size] == added.flagged
  all.sort_by_int(happening => happening.place)
  all
}

// Returns all that happened at a place. `next` is the first happening that hasn't been read.
inline fn Unpacked.read_place(
  self,
  place: Size,
  edit next: Size,
  added: ProofOnly<Added>,
) -> Shared {
  proved require @is_of(added), place < @slots.size, is_next(@happenings, next, place)
  claim is_next(@happenings, next, place + 1)
  claim every measure: Measure { measured(result, measure) == added.at(measure, place) }

  var score = Shared { total: Tally { seconds: @gaps[place] } }
  spec begun = score
  while @happenings.get(next) is some(happening) and happening.place == place {
    invariant every measure: Measure {
      measured(score, measure)
        == measured(begun, measure)
          + happened_at(@happenings[..next], measure, place)
          - happened_at(@happenings[..old next], measure, place)
    }

    decreases @happenings.size - next

    score.add(happening.shared)
    next += 1
  }

  score
}

inline fn is_entrance_at(outing: Outing, position: Size) -> Bool {
  claim position < outing.added.marks.codes.size
    and result == (outing.added.marks.codes[position] >= marks.entrance_bit)

  entrances = outing.blocks[position >> 6].entrances
  ((entrances >> (position & 63)) & 1) == 1
}

// A mark, and what happened between it and the next.
pub data Step { slot: Slot, is_entrance: Bool, here: Shared }

pub type Walk {
  pub readonly outing: Outing,
  unpacked: Unpacked,
  pub readonly position: Size = 0,
  next: Size = 0,
}
  claim @unpacked.is_of(@outing.added) and is_next(@unpacked.happenings, @next, @position)

pub inline fn Walk.new(outing: Outing) -> Walk {
  claim result.outing.added == outing.added and result.position == 0

  Walk { outing, unpacked: unpack(outing) }
}

pub inline fn Walk.size(self) -> Size {
  claim result == @outing.added.marks.size

  @unpacked.slots.size
}

pub inline fn Walk.step(edit self) -> Step {
  spec added = old @outing.added

  claim @outing.added == added and @position == old @position + 1
  claim result.slot == added.marks.slot_at(old @position)
  claim result.is_entrance == (added.marks.codes[old @position] >= marks.entrance_bit)
  claim every measure: Measure {
    measured(result.here, measure) == added.at(measure, old @position)
  }

  slot = @unpacked.slots[@position]
  is_entrance = is_entrance_at(@outing, @position)
  here = @unpacked.read_place(@position, edit @next, @outing.added)
  @position += 1
  Step { slot, is_entrance, here }
}

// Adds up the time in which all of these slots were on, in each outing.
pub fn together(graph: Graph, outings: [Size], roster_size: Size, slots: [Slot]) -> Shared {
  proved require slots.size > 0
  claim every measure: Measure {
    measured(result, measure) == graph.shared_in(outings, slots, measure)
  }

  var is_wanted = List.filled(roster_size, false), shared = Shared {}
  for slot in slots { is_wanted[slot] = true }

  wanted = is_wanted.count(is_in => is_in)
  for at, number in outings {
    invariant every measure: Measure {
      measured(shared, measure) == graph.shared_in(outings[..at], slots, measure)
    }

    shared.add(together_in(graph.outing(number), is_wanted, wanted, proof_only(slots)))
  }

  shared
}

inline fn together_in(
  outing: Outing,
  is_wanted: [Bool],
  wanted: Int,
  slots: ProofOnly<List<Slot>>,
) -> Shared {
  spec team = outing.added.marks
  spec chosen = team.shared_places(slots)

  proved require slots.size > 0,
    are_wanted(is_wanted, slots),
    wanted == is_wanted.count(is_in => is_in)
  claim every measure: Measure {
    measured(result, measure) == outing.added.total(measure, chosen)
  }

  proof marks.nobody_covers_the_ends(team)
  var shared = Shared {}, missing = wanted, walk = Walk.new(outing)
  for position in 0..walk.size() {
    invariant walk.outing.added == outing.added
      and walk.position == position
      and missing == missing_at(team, is_wanted, position - 1)
    invariant every measure: Measure {
      measured(shared, measure) == outing.added.total(measure, chosen[..position])
    }

    Step { slot, is_entrance, here } = walk.step()
    if is_wanted[slot] {
      missing += if is_entrance { -1 } else { 1 }
    }

    proof mark_changes_missing(team, is_wanted, slots, position)
    if missing == 0 { shared.add(here) }
    prove every measure: Measure {
      measured(shared, measure) == outing.added.total(measure, chosen[..position + 1])
    } by {
      graphs.one_more_place(outing.added, measure, chosen, position)
    }
  }

  proof graphs.padding_adds_nothing(outing.added, chosen[..team.size], chosen)
  shared
}

// Returns what each slot of a squad shared with one of them.
pub fn partners(graph: Graph, outings: [Size], roster_size: Size, own: Slot) -> List<Shared> {
  claim graph.are_partners(result, outings, roster_size, own)

  var totals = List.filled(roster_size, Shared {}), entered = copy totals
  for number in outings {
    add_partners(graph.outing(number), own, edit totals, edit entered)
  }

  totals
}

// `entered` has the clock at each slot's latest entrance.
inline fn add_partners(outing: Outing, own: Slot, edit totals: [Shared], edit entered: [Shared]) {
  spec team = outing.added.marks

  proved require entered.size == totals.size
  claim totals.size == old totals.size and entered.size == totals.size
  claim every slot: Slot {
    every measure: Measure {
      slot >= totals.size
        or measured(totals[slot], measure)
          == measured((old totals)[slot], measure)
            + outing.added.total(measure, team.shared_places([own, slot]))
    }
  }

  // This clock only runs while the player is on. A teammate shares what passes during a shift.
  var clock = Shared {}, is_on = false, walk = Walk.new(outing)
  proof marks.nobody_covers_the_ends(team)
  for position in 0..walk.size() {
    invariant walk.outing.added == outing.added
      and walk.position == position
      and is_on == team.covers(own, position - 1)
    invariant every other: Slot {
      every measure: Measure {
        other >= totals.size
          or measured(totals[other], measure)
              + (if team.covers(other, position - 1) {
                measured(clock, measure) - measured(entered[other], measure)
              } else {
                0
              })
            == measured((old totals)[other], measure)
              + pair_so_far(outing.added, own, other, measure, position)
      }
    }

    Step { slot, is_entrance, here } = walk.step()
    proof marks.mark_moves_one_player(team, position)
    proof pairs_share_a_place(outing.added, own, position)
    if slot == own { is_on = is_entrance }
    if is_entrance { entered[slot] = clock } else { totals[slot].add(clock.since(entered[slot])) }
    if is_on { clock.add(here) }
  }

  proof pairs_share_no_padding(outing.added, own)
}
