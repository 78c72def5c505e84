// Goes through an outing one mark at a time, with a running score. It works for a roster of any
// size.

import ./blocks { Row }
import ./graph { Graph, Outing }
import ./marks { block_size }
import ./tally { Shared, Tally }
import ./tidy { Slot }

// What one place adds to the score, apart from its gap.
type Happening { place: Size, shared: Shared }

// An outing's marks, unpacked. The last block's padding is left out.
type Unpacked { slots: List<Slot>, gaps: List<u32>, happenings: List<Happening> }

simd fn unpack(outing: Outing) -> Unpacked {
  var rows = List<Row>(), slots = List<Slot>(), gaps = List<u32>(), size = 0
  outing.unpack_slots(edit rows)
  slots.reserve(rows.size * block_size)
  gaps.reserve(rows.size * block_size)
  for index, block in outing.blocks {
    var block_slots = [Slot(0); block_size]
    for k in 0..block_size { block_slots[k] = rows[index][k] }
    slots.extend(block_slots)
    gaps.extend(outing.gaps(index))
    size += 2 * block.entrances.count_ones()
  }

  slots.truncate(size)
  outing.notes.each_long_shift((_, slot, from, to) => {
    slots[from] = slot
    slots[to] = slot
  })

  Unpacked { slots, gaps, happenings: happenings(outing) }
}

// Returns the goals and the flagged parts, in order of their places.
fn happenings(outing: Outing) -> List<Happening> {
  var all = List<Happening>()
  outing.notes.each_goal((_, goal) => {
    all.push(Happening {
      place: goal.place,
      shared: Shared { total: tally.one_goal(goal.is_against) },
    })
  })

  outing.notes.each_flagged_part((_, part) => {
    all.push(Happening { place: part.place, shared: Shared { flagged: part.tally } })
  })

  all.sort_by_int(happening => happening.place)
  all
}

// Visits each mark's slot, whether it's an entrance, and all that has happened since the first
// mark.
pub inline fn each_mark(graph: Graph, number: Size, visit: fn(Slot, Bool, Shared)) {
  outing = graph.outing(number)
  unpacked = unpack(outing)
  var score = Shared {}, next = 0
  for position, slot in unpacked.slots {
    visit(slot, ((outing.blocks[position >> 6].entrances >> (position & 63)) & 1) == 1, score)
    score.total.seconds += unpacked.gaps[position]
    while unpacked.happenings.get(next) is some(happening) and happening.place == position {
      score.add(happening.shared)
      next += 1
    }
  }
}

// Adds up the time in which all of these slots were on, in each outing.
pub fn together(graph: Graph, outings: [Size], roster_size: Size, slots: [Slot]) -> Shared {
  var is_wanted = List.filled(roster_size, false), shared = Shared {}, began = Shared {}
  for slot in slots { is_wanted[slot] = true }
  var missing = is_wanted.count(wanted => wanted)
  for number in outings {
    each_mark(graph, number, (slot, is_entrance, score) => {
      if not is_wanted[slot] { return }
      if missing == 0 { shared.add(score.since(began)) }
      missing += if is_entrance { -1 } else { 1 }
      began = score
    })
  }

  shared
}

// Returns what each slot of a squad shared with one of them.
pub fn partners(graph: Graph, outings: [Size], roster_size: Size, own: Slot) -> List<Shared> {
  var totals = List.filled(roster_size, Shared {}), entered = copy totals
  for number in outings {
    // This clock only runs while the player is on. A teammate shares what passes during a shift.
    var clock = Shared {}, previous = Shared {}, is_on = false
    each_mark(graph, number, (slot, is_entrance, score) => {
      if is_on { clock.add(score.since(previous)) }
      previous = score
      if slot == own { is_on = is_entrance }
      if is_entrance { entered[slot] = clock } else { totals[slot].add(clock.since(entered[slot])) }
    })
  }

  totals
}

// Visits a bit for each slot that's on the floor, and how they fared outside flagged stretches, for
// each time between two changes that has any such seconds.
pub inline fn each_stint(graph: Graph, number: Size, roster_size: Size, visit: fn([u64], Tally)) {
  var is_on = List.filled(roster_size.ceil_div(64), u64(0)), began = Tally {}
  each_mark(graph, number, (slot, _, score) => {
    if score.total.seconds - score.flagged.seconds > began.seconds {
      now = score.total.since(score.flagged)
      visit(is_on, now.since(began))
      began = now
    }

    is_on[slot >> 6] ^= u64(1) << (slot & 63)
  })
}
