// Works out what players shared from the order of their marks, 64 places at a time.
//
// A player's *cover* has a bit for each place that they were on the floor for. It's the bits of
// their exits less the bits of their entrances, since a subtraction sets every bit between the two.

import masks
import ./blocks { Row, gap_width }
import ./graph { Graph, Outing }
import ./marks { block_size }
import ./notes { FlaggedPart, Goal }
import ./sheets { Second }
import ./tally { Shared, Tally }
import ./tidy { Slot }
import ./vectors

// A slot has to fit in a row's byte, and so does each that's beside it in a vector of eight. A
// longer roster goes through the sweep.
pub const largest_roster = 248

// Lists that are kept from one outing to the next.
type Scratch {
  rows: List<Row> = [],
  cover: List<u64> = [],
  goals: List<Goal> = [],
  parts: List<FlaggedPart> = [],
}

// Returns a block's word of a cover, from the player's marks in it and the word before.
inline fn next_word(own: u64, entrances: u64, previous: u64) -> u64 {
  (own & ~entrances) -% (own & entrances) -% (previous >> 63)
}

// Adds up the places that all of these slots cover, in each outing.
pub simd fn together(graph: Graph, outings: [Size], slots: [Slot]) -> Shared {
  var shared = Shared {}, scratch = Scratch {}
  graph.each_outing(outings, outing => {
    scratch.find_cover(outing, slots)
    shared.add(add_up(outing, scratch.cover[..outing.blocks.size]))
  })

  shared
}

// Fills the start of the rows and the cover, which is of the places that all of these slots cover.
inline fn Scratch.find_cover(edit self, outing: Outing, slots: [Slot]) {
  count = outing.blocks.size
  outing.unpack_slots(edit @rows)
  @cover.grow_to(count, 0)
  @cover[..count].fill(u64.max_value())
  for slot in slots { narrow(outing, @rows[..count], slot, edit @cover[..count]) }
}

// Keeps the part of a cover that a slot covers too.
inline fn narrow(outing: Outing, rows: [Row], slot: Slot, edit cover: [u64]) {
  require rows.size == cover.size, outing.blocks.size == cover.size

  wanted = u8(slot)
  var word = u64(0)
  for index, block in outing.blocks {
    word = next_word(masks.bitmask_x64(k => rows[index][k] == wanted), block.entrances, word)
    cover[index] &= word
  }
}

inline fn add_up(outing: Outing, cover: [u64]) -> Shared {
  require outing.blocks.size == cover.size

  var low_seconds = Second(0)
  for index, block in outing.blocks {
    (gaps, word) = (blocks.spread(block.gaps), cover[index])
    var covered = [u8(0); block_size]
    for k in 0..block_size {
      covered[k] = if ((word >> k) & 1) == 1 { gaps[k] } else { 0 }
    }

    for k in 0..block_size { low_seconds += Second(covered[k]) }
  }

  var shared = Shared {}, seconds = Int(low_seconds), goals = 0, against = 0
  outing.each_high_plane((index, plane, bit) => {
    seconds += (plane & cover[index]).count_ones() << bit
  })

  outing.notes.each_goal((_, goal) => {
    is_on = bit_at(cover, goal.place)
    goals += is_on
    against += is_on & Int(goal.is_against)
  })

  outing.notes.each_flagged_part((_, part) => {
    if bit_at(cover, part.place) == 1 { shared.flagged.add(part.tally) }
  })

  shared.total = Tally { seconds, goals_for: goals - against, goals_against: against }
  shared
}

inline fn bit_at(cover: [u64], place: Size) -> Int { Int((cover[place >> 6] >> (place & 63)) & 1) }

// A number for each of eight teammates.
const lanes = 8
type Lanes = [u64; lanes]

// Returns what each slot of a squad shared with one of them. Teammates go side by side in a vector.
pub simd fn partners(graph: Graph, outings: [Size], roster_size: Size, own: Slot) -> List<Shared> {
  require roster_size <= largest_roster

  var sums = List.filled(roster_size.ceil_div(lanes), Sums {})
  var scratch = Scratch {}, common = List<Lanes>()
  graph.each_outing(outings, outing => {
    count = outing.blocks.size
    scratch.find_cover(outing, [own])
    scratch.find_covered_notes(outing)
    common.grow_to(count, [0; lanes])
    for i, edit eight in sums {
      find_marks(scratch.rows[..count], u8(i * lanes), edit common[..count])
      eight.add_seconds(outing, scratch.cover[..count], edit common[..count])
      eight.add_notes(scratch.goals, scratch.parts, common[..count])
    }
  })

  List.filled_by(roster_size, slot => sums[slot / lanes].shared(slot % lanes))
}

// Keeps just the goals and the flagged parts that are in the cover.
inline fn Scratch.find_covered_notes(edit self, outing: Outing) {
  // Whether a goal is covered can't be predicted, so each is written and only some are kept.
  var kept = 0
  @goals.grow_to(outing.notes.goal_count(), Goal { place: 0, is_against: false })
  outing.notes.each_goal((_, goal) => {
    @goals[kept] = goal
    kept += bit_at(@cover, goal.place)
  })

  @goals.truncate(kept)
  @parts.clear()
  outing.notes.each_flagged_part((_, part) => {
    if bit_at(@cover, part.place) == 1 { @parts.push(part) }
  })
}

// Finds the marks of eight slots in a row.
inline fn find_marks(rows: [Row], first: u8, edit marks: [Lanes]) {
  require rows.size == marks.size, first <= 256 - lanes

  for index in 0..rows.size {
    for lane in 0..lanes {
      slot = first + u8(lane)
      marks[index][lane] = masks.bitmask_x64(k => rows[index][k] == slot)
    }
  }
}

type Sums {
  seconds: Lanes = [0; lanes],
  goals: Lanes = [0; lanes],
  against: Lanes = [0; lanes],
  flagged: [Tally; lanes] = [Tally {}; lanes],
}

fn Sums.shared(self, lane: Size) -> Shared {
  total = Tally {
    seconds: Int(@seconds[lane]),
    goals_for: Int(@goals[lane] - @against[lane]),
    goals_against: Int(@against[lane]),
  }

  Shared { total, flagged: @flagged[lane] }
}

// Turns each teammate's marks into the part of their cover that's in this one, and adds that up.
inline fn Sums.add_seconds(edit self, outing: Outing, cover: [u64], edit common: [Lanes]) {
  require outing.blocks.size == cover.size, common.size == cover.size

  // These count the ones in each plane.
  var words = [u64(0); lanes], ones = [[u64(0); lanes]; gap_width], seconds = [u64(0); lanes]
  for index, block in outing.blocks {
    (entrances, own) = (block.entrances, cover[index])
    var both = [u64(0); lanes]
    for k in 0..lanes { words[k] = next_word(common[index][k], entrances, words[k]) }
    for k in 0..lanes { both[k] = words[k] & own }
    common[index] = both
    for bit in 0..gap_width {
      plane = block.gaps[bit]
      for k in 0..lanes { ones[bit][k] += u64((both[k] & plane).count_ones()) }
    }
  }

  for bit in 0..gap_width {
    for k in 0..lanes { seconds[k] += ones[bit][k] << bit }
  }

  outing.each_high_plane((index, plane, bit) => {
    both = common[index]
    for k in 0..lanes { seconds[k] += u64((both[k] & plane).count_ones()) << bit }
  })

  for k in 0..lanes { @seconds[k] += seconds[k] }
}

inline fn Sums.add_notes(edit self, goals: [Goal], parts: [FlaggedPart], common: [Lanes]) {
  var all = [u64(0); lanes], against = [u64(0); lanes]
  for goal in goals {
    (both, bit) = (common[goal.place >> 6], goal.place & 63)
    is_against = u64(Int(goal.is_against))
    var is_on = [u64(0); lanes]
    for k in 0..lanes { is_on[k] = (both[k] >> bit) & 1 }
    for k in 0..lanes { all[k] += is_on[k] }
    for k in 0..lanes { against[k] += is_on[k] & is_against }
  }

  for k in 0..lanes { @goals[k] += all[k] }
  for k in 0..lanes { @against[k] += against[k] }
  for part in parts {
    (both, bit) = (common[part.place >> 6], part.place & 63)
    var sharing = u8(0)
    for k in 0..lanes {
      sharing |= if ((both[k] >> bit) & 1) == 1 { u8(1) << k } else { 0 }
    }

    vectors.each_bit(sharing, lane => @flagged[lane].add(part.tally))
  }
}
