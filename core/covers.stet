// Works out what players shared from the order of their marks, 64 places at a time.
//
// A player's *cover* has a bit for each place that they were on the floor for. It's the bits of
// their exits less the bits of their entrances, since a subtraction sets every bit between the two.

import masks
import ./blocks { Row, gap_width }
import ./graph { Graph, Outing, large_slot }
import ./tally { Shared, Tally }
import ./tidy { Slot }
import ./vectors

// Lists that are kept from one outing to the next.
pub data Scratch { rows: List<Row> = [], cover: List<u64> = [] }

// Returns a block's word of a cover, from the player's marks in it and the word before.
inline fn next_word(own: u64, entrances: u64, previous: u64) -> u64 {
  (own & ~entrances) -% (own & entrances) -% (previous >> 63)
}

// Adds up the places that all of these slots cover, in each outing.
pub simd fn together(
  graph: Graph,
  outings: [Size],
  slots: [Slot],
  edit scratch: Scratch,
) -> Shared {
  var shared = Shared {}
  graph.each_outing(outings, outing => {
    scratch.find_cover(outing, slots)
    shared.add(add_up(outing, scratch.cover[..outing.blocks.size]))
  })

  shared
}

// Fills the start of both lists. The cover is of the places that all of these slots cover.
inline fn Scratch.find_cover(edit self, outing: Outing, slots: [Slot]) {
  count = outing.blocks.size
  outing.unpack_slots(edit @rows)
  @cover.grow_to(count, 0)
  @cover[..count].fill(u64.max_value())
  for slot in slots { narrow(outing, @rows[..count], slot, edit @cover[..count]) }
}

// Keeps the part of a cover that a slot covers too.
inline fn narrow(outing: Outing, rows: [Row], slot: Slot, edit cover: [u64]) {
  require rows.size == cover.size, outing.blocks.size == cover.size

  var word = u64(0)
  if slot < large_slot {
    wanted = u8(slot)
    for index, block in outing.blocks {
      word = next_word(masks.bitmask_x64(k => rows[index][k] == wanted), block.entrances, word)
      cover[index] &= word
    }
  } else {
    for index, own in long_marks(outing, slot) {
      word = next_word(own, outing.blocks[index].entrances, word)
      cover[index] &= word
    }
  }
}

// Returns a bit for each end of a slot's long shifts.
fn long_marks(outing: Outing, slot: Slot) -> List<u64> {
  var own = List.filled(outing.blocks.size, u64(0))
  outing.notes.each_long_shift((owner, from, to) => {
    if owner == slot {
      for position in [from, to] { own[position >> 6] |= u64(1) << (position & 63) }
    }
  })

  own
}

inline fn add_up(outing: Outing, cover: [u64]) -> Shared {
  require outing.blocks.size == cover.size

  var shared = Shared {}, seconds = 0, goals = 0, against = 0
  for index, block in outing.blocks {
    for bit in 0..gap_width {
      seconds += (block.gaps[bit] & cover[index]).count_ones() << bit
    }

    outing.each_high_plane(index, (plane, bit) => {
      seconds += (plane & cover[index]).count_ones() << bit
    })
  }

  outing.notes.each_goal(goal => {
    is_on = covers(cover, goal.place)
    goals += Int(is_on)
    against += Int(is_on & goal.is_against)
  })

  outing.notes.each_flagged_part(part => {
    if covers(cover, part.place) { shared.flagged.add(part.tally) }
  })

  shared.total = Tally { seconds, goals_for: goals - against, goals_against: against }
  shared
}

inline fn covers(cover: [u64], place: Size) -> Bool {
  ((cover[place >> 6] >> (place & 63)) & 1) == 1
}

// A number for each of eight teammates.
const lanes = 8
type Lanes = [u64; lanes]

// Each teammate costs a lane, so the sweep is faster for a roster that's longer than this.
pub const most_partners = 248

// Returns what each slot of a squad shared with one of them. Teammates go side by side in a vector.
pub simd fn partners(
  graph: Graph,
  outings: [Size],
  roster_size: Size,
  own: Slot,
  edit scratch: Scratch,
) -> List<Shared> {
  require roster_size <= most_partners

  var totals = List.filled(roster_size.round_up(lanes), Shared {}), common = List<Lanes>()
  graph.each_outing(outings, outing => {
    scratch.find_cover(outing, [own])
    count = outing.blocks.size
    common.grow_to(count, [0; lanes])
    for first in 0..roster_size by lanes {
      find_marks(scratch.rows[..count], u8(first), edit common[..count])
      find_common(outing, scratch.cover[..count], edit common[..count])
      add_up_lanes(outing, common[..count], edit totals[first..first + lanes])
    }
  })

  totals.truncate(roster_size)
  totals
}

// Finds the marks of eight slots in a row.
inline fn find_marks(rows: [Row], first: u8, edit marks: [Lanes]) {
  require rows.size == marks.size, first <= 256 - lanes

  for index in 0..rows.size {
    for lane in 0..lanes {
      slot = first + u8(lane)
      marks[index][lane] = masks.bitmask_x64(k => rows[index][k] == slot)
    }
  }
}

// Turns each teammate's marks into the part of their cover that's in this one.
inline fn find_common(outing: Outing, cover: [u64], edit common: [Lanes]) {
  require outing.blocks.size == cover.size, common.size == cover.size

  var words = [u64(0); lanes]
  for index, block in outing.blocks {
    (entrances, own) = (block.entrances, cover[index])
    for k in 0..lanes { words[k] = next_word(common[index][k], entrances, words[k]) }
    for k in 0..lanes { common[index][k] = words[k] & own }
  }
}

// No lane can wrap, since it has at most one game's seconds or goals.
inline fn add_up_lanes(outing: Outing, common: [Lanes], edit totals: [Shared]) {
  require outing.blocks.size == common.size, totals.size == lanes

  var seconds = [u64(0); lanes], goals = [u64(0); lanes], against = [u64(0); lanes]
  for index in 0..common.size { seconds = outing.add_seconds(index, common[index], seconds) }

  outing.notes.each_goal(goal => {
    (words, bit) = (common[goal.place >> 6], goal.place & 63)
    is_against = u64(Int(goal.is_against))
    for k in 0..lanes { goals[k] = goals[k] +% ((words[k] >> bit) & 1) }
    for k in 0..lanes { against[k] = against[k] +% ((words[k] >> bit) & is_against) }
  })

  for k in 0..lanes {
    totals[k].total.add(Tally {
      seconds: Int(seconds[k]),
      goals_for: Int(goals[k] - against[k]),
      goals_against: Int(against[k]),
    })
  }

  outing.notes.each_flagged_part(part => {
    (words, bit) = (common[part.place >> 6], part.place & 63)
    var sharing = u8(0)
    for k in 0..lanes {
      sharing |= if ((words[k] >> bit) & 1) == 1 { u8(1) << k } else { 0 }
    }

    vectors.each_bit(sharing, lane => totals[lane].flagged.add(part.tally))
  })
}
