// Works out what players shared from the order of their marks, 64 places at a time.
//
// A player's *cover* has a bit for each place that they were on the floor for. It's the bits of
// their exits less the bits of their entrances, since a subtraction sets every bit between the two.

import masks
import ./blocks { Row, gap_width }
import ./graph { Graph, Outing, large_slot }
import ./tally { Shared, Tally }
import ./tidy { Slot }

// Lists that are kept from one outing to the next.
pub data Scratch { rows: List<Row> = [], cover: List<u64> = [] }

// Returns a block's word of a cover, from the player's marks in it and the word before.
inline fn next_word(own: u64, entrances: u64, previous: u64) -> u64 {
  (own & ~entrances) -% (own & entrances) -% (previous >> 63)
}

// Adds up the places that all of these slots cover, in each outing.
pub simd fn together(
  graph: Graph,
  outings: [Size],
  slots: [Slot],
  edit scratch: Scratch,
) -> Shared {
  var shared = Shared {}
  for number in outings {
    outing = graph.outing(number)
    outing.unpack_slots(edit scratch.rows)
    scratch.cover.grow_to(outing.blocks.size, 0)
    edit cover = scratch.cover[..outing.blocks.size]
    cover.fill(u64.max_value())
    for slot in slots { narrow(outing, scratch.rows[..cover.size], slot, edit cover) }
    shared.add(add_up(outing, cover))
  }

  shared
}

// Keeps the part of a cover that a slot covers too.
inline fn narrow(outing: Outing, rows: [Row], slot: Slot, edit cover: [u64]) {
  require rows.size == cover.size, outing.blocks.size == cover.size

  var word = u64(0)
  if slot < large_slot {
    wanted = u8(slot)
    for index, block in outing.blocks {
      word = next_word(masks.bitmask_x64(k => rows[index][k] == wanted), block.entrances, word)
      cover[index] &= word
    }
  } else {
    for index, own in long_marks(outing, slot) {
      word = next_word(own, outing.blocks[index].entrances, word)
      cover[index] &= word
    }
  }
}

// Returns a bit for each end of a slot's long shifts.
fn long_marks(outing: Outing, slot: Slot) -> List<u64> {
  var own = List.filled(outing.blocks.size, u64(0))
  outing.notes.each_long_shift(shift => {
    if shift.slot == slot {
      for position in [shift.from, shift.to] { own[position >> 6] |= u64(1) << (position & 63) }
    }
  })

  own
}

inline fn add_up(outing: Outing, cover: [u64]) -> Shared {
  require outing.blocks.size == cover.size

  var shared = Shared {}, seconds = 0, goals = 0, against = 0
  for index, block in outing.blocks {
    for bit in 0..gap_width {
      seconds += (block.gaps[bit] & cover[index]).count_ones() << bit
    }

    outing.each_high_plane(index, (plane, bit) => {
      seconds += (plane & cover[index]).count_ones() << bit
    })
  }

  outing.notes.each_goal(goal => {
    is_on = covers(cover, goal.place)
    goals += Int(is_on)
    against += Int(is_on & goal.is_against)
  })

  outing.notes.each_flagged_part(part => {
    if covers(cover, part.place) { shared.flagged.add(part.tally) }
  })

  shared.total = Tally { seconds, goals_for: goals - against, goals_against: against }
  shared
}

inline fn covers(cover: [u64], place: Size) -> Bool {
  ((cover[place >> 6] >> (place & 63)) & 1) == 1
}
