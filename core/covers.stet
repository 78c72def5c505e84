// Works out what players shared from the order of their marks, 64 places at a time.
//
// A player's *cover* has a bit for each place that they were on the floor for. It's the bits of
// their exits less the bits of their entrances, since a subtraction sets every bit between the two.

part proofs/covers

import masks
import ./blocks { Row, gap_width }
import ./graph as graphs { Graph, Outing, block_total, blocks_total, goal_total, part_total }
import ./marks { Marks, block_size }
import ./notes { FlaggedPart, Goal }
import ./sheets { Second }
import ./tally { Count, Measure, Shared, Tally, counted, measured }
import ./tidy { Slot }
import ./vectors

// A slot has to fit in a row's byte, and so does each that's beside it in a vector of eight. A
// longer roster goes through the sweep.
pub const largest_roster = 248

// Lists that are kept from one outing to the next.
type Scratch {
  rows: List<Row> = [],
  cover: List<u64> = [],
  goals: List<Goal> = [],
  parts: List<FlaggedPart> = [],
}

// Returns a block's word of a cover, from the player's marks in it and the word before.
inline fn next_word(own: u64, entrances: u64, previous: u64) -> u64 {
  claim has_bit(result, 0) == (has_bit(own, 0) != has_bit(previous, 63)) by bits
  claim every k in 1..64 {
    has_bit(result, k)
      == (has_bit(own, k)
        != if has_bit(own, k - 1) { has_bit(entrances, k - 1) } else { has_bit(result, k - 1) })
  } by bits

  (own & ~entrances) -% (own & entrances) -% (previous >> 63)
}

// Adds up the places that all of these slots cover, in each outing.
pub simd fn together(graph: Graph, outings: [Size], slots: [Slot]) -> Shared {
  proved require every slot in slots { slot < largest_roster }
  claim every measure: Measure {
    measured(result, measure) == graph.shared_in(outings, slots, measure)
  }

  var shared = Shared {}, scratch = Scratch {}
  graph.each_outing(outings, (_done, outing) => {
    invariant every measure: Measure {
      measured(shared, measure) == graph.shared_in(outings[.._done], slots, measure)
    }

    scratch.find_cover(outing, slots)
    cover = scratch.cover[..outing.blocks.size]
    shared.add(add_up(outing, cover))
    proof cover_is_shared_places(outing, cover, slots)
    prove outings[.._done + 1] == outings[.._done] + [outings[_done]]
  })

  shared
}

// Fills the start of the rows and the cover, which is of the places that all of these slots cover.
inline fn Scratch.find_cover(edit self, outing: Outing, slots: [Slot]) {
  spec team = outing.added.marks

  claim @rows.size >= outing.blocks.size and @cover.size >= outing.blocks.size
  claim if every slot in slots { slot < largest_roster } {
    is_cover(@cover[..outing.blocks.size], team, slots)
  }

  count = outing.blocks.size
  outing.unpack_slots(edit @rows)
  @cover.grow_to(count, 0)
  @cover[..count].fill(u64.max_value())
  prove every k in 0..64 { has_bit(u64.max_value(), k) } by bits
  prove graphs.has_slots(@rows[..count], team)
  for at, slot in slots {
    invariant @cover.size >= count
    invariant if every wanted in slots { wanted < largest_roster } {
      is_cover(@cover[..count], team, slots[..at])
    }

    narrow(outing, @rows[..count], slot, edit @cover[..count])
    prove every place: Int {
      team.all_cover(slots[..at + 1], place)
        == (team.all_cover(slots[..at], place) and team.covers(slot, place))
    }
  }
}

// Keeps the part of a cover that a slot covers too.
inline fn narrow(outing: Outing, rows: [Row], slot: Slot, edit cover: [u64]) {
  spec team = outing.added.marks

  require rows.size == cover.size, outing.blocks.size == cover.size
  proved require graphs.has_slots(rows, team)
  claim cover.size == old cover.size
  claim if slot < largest_roster {
    every place in 0..team.size {
      has_place(cover, place) == (has_place(old cover, place) and team.covers(slot, place))
    }
  }

  proof marks.nobody_covers_the_ends(team)
  wanted = u8(slot)
  var word = u64(0)
  for index, block in outing.blocks {
    invariant cover.size == old cover.size
      and every later in index..cover.size { cover[later] == (old cover)[later] }
    invariant if slot < largest_roster and block_size * index <= team.size {
      has_bit(word, 63) == team.covers(slot, block_size * index - 1)
    }

    invariant if slot < largest_roster {
      every place in 0..min(block_size * index, team.size) {
        has_place(cover, place) == (has_place(old cover, place) and team.covers(slot, place))
      }
    }

    own = masks.bitmask_x64(k => rows[index][k] == wanted)
    spec previous = word
    word = next_word(own, block.entrances, word)
    proof graphs.block_has_low_gaps(outing, index)
    proof if slot < largest_roster {
      prove every k in 0..min(block_size, team.size - block_size * index) {
        has_bit(own, k) == (team.slot_at(block_size * index + k) == slot)
      } by {
        prove graphs.row_item(rows, block_size * index + k) == rows[index][k]
      }

      word_is_cover(team, slot, block_size * index, own, block.entrances, previous, word)
    }

    proof both_have_bits(cover[index], word)
    cover[index] &= word
  }
}

inline fn add_up(outing: Outing, cover: [u64]) -> Shared {
  spec chosen = places_in(cover)

  require outing.blocks.size == cover.size
  claim every measure: Measure {
    measured(result, measure) == outing.added.total(measure, chosen)
  }

  var flagged = Tally {}, goals = 0, against = 0
  outing.notes.each_goal((_done, goal) => {
    invariant against == goal_total(outing.added.goals[.._done], true, chosen)
    invariant goals - against == goal_total(outing.added.goals[.._done], false, chosen)

    prove goal == outing.added.goals[_done]
      and outing.added.goals[.._done + 1] == outing.added.goals[.._done] + [goal]
    is_on = bit_at(cover, goal.place)
    goals += is_on
    against += is_on & Int(goal.is_against)
  })

  outing.notes.each_flagged_part((_done, part) => {
    invariant every count: Count {
      counted(flagged, count) == part_total(outing.added.flagged[.._done], count, chosen)
    }

    prove part == outing.added.flagged[_done]
      and outing.added.flagged[.._done + 1] == outing.added.flagged[.._done] + [part]
    if bit_at(cover, part.place) == 1 { flagged.add(part.tally) }
  })

  seconds = seconds_in(outing, cover)
  Shared { total: Tally { seconds, goals_for: goals - against, goals_against: against }, flagged }
}

inline fn seconds_in(outing: Outing, cover: [u64]) -> Int {
  spec team = outing.added.marks
  spec chosen = places_in(cover)

  require outing.blocks.size == cover.size
  claim result == graphs.gap_total(team, chosen)

  var low_seconds = Second(0)
  for index, block in outing.blocks {
    invariant low_seconds == blocks_total(team, chosen, index, gap_width)

    (gaps, word) = (blocks.spread(block.gaps), cover[index])
    var covered = [u8(0); block_size]
    for k in 0..block_size {
      covered[k] = if ((word >> k) & 1) == 1 { gaps[k] } else { 0 }
    }

    proof graphs.block_has_low_gaps(outing, index)
    prove every k in 0..block_size {
      covered[k] == graphs.low_gap(team, chosen, block_size * index + k, gap_width)
    }

    for k in 0..block_size {
      invariant low_seconds
        == blocks_total(team, chosen, index, gap_width)
          + block_total(team, chosen, index, k, gap_width)

      low_seconds += Second(covered[k])
    }
  }

  var seconds = Int(low_seconds)
  for index in 0..outing.long_blocks() {
    spec before = low_seconds
      + blocks_total(team, chosen, index, gap_width + outing.high_width)
      - blocks_total(team, chosen, index, gap_width)

    invariant seconds == before

    for i, plane in outing.high_planes_of(index) {
      invariant seconds
        == before
          + block_total(team, chosen, index, block_size, gap_width + i)
          - block_total(team, chosen, index, block_size, gap_width)

      proof graphs.plane_adds_its_bit(team, chosen, index, block_size, plane, gap_width + i)
      proof ones_are_places(plane, cover, index, block_size)
      seconds += (plane & cover[index]).count_ones() << (gap_width + i)
    }
  }

  proof graphs.blocks_have_all_gaps(outing, chosen)
  seconds
}

inline fn bit_at(cover: [u64], place: Size) -> Int {
  claim result == Int(graphs.is_chosen(places_in(cover), place))

  Int((cover[place >> 6] >> (place & 63)) & 1)
}

// A number for each of eight teammates.
const lanes = 8
type Lanes = [u64; lanes]

// Returns what each slot of a squad shared with one of them. Teammates go side by side in a vector.
pub simd fn partners(graph: Graph, outings: [Size], roster_size: Size, own: Slot) -> List<Shared> {
  require roster_size <= largest_roster

  var sums = List.filled(roster_size.ceil_div(lanes), Sums {})
  var scratch = Scratch {}, common = List<Lanes>()
  graph.each_outing(outings, (_, outing) => {
    count = outing.blocks.size
    scratch.find_cover(outing, [own])
    scratch.find_covered_notes(outing)
    common.grow_to(count, [0; lanes])
    for i, edit eight in sums {
      find_marks(scratch.rows[..count], u8(i * lanes), edit common[..count])
      eight.add_seconds(outing, scratch.cover[..count], edit common[..count])
      eight.add_notes(scratch.goals, scratch.parts, common[..count])
    }
  })

  List.filled_by(roster_size, slot => sums[slot / lanes].shared(slot % lanes))
}

// Keeps just the goals and the flagged parts that are in the cover.
inline fn Scratch.find_covered_notes(edit self, outing: Outing) {
  // Whether a goal is covered can't be predicted, so each is written and only some are kept.
  var kept = 0
  @goals.grow_to(outing.notes.goal_count(), Goal { place: 0, is_against: false })
  outing.notes.each_goal((_, goal) => {
    @goals[kept] = goal
    kept += bit_at(@cover, goal.place)
  })

  @goals.truncate(kept)
  @parts.clear()
  outing.notes.each_flagged_part((_, part) => {
    if bit_at(@cover, part.place) == 1 { @parts.push(part) }
  })
}

// Finds the marks of eight slots in a row.
inline fn find_marks(rows: [Row], first: u8, edit marks: [Lanes]) {
  require rows.size == marks.size, first <= 256 - lanes

  for index in 0..rows.size {
    for lane in 0..lanes {
      slot = first + u8(lane)
      marks[index][lane] = masks.bitmask_x64(k => rows[index][k] == slot)
    }
  }
}

type Sums {
  seconds: Lanes = [0; lanes],
  goals: Lanes = [0; lanes],
  against: Lanes = [0; lanes],
  flagged: [Tally; lanes] = [Tally {}; lanes],
}

fn Sums.shared(self, lane: Size) -> Shared {
  total = Tally {
    seconds: Int(@seconds[lane]),
    goals_for: Int(@goals[lane] - @against[lane]),
    goals_against: Int(@against[lane]),
  }

  Shared { total, flagged: @flagged[lane] }
}

// Turns each teammate's marks into the part of their cover that's in this one, and adds that up.
inline fn Sums.add_seconds(edit self, outing: Outing, cover: [u64], edit common: [Lanes]) {
  require outing.blocks.size == cover.size, common.size == cover.size

  // These count the ones in each plane.
  var words = [u64(0); lanes], ones = [[u64(0); lanes]; gap_width], seconds = [u64(0); lanes]
  for index, block in outing.blocks {
    (entrances, own) = (block.entrances, cover[index])
    var both = [u64(0); lanes]
    for k in 0..lanes { words[k] = next_word(common[index][k], entrances, words[k]) }
    for k in 0..lanes { both[k] = words[k] & own }
    common[index] = both
    for bit in 0..gap_width {
      plane = block.gaps[bit]
      for k in 0..lanes { ones[bit][k] += u64((both[k] & plane).count_ones()) }
    }
  }

  for bit in 0..gap_width {
    for k in 0..lanes { seconds[k] += ones[bit][k] << bit }
  }

  for index in 0..outing.long_blocks() {
    both = common[index]
    for i, plane in outing.high_planes_of(index) {
      for k in 0..lanes {
        seconds[k] += u64((both[k] & plane).count_ones()) << (gap_width + i)
      }
    }
  }

  for k in 0..lanes { @seconds[k] += seconds[k] }
}

inline fn Sums.add_notes(edit self, goals: [Goal], parts: [FlaggedPart], common: [Lanes]) {
  var all = [u64(0); lanes], against = [u64(0); lanes]
  for goal in goals {
    (both, bit) = (common[goal.place >> 6], goal.place & 63)
    is_against = u64(Int(goal.is_against))
    var is_on = [u64(0); lanes]
    for k in 0..lanes { is_on[k] = (both[k] >> bit) & 1 }
    for k in 0..lanes { all[k] += is_on[k] }
    for k in 0..lanes { against[k] += is_on[k] & is_against }
  }

  for k in 0..lanes { @goals[k] += all[k] }
  for k in 0..lanes { @against[k] += against[k] }
  for part in parts {
    (both, bit) = (common[part.place >> 6], part.place & 63)
    var sharing = u8(0)
    for k in 0..lanes {
      sharing |= if ((both[k] >> bit) & 1) == 1 { u8(1) << k } else { 0 }
    }

    vectors.each_bit(sharing, lane => @flagged[lane].add(part.tally))
  }
}
