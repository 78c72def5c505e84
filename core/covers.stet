// Works out what players shared from the order of their marks, 64 places at a time.
//
// A player's *cover* has a bit for each place that they were on the floor for. It's the bits of
// their exits less the bits of their entrances, since a subtraction sets every bit between the two.

part proofs/covers, proofs/partners

import masks
import ./blocks { MarkBytes, gap_width }
import ./graph as graphs { Graph, Outing, block_total, blocks_total, goal_total, part_total }
import ./marks { Marks, block_size }
import ./notes { FlaggedPart, Goal }
import ./sheets { Second }
import ./tally { Count, Measure, Shared, Tally, counted, measured }
import ./tidy { Slot }
import ./vectors

// A slot has to fit in a byte, and so does each that's beside it in a vector of eight. A longer
// roster goes through the sweep.
pub const largest_roster = 248

// Lists that are kept from one outing to the next.
type Scratch {
  slot_bytes: List<MarkBytes> = [],
  cover: List<u64> = [],
  goals: List<Goal> = [],
  parts: List<FlaggedPart> = [],
}

// Returns a block's word of a cover, from the player's marks in it and the word before.
inline fn next_word(own: u64, entrances: u64, previous: u64) -> u64 {
  claim has_bit(result, 0) == (has_bit(own, 0) != has_bit(previous, 63)) by bits
  claim every k in 1..64 {
    has_bit(result, k)
      == (has_bit(own, k)
        != if has_bit(own, k - 1) { has_bit(entrances, k - 1) } else { has_bit(result, k - 1) })
  } by bits

  (own & ~entrances) -% (own & entrances) -% (previous >> 63)
}

// Adds up the places that all of these slots cover, in each outing.
pub simd fn together(graph: Graph, outings: [Size], slots: [Slot]) -> Shared {
  proved require every slot in slots { slot < largest_roster }
  claim every measure: Measure {
    measured(result, measure) == graph.shared_in(outings, slots, measure)
  }

  var shared = Shared {}, scratch = Scratch {}
  graph.each_outing(outings, (_done, outing) => {
    invariant every measure: Measure {
      measured(shared, measure) == graph.shared_in(outings[.._done], slots, measure)
    }

    scratch.find_cover(outing, slots)
    cover = scratch.cover[..outing.blocks.size]
    shared.add(add_up(outing, cover))
    proof cover_is_shared_places(outing, cover, slots)
  })

  shared
}

// Fills the start of both lists. The cover is of the places that all of these slots cover.
inline fn Scratch.find_cover(edit self, outing: Outing, slots: [Slot]) {
  spec team = outing.added.marks

  claim @slot_bytes.size >= outing.blocks.size and @cover.size >= outing.blocks.size
  claim graphs.has_slots(@slot_bytes[..outing.blocks.size], team)
  claim if every slot in slots { slot < largest_roster } {
    is_cover(@cover[..outing.blocks.size], team, slots)
  }

  count = outing.blocks.size
  outing.unpack_slots(edit @slot_bytes)
  @cover.grow_to(count, 0)
  @cover[..count].fill(u64.max_value())
  prove every k in 0..64 { has_bit(u64.max_value(), k) } by bits
  for slot in slots {
    narrow(outing, @slot_bytes[..count], slot, edit @cover[..count])
  }
}

// Keeps the part of a cover that a slot covers too.
inline fn narrow(outing: Outing, slot_bytes: [MarkBytes], slot: Slot, edit cover: [u64]) {
  spec team = outing.added.marks

  require slot_bytes.size == cover.size, outing.blocks.size == cover.size
  proved require graphs.has_slots(slot_bytes, team)
  claim cover.size == old cover.size
  claim if slot < largest_roster {
    every place in 0..team.size {
      has_place(cover, place) == (has_place(old cover, place) and team.covers(slot, place))
    }
  }

  proof marks.nobody_covers_the_ends(team)
  wanted = u8(slot)
  var word = u64(0)
  for index, block in outing.blocks {
    invariant cover.size == old cover.size
      and every later in index..cover.size { cover[later] == (old cover)[later] }
    invariant if slot < largest_roster and block_size * index <= team.size {
      has_bit(word, 63) == team.covers(slot, block_size * index - 1)
    }

    invariant if slot < largest_roster {
      every place in 0..min(block_size * index, team.size) {
        has_place(cover, place) == (has_place(old cover, place) and team.covers(slot, place))
      }
    }

    own = masks.bitmask_x64(k => slot_bytes[index][k] == wanted)
    spec previous = word
    word = next_word(own, block.entrances, word)
    proof if slot < largest_roster {
      word_is_cover(team, slot, block_size * index, own, block.entrances, previous, word)
    }

    cover[index] &= word
  }
}

inline fn add_up(outing: Outing, cover: [u64]) -> Shared {
  spec chosen = places_in(cover)

  require outing.blocks.size == cover.size
  claim every measure: Measure {
    measured(result, measure) == outing.added.total(measure, chosen)
  }

  var flagged = Tally {}, goals = 0, against = 0
  outing.notes.each_goal((_done, goal) => {
    invariant against == goal_total(outing.added.goals[.._done], true, chosen)
    invariant goals - against == goal_total(outing.added.goals[.._done], false, chosen)

    prove goal == outing.added.goals[_done]
      and outing.added.goals[.._done + 1] == outing.added.goals[.._done] + [goal]
    is_on = bit_at(cover, goal.place)
    goals += is_on
    against += is_on & Int(goal.is_against)
  })

  outing.notes.each_flagged_part((_done, part) => {
    invariant every count: Count {
      counted(flagged, count) == part_total(outing.added.flagged[.._done], count, chosen)
    }

    prove part == outing.added.flagged[_done]
      and outing.added.flagged[.._done + 1] == outing.added.flagged[.._done] + [part]
    if bit_at(cover, part.place) == 1 { flagged.add(part.tally) }
  })

  seconds = seconds_in(outing, cover)
  Shared { total: Tally { seconds, goals_for: goals - against, goals_against: against }, flagged }
}

inline fn seconds_in(outing: Outing, cover: [u64]) -> Int {
  spec team = outing.added.marks
  spec chosen = places_in(cover)

  require outing.blocks.size == cover.size
  claim result == graphs.gap_total(team, chosen)

  var low_seconds = Second(0)
  for index, block in outing.blocks {
    invariant low_seconds == blocks_total(team, chosen, index, gap_width)

    (gaps, word) = (blocks.spread(block.gaps), cover[index])
    var covered = [u8(0); block_size]
    for k in 0..block_size {
      covered[k] = if ((word >> k) & 1) == 1 { gaps[k] } else { 0 }
    }

    prove every k in 0..block_size {
      covered[k] == graphs.low_gap(team, chosen, block_size * index + k, gap_width)
    }

    for k in 0..block_size {
      invariant low_seconds
        == blocks_total(team, chosen, index, gap_width)
          + block_total(team, chosen, index, k, gap_width)

      low_seconds += Second(covered[k])
    }
  }

  var seconds = Int(low_seconds)
  for index in 0..outing.long_blocks() {
    spec before = low_seconds
      + blocks_total(team, chosen, index, gap_width + outing.high_width)
      - blocks_total(team, chosen, index, gap_width)

    invariant seconds == before

    for i, plane in outing.high_planes_of(index) {
      invariant seconds
        == before
          + block_total(team, chosen, index, block_size, gap_width + i)
          - block_total(team, chosen, index, block_size, gap_width)

      proof graphs.plane_adds_its_bit(team, chosen, index, block_size, plane, gap_width + i)
      proof ones_are_places(plane, cover, index, block_size)
      seconds += (plane & cover[index]).count_ones() << (gap_width + i)
    }
  }

  proof graphs.blocks_have_all_gaps(outing, chosen)
  seconds
}

inline fn bit_at(cover: [u64], place: Size) -> Int {
  claim result == Int(graphs.is_chosen(places_in(cover), place))

  Int((cover[place >> 6] >> (place & 63)) & 1)
}

// A number for each of eight teammates.
const lanes = 8
type Lanes = [u64; lanes]

// Returns what each slot of a squad shared with one of them. Teammates go side by side in a vector.
pub simd fn partners(graph: Graph, outings: [Size], roster_size: Size, own: Slot) -> List<Shared> {
  require roster_size <= largest_roster
  proved require own < roster_size
  claim graph.are_partners(result, outings, roster_size, own)

  var sums = List.filled(roster_size.ceil_div(lanes), Sums {})
  var scratch = Scratch {}, common = List<Lanes>()
  graph.each_outing(outings, (_done, outing) => {
    invariant sums.size == roster_size.ceil_div(lanes)
    invariant every slot: Slot {
      every measure: Measure {
        slot >= lanes * sums.size
          or summed(sums, slot, measure) == graph.shared_in(outings[.._done], [own, slot], measure)
      }
    }

    add_partners(outing, own, edit sums, edit scratch, edit common)
    prove outings[.._done + 1] == outings[.._done] + [outings[_done]]
  })

  List.filled_by(roster_size, slot => sums[slot / lanes].shared(slot % lanes))
}

inline fn add_partners(
  outing: Outing,
  own: Slot,
  edit sums: [Sums],
  edit scratch: Scratch,
  edit common: List<Lanes>,
) {
  proved require own < largest_roster, lanes * sums.size <= largest_roster
  claim sums.size == old sums.size
  claim every slot: Slot {
    every measure: Measure {
      slot >= lanes * sums.size
        or summed(sums, slot, measure)
          == summed(old sums, slot, measure) + pair_total(outing.added, own, slot, measure)
    }
  }

  count = outing.blocks.size
  scratch.find_cover(outing, [own])
  find_covered_notes(outing, scratch.cover[..count], edit scratch.goals, edit scratch.parts)
  common.grow_to(count, [0; lanes])
  for i in 0..sums.size {
    sums[i].add_eight(outing, scratch, u8(i * lanes), edit common[..count], proof_only(own))
  }
}

inline fn Sums.add_eight(
  edit self,
  outing: Outing,
  scratch: Scratch,
  first: u8,
  edit common: [Lanes],
  own: ProofOnly<Slot>,
) {
  spec team = outing.added.marks
  spec cover = scratch.cover[..outing.blocks.size]

  require common.size == outing.blocks.size,
    common.size <= min(scratch.slot_bytes.size, scratch.cover.size),
    first <= largest_roster - lanes
  proved require graphs.has_slots(scratch.slot_bytes[..common.size], team),
    is_cover(cover, team, [own])
  proved require are_covered_notes(scratch.goals, scratch.parts, outing.added, cover)
  claim every k in 0..lanes {
    every measure: Measure {
      @value(k, measure)
        == (old self).value(k, measure) + pair_total(outing.added, own, Slot(first + k), measure)
    }
  }

  find_marks(scratch.slot_bytes[..common.size], first, edit common)
  spec found = common
  @add_seconds(outing, scratch.cover[..common.size], edit common)
  @add_notes(scratch.goals, scratch.parts, common)
  prove every k in 0..lanes {
    every measure: Measure {
      @value(k, measure)
        == (old self).value(k, measure) + pair_total(outing.added, own, Slot(first + k), measure)
    }
  } by {
    lane_is_cover(outing, scratch.slot_bytes[..common.size], cover, found, k, own, Slot(first + k))
    covered_notes_are_enough(
      scratch.goals,
      scratch.parts,
      outing.added,
      cover,
      lane_of(common, k),
      measure,
    )
    cover_is_shared_places(outing, lane_of(common, k), [own, Slot(first + k)])
  }
}

// Keeps just the goals and the flagged parts that are in the cover.
inline fn find_covered_notes(
  outing: Outing,
  cover: [u64],
  edit goals: List<Goal>,
  edit parts: List<FlaggedPart>,
) {
  spec added = outing.added

  claim are_covered_notes(goals, parts, added, cover)

  // Whether a goal is covered can't be predicted, so each is written and only some are kept.
  var kept = 0
  goals.grow_to(outing.notes.goal_count(), Goal { place: 0, is_against: false })
  outing.notes.each_goal((_done, goal) => {
    invariant 0 <= kept <= goals.size
    invariant goals[..kept] == covered_goals(added.goals[.._done], cover)

    prove goal == added.goals[_done] and added.goals[.._done + 1] == added.goals[.._done] + [goal]
    goals[kept] = goal
    kept += bit_at(cover, goal.place)
  })

  goals.truncate(kept)
  parts.clear()
  outing.notes.each_flagged_part((_done, part) => {
    invariant parts == covered_parts(added.flagged[.._done], cover)

    prove part == added.flagged[_done]
      and added.flagged[.._done + 1] == added.flagged[.._done] + [part]
    if bit_at(cover, part.place) == 1 { parts.push(part) }
  })
}

// Finds the marks of eight consecutive slots.
inline fn find_marks(slot_bytes: [MarkBytes], first: u8, edit marks: [Lanes]) {
  require slot_bytes.size == marks.size, first <= 256 - lanes
  claim marks.size == slot_bytes.size
  claim every index in 0..slot_bytes.size {
    every lane in 0..lanes {
      are_marks(marks[index][lane], slot_bytes[index], first + lane)
    }
  }

  for index in 0..slot_bytes.size { find_marks_in(slot_bytes[index], first, edit marks[index]) }
}

inline fn find_marks_in(bytes: MarkBytes, first: u8, edit found: Lanes) {
  require first <= 256 - lanes
  claim every lane in 0..lanes { are_marks(found[lane], bytes, first + lane) }

  for lane in 0..lanes {
    slot = first + u8(lane)
    found[lane] = masks.bitmask_x64(k => bytes[k] == slot)
  }
}

type Sums {
  seconds: Lanes = [0; lanes],
  goals: Lanes = [0; lanes],
  against: Lanes = [0; lanes],
  flagged: [Tally; lanes] = [Tally {}; lanes],
}

fn Sums.shared(self, lane: Size) -> Shared {
  require lane < lanes
  claim every measure: Measure { measured(result, measure) == @value(lane, measure) }

  total = Tally.of_sums(@seconds[lane], @goals[lane] - @against[lane], @against[lane])
  Shared { total, flagged: @flagged[lane] }
}

// Turns each teammate's marks into the part of their cover that's in this one, and adds that up.
inline fn Sums.add_seconds(edit self, outing: Outing, cover: [u64], edit common: [Lanes]) {
  require outing.blocks.size == cover.size, common.size == cover.size
  claim common.size == cover.size
  claim every k in 0..lanes {
    lane_of(common, k) == common_cover(outing, cover, old common, k)
  }

  claim every k in 0..lanes {
    @seconds[k]
      == (old @seconds)[k] + graphs.gap_total(outing.added.marks, places_in(lane_of(common, k)))
  }

  claim self == Sums { ..old self, seconds: @seconds }

  ones = count_ones(outing, cover, edit common)
  var seconds = low_seconds_of(ones, outing, proof_only(common))
  add_high_seconds(outing, common, edit seconds)
  @seconds = added_lanes(@seconds, seconds)
}

inline fn added_lanes(a: Lanes, b: Lanes) -> Lanes {
  claim every k in 0..lanes { result[k] == a[k] + b[k] }

  var sums = a
  for k in 0..lanes { sums[k] += b[k] }
  sums
}

// Makes those covers, and counts the ones that each has in each plane of gaps.
inline fn count_ones(outing: Outing, cover: [u64], edit common: [Lanes]) -> [Lanes; gap_width] {
  spec found = old common

  require outing.blocks.size == cover.size, common.size == cover.size
  claim common.size == cover.size
  claim every k in 0..lanes { lane_of(common, k) == common_cover(outing, cover, found, k) }
  claim every bit in 0..gap_width {
    every k in 0..lanes {
      result[bit][k] == ones_in(outing, common_cover(outing, cover, found, k), bit, cover.size)
    }
  }

  var words = [u64(0); lanes], ones = [[u64(0); lanes]; gap_width]
  for index, block in outing.blocks {
    invariant common.size == cover.size
      and every later in index..cover.size { common[later] == found[later] }
    invariant every k in 0..lanes { words[k] == word_at(outing, found, k, index - 1) }

    invariant every bit in 0..gap_width {
      every k in 0..lanes {
        ones[bit][k] == ones_in(outing, common_cover(outing, cover, found, k), bit, index)
      }
    }

    both = next_words(common[index], block.entrances, cover[index], edit words)
    prove every k in 0..lanes { words[k] == word_at(outing, found, k, index) }

    prove every k in 0..lanes { both[k] == common_cover(outing, cover, found, k)[index] }
    common[index] = both
    add_ones(both, block.gaps, edit ones)
  }

  ones
}

// Moves each lane on to its next word, and returns the parts of those that are in `own`.
inline fn next_words(found: Lanes, entrances: u64, own: u64, edit words: Lanes) -> Lanes {
  claim every k in 0..lanes {
    words[k] == next_word(found[k], entrances, (old words)[k]) and result[k] == (words[k] & own)
  }

  var both = [u64(0); lanes]
  for k in 0..lanes { words[k] = next_word(found[k], entrances, words[k]) }
  for k in 0..lanes { both[k] = words[k] & own }
  both
}

inline fn add_ones(both: Lanes, planes: [u64; gap_width], edit ones: [Lanes; gap_width]) {
  claim every bit in 0..gap_width {
    every k in 0..lanes {
      ones[bit][k] == (old ones)[bit][k] + (planes[bit] & both[k]).count_ones()
    }
  }

  for bit in 0..gap_width {
    ones[bit] = added_lanes(ones[bit], ones_of(planes[bit], both))
  }
}

inline fn ones_of(plane: u64, both: Lanes) -> Lanes {
  claim every k in 0..lanes { result[k] == (plane & both[k]).count_ones() }

  var ones = [u64(0); lanes]
  for k in 0..lanes { ones[k] = u64((plane & both[k]).count_ones()) }
  ones
}

inline fn shifted_lanes(numbers: Lanes, bit: Int) -> Lanes {
  require 0 <= bit < 32
  claim every k in 0..lanes { result[k] == numbers[k] * (1 << bit) }

  var shifted = [u64(0); lanes]
  for k in 0..lanes { shifted[k] = numbers[k] << bit }
  shifted
}

inline fn low_seconds_of(
  ones: [Lanes; gap_width],
  outing: Outing,
  common: ProofOnly<List<Lanes>>,
) -> Lanes {
  proved require common.size == outing.blocks.size
  proved require every bit in 0..gap_width {
    every k in 0..lanes {
      ones[bit][k] == ones_in(outing, lane_of(common, k), bit, common.size)
    }
  }

  claim every k in 0..lanes {
    result[k]
      == blocks_total(outing.added.marks, places_in(lane_of(common, k)), common.size, gap_width)
  }

  var seconds = [u64(0); lanes]
  prove every k in 0..lanes {
    blocks_total(outing.added.marks, places_in(lane_of(common, k)), common.size, 0) == 0
  } by {
    ones_add_their_bit(outing, lane_of(common, k), 0, common.size)
  }

  for bit in 0..gap_width {
    seconds = added_lanes(seconds, shifted_lanes(ones[bit], bit))
    prove every k in 0..lanes {
      seconds[k]
        == blocks_total(outing.added.marks, places_in(lane_of(common, k)), common.size, bit + 1)
    } by {
      ones_add_their_bit(outing, lane_of(common, k), bit, common.size)
    }
  }

  seconds
}

inline fn add_high_seconds(outing: Outing, common: [Lanes], edit seconds: Lanes) {
  spec team = outing.added.marks

  require common.size == outing.blocks.size
  proved require every k in 0..lanes {
    seconds[k] == blocks_total(team, places_in(lane_of(common, k)), common.size, gap_width)
  }

  claim every k in 0..lanes {
    seconds[k] == graphs.gap_total(team, places_in(lane_of(common, k)))
  }

  for index in 0..outing.long_blocks() {
    invariant every k in 0..lanes {
      seconds[k] == seconds_so_far(outing, lane_of(common, k), index, 0)
    }

    both = common[index]
    for i, plane in outing.high_planes_of(index) {
      seconds = added_lanes(seconds, shifted_lanes(ones_of(plane, both), gap_width + i))
      prove every k in 0..lanes {
        seconds[k] == seconds_so_far(outing, lane_of(common, k), index, i + 1)
      } by {
        graphs.plane_adds_its_bit(
          team,
          places_in(lane_of(common, k)),
          index,
          block_size,
          plane,
          gap_width + i,
        )
        ones_are_places(plane, lane_of(common, k), index, block_size)
      }
    }
  }

  prove every k in 0..lanes {
    seconds[k] == graphs.gap_total(team, places_in(lane_of(common, k)))
  } by {
    graphs.blocks_have_all_gaps(outing, places_in(lane_of(common, k)))
  }
}

inline fn Sums.add_notes(edit self, goals: [Goal], parts: [FlaggedPart], common: [Lanes]) {
  claim every k in 0..lanes {
    every measure: Measure {
      @value(k, measure)
        == (old self).value(k, measure) + noted(goals, parts, lane_of(common, k), measure)
    }
  }

  var all = [u64(0); lanes], against = [u64(0); lanes]
  for at, goal in goals {
    invariant every k in 0..lanes {
      against[k] == goal_total(goals[..at], true, places_in(lane_of(common, k)))
        and all[k] - against[k] == goal_total(goals[..at], false, places_in(lane_of(common, k)))
    }

    is_on = bits_at(common, goal.place)
    all = added_lanes(all, is_on)
    against = added_lanes(against, lanes_if(goal.is_against, is_on))
  }

  @goals = added_lanes(@goals, all)
  @against = added_lanes(@against, against)
  add_flagged(parts, common, edit @flagged)
}

inline fn bits_at(common: [Lanes], place: Size) -> Lanes {
  claim every k in 0..lanes {
    result[k] == Int(graphs.is_chosen(places_in(lane_of(common, k)), place))
  }

  (both, bit) = (common[place >> 6], place & 63)
  var is_on = [u64(0); lanes]
  for k in 0..lanes { is_on[k] = (both[k] >> bit) & 1 }
  is_on
}

inline fn lanes_if(is_kept: Bool, bits: Lanes) -> Lanes {
  claim every k in 0..lanes {
    result[k] == if is_kept { bits[k] & 1 } else { 0 }
  }

  mask = u64(Int(is_kept))
  var kept = bits
  for k in 0..lanes { kept[k] &= mask }
  kept
}

inline fn add_flagged(parts: [FlaggedPart], common: [Lanes], edit flagged: [Tally; lanes]) {
  claim every k in 0..lanes {
    every count: Count {
      counted(flagged[k], count)
        == counted((old flagged)[k], count)
          + part_total(parts, count, places_in(lane_of(common, k)))
    }
  }

  for at, part in parts {
    invariant every k in 0..lanes {
      every count: Count {
        counted(flagged[k], count)
          == counted((old flagged)[k], count)
            + part_total(parts[..at], count, places_in(lane_of(common, k)))
      }
    }

    spec before = flagged
    sharing = sharing_lanes(common, part.place)
    var rest = sharing
    spec var done = 0
    while rest != 0 {
      invariant vectors.is_rest_of(rest, sharing, done)
      invariant every k in 0..lanes {
        every count: Count {
          counted(flagged[k], count)
            == counted(before[k], count)
              + if k < done and has_bit(sharing, k) { counted(part.tally, count) } else { 0 }
        }
      }

      decreases rest

      proof vectors.next_bit(rest, sharing, done)
      lane = masks.first_set_bit(rest)
      flagged[lane].add(part.tally)
      rest = masks.clear_first_set_bit(rest)
      spec done = lane + 1
    }
  }
}

// Returns a bit for each lane that covers a place.
inline fn sharing_lanes(common: [Lanes], place: Size) -> u64 {
  claim every k in 0..lanes {
    has_bit(result, k) == graphs.is_chosen(places_in(lane_of(common, k)), place)
  }

  (both, bit) = (common[place >> 6], place & 63)
  var sharing = u8(0)
  for k in 0..lanes {
    invariant every j in 0..lanes { has_bit(sharing, j) == (j < k and has_bit(both[j], bit)) }

    sharing |= if ((both[k] >> bit) & 1) == 1 { u8(1) << k } else { 0 }
  }

  sharing
}
