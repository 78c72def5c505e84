// Why each lane adds up what its teammate shared with the player.

part of covers

spec fn Sums.value(self, lane: Int, measure: Measure) -> Int {
  if not (0 <= lane < lanes) { return 0 }
  if measure.is_flagged { return counted(@flagged[lane], measure.count) }
  match measure.count {
    :seconds => @seconds[lane]
    :goals_for => @goals[lane] - @against[lane]
    :goals_against => @against[lane]
  }
}

spec fn summed(sums: [Sums], slot: Slot, measure: Measure) -> Int {
  if slot < lanes * sums.size { sums[slot / lanes].value(slot % lanes, measure) } else { 0 }
}

spec fn pair_total(outing: graphs.Added, own: Slot, other: Slot, measure: Measure) -> Int {
  opaque

  outing.total(measure, outing.marks.shared_places([own, other]))
}

spec fn lane_of(common: [Lanes], lane: Int) -> [u64] { common.map(words => words.get(lane) else 0) }

spec fn are_marks(found: u64, bytes: MarkBytes, slot: Int) -> Bool {
  every k in 0..block_size { has_bit(found, k) == (bytes[k] == slot) }
}

spec fn word_at(outing: Outing, found: [Lanes], lane: Int, index: Int) -> u64 {
  opaque

  decreases index + 1
  claim index >= 0 or result == 0

  if not (0 <= index < min(found.size, outing.blocks.size) and 0 <= lane < lanes) { return 0 }
  next_word(
    found[index][lane],
    outing.blocks[index].entrances,
    word_at(outing, found, lane, index - 1),
  )
}

spec fn common_cover(outing: Outing, cover: [u64], found: [Lanes], lane: Int) -> [u64] {
  claim result.size == cover.size

  range_list(0, cover.size)
    .map(index => word_at(outing, found, lane, index) & (cover.get(index) else 0))
}

proof fn words_are_cover(
  outing: Outing,
  slot_bytes: [MarkBytes],
  found: [Lanes],
  lane: Int,
  slot: Slot,
  index: Int,
) {
  spec team = outing.added.marks
  spec first = block_size * index

  require slot_bytes.size == outing.blocks.size,
    found.size == slot_bytes.size,
    0 <= lane < lanes,
    slot < largest_roster,
    0 <= index < slot_bytes.size
  require graphs.has_slots(slot_bytes, team),
    every i, bytes in slot_bytes { are_marks(found[i][lane], bytes, slot) }
  decreases index

  claim every place in first..min(first + block_size, team.size) {
    has_bit(word_at(outing, found, lane, index), place - first) == team.covers(slot, place)
  }

  if index > 0 {
    words_are_cover(outing, slot_bytes, found, lane, slot, index - 1)
  }

  word_is_cover(
    team,
    slot,
    first,
    found[index][lane],
    outing.blocks[index].entrances,
    word_at(outing, found, lane, index - 1),
    word_at(outing, found, lane, index),
  )
}

spec fn is_within(inner: [u64], outer: [u64]) -> Bool {
  every place: Int { has_place(outer, place) or not has_place(inner, place) }
}

proof fn lane_is_cover(
  outing: Outing,
  slot_bytes: [MarkBytes],
  cover: [u64],
  found: [Lanes],
  lane: Int,
  own: Slot,
  slot: Slot,
) {
  spec team = outing.added.marks
  spec both = common_cover(outing, cover, found, lane)

  require slot_bytes.size == outing.blocks.size,
    found.size == slot_bytes.size,
    cover.size == slot_bytes.size,
    0 <= lane < lanes,
    slot < largest_roster
  require is_cover(cover, team, [own]),
    graphs.has_slots(slot_bytes, team),
    every i, bytes in slot_bytes { are_marks(found[i][lane], bytes, slot) }

  claim is_cover(both, team, [own, slot]) and is_within(both, cover)

  prove every place in 0..team.size {
    has_place(both, place) == (team.covers(own, place) and team.covers(slot, place))
  } by {
    words_are_cover(outing, slot_bytes, found, lane, slot, place / block_size)
  }
}

// Seconds

// How many ones a cover has in a plane of the first `count` blocks.
spec fn ones_in(outing: Outing, cover: [u64], bit: Int, count: Int) -> Int {
  decreases count

  if not (0 < count <= min(cover.size, outing.blocks.size) and 0 <= bit < gap_width) { return 0 }
  ones_in(outing, cover, bit, count - 1)
    + (outing.blocks[count - 1].gaps[bit] & cover[count - 1]).count_ones()
}

proof fn column_has_bits(planes: [u64; gap_width], k: Int, gap: Second, bit: Int) {
  require 0 <= bit < gap_width,
    0 <= k < block_size,
    blocks.column(planes, k) == graphs.low_bits(gap, gap_width)
  claim has_bit(planes[bit], k) == has_bit(gap, bit) by { cases bit }
}

proof fn ones_add_their_bit(outing: Outing, cover: [u64], bit: Int, count: Int) {
  spec team = outing.added.marks
  spec chosen = places_in(cover)

  require cover.size == outing.blocks.size, 0 <= count <= cover.size, 0 <= bit < gap_width
  decreases count

  claim blocks_total(team, chosen, count, 0) == 0
  claim blocks_total(team, chosen, count, bit + 1)
    == blocks_total(team, chosen, count, bit) + ones_in(outing, cover, bit, count) * (1 << bit)

  if count > 0 {
    (index, planes) = (count - 1, outing.blocks[count - 1].gaps)
    ones_add_their_bit(outing, cover, bit, index)
    graphs.block_has_low_gaps(outing, index)
    prove every k in 0..block_size {
      has_bit(planes[bit], k) == has_bit(graphs.gap(team, block_size * index + k), bit)
    } by {
      column_has_bits(planes, k, graphs.gap(team, block_size * index + k), bit)
    }

    graphs.plane_adds_its_bit(team, chosen, index, block_size, planes[bit], bit)
    ones_are_places(planes[bit], cover, index, block_size)
  }
}

// All the low gaps, and the high planes before this one.
spec fn seconds_so_far(outing: Outing, cover: [u64], index: Int, plane: Int) -> Int {
  (team, chosen) = (outing.added.marks, places_in(cover))
  blocks_total(team, chosen, cover.size, gap_width)
    + blocks_total(team, chosen, index, gap_width + outing.high_width)
    - blocks_total(team, chosen, index, gap_width)
    + block_total(team, chosen, index, block_size, gap_width + plane)
    - block_total(team, chosen, index, block_size, gap_width)
}

// Notes

spec fn covered_goals(goals: [Goal], cover: [u64]) -> [Goal] {
  goals.filter(goal => has_place(cover, goal.place))
}

spec fn covered_parts(parts: [FlaggedPart], cover: [u64]) -> [FlaggedPart] {
  parts.filter(part => has_place(cover, part.place))
}

spec fn are_covered_notes(
  goals: [Goal],
  parts: [FlaggedPart],
  outing: graphs.Added,
  cover: [u64],
) -> Bool {
  goals == covered_goals(outing.goals, cover) and parts == covered_parts(outing.flagged, cover)
}

spec fn noted(goals: [Goal], parts: [FlaggedPart], cover: [u64], measure: Measure) -> Int {
  if measure.is_flagged {
    part_total(parts, measure.count, places_in(cover))
  } else if measure.count is :seconds {
    0
  } else {
    goal_total(goals, measure.count is :goals_against, places_in(cover))
  }
}

proof fn covered_notes_are_enough(
  goals: [Goal],
  parts: [FlaggedPart],
  outing: graphs.Added,
  cover: [u64],
  inner: [u64],
  measure: Measure,
) {
  require are_covered_notes(goals, parts, outing, cover), is_within(inner, cover)
  claim noted(goals, parts, inner, measure) == noted(outing.goals, outing.flagged, inner, measure)
}
