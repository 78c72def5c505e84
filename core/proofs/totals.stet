// Why adding up gaps a block and a plane at a time gives some places' seconds.

part of graph

pub spec fn low_gap(team: Marks, chosen: [Bool], place: Int, width: Int) -> Int {
  if is_chosen(chosen, place) { low_bits(gap(team, place), width) } else { 0 }
}

// The low `width` bits of the chosen gaps, among a block's first `count` places.
pub spec fn block_total(team: Marks, chosen: [Bool], index: Int, count: Int, width: Int) -> Int {
  decreases count

  if count <= 0 { return 0 }
  block_total(team, chosen, index, count - 1, width)
    + low_gap(team, chosen, block_size * index + count - 1, width)
}

// The same for all of the first `count` blocks.
pub spec fn blocks_total(team: Marks, chosen: [Bool], count: Int, width: Int) -> Int {
  decreases count

  if count <= 0 { return 0 }
  blocks_total(team, chosen, count - 1, width)
    + block_total(team, chosen, count - 1, block_size, width)
}

// How many of a block's first `count` places are chosen, and have a bit in a plane.
pub spec fn plane_total(plane: u64, chosen: [Bool], index: Int, count: Int) -> Int {
  decreases count

  if count <= 0 { return 0 }
  plane_total(plane, chosen, index, count - 1)
    + Int(has_bit(plane, count - 1) and is_chosen(chosen, block_size * index + count - 1))
}

pub proof fn block_has_low_gaps(outing: Outing, index: Int) {
  require 0 <= index < outing.blocks.size
  claim every k in 0..block_size {
    blocks.column(outing.blocks[index].gaps, k)
        == low_bits(gap(outing.added.marks, block_size * index + k), gap_width)
      and has_bit(outing.blocks[index].entrances, k)
        == (outing.added.marks.codes[block_size * index + k] >= 128)
  }
}

proof fn bit_adds_its_value(number: Second, bit: Int) {
  require 0 <= bit < 32
  claim low_bits(number, bit + 1)
    == low_bits(number, bit) + if has_bit(number, bit) { 1 << bit } else { 0 }
}

pub proof fn plane_adds_its_bit(
  team: Marks,
  chosen: [Bool],
  index: Int,
  count: Int,
  plane: u64,
  bit: Int,
) {
  require 0 <= count <= block_size, 0 <= bit < 32, is_plane(plane, bit, team, index)
  decreases count
  claim block_total(team, chosen, index, count, bit + 1)
    == block_total(team, chosen, index, count, bit)
      + plane_total(plane, chosen, index, count) * (1 << bit)

  if count > 0 {
    plane_adds_its_bit(team, chosen, index, count - 1, plane, bit)
    bit_adds_its_value(gap(team, block_size * index + count - 1), bit)
  }
}

pub proof fn blocks_have_all_gaps(outing: Outing, chosen: [Bool]) {
  require chosen.size == outing.added.marks.codes.size
  claim blocks_total(outing.added.marks, chosen, outing.blocks.size, gap_width + outing.high_width)
    == gap_total(outing.added.marks, chosen)

  team = outing.added.marks
  width = gap_width + outing.high_width
  prove every place in 0..chosen.size { low_bits(gap(team, place), width) == gap(team, place) } by {
    all_bits(gap(team, place), width)
  }

  blocks_are_places(team, chosen, outing.blocks.size, 0, width)
  sum_same(
    range_list(0, chosen.size),
    place => low_gap(team, chosen, place, width),
    place => if is_chosen(chosen, place) { Int(gap(team, place)) } else { 0 },
  )
}

proof fn blocks_are_places(team: Marks, chosen: [Bool], index: Int, count: Int, width: Int) {
  spec end = block_size * index + count

  require 0 <= index, 0 <= count <= block_size
  decreases (index, count)

  claim blocks_total(team, chosen, index, width) + block_total(team, chosen, index, count, width)
    == range_list(0, end).sum(place => low_gap(team, chosen, place, width))

  if count > 0 {
    blocks_are_places(team, chosen, index, count - 1, width)
  } else {
    if index > 0 {
      blocks_are_places(team, chosen, index - 1, block_size, width)
    }
  }
}

// Nothing happens after the last mark, so it doesn't matter which of those places are chosen.
pub proof fn padding_adds_nothing(outing: Added, a: [Bool], b: [Bool]) {
  require outing.is_sound(),
    a.size <= b.size,
    every place in 0..outing.marks.size - 1 { is_chosen(a, place) == is_chosen(b, place) }
  claim every measure: Measure { outing.total(measure, a) == outing.total(measure, b) } by {
    prove range_list(0, b.size) == range_list(0, a.size) + range_list(a.size, b.size)
    prove range_list(a.size, b.size)
        .sum(place => if is_chosen(b, place) { Int(gap(outing.marks, place)) } else { 0 })
      == 0
  }
}

pub proof fn one_more_place(outing: Added, measure: Measure, chosen: [Bool], place: Int) {
  require 0 <= place < chosen.size
  claim outing.total(measure, chosen[..place + 1])
    == outing.total(measure, chosen[..place])
      + if chosen[place] { outing.at(measure, place) } else { 0 }

  prove every other: Int {
    is_chosen(chosen[..place + 1], other)
      == (is_chosen(chosen[..place], other) or (other == place and chosen[place]))
  }
}
