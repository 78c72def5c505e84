// What it means for an outing to be stored, and why a search of it finds the turns that are on.

part of graph

spec fn has_marks(block: Block, marks: Marks, index: Int) -> Bool {
  0 <= index and block_size * index < marks.codes.size and every k in 0..block_size {
    block.has_mark(k, marks.codes[block_size * index + k], gap(marks, block_size * index + k))
  }
}

pub spec fn is_plane(plane: u64, bit: Int, marks: Marks, index: Int) -> Bool {
  every k in 0..block_size {
    has_bit(plane, k) == has_bit(gap(marks, block_size * index + k), bit)
  }
}

// Each block has `extra` high planes.
spec fn has_high_planes(planes: [u64], extra: Int, marks: Marks, index: Int) -> Bool {
  0 <= index * extra <= planes.size - extra and every i in 0..extra {
    is_plane(planes[index * extra + i], gap_width + i, marks, index)
  }
}

spec fn is_packing(blocks: [Block], planes: [u64], marks: Marks) -> Bool {
  opaque

  claim if result { block_size * blocks.size == marks.codes.size }

  extra = planes.size / max(blocks.size, 1)
  block_size * blocks.size == marks.codes.size
    and planes.size == blocks.size * extra
    and extra <= 32 - gap_width
    and (every place in 0..marks.codes.size { gap(marks, place) < 1 << (gap_width + extra) })
    and every index, block in blocks {
      has_marks(block, marks, index) and has_high_planes(planes, extra, marks, index)
    }
}

proof fn blocks_make_packing(blocks: [Block], planes: [u64], marks: Marks, width: Int) {
  spec extra = max(width - gap_width, 0)

  require 0 <= width <= 32,
    block_size * blocks.size == marks.codes.size,
    planes.size == blocks.size * extra
  require every place in 0..marks.codes.size { gap(marks, place) < 1 << width }
  require every index, block in blocks {
    has_marks(block, marks, index) and has_high_planes(planes, extra, marks, index)
  }

  claim is_packing(blocks, planes, marks)
}

spec fn is_stored(
  outing: Added,
  extent: Extent,
  next: Extent,
  blocks: [Block],
  times: [Second],
  planes: [u64],
) -> Bool {
  1 <= extent.first_block <= next.first_block < min(blocks.size, times.size)
    and extent.first_high_plane <= next.first_high_plane <= planes.size
    and outing.is_sound()
    and is_packing(
      blocks[extent.first_block..next.first_block],
      planes[extent.first_high_plane..next.first_high_plane],
      outing.marks,
    )
    and every block in extent.first_block..next.first_block {
      times[block] == outing.marks.times[block_size * (block - extent.first_block)]
    }
}

spec fn is_page_of(page: notes.Page, outing: Added) -> Bool {
  page.shifts == outing.marks.long_shifts
    and page.goals == outing.goals
    and page.parts == outing.flagged
}

spec fn is_noted(outing: Added, extent: Extent, notebook: Notebook) -> Bool {
  extent.steady.is_true_of(outing.marks)
    and notebook.pages.get(extent.notes) is some(page)
    and is_page_of(page, outing)
}

// The last extent is at the end of each list, and no link leads out of an outing.
spec fn has_extents(extents: [Extent], blocks: [Block], planes: [u64]) -> Bool {
  extents.last() is some(last)
    and last.first_block == blocks.size - 1
    and last.first_block >= 1
    and last.first_high_plane == planes.size
    and every extent in extents {
      extent.first_block < blocks.size and links_to_itself(blocks[extent.first_block])
    }
}

spec fn links_to_itself(block: Block) -> Bool {
  every k in 0..block_size {
    has_bit(block.entrances, k) or blocks.column(block.codes, k) <= k
  }
}

proof fn first_block_links_to_itself(block: Block, marks: Marks) {
  require marks.is_valid(), has_marks(block, marks, 0)
  claim links_to_itself(block)
}

// A position is padding, or else it's one end of a turn.
proof fn mark_at(marks: Marks, position: Int) {
  require marks.is_valid(), 0 <= position < marks.codes.size
  claim if position >= marks.size {
    marks.codes[position] == 0
  } else {
    any i in 0..marks.turns.size {
      (marks.spans[i].from == position or marks.spans[i].to == position)
        and marks.has_turn(marks.turns[i], marks.spans[i])
    }
  }

  unfold marks.is_valid()
}

pub spec fn low_bits(number: Second, count: Int) -> Second {
  if 0 <= count < 32 { number & ((Second(1) <<% count) -% 1) } else { number }
}

proof fn one_more_bit(number: Second, bit: Int) {
  require 0 <= bit < 32
  claim low_bits(number, bit + 1)
    == low_bits(number, bit) | if has_bit(number, bit) { Second(1) <<% bit } else { 0 } by bits
}

proof fn all_bits(number: Second, count: Int) {
  require 0 <= count <= 32, number < 1 << count
  claim low_bits(number, count) == number by bits
}

// Searching

proof fn ones_are_a_run(mask: u64) {
  require every k in 1..64 { has_bit(mask, k - 1) or not has_bit(mask, k) }
  claim every k in 0..64 { has_bit(mask, k) == (k < mask.count_ones()) } by bits
  claim (mask == 0) == not has_bit(mask, 0) by bits
}

spec fn Graph.is_block_of(self, number: Size, block: Int, second: Second) -> Bool {
  require number < @added.size

  marks = @added[number].marks
  first = block_size * (block - @extents[number].first_block)
  @extents[number].first_block <= block < @extents[number + 1].first_block
    and marks.times[first] < second
    and (first + block_size == marks.codes.size or second <= marks.times[first + block_size])
}

spec fn has_long_slots(slots: u32, marks: Marks, second: Second) -> Bool {
  every slot in 0..code_limit {
    has_bit(slots, slot) == notes.is_on_long(marks.long_shifts, slot, second)
  }
}

spec fn Steady.is_true_of(self, marks: Marks) -> Bool {
  @slots == 0 or every second: Second {
    if marks.times[0] < second <= @end { has_long_slots(@slots, marks, second) }
  }
}

spec fn is_on_short(marks: Marks, slot: Int, second: Int) -> Bool {
  any i in 0..min(marks.turns.size, marks.spans.size) {
    marks.turns[i].slot == slot
      and marks.turns[i].enter < second <= marks.turns[i].exit
      and not is_long(marks.turns[i], marks.spans[i])
  }
}

pub proof fn turns_are_within_times(marks: Marks) {
  require marks.is_valid()
  claim every turn in marks.turns {
    marks.times[0] <= turn.enter and turn.exit <= marks.times[marks.codes.size]
  }
}

proof fn turns_are_long_or_short(marks: Marks, second: Second) {
  require marks.is_valid()
  claim every slot: Int {
    tidy.is_on(marks.turns, slot, second)
      == (is_on_short(marks, slot, second) or notes.is_on_long(marks.long_shifts, slot, second))
  }
}

proof fn long_shifts_are_turns(marks: Marks, second: Second) {
  require marks.is_valid()
  claim notes.are_by_entrance(marks.long_shifts)
  claim if tidy.are_apart(marks.turns) { notes.are_apart_at(marks.long_shifts, second) }
}

// A block is one of the outing's, or is before it, or is the first one after it.
spec fn is_block_near(block: Block, marks: Marks, index: Int) -> Bool {
  index < 0
    or has_marks(block, marks, index)
    or (block_size * index == marks.codes.size and links_to_itself(block))
}

proof fn blocks_around(graph: Graph, number: Size, block: Int) {
  spec marks = graph.added[number].marks
  spec extent = graph.extents[number]
  spec next = graph.extents[number + 1]
  spec index = block - extent.first_block

  require number < graph.added.size, extent.first_block <= block < next.first_block

  claim 1 <= block < graph.blocks.size - 1 and marks.is_valid()
  claim has_marks(graph.blocks[block], marks, index)
    and graph.times[block] == marks.times[block_size * index]
  claim is_block_near(graph.blocks[block - 1], marks, index - 1)
    and is_block_near(graph.blocks[block + 1], marks, index + 1)
  claim if extent.first_high_plane == next.first_high_plane {
    every k in 0..block_size {
      blocks.column(graph.blocks[block].gaps, k)
        == marks.times[block_size * index + k + 1] - marks.times[block_size * index + k]
    }
  }

  own = graph.blocks[extent.first_block..next.first_block]
  unfold is_packing(own, graph.high_planes[extent.first_high_plane..next.first_high_plane], marks)
  prove index + 1 == own.size or has_marks(own[index + 1], marks, index + 1)
}

// `first` is the outing's block `index`, and the marks before this second end 32 after `offset`.
proof fn short_turns_lead_back(
  marks: Marks,
  first: Block,
  next: Block,
  index: Int,
  offset: Int,
  second: Second,
) {
  spec origin = block_size * index
  spec cut = origin + offset + 32

  require marks.is_valid(), 0 <= offset < block_size, 0 < cut <= marks.codes.size
  require is_block_near(first, marks, index), is_block_near(next, marks, index + 1)
  require marks.times[cut - 1] < second, cut == marks.codes.size or second <= marks.times[cut]

  claim every slot in 0..code_limit {
    is_on_short(marks, slot, second) == any exit in offset + 32..offset + 64 {
      blocks.leads_back(first, next, offset + 32, exit, slot)
    }
  }

  prove every at in 0..2 * block_size {
    if 0 <= origin + at < marks.codes.size {
      blocks.code_in(first, next, at) == marks.codes[origin + at] % 32
        and blocks.is_entrance_in(first, next, at) == (marks.codes[origin + at] >= 128)
    }
  }

  prove every exit in offset + 32..offset + 64 {
    every slot in 0..code_limit {
      if blocks.leads_back(first, next, offset + 32, exit, slot) {
        is_on_short(marks, slot, second)
      }
    }
  } by {
    mark_at(marks, origin + exit)
  }

  prove every i, turn in marks.turns {
    if turn.enter < second <= turn.exit and not is_long(turn, marks.spans[i]) {
      cut <= marks.spans[i].to < cut + 32
        and blocks.leads_back(first, next, offset + 32, marks.spans[i].to - origin, turn.slot)
    }
  }
}

// Unpacking

pub proof fn outing_has_blocks(outing: Outing) {
  claim every place in 0..outing.added.marks.codes.size {
    gap(outing.added.marks, place) < 1 << (gap_width + outing.high_width)
  }

  claim every index, block in outing.blocks { has_marks(block, outing.added.marks, index) }
}

// This is the code of the mark, or of the one that it links to.
spec fn is_linked(item: u8, marks: Marks, position: Int) -> Bool {
  code = marks.codes.get(position) else return false
  entrance = if code >= 128 { position } else { position - code % 32 }
  entrance < 0 or item == marks.codes[entrance] % 32
}

spec fn has_slots_but(slot_bytes: [MarkBytes], marks: Marks, shifts: [LongShift]) -> Bool {
  every position in 0..marks.size {
    byte_at(slot_bytes, position) == min(marks.slot_at(position), large_slot)
      or any shift in shifts { shift.from == position or shift.to == position }
  }
}

proof fn links_name_short_turns(slot_bytes: [MarkBytes], team: Marks) {
  require team.is_valid(),
    every position in 0..team.codes.size {
      is_linked(byte_at(slot_bytes, position), team, position)
    }

  claim has_slots_but(slot_bytes, team, team.long_shifts)
}

pub proof fn long_shift_has_slots(team: Marks, index: Int) {
  spec shift = team.long_shifts[index]

  require team.is_valid(), 0 <= index < team.long_shifts.size

  claim shift.from < shift.to < team.size
    and team.slot_at(shift.from) == shift.turn.slot
    and team.slot_at(shift.to) == shift.turn.slot
}
