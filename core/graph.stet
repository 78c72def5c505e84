// A succinct interval graph of shifts: one bit string of entrances and exits, a packed link from
// each exit to its entrance, and the gaps between their times. No overlap is stored.
//
// An *outing* is one team's half of a game. Outings lie end to end, and each starts a new block.

part moments

import masks
import ./blocks { Block, Row, gap_width }
import ./marks { Marks, block_size, code_limit }
import ./notes { FlaggedPart, Goal, Notebook, Notes }
import ./sheets { Second }
import ./tidy { Slot }

// Where an outing's part of each list begins. It ends where the next outing's begins.
type Extent {
  first_block: Size,
  first_high_plane: Size,
  notes: Size = 0,
  steady: Steady = Steady {},
}

// This many blocks' times are compared at once.
const times_at_once = 32

// There's an empty block at each end, so that every place has marks on both sides. The extents and
// the times also have spare items at the end.
pub type Graph {
  blocks: List<Block>,
  times: List<Second>,     // The time of each block's first mark.
  high_planes: List<u64>,  // For outings with a long gap, the rest of each block's planes of gaps.
  notebook: Notebook,
  extents: List<Extent>,
  paces: List<Pace>,
}

pub fn Graph.new() -> Graph {
  Graph {
    blocks: [Block {}, Block {}],
    times: List.filled(1 + times_at_once, Second(0)),
    high_planes: [],
    notebook: Notebook.new(),
    extents: [Extent { first_block: 1, first_high_plane: 0 }],
    paces: [],
  }
}

// Outings are numbered from 0, in the order that they're added.
pub simd fn Graph.add(edit self, marks: Marks, goals: [Goal], flagged: [FlaggedPart]) {
  count = marks.codes.size / block_size
  first = @blocks.size - 1
  @blocks.grow_by(count, Block {})
  @times.grow_by(count, 0)

  var all_gaps = Second(0)
  for index in 0..count {
    gaps = gaps_in(marks, index)
    for k in 0..block_size { all_gaps |= gaps[k] }
    @blocks[first + index] = Block.pack(marks.codes.chunk(index, block_size), gaps)
    @times[first + index] = marks.times[index * block_size]
  }

  width = all_gaps.bit_width()
  if width > gap_width {
    for index in 0..count {
      gaps = gaps_in(marks, index)
      for bit in gap_width..width {
        @high_planes.push(masks.bitmask_x64(k => ((gaps[k] >> bit) & 1) == 1))
      }
    }
  }

  @paces.push(Pace.of(first, marks))
  edit extent = @extents[@extents.size - 1]
  extent.notes = @notebook.add(marks.long_shifts, goals, flagged)
  extent.steady = Steady.of(marks)
  @extents.push(Extent { first_block: first + count, first_high_plane: @high_planes.size })
}

inline fn gaps_in(marks: Marks, block: Size) -> [Second; block_size] {
  times = marks.times[block * block_size..block * block_size + block_size + 1]
  var gaps = [Second(0); block_size]
  for k in 0..block_size { gaps[k] = times[k + 1] - times[k] }
  gaps
}

pub fn Graph.size_in_bytes(self) -> Int {
  planes = 96 * @blocks.size + 8 * @high_planes.size
  planes + 4 * @times.size + @notebook.size_in_bytes() + 32 * @extents.size + 8 * @paces.size
}

pub type Outing { pub readonly blocks: [Block], high_planes: [u64], pub readonly notes: Notes }

pub inline fn Graph.outing(self, number: Size) -> Outing {
  extent = @extents[number]
  next = @extents[number + 1]
  Outing {
    blocks: @blocks[extent.first_block..next.first_block],
    high_planes: @high_planes[extent.first_high_plane..next.first_high_plane],
    notes: @notebook.notes_at(extent.notes),
  }
}

// Visits some outings. While it's at one, the next are on their way from memory.
pub inline fn Graph.each_outing(self, numbers: [Size], visit: fn(Outing)) {
  for i in 0..numbers.size + outings_ahead {
    if i < numbers.size { @prefetch(numbers[i]) }
    if i >= outings_ahead { visit(@outing(numbers[i - outings_ahead])) }
  }
}

const outings_ahead = 2

inline fn Graph.prefetch(self, number: Size) {
  extent = @extents[number]
  @notebook.prefetch(extent.notes)

  // The processor keeps up with a longer outing by itself.
  end = min(@extents[number + 1].first_block, extent.first_block + 32)
  for index in extent.first_block..end { @blocks.prefetch(index) }
}

// Visits each plane of gaps that its block has no room for, with that block and the bit that it's
// for.
pub inline fn Outing.each_high_plane(self, visit: fn(Size, u64, Int)) {
  if @high_planes.is_empty() { return }
  for block, planes in @high_planes.chunks(@high_planes.size / @blocks.size) {
    for i, plane in planes { visit(block, plane, gap_width + i) }
  }
}

pub inline fn Outing.gaps(self, block: Size) -> [Second; block_size] {
  low = blocks.spread(@blocks[block].gaps)
  var gaps = [Second(0); block_size]
  for k in 0..block_size { gaps[k] = low[k] }
  for i, plane in @high_planes.chunk(block, @high_planes.size / @blocks.size) {
    value = Second(1) << (gap_width + i)
    for k in 0..block_size {
      gaps[k] |= if ((plane >> k) & 1) == 1 { value } else { 0 }
    }
  }

  gaps
}

// This is in a row in place of any slot that's as large.
pub const large_slot = 255

// Makes the first rows hold the slot of each mark.
pub inline fn Outing.unpack_slots(self, edit rows: List<Row>) {
  rows.grow_to(@blocks.size, [0; block_size])
  var earlier = [u8(0); block_size]
  for index, block in @blocks {
    codes = blocks.spread(block.codes)
    rows[index] = blocks.follow_links(block.entrances, codes, earlier)
    earlier = codes
  }

  @notes.each_long_shift((slot, from, to) => {
    rows[from >> 6][from & 63] = u8(min(slot, large_slot))
    rows[to >> 6][to & 63] = u8(min(slot, large_slot))
  })
}
