// Sixty-four marks in twelve words. Each word is a *plane*, with one bit of a number for each mark.
// That makes a sum of gaps a few counts of ones, and lets vector code unpack a whole block at once.

import masks
import ./marks { block_size, code_width, entrance_bit }
import ./sheets { Second }
import ./vectors

// A block has the low bits of each gap. The graph keeps any higher ones.
pub const gap_width = 6

pub data Block {
  entrances: u64 = 0,  // This block's part of the bit string, with a 1 for each entrance.
  codes: [u64; code_width] = [0; code_width],
  gaps: [u64; gap_width] = [0; gap_width],  // The seconds from each mark to the next.
}

// A byte for each mark of a block.
pub type Row = [u8; block_size]

pub inline fn Block.pack(codes: [u8], gaps: [Second; block_size]) -> Block {
  require codes.size == block_size

  var block = Block { entrances: masks.bitmask_x64(k => codes[k] >= entrance_bit) }
  for bit in 0..code_width {
    block.codes[bit] = masks.bitmask_x64(k => (codes[k] & u8(1 << bit)) != 0)
  }

  var low_gaps = [u8(0); block_size]
  for k in 0..block_size { low_gaps[k] = u8.wrap(gaps[k]) }
  for bit in 0..gap_width {
    block.gaps[bit] = masks.bitmask_x64(k => (low_gaps[k] & u8(1 << bit)) != 0)
  }

  block
}

// Turns planes back into a number for each mark.
pub inline fn spread<n>(planes: [u64; n]) -> Row {
  require n <= 8

  var row = [u8(0); block_size]
  for bit in 0..n {
    plane = planes[bit]
    for k in 0..block_size {
      row[k] |= if ((plane >> k) & 1) == 1 { u8(1 << bit) } else { 0 }
    }
  }

  row
}

// Returns each mark's slot, by following the exits' links. They reach no further than the block
// before, whose codes are `earlier`.
pub inline fn follow_links(entrances: u64, codes: Row, earlier: Row) -> Row {
  var slots = [u8(0); block_size]
  for k in 0..block_size {
    link = if ((entrances >> k) & 1) == 1 { u8(0) } else { codes[k] }
    entrance = u8(k) -% link
    here = codes[Int(entrance & 63)]
    before = earlier[Int(entrance & 63)]
    slots[k] = if entrance < block_size { here } else { before }
  }

  slots
}

// Returns the last mark that's less than `elapsed` seconds after the first, if no gap has high
// bits.
pub inline fn Block.find_place(self, elapsed: Second) -> Int {
  require elapsed > 0

  // Times are added up in bytes, on a clock that wraps every 256 seconds. So each lap of that clock
  // has one place with the right reading, and those of the earlier laps are dropped.
  gaps = spread(@gaps)
  ends = vectors.running(gaps, 0, (a, b) => a +% b)
  reading = u8.wrap(elapsed)
  var places = masks.bitmask_x64(k => ends[k] -% reading < gaps[k])
  for _ in 0..min((elapsed - 1) >> 8, block_size) { places = masks.clear_first_set_bit(places) }
  (places | (u64(1) << (block_size - 1))).trailing_zeros()
}

// Returns a bit for the slot of each shift that covers a place, apart from long shifts. Both ends
// of such a shift are among the 64 marks around the place, which start `offset` marks into `first`.
pub inline fn slots_around(first: Block, second: Block, offset: Int) -> u32 {
  require 0 <= offset < block_size

  var planes = [u64(0); code_width]
  for bit in 0..code_width {
    planes[bit] = window(first.codes[bit], second.codes[bit], offset)
  }

  codes = spread(planes)

  // These are the exits in the second half whose links lead into the first.
  var exits = masks.bitmask_x64(k => u8(k) -% codes[k] < 32)
    & ~window(first.entrances, second.entrances, offset)
    & 0xffff_ffff_0000_0000

  var slots = u32(0)
  while exits != 0 {
    exit = exits.trailing_zeros()
    slots |= u32(1) << codes[exit - codes[exit]]
    exits &= exits - 1
  }

  slots
}

// The 64 bits that start `offset` bits into `low`.
inline fn window(low: u64, high: u64, offset: Int) -> u64 {
  require 0 <= offset < 64

  (low >> offset) | ((high <<% 1) <<% (63 - offset))
}
