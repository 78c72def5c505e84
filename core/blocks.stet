// Sixty-four marks in twelve words. Each word is a *plane*, with one bit of a number for each mark.
// That makes a sum of gaps a few counts of ones, and lets vector code unpack a whole block at once.

part proofs/blocks

import masks
import ./marks { block_size, code_width, entrance_bit }
import ./sheets { Second }
import ./vectors

// A block has the low bits of each gap. The graph keeps any higher ones.
pub const gap_width = 6

pub data Block {
  entrances: u64 = 0,  // This block's part of the bit string, with a 1 for each entrance.
  codes: [u64; code_width] = [0; code_width],
  gaps: [u64; gap_width] = [0; gap_width],  // The seconds from each mark to the next.
}

// A byte for each mark of a block.
pub type MarkBytes = [u8; block_size]

// The number that some planes hold for one mark.
pub spec fn column(planes: [u64], k: Int) -> Int {
  claim 0 <= result < 64

  digit(planes, 0, k)
    + 2 * digit(planes, 1, k)
    + 4 * digit(planes, 2, k)
    + 8 * digit(planes, 3, k)
    + 16 * digit(planes, 4, k)
    + 32 * digit(planes, 5, k)
}

spec fn digit(planes: [u64], bit: Int, k: Int) -> Int {
  if 0 <= bit < planes.size and has_bit(planes[bit], k) { 1 } else { 0 }
}

// A block has this code and the low bits of this gap for its mark k.
pub spec fn Block.has_mark(self, k: Int, code: u8, gap: Int) -> Bool {
  has_bit(@entrances, k) == (code >= entrance_bit)
    and column(@codes, k) == code % 32
    and column(@gaps, k) == gap % 64
}

pub inline fn Block.pack(codes: [u8], gaps: [Second; block_size]) -> Block {
  require codes.size == block_size
  claim every k in 0..block_size { result.has_mark(k, codes[k], gaps[k]) }

  var block = Block { entrances: masks.bitmask_x64(k => codes[k] >= entrance_bit) }
  gather(codes, edit block.codes)

  var low_gaps = [u8(0); block_size]
  for k in 0..block_size { low_gaps[k] = u8.wrap(gaps[k]) }
  gather(low_gaps, edit block.gaps)
  block
}

// Turns the low bits of a number for each mark into planes.
inline fn gather<n>(bytes: [u8], edit planes: [u64; n]) {
  require bytes.size == block_size, n <= 6
  claim every k in 0..block_size { column(planes, k) == bytes[k] % (1 << n) }

  for bit in 0..n {
    invariant every low in 0..bit {
      every k in 0..block_size { has_bit(planes[low], k) == ((bytes[k] & u8(1 << low)) != 0) }
    }

    planes[bit] = masks.bitmask_x64(k => (bytes[k] & u8(1 << bit)) != 0)
  }

  prove every k in 0..block_size { column(planes, k) == bytes[k] % (1 << n) } by {
    byte_has_digits(bytes[k])
  }
}

// Turns planes back into a number for each mark.
pub inline fn spread<n>(planes: [u64; n]) -> MarkBytes {
  require n <= 6
  claim every k in 0..block_size { result[k] == column(planes, k) }

  var bytes = [u8(0); block_size]
  for bit in 0..n {
    invariant every k in 0..block_size {
      bytes[k] < 1 << bit and bytes[k] == column(planes[..bit], k)
    }

    plane = planes[bit]
    spec before = bytes
    for k in 0..block_size {
      invariant every j in 0..block_size {
        bytes[j] == before[j] + if j < k and has_bit(plane, j) { 1 << bit } else { 0 }
      }

      prove (bytes[k] | u8(1 << bit)) == bytes[k] + (1 << bit)
      bytes[k] |= if ((plane >> k) & 1) == 1 { u8(1 << bit) } else { 0 }
    }
  }

  bytes
}

// Returns each mark's slot, by following the exits' links. They reach no further than the block
// before, whose codes are `earlier`.
pub inline fn follow_links(entrances: u64, codes: MarkBytes, earlier: MarkBytes) -> MarkBytes {
  proved require every code in codes { code < 32 }
  claim every k in 0..block_size { result[k] == linked(entrances, codes, earlier, k) }

  var slots = [u8(0); block_size]
  for k in 0..block_size {
    link = if ((entrances >> k) & 1) == 1 { u8(0) } else { codes[k] }
    entrance = u8(k) -% link
    here = codes[Int(entrance & 63)]
    before = earlier[Int(entrance & 63)]
    slots[k] = if entrance < block_size { here } else { before }
  }

  slots
}

pub spec fn linked(entrances: u64, codes: MarkBytes, earlier: MarkBytes, k: Int) -> u8 {
  require 0 <= k < block_size

  entrance = if has_bit(entrances, k) { k } else { k - codes[k] % 32 }
  if entrance >= 0 { codes[entrance] } else { earlier[entrance + block_size] }
}

// Returns the last mark that's less than `elapsed` seconds after the first, if no gap has high
// bits.
pub inline fn Block.find_place(self, elapsed: Second, times: ProofOnly<List<Second>>) -> Int {
  require elapsed > 0
  proved require times.size == block_size + 1
    and every k in 0..block_size { column(@gaps, k) == times[k + 1] - times[k] }
  claim 0 <= result < block_size
  claim times[result] - times[0] < elapsed
    and (result == block_size - 1 or elapsed <= times[result + 1] - times[0])

  // Times are added up in bytes, on a clock that wraps every 256 seconds. So each lap of that clock
  // has one place with the right reading, and those of the earlier laps are dropped.
  gaps = spread(@gaps)
  ends = running_clock(gaps)
  prove every k in 0..block_size {
    times[k + 1] >= times[0] and ends[k] == (times[k + 1] - times[0]) % 256
  }

  reading = u8.wrap(elapsed)
  var places = masks.bitmask_x64(k => ends[k] -% reading < gaps[k])
  spec laps = times.map(time => laps_by(time - times[0], elapsed))
  prove every k in 0..block_size {
    has_bit(places, k) == (laps[k + 1] > laps[k]) and 0 <= laps[k + 1] - laps[k] <= 1
  } by {
    reading_ends_lap(times[k] - times[0], gaps[k], elapsed)
  }

  prove every j in 0..block_size + 1 {
    every i in 0..j { laps[i] <= laps[j] }
  }

  prove every j in 0..block_size + 1 { laps[j] <= j }
  for _dropped in 0..min((elapsed - 1) >> 8, block_size) {
    invariant are_laps_left(places, laps, _dropped)

    places = masks.clear_first_set_bit(places)
  }

  place = (places | (u64(1) << (block_size - 1))).trailing_zeros()
  proof first_or_last_bit(places)
  proof first_lap_left(places, laps, min((elapsed - 1) >> 8, block_size), place)
  place
}

inline fn running_clock(gaps: MarkBytes) -> MarkBytes {
  claim result[0] == gaps[0], every k in 1..block_size { result[k] == result[k - 1] +% gaps[k] }

  vectors.running(gaps, 0, (a, b) => a +% b)
}

// Returns a bit for the slot of each shift that covers a place, apart from long shifts. Both ends
// of such a shift are among the 64 marks around the place, which start `offset` marks into `first`.
pub inline fn slots_around(first: Block, second: Block, offset: Int) -> u32 {
  require 0 <= offset < block_size
  claim every slot in 0..32 {
    has_bit(result, slot)
      == any exit in offset + 32..offset + 64 { leads_back(first, second, offset + 32, exit, slot) }
  }

  var planes = [u64(0); code_width]
  for bit in 0..code_width {
    invariant every low in 0..bit {
      planes[low] == window(first.codes[low], second.codes[low], offset)
    }

    planes[bit] = window(first.codes[bit], second.codes[bit], offset)
  }

  codes = spread(planes)
  prove every k in 0..block_size {
    codes[k] == code_in(first, second, offset + k) and codes[k] < 32
  }

  // These are the exits in the second half whose links lead into the first.
  var exits = masks.bitmask_x64(k => u8(k) -% codes[k] < 32)
    & ~window(first.entrances, second.entrances, offset)
    & 0xffff_ffff_0000_0000

  prove every k in 0..block_size {
    has_bit(exits, k)
      == (k >= 32 and k - codes[k] < 32 and not is_entrance_in(first, second, offset + k))
  }

  spec all = exits
  spec var done = 32
  var slots = u32(0)
  while exits != 0 {
    invariant 32 <= done <= 64
      and every k in 0..block_size { has_bit(exits, k) == (k >= done and has_bit(all, k)) }
    invariant every slot in 0..32 {
      has_bit(slots, slot)
        == any at in offset + 32..offset + done { leads_back(first, second, offset + 32, at, slot) }
    }

    decreases exits

    exit = masks.first_set_bit(exits)
    prove every at in offset + done..offset + exit {
      every slot in 0..32 { not leads_back(first, second, offset + 32, at, slot) }
    } by {
      prove not has_bit(exits, at - offset) and not has_bit(all, at - offset)
    }

    slots = vectors.with_bit(slots, codes[exit - codes[exit]])
    exits = masks.clear_first_set_bit(exits)
    spec done = exit + 1
  }

  prove every at in offset + done..offset + 64 {
    every slot in 0..32 { not leads_back(first, second, offset + 32, at, slot) }
  } by {
    prove not has_bit(exits, at - offset) and not has_bit(all, at - offset)
  }

  slots
}

// These read a mark of two blocks that lie end to end.
pub spec fn code_in(first: Block, second: Block, at: Int) -> Int {
  if at < block_size { column(first.codes, at) } else { column(second.codes, at - block_size) }
}

pub spec fn is_entrance_in(first: Block, second: Block, at: Int) -> Bool {
  if at < block_size {
    has_bit(first.entrances, at)
  } else {
    has_bit(second.entrances, at - block_size)
  }
}

// Says whether a mark is an exit whose link leads to this slot, at a mark before `middle`.
pub spec fn leads_back(first: Block, second: Block, middle: Int, exit: Int, slot: Int) -> Bool {
  entrance = exit - code_in(first, second, exit)
  not is_entrance_in(first, second, exit)
    and entrance < middle
    and code_in(first, second, entrance) == slot
}

// The 64 bits that start `offset` bits into `low`.
inline fn window(low: u64, high: u64, offset: Int) -> u64 {
  require 0 <= offset < 64
  claim every k in 0..64 {
    has_bit(result, k)
      == if offset + k < 64 { has_bit(low, offset + k) } else { has_bit(high, offset + k - 64) }
  }

  (low >> offset) | ((high <<% 1) <<% (63 - offset))
}
