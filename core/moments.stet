// Finds who was on the floor at a second. In a large league most of that time goes on waiting for
// the blocks, so it's in steps: a caller first asks for both teams' blocks, and reads them last.

part of graph

import ./vectors

// Enough to guess which block a second is in, in a list that's small enough to stay in the cache.
// It's only used to prefetch, so a number that wraps can't change an answer.
type Pace { first_block: u32, blocks_per_second: u32 }

const pace_fraction_bits = 24

fn Pace.of(first_block: Size, marks: Marks) -> Pace {
  seconds = Int(marks.times[marks.size]) + 1
  scaled = marks.size * ((1 << pace_fraction_bits) / block_size) / seconds
  Pace { first_block: u32.wrap(first_block), blocks_per_second: u32.wrap(scaled) }
}

// Starts to fetch the blocks and the times that this second will probably need.
pub inline fn Graph.prefetch_second(self, number: Size, second: Second) {
  pace = @paces[number]
  guess = pace.first_block + Int((u64(second) * u64(pace.blocks_per_second)) >> pace_fraction_bits)
  @blocks.prefetch(guess)
  @blocks.prefetch(guess - 1)
  @blocks.prefetch(guess + 1)
  @times.prefetch(pace.first_block)
  @times.prefetch(pace.first_block + 16)
}

// A search that has done all that it can without reading a block.
pub type Search { number: Size, second: Second, block: Size, long_slots: u32 }

// Returns none if the second is before every mark.
pub inline fn Graph.start_search(self, number: Size, second: Second) -> Search? {
  block = try @find_block(number, second)
  Search { number, second, block, long_slots: @long_slots(number, second) }
}

// Returns a bit for each slot below 32 that's on.
pub inline fn Graph.finish_search(self, search: Search?) -> u32 {
  Search { number, second, block, long_slots } = search else return 0
  long_slots | @short_slots(number, block, second)
}

// Returns the last block that starts before this second, and starts to fetch it and its neighbors.
inline fn Graph.find_block(self, number: Size, second: Second) -> Size? {
  var low = @extents[number].first_block, high = @extents[number + 1].first_block
  while high - low > times_at_once {
    decreases high - low

    middle = (low + high) / 2
    if @times[middle] < second { low = middle } else { high = middle }
  }

  times = @times[low..low + times_at_once]
  earlier = u64(masks.bitmask_x32(k => times[k] < second)) & ((u64(1) << (high - low)) - 1)
  if earlier == 0 { return none }

  block = low + earlier.count_ones() - 1
  around = @blocks[block - 1..block + 2]
  around.prefetch(0)
  around.prefetch(1)
  around[2].codes.prefetch(4)
  block
}

// A bit for each slot that has a long shift, if they all last from the first mark to the last one,
// at `end`, as a goalie's does. That saves reading the notes. Otherwise there are no bits.
type Steady { slots: u32 = 0, end: Second = 0 }

fn Steady.of(marks: Marks) -> Steady {
  var steady = Steady { end: marks.times[marks.size] }
  for shift in marks.long_shifts {
    turn = shift.turn
    if turn.enter > marks.times[0] or turn.exit < steady.end or turn.slot >= code_limit {
      return Steady {}
    }

    steady.slots |= u32(1) << turn.slot
  }

  steady
}

// Returns a bit for each slot below 32 that has a long shift at this second, which is after the
// first mark.
inline fn Graph.long_slots(self, number: Size, second: Second) -> u32 {
  steady = @extents[number].steady
  if steady.slots != 0 and second <= steady.end { return steady.slots }

  @notebook.notes_at(@extents[number].notes).small_slots_at(second)
}

// Returns the slots of 32 and more that are on at this second, in order. All their shifts are long.
pub fn Graph.large_slots(self, number: Size, second: Second) -> List<Slot> {
  @notebook.notes_at(@extents[number].notes).large_slots_at(second).sorted()
}

// Returns a bit for the slot of each other shift at this second, given the block that was found.
inline fn Graph.short_slots(self, number: Size, block: Size, second: Second) -> u32 {
  elapsed = second - @times[block]
  around = @blocks[block - 1..block + 2]
  var place = 0
  if @extents[number].first_high_plane == @extents[number + 1].first_high_plane {
    place = around[1].find_place(elapsed)
  } else {
    place = @find_place_among_long_gaps(number, block, elapsed)
  }

  start = block_size + place + 1 - code_limit
  blocks.slots_around(around[start >> 6], around[(start >> 6) + 1], start & 63)
}

simd fn Graph.find_place_among_long_gaps(self, number: Size, block: Size, elapsed: Second) -> Int {
  gaps = @outing(number).gaps(block - @extents[number].first_block)
  ends = vectors.running(gaps, 0, (a, b) => a + b)
  min(masks.bitmask_x64(k => ends[k] < elapsed).count_ones(), block_size - 1)
}
