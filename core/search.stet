// Finds who was on the floor at a second. In a large league most of that time goes on waiting for
// the blocks, so it's in steps: a caller first asks for both teams' blocks, and reads them last.

part of graph

import ./vectors

// Enough to guess which block a second is in, in a list that's small enough to stay in the cache.
// It's only used to prefetch, so a number that wraps can't change an answer.
type Pace { first_block: u32, blocks_per_second: u32 }

const pace_fraction_bits = 24

fn Pace.of(first_block: Size, marks: Marks) -> Pace {
  seconds = Int(marks.times[marks.size]) + 1
  scaled = marks.size * ((1 << pace_fraction_bits) / block_size) / seconds
  Pace { first_block: u32.wrap(first_block), blocks_per_second: u32.wrap(scaled) }
}

// Starts to fetch the blocks and the times that this second will probably need.
pub inline fn Graph.prefetch_second(self, number: Size, second: Second) {
  pace = @paces[number]
  guess = pace.first_block + Int((u64(second) * u64(pace.blocks_per_second)) >> pace_fraction_bits)
  @blocks.prefetch(guess)
  @blocks.prefetch(guess - 1)
  @blocks.prefetch(guess + 1)
  @times.prefetch(pace.first_block)
  @times.prefetch(pace.first_block + 16)
}

// A search that has done all that it can without reading a block.
pub type Search { number: Size, second: Second, block: Size, long_slots: u32 }

// A search has the block that its second is in, and the long shifts that are on then.
pub spec fn Graph.is_begun(self, search: Search) -> Bool {
  search.number < @added.size
    and @is_block_of(search.number, search.block, search.second)
    and has_long_slots(search.long_slots, @added[search.number].marks, search.second)
}

// Returns none if the second is before every mark.
pub inline fn Graph.start_search(self, number: Size, second: Second) -> Search? {
  proved require number < @added.size
  claim if result is some(search) {
    @is_begun(search) and search.is_for(number, second)
  } else {
    every turn in @added[number].marks.turns { turn.enter >= second }
  }

  proof turns_are_within_times(@added[number].marks)
  block = try @find_block(number, second)
  Search { number, second, block, long_slots: @long_slots(number, second) }
}

pub spec fn Search.is_for(self, number: Int, second: Int) -> Bool {
  @number == number and @second == second
}

// Returns a bit for each slot below 32 that's on.
pub inline fn Graph.finish_search(self, search: Search?) -> u32 {
  proved require if search is some(begun) { @is_begun(begun) }
  claim if search is some(begun) {
    every slot in 0..code_limit {
      has_bit(result, slot) == tidy.is_on(@added[begun.number].marks.turns, slot, begun.second)
    }
  } else {
    result == 0
  }

  Search { number, second, block, long_slots } = search else return 0
  short_slots = @short_slots(number, block, second)
  proof turns_are_long_or_short(@added[number].marks, second)

  long_slots | short_slots
}

// Returns the last block that starts before this second, and starts to fetch it and its neighbors.
inline fn Graph.find_block(self, number: Size, second: Second) -> Size? {
  spec marks = @added[number].marks
  spec first = @extents[number].first_block
  spec end = @extents[number + 1].first_block

  proved require number < @added.size
  claim never panics
  claim if result is some(block) {
    @is_block_of(number, block, second)
  } else {
    marks.size == 0 or marks.times[0] >= second
  }

  prove is_stored(
    @added[number],
    @extents[number],
    @extents[number + 1],
    @blocks,
    @times,
    @high_planes,
  )
  prove every j in first..end {
    every i in first..j { @times[i] <= @times[j] }
  }

  var low = @extents[number].first_block, high = @extents[number + 1].first_block
  while high - low > times_at_once {
    invariant first <= low <= high <= end and (low < high or first == end)
    invariant (low == first or @times[low] < second) and (high == end or @times[high] >= second)
    decreases high - low

    middle = (low + high) / 2
    if @times[middle] < second { low = middle } else { high = middle }
  }

  times = @times[low..low + times_at_once]
  passed = u64(masks.bitmask_x32(k => times[k] < second))
  earlier = passed & ((u64(1) << (high - low)) - 1)
  prove every k in 0..64 {
    has_bit(earlier, k) == (low + k < high and @times[low + k] < second)
  }

  proof ones_are_a_run(earlier)
  prove has_bit(earlier, 0) == (earlier != 0) and not has_bit(earlier, earlier.count_ones())
  prove earlier == 0 or has_bit(earlier, earlier.count_ones() - 1)
  if earlier == 0 { return none }

  block = low + earlier.count_ones() - 1
  around = @blocks[block - 1..block + 2]
  around.prefetch(0)
  around.prefetch(1)
  around[2].codes.prefetch(4)
  block
}

// A bit for each slot that has a long shift, if they all last from the first mark to the last one,
// at `end`, as a goalie's does. That saves reading the notes. Otherwise there are no bits.
type Steady { slots: u32 = 0, end: Second = 0 }

fn Steady.of(marks: Marks) -> Steady {
  claim result.is_true_of(marks)

  var steady = Steady { end: marks.times[marks.size] }
  for i, shift in marks.long_shifts {
    invariant every done in marks.long_shifts[..i] {
      done.turn.enter <= marks.times[0] and done.turn.exit >= steady.end
    }

    invariant every slot in 0..code_limit {
      has_bit(steady.slots, slot) == any done in marks.long_shifts[..i] { done.turn.slot == slot }
    }

    turn = shift.turn
    if turn.enter > marks.times[0] or turn.exit < steady.end or turn.slot >= code_limit {
      return Steady {}
    }

    steady.slots = vectors.with_bit(steady.slots, turn.slot)
  }

  steady
}

// Returns a bit for each slot below 32 that has a long shift at this second, which is after the
// first mark.
inline fn Graph.long_slots(self, number: Size, second: Second) -> u32 {
  proved require number < @added.size and @added[number].marks.times[0] < second
  claim never panics
  claim has_long_slots(result, @added[number].marks, second)

  proof long_shifts_are_turns(@added[number].marks, second)
  steady = @extents[number].steady
  if steady.slots != 0 and second <= steady.end { return steady.slots }

  @notebook.notes_at(@extents[number].notes).small_slots_at(second)
}

// Returns the slots of 32 and more that are on at this second, in order. All their shifts are long.
pub fn Graph.large_slots(self, number: Size, second: Second) -> List<Slot> {
  spec turns = @added[number].marks.turns

  proved require number < @added.size
  claim never panics
  claim every slot: Slot {
    result.has(slot) == (slot >= code_limit and tidy.is_on(turns, slot, second))
  }

  claim if tidy.are_apart(turns) { tidy.is_rising(result) }

  proof long_shifts_are_turns(@added[number].marks, second)
  @notebook.notes_at(@extents[number].notes).large_slots_at(second).sorted()
}

// Returns a bit for the slot of each other shift at this second, given the block that was found.
inline fn Graph.short_slots(self, number: Size, block: Size, second: Second) -> u32 {
  spec marks = @added[number].marks
  spec index = block - @extents[number].first_block

  proved require number < @added.size and @is_block_of(number, block, second)
  claim never panics
  claim every slot in 0..code_limit { has_bit(result, slot) == is_on_short(marks, slot, second) }

  proof blocks_around(self, number, block)
  elapsed = second - @times[block]
  around = @blocks[block - 1..block + 2]
  var place = 0
  if @extents[number].first_high_plane == @extents[number + 1].first_high_plane {
    place = around[1].find_place(
      elapsed,
      proof_only(marks.times[block_size * index..block_size * index + block_size + 1]),
    )
  } else {
    place = @find_place_among_long_gaps(number, block, elapsed)
  }

  start = block_size + place + 1 - code_limit
  proof short_turns_lead_back(
    marks,
    around[start >> 6],
    around[(start >> 6) + 1],
    index - 1 + (start >> 6),
    start & 63,
    second,
  )
  blocks.slots_around(around[start >> 6], around[(start >> 6) + 1], start & 63)
}

simd fn Graph.find_place_among_long_gaps(self, number: Size, block: Size, elapsed: Second) -> Int {
  spec times = @added[number].marks.times
  spec first = block_size * (block - @extents[number].first_block)

  proved require number < @added.size and elapsed > 0
  proved require @extents[number].first_block <= block < @extents[number + 1].first_block
  claim never panics
  claim 0 <= result < block_size
  claim times[first + result] - times[first] < elapsed
    and (result == block_size - 1 or elapsed <= times[first + result + 1] - times[first])

  gaps = @outing(number).gaps(block - @extents[number].first_block)
  ends = running_times(gaps, proof_only(times[first..first + block_size + 1]))
  prove every k in 0..block_size { ends[k] == times[first + k + 1] - times[first] }
  passed = masks.bitmask_x64(k => ends[k] < elapsed)
  proof ones_are_a_run(passed)
  place = min(passed.count_ones(), block_size - 1)
  prove (place == 0 or has_bit(passed, place - 1))
    and (place == block_size - 1 or not has_bit(passed, place))
  place
}

inline fn running_times(
  gaps: [Second; block_size],
  times: ProofOnly<List<Second>>,
) -> [Second; block_size] {
  proved require times.size > block_size,
    every k in 0..block_size { gaps[k] == times[k + 1] - times[k] }
  claim never panics
  claim result[0] == gaps[0], every k in 1..block_size { result[k] == result[k - 1] + gaps[k] }

  vectors.running(gaps, 0, (a, b) => a + b)
}
