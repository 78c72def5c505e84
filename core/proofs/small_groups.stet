// Why each group has an item of its own, and why a lineup adds to just those of its groups.

part of small_groups

// How many ways there are to choose `size` of `count` players.
spec fn choices(count: Int, size: Int) -> Int {
  opaque

  decreases count
  claim result >= 0

  if size <= 0 {
    1
  } else if count <= 0 {
    0
  } else {
    choices(count - 1, size) + choices(count - 1, size - 1)
  }
}

proof fn formulas_count_choices(count: Int) {
  require 0 <= count <= 32
  claim choices(count, 0) == 1
    and choices(count, 1) == count
    and choices(count, 2) == pairs_below(count)
  claim choices(count, 3) == trios_below[count]
}

proof fn choices_are_products(count: Int) {
  require 0 <= count
  decreases count
  claim choices(count, 0) == 1 and choices(count, 1) == count
  claim 2 * choices(count, 2) == count * (count - 1)
    and 6 * choices(count, 3) == count * (count - 1) * (count - 2)

  if count > 0 { choices_are_products(count - 1) }
}

proof fn choices_rise(low: Int, high: Int, size: Int) {
  decreases high
  claim low > high or choices(low, size) <= choices(high, size)

  if low < high and high > 0 { choices_rise(low, high - 1, size) }
}

spec fn top(players: u64) -> Int { max(players.bit_width() - 1, 0) }

spec fn below_top(players: u64) -> u64 { players & ~(u64(1) <<% top(players)) }

spec fn index_of(players: u64, size: Int) -> Int {
  opaque

  decreases size
  claim result >= 0

  if size <= 0 {
    0
  } else {
    choices(top(players), size) + index_of(below_top(players), size - 1)
  }
}

proof fn top_comes_off(players: u64) {
  claim (players == 0) == (players.count_ones() == 0) by bits
  claim players == 0
    or (below_top(players).count_ones() == players.count_ones() - 1
      and below_top(players).bit_width() <= top(players)
      and players.bit_width() == top(players) + 1) by bits
}

// Groups come in order of their highest bits.
proof fn index_is_in_range(players: u64, size: Int) {
  require players.count_ones() == size
  decreases size
  claim index_of(players, size) < choices(players.bit_width(), size)
  claim size == 0 or choices(top(players), size) <= index_of(players, size)

  top_comes_off(players)
  if size > 0 {
    index_is_in_range(below_top(players), size - 1)
    choices_rise(below_top(players).bit_width(), top(players), size - 1)
  }
}

proof fn indexes_differ(a: u64, b: u64, size: Int) {
  require a.count_ones() == size, b.count_ones() == size
  decreases size
  claim a == b or index_of(a, size) != index_of(b, size)

  top_comes_off(a)
  top_comes_off(b)
  if size > 0 {
    index_is_in_range(a, size)
    index_is_in_range(b, size)
    choices_rise(a.bit_width(), top(b), size)
    choices_rise(b.bit_width(), top(a), size)
    indexes_differ(below_top(a), below_top(b), size - 1)
    prove a == 0 or b == 0 or top(a) != top(b) or below_top(a) != below_top(b) or a == b by bits
  }
}

// Adding

spec fn lane(sum: Sum, count: Count) -> Int {
  match count {
    :seconds => sum[0]
    :goals_for => sum[1]
    :goals_against => sum[2]
  }
}

spec fn item(sums: [Sum], index: Int, count: Count) -> Int {
  if 0 <= index < sums.size { lane(sums[index], count) } else { 0 }
}

spec fn gain(before: [Sum], after: [Sum], index: Int, count: Count) -> Int {
  item(after, index, count) - item(before, index, count)
}

spec fn has_added_to(
  before: [Sum],
  after: [Sum],
  sum: Sum,
  start: Int,
  size: Int,
  players: u32,
  group: u64,
  count: Count,
) -> Bool {
  group.count_ones() != size
    or gain(before, after, start + index_of(group, size), count)
      == if (group & ~u64(players)) == 0 { lane(sum, count) } else { 0 }
}

// The sum was added to each group of these players, in the items from `start` on, and to no other.
spec fn has_added(
  before: [Sum],
  after: [Sum],
  sum: Sum,
  start: Int,
  size: Int,
  players: u32,
) -> Bool {
  opaque

  (every group: u64 {
    every count: Count {
      has_added_to(before, after, sum, start, size, players, group, count)
    }
  })
    and every index: Int {
      every count: Count {
        start <= index < start + choices(u64(players).bit_width(), size)
          or gain(before, after, index, count) == 0
      }
    }
}

// `rest` has the highest of these players' bits.
spec fn is_top_of(rest: u32, players: u32) -> Bool { (players & (rest | (0 -% rest))) == rest }

proof fn too_few_make_no_group(sums: [Sum], sum: Sum, start: Int, size: Int, players: u32) {
  require players.count_ones() < size
  claim has_added(sums, sums, sum, start, size, players)
}

proof fn lowest_makes_no_group(sums: [Sum], sum: Sum, start: Int, size: Int, players: u32) {
  spec rest = players & (players -% 1)

  require size > 1

  claim is_top_of(rest, players) by bits
  claim has_added(sums, sums, sum, start, size, players ^ rest)

  prove (players ^ rest).count_ones() <= 1 by bits
}

proof fn one_sum_is_added(before: [Sum], after: [Sum], sum: Sum, start: Int, players: u32) {
  require Int.min_value() <= start <= Int.max_value()
  require every index: Int {
    every count: Count {
      gain(before, after, index, count) == if index == start { lane(sum, count) } else { 0 }
    }
  }

  claim has_added(before, after, sum, start, 0, players)

  prove every group: u64 {
    every count: Count {
      has_added_to(before, after, sum, start, 0, players, group, count)
    }
  } by {
    top_comes_off(group)
  }
}

proof fn bit_joins_lower(players: u32, rest: u32, group: u64) {
  spec bit = rest.trailing_zeros()
  spec lower = u64(players ^ rest)
  spec both = u64(players ^ (rest & (rest -% 1)))

  require rest != 0, is_top_of(rest, players)

  claim is_top_of(rest & (rest -% 1), players)
    and lower.bit_width() <= bit
    and both.bit_width() == bit + 1 by bits
  claim if group.bit_width() == bit + 1 {
    (group & ~lower) != 0 and ((group & ~both) == 0) == ((below_top(group) & ~lower) == 0)
  } else {
    ((group & ~both) == 0) == ((group & ~lower) == 0)
  } by bits
}

// The groups whose highest bit is the next one come straight after those that were added so far.
proof fn one_more_player(
  first: [Sum],
  before: [Sum],
  after: [Sum],
  sum: Sum,
  start: Int,
  size: Int,
  players: u32,
  rest: u32,
) {
  spec bit = rest.trailing_zeros()
  spec lower = players ^ rest
  spec both = players ^ (rest & (rest -% 1))
  spec next = start + choices(bit, size)

  require first.size <= 1 << 48, before.size <= 1 << 48, after.size <= 1 << 48
  require size > 0, rest != 0, is_top_of(rest, players)
  require has_added(first, before, sum, start, size, lower),
    has_added(before, after, sum, next, size - 1, lower)

  claim is_top_of(rest & (rest -% 1), players) and has_added(first, after, sum, start, size, both)

  choices_rise(u64(lower).bit_width(), bit, size)
  choices_rise(u64(lower).bit_width(), bit, size - 1)
  prove every group: u64 {
    every count: Count {
      has_added_to(first, after, sum, start, size, both, group, count)
    }
  } by {
    if group.count_ones() == size {
      bit_joins_lower(players, rest, group)
      top_comes_off(group)
      index_is_in_range(group, size)
      choices_rise(group.bit_width(), bit, size)
      choices_rise(bit + 1, top(group), size)
      prove has_added_to(first, before, sum, start, size, lower, group, count)
      prove has_added_to(before, after, sum, next, size - 1, lower, below_top(group), count)
      prove top(group) == bit or gain(before, after, start + index_of(group, size), count) == 0
    }
  }
}

spec fn summed(sums: [Sum], size: Int, query: Query) -> Int {
  if u64(query.players).count_ones() == size {
    item(sums, index_of(query.players, size), query.count)
  } else {
    0
  }
}

proof fn lineup_is_summed(before: [Sum], after: [Sum], sum: Sum, size: Size, lineup: Entry) {
  require size > 0,
    has_added(before, after, sum, 0, size, lineup.players),
    every count: Count { lane(sum, count) == counted(lineup.tally, count) }
  claim every query: Query {
    summed(after, size, query)
      == summed(before, size, query)
        + query.for_size(size).share(lineup.players, counted(lineup.tally, query.count))
  } by {
    prove has_added_to(before, after, sum, 0, size, lineup.players, query.players, query.count)
    prove u64(query.players).count_ones() == query.players.count_ones() by bits
    prove ((u64(query.players) & ~u64(lineup.players)) == 0)
      == ((lineup.players & query.players) == query.players) by bits
  }
}

// Listing

proof fn entry_is_its_sum(sums: [Sum], size: Int, entry: Entry) {
  spec index = index_of(entry.players, size)

  require size > 0,
    u64(entry.players).count_ones() == size,
    every count: Count { counted(entry.tally, count) == item(sums, index, count) }

  claim entry.players != 0
  claim every query: Query {
    if query.is_exact {
      query.share(entry.players, counted(entry.tally, query.count))
        == if index_of(query.players, size) == index { summed(sums, size, query) } else { 0 }
    }
  } by {
    if u64(query.players).count_ones() == size {
      indexes_differ(query.players, entry.players, size)
    }
  }
}

fn only(bit: Int) -> u64 { u64(1) <<% (bit & 63) }

proof fn top_goes_on(lower: u64, bit: Int, size: Int) {
  spec players = lower | only(bit)

  require 0 <= bit <= 32, lower < only(bit), lower.count_ones() == size - 1

  claim players < only(bit + 1) and players < 1 << 33 and players.count_ones() == size by bits
  claim index_of(players, size) == choices(bit, size) + index_of(lower, size - 1)

  prove top(players) == bit by bits
  prove (players & ~(u64(1) <<% bit)) == lower by bits
  unfold index_of(players, size)
}

// A smaller group leaves out the lowest bits.
fn group_of(low: Int, middle: Int, high: Int, size: Int) -> u64 {
  (if size > 2 { only(low) | only(middle) } else if size > 1 { only(middle) } else { 0 })
    | only(high)
}

fn are_bits(low: Int, middle: Int, high: Int, size: Int) -> Bool {
  1 <= size <= largest
    and 0 <= high <= 32
    and (size < 2 or 0 <= middle < high)
    and (size < 3 or 0 <= low < middle)
}

proof fn group_has_index(low: Int, middle: Int, high: Int, size: Int) {
  spec players = group_of(low, middle, high, size)

  require are_bits(low, middle, high, size)

  claim players < 1 << 33 and players.count_ones() == size
  claim index_of(players, size)
    == choices(high, size)
      + (if size > 1 { choices(middle, size - 1) } else { 0 })
      + if size > 2 { low } else { 0 }

  if size == 1 {
    top_goes_on(0, high, 1)
  } else if size == 2 {
    top_goes_on(0, middle, 1)
    top_goes_on(only(middle), high, 2)
  } else {
    choices_are_products(low)
    top_goes_on(0, low, 1)
    top_goes_on(only(low), middle, 2)
    top_goes_on(only(low) | only(middle), high, 3)
  }
}

proof fn first_group_is_first(players: u64, size: Int) {
  require 1 <= size <= largest, players == (1 << size) - 1
  claim players.count_ones() == size and index_of(players, size) == 0

  prove players == group_of(0, size - 2, size - 1, size)

  group_has_index(0, size - 2, size - 1, size)
}

// The lowest bit that has room moves up by one, and those below it go back to the bottom.
proof fn next_group_moves_a_bit(low: Int, middle: Int, high: Int, size: Int) {
  require are_bits(low, middle, high, size), high < 32
  claim next_group(group_of(low, middle, high, size))
    == if size > 2 and low + 1 < middle {
      group_of(low + 1, middle, high, size)
    } else if size > 1 and middle + 1 < high {
      group_of(0, middle + 1, high, size)
    } else {
      group_of(0, size - 2, high + 1, size)
    }

  // All three sizes at once are too much for an importer's proof by bits.
  if size == 1 {
    single_moves_a_bit(high)
  } else if size == 2 {
    pair_moves_a_bit(middle, high)
  } else {
    trio_moves_a_bit(low, middle, high)
  }
}

proof fn single_moves_a_bit(high: Int) {
  require 0 <= high < 32
  claim next_group(only(high)) == only(high + 1) by bits
}

proof fn pair_moves_a_bit(middle: Int, high: Int) {
  require 0 <= middle < high < 32
  claim next_group(only(middle) | only(high))
    == if middle + 1 < high {
      only(middle + 1) | only(high)
    } else {
      only(0) | only(high + 1)
    } by bits
}

proof fn trio_moves_a_bit(low: Int, middle: Int, high: Int) {
  spec next = next_group(only(low) | only(middle) | only(high))

  require 0 <= low < middle < high < 32

  claim if low + 1 < middle { next == (only(low + 1) | only(middle) | only(high)) } by bits
  claim if low + 1 == middle and middle + 1 < high {
    next == (only(0) | only(middle + 1) | only(high))
  } by bits

  claim if low + 1 == middle and middle + 1 == high {
    next == (only(0) | only(1) | only(high + 1))
  } by bits
}

proof fn top_goes_back(players: u64) {
  claim players == 0 or players == (below_top(players) | only(top(players))) by bits
  claim players >= 1 << 32 or top(players) < 32 by bits
}

proof fn next_group_is_next(players: u64, size: Int) {
  spec next = next_group(players)

  require 1 <= size <= largest, 0 < players < 1 << 32, players.count_ones() == size

  claim next < 1 << 33
    and next.count_ones() == size
    and index_of(next, size) == index_of(players, size) + 1

  (second, third) = (below_top(players), below_top(below_top(players)))
  (low, middle, high) = (top(third), top(second), top(players))
  prove are_bits(low, middle, high, size)
      and high < 32
      and players == group_of(low, middle, high, size) by {
    top_comes_off(players)
    top_comes_off(second)
    top_comes_off(third)
    top_comes_off(below_top(third))
    top_goes_back(players)
    top_goes_back(second)
    top_goes_back(third)
  }

  moved_bit_adds_one(low, middle, high, size, players, next)
}

proof fn moved_bit_adds_one(low: Int, middle: Int, high: Int, size: Int, players: u64, next: u64) {
  require are_bits(low, middle, high, size), high < 32, 0 < players < 1 << 32
  require players == group_of(low, middle, high, size), next == next_group(players)
  claim next < 1 << 33
    and next.count_ones() == size
    and index_of(next, size) == index_of(players, size) + 1

  group_has_index(low, middle, high, size)
  next_group_moves_a_bit(low, middle, high, size)
  if size > 2 and low + 1 < middle {
    group_has_index(low + 1, middle, high, size)
  } else if size > 1 and middle + 1 < high {
    group_has_index(0, middle + 1, high, size)
  } else {
    group_has_index(0, size - 2, high + 1, size)
  }

  choices_are_products(0)
  choices_are_products(1)
  choices_are_products(max(middle, 0))
  choices_are_products(high)
}
