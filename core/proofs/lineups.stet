// Why the table finds each entry that it has, and what its entries add up to.

part of lineups

spec fn are_distinct(entries: [u32]) -> Bool {
  every j in 0..entries.size {
    every i in 0..j { entries[i] != entries[j] }
  }
}

// From `first` up to `end`, going round if need be, no bucket is empty or has these players.
spec fn are_others(buckets: [Bucket], first: Int, end: Int, players: u32) -> Bool {
  every at, bucket in buckets {
    (bucket.players != 0 and bucket.players != players)
      or if first <= end { at < first or at >= end } else { end <= at < first }
  }
}

spec fn are_full(buckets: [Bucket], first: Int, end: Int) -> Bool {
  are_others(buckets, first, end, 0)
}

spec fn is_indexed(buckets: [Bucket], entries: [u32]) -> Bool {
  2 <= buckets.size <= 1 << 56
    and entries.size > 0
    and entries[0] == 0
    and buckets.count(bucket => bucket.players != 0) < entries.size
    and (every bucket in buckets {
      bucket.index < entries.size and entries[bucket.index] == bucket.players
    })
    and are_reachable(buckets, entries)
}

spec fn are_reachable(buckets: [Bucket], entries: [u32]) -> Bool {
  opaque

  (every players in entries {
    players == 0 or any bucket in buckets { bucket.players == players }
  })
    and every at, bucket in buckets {
      bucket.players == 0 or are_full(buckets, home(bucket.players, buckets.size), at)
    }
}

spec fn home(players: u32, bucket_count: Int) -> Int {
  opaque

  claim bucket_count < 2 or 0 <= result < bucket_count

  if 2 <= bucket_count <= 1 << 56 { first_bucket(players, bucket_count) } else { 0 }
}

proof fn empty_bucket_takes_players(buckets: [Bucket], entries: [u32], free: Int, added: Bucket) {
  require is_indexed(buckets, entries),
    0 <= free < buckets.size,
    buckets[free].players == 0,
    added.players != 0
  require are_others(buckets, home(added.players, buckets.size), free, added.players)
  claim not entries.has(added.players)
  claim if added.index == entries.size {
    is_indexed(buckets.with_item_at(free, added), entries + [added.players])
  }

  after = buckets.with_item_at(free, added)
  unfold are_reachable(buckets, entries)
  unfold are_reachable(after, entries + [added.players])
  prove after[free] == added and every at, bucket in buckets { at == free or after[at] == bucket }
}

proof fn swap_keeps_index(
  before: [Bucket],
  after: [Bucket],
  entries: [u32],
  first: Int,
  found: Int,
) {
  require is_indexed(before, entries), 0 <= first < before.size, 0 <= found < before.size
  require before[found].players != 0,
    first == home(before[found].players, before.size),
    are_full(before, first, found)
  require after == before.with_item_at(first, before[found]).with_item_at(found, before[first])
  claim is_indexed(after, entries)

  unfold are_reachable(before, entries)
  unfold are_reachable(after, entries)
  prove every at, bucket in before { (bucket.players == 0) == (after[at].players == 0) }
  prove every at, bucket in before {
    after[if at == first { found } else if at == found { first } else { at }] == bucket
  }
}

// Totals

spec fn total_of(entries: [u32], values: [u64], query: Query) -> Int {
  opaque

  range_list(0, entries.size).sum(i => term(entries, values, query, i))
}

spec fn term(entries: [u32], values: [u64], query: Query, i: Int) -> Int {
  if 0 <= i < min(entries.size, values.size) { query.share(entries[i], values[i]) } else { 0 }
}

spec fn column(goals: [[u64; 2]], side: Int) -> [u64] {
  goals.map(both => if side == 0 { both[0] } else { both[1] })
}

spec fn Table.value(self, entry: Int, count: Count) -> Int {
  if not (0 <= entry < @players.size) { return 0 }
  match count {
    :seconds => @seconds[entry]
    :goals_for => @goals[entry][0]
    :goals_against => @goals[entry][1]
  }
}

// It has these seconds more than it had, and the same goals.
spec fn Table.has_gained(self, before: Table, query: Query, seconds: Int) -> Bool {
  @held(query) == before.held(query) + if query.count is :seconds { seconds } else { 0 }
}

proof fn zero_adds_nothing(entries: [u32], values: [u64], more_entries: [u32], more_values: [u64]) {
  require entries.size == values.size,
    more_entries.size == entries.size + 1,
    entries.is_prefix_of(more_entries),
    more_values == values + [0]
  claim every query: Query {
    total_of(more_entries, more_values, query) == total_of(entries, values, query)
  } by {
    prove range_list(0, entries.size + 1) == range_list(0, entries.size) + [entries.size]
    sum_same(
      range_list(0, entries.size),
      i => term(entries, values, query, i),
      i => term(more_entries, more_values, query, i),
    )
  }
}

proof fn one_value_changes(entries: [u32], before: [u64], after: [u64], entry: Int) {
  require before.size == entries.size, after.size == entries.size, 0 <= entry < entries.size
  require every i in 0..entries.size { i == entry or after[i] == before[i] }
  claim every query: Query {
    total_of(entries, after, query)
      == total_of(entries, before, query)
        + query.share(entries[entry], after[entry] - before[entry])
  } by {
    sum_differs_at(
      range_list(0, entries.size),
      entry,
      i => term(entries, after, query, i),
      i => term(entries, before, query, i),
    )
  }
}

proof fn one_entry_changes(before: Table, after: Table, entry: Int) {
  require after.players == before.players, 0 <= entry < before.players.size
  require every i in 0..before.players.size {
    i == entry or (after.seconds[i] == before.seconds[i] and after.goals[i] == before.goals[i])
  }

  claim every query: Query {
    after.held(query)
      == before.held(query) + query.share(
        before.players[entry],
        after.value(entry, query.count) - before.value(entry, query.count),
      )
  }

  one_value_changes(before.players, before.seconds, after.seconds, entry)
  one_value_changes(before.players, column(before.goals, 0), column(after.goals, 0), entry)
  one_value_changes(before.players, column(before.goals, 1), column(after.goals, 1), entry)
}

// Places

spec fn lineup_item(lineups: [[u32; block_size]], place: Int) -> u32 {
  if 0 <= place < block_size * lineups.size {
    lineups[place / block_size][place % block_size]
  } else {
    0
  }
}

spec fn places_of(lineups: [[u32; block_size]], query: Query) -> [Bool] {
  claim result.size == block_size * lineups.size

  range_list(0, block_size * lineups.size).map(place => query.matches(lineup_item(lineups, place)))
}

spec fn goals_in(goals: [notes.Goal], lineups: [[u32; block_size]], query: Query) -> Int {
  if query.count is :seconds {
    0
  } else {
    goal_total(goals, query.count is :goals_against, places_of(lineups, query))
  }
}

spec fn high_total(team: Marks, chosen: [Bool], index: Int, planes: Int) -> Int {
  block_total(team, chosen, index, block_size, gap_width + planes)
    - block_total(team, chosen, index, block_size, gap_width)
}

// The gaps that have yet to be added, among a block's first `count` places.
spec fn pending(
  query: Query,
  lineups: [u32; block_size],
  gaps: Row,
  places: u64,
  count: Int,
) -> Int {
  decreases count
  claim places != 0 or result == 0

  if not (0 < count <= block_size) { return 0 }
  pending(query, lineups, gaps, places, count - 1)
    + if has_bit(places, count - 1) { query.share(lineups[count - 1], gaps[count - 1]) } else { 0 }
}

proof fn one_place_fewer(lineups: [u32; block_size], gaps: Row, places: u64, count: Int) {
  spec k = places.trailing_zeros()

  require places != 0, 0 <= count <= block_size
  decreases count

  claim every query: Query {
    pending(query, lineups, gaps, places, count)
      == pending(query, lineups, gaps, places & (places -% 1), count)
        + if k < count { query.share(lineups[k], gaps[k]) } else { 0 }
  }

  vectors.lowest_bit_goes(places)
  if count > 0 { one_place_fewer(lineups, gaps, places, count - 1) }
}

proof fn pending_is_block(
  query: Query,
  lineups: [[u32; block_size]],
  gaps: Row,
  places: u64,
  team: Marks,
  index: Int,
  count: Int,
) {
  require 0 <= index < lineups.size, 0 <= count <= block_size
  require every k in 0..block_size {
    gaps[k] == graphs.low_bits(graphs.gap(team, block_size * index + k), gap_width)
      and (has_bit(places, k) or gaps[k] == 0)
  }

  decreases count
  claim pending(query, lineups[index], gaps, places, count)
    == block_total(team, places_of(lineups, query), index, count, gap_width)

  if count > 0 {
    pending_is_block(query, lineups, gaps, places, team, index, count - 1)
    prove lineup_item(lineups, block_size * index + count - 1) == lineups[index][count - 1]
  }
}

proof fn pending_is_plane(
  query: Query,
  lineups: [[u32; block_size]],
  plane: u64,
  index: Int,
  count: Int,
) {
  require 0 <= index < lineups.size, 0 <= count <= block_size
  decreases count
  claim pending(query, lineups[index], [1; block_size], plane, count)
    == graphs.plane_total(plane, places_of(lineups, query), index, count)

  if count > 0 {
    pending_is_plane(query, lineups, plane, index, count - 1)
    prove lineup_item(lineups, block_size * index + count - 1) == lineups[index][count - 1]
  }
}
