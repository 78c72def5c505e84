// Why the table finds each entry that it has, and what its entries add up to.

part of lineups

spec fn are_distinct(entries: [u32]) -> Bool {
  every j in 0..entries.size {
    every i in 0..j { entries[i] != entries[j] }
  }
}

// From `first` up to `end`, going round if need be, no bucket is empty or has these players.
spec fn are_others(buckets: [Bucket], first: Int, end: Int, players: u32) -> Bool {
  every at, bucket in buckets {
    (bucket.players != 0 and bucket.players != players)
      or if first <= end { at < first or at >= end } else { end <= at < first }
  }
}

spec fn are_full(buckets: [Bucket], first: Int, end: Int) -> Bool {
  are_others(buckets, first, end, 0)
}

spec fn is_indexed(buckets: [Bucket], entries: [u32]) -> Bool {
  2 <= buckets.size <= 1 << 56
    and entries.size > 0
    and entries[0] == 0
    and buckets.count(bucket => bucket.players != 0) < entries.size
    and (every bucket in buckets {
      bucket.index < entries.size and entries[bucket.index] == bucket.players
    })
    and are_reachable(buckets, entries)
}

spec fn are_reachable(buckets: [Bucket], entries: [u32]) -> Bool {
  opaque

  (every players in entries {
    players == 0 or any bucket in buckets { bucket.players == players }
  })
    and every at, bucket in buckets {
      bucket.players == 0 or are_full(buckets, home(bucket.players, buckets.size), at)
    }
}

spec fn home(players: u32, bucket_count: Int) -> Int {
  opaque

  claim bucket_count < 2 or 0 <= result < bucket_count

  if 2 <= bucket_count <= 1 << 56 { first_bucket(players, bucket_count) } else { 0 }
}

proof fn empty_bucket_takes_players(buckets: [Bucket], entries: [u32], free: Int, added: Bucket) {
  require is_indexed(buckets, entries),
    0 <= free < buckets.size,
    buckets[free].players == 0,
    added.players != 0
  require are_others(buckets, home(added.players, buckets.size), free, added.players)
  claim not entries.has(added.players)
  claim if added.index == entries.size {
    is_indexed(buckets.with_item_at(free, added), entries + [added.players])
  }
}

proof fn swap_keeps_index(
  before: [Bucket],
  after: [Bucket],
  entries: [u32],
  first: Int,
  found: Int,
) {
  require is_indexed(before, entries), 0 <= first < before.size, 0 <= found < before.size
  require before[found].players != 0,
    first == home(before[found].players, before.size),
    are_full(before, first, found)
  require after == before.with_item_at(first, before[found]).with_item_at(found, before[first])
  claim is_indexed(after, entries)
}

// Totals

spec fn total_of(entries: [u32], values: [u64], query: Query) -> Int {
  opaque

  range_list(0, entries.size).sum(i => term(entries, values, query, i))
}

spec fn term(entries: [u32], values: [u64], query: Query, i: Int) -> Int {
  if 0 <= i < min(entries.size, values.size) { query.share(entries[i], values[i]) } else { 0 }
}

spec fn column(goals: [[u64; 2]], side: Int) -> [u64] {
  goals.map(both => if side == 0 { both[0] } else { both[1] })
}

spec fn Table.value(self, entry: Int, count: Count) -> Int {
  if not (0 <= entry < @players.size) { return 0 }
  match count {
    :seconds => @seconds[entry]
    :goals_for => @goals[entry][0]
    :goals_against => @goals[entry][1]
  }
}

// It has these seconds more than it had, and the same goals.
spec fn Table.has_gained(self, before: Table, query: Query, seconds: Int) -> Bool {
  @held(query) == before.held(query) + if query.count is :seconds { seconds } else { 0 }
}

proof fn zero_adds_nothing(entries: [u32], values: [u64], more_entries: [u32], more_values: [u64]) {
  require entries.size == values.size,
    more_entries.size == entries.size + 1,
    entries.is_prefix_of(more_entries),
    more_values == values + [0]
  claim every query: Query {
    total_of(more_entries, more_values, query) == total_of(entries, values, query)
  } by {
    prove range_list(0, entries.size + 1) == range_list(0, entries.size) + [entries.size]
  }
}

proof fn one_value_changes(entries: [u32], before: [u64], after: [u64], entry: Int) {
  require before.size == entries.size, after.size == entries.size, 0 <= entry < entries.size
  require every i in 0..entries.size { i == entry or after[i] == before[i] }
  claim every query: Query {
    total_of(entries, after, query)
      == total_of(entries, before, query)
        + query.share(entries[entry], after[entry] - before[entry])
  } by {
    sum_differs_at(
      range_list(0, entries.size),
      entry,
      i => term(entries, after, query, i),
      i => term(entries, before, query, i),
    )
  }
}

proof fn one_entry_changes(before: Table, after: Table, entry: Int) {
  require after.players == before.players, 0 <= entry < before.players.size
  require every i in 0..before.players.size {
    i == entry or (after.seconds[i] == before.seconds[i] and after.goals[i] == before.goals[i])
  }

  claim every query: Query {
    after.held(query)
      == before.held(query) + query.share(
        before.players[entry],
        after.value(entry, query.count) - before.value(entry, query.count),
      )
  }

  one_value_changes(before.players, before.seconds, after.seconds, entry)
  one_value_changes(before.players, column(before.goals, 0), column(after.goals, 0), entry)
  one_value_changes(before.players, column(before.goals, 1), column(after.goals, 1), entry)
}

// Places

spec fn lineup_item(lineups: [[u32; block_size]], place: Int) -> u32 {
  if 0 <= place < block_size * lineups.size {
    lineups[place / block_size][place % block_size]
  } else {
    0
  }
}

spec fn places_of(lineups: [[u32; block_size]], query: Query) -> [Bool] {
  claim result.size == block_size * lineups.size

  range_list(0, block_size * lineups.size).map(place => query.matches(lineup_item(lineups, place)))
}

spec fn goals_in(goals: [notes.Goal], lineups: [[u32; block_size]], query: Query) -> Int {
  if query.count is :seconds {
    0
  } else {
    goal_total(goals, query.count is :goals_against, places_of(lineups, query))
  }
}

spec fn high_total(team: Marks, chosen: [Bool], index: Int, planes: Int) -> Int {
  block_total(team, chosen, index, block_size, gap_width + planes)
    - block_total(team, chosen, index, block_size, gap_width)
}

// The gaps that have yet to be added, among a block's first `count` places.
spec fn pending(
  query: Query,
  lineups: [u32; block_size],
  gaps: MarkBytes,
  places: u64,
  count: Int,
) -> Int {
  decreases count
  claim places != 0 or result == 0

  if not (0 < count <= block_size) { return 0 }
  pending(query, lineups, gaps, places, count - 1)
    + if has_bit(places, count - 1) { query.share(lineups[count - 1], gaps[count - 1]) } else { 0 }
}

proof fn one_place_fewer(lineups: [u32; block_size], gaps: MarkBytes, places: u64, count: Int) {
  spec k = places.trailing_zeros()

  require places != 0, 0 <= count <= block_size
  decreases count

  claim every query: Query {
    pending(query, lineups, gaps, places, count)
      == pending(query, lineups, gaps, places & (places -% 1), count)
        + if k < count { query.share(lineups[k], gaps[k]) } else { 0 }
  }

  vectors.lowest_bit_goes(places)
  if count > 0 { one_place_fewer(lineups, gaps, places, count - 1) }
}

proof fn pending_is_block(
  query: Query,
  lineups: [[u32; block_size]],
  gaps: MarkBytes,
  places: u64,
  team: Marks,
  index: Int,
  count: Int,
) {
  require 0 <= index < lineups.size, 0 <= count <= block_size
  require every k in 0..block_size {
    gaps[k] == graphs.low_bits(graphs.gap(team, block_size * index + k), gap_width)
      and (has_bit(places, k) or gaps[k] == 0)
  }

  decreases count
  claim pending(query, lineups[index], gaps, places, count)
    == block_total(team, places_of(lineups, query), index, count, gap_width)

  if count > 0 {
    pending_is_block(query, lineups, gaps, places, team, index, count - 1)
  }
}

proof fn pending_is_plane(
  query: Query,
  lineups: [[u32; block_size]],
  plane: u64,
  index: Int,
  count: Int,
) {
  require 0 <= index < lineups.size, 0 <= count <= block_size
  decreases count
  claim pending(query, lineups[index], [1; block_size], plane, count)
    == graphs.plane_total(plane, places_of(lineups, query), index, count)

  if count > 0 { pending_is_plane(query, lineups, plane, index, count - 1) }
}

// Lineups

spec fn flip_of(slot: u8, bits: [u8; lineup_bits], kept: u32) -> u32 {
  (u32(1) <<% Int(bits[Int(slot & 31)] & 31)) & kept
}

spec fn last_before(lineups: [[u32; block_size]], index: Int) -> u32 {
  if 0 < index <= lineups.size { lineups[index - 1][block_size - 1] } else { 0 }
}

spec fn are_flips(
  lineups: [u32; block_size],
  before: u32,
  slots: MarkBytes,
  bits: [u8; lineup_bits],
  kept: u32,
  count: Int,
) -> Bool {
  every k in 0..min(count, block_size) {
    lineups[k] == ((if k == 0 { before } else { lineups[k - 1] }) ^ flip_of(slots[k], bits, kept))
  }
}

// It has the bits of just the players who cover this place, and aren't left out.
spec fn is_lineup(lineup: u32, team: Marks, names: Names, place: Int) -> Bool {
  opaque

  every k in 0..32 {
    has_bit(lineup, k)
      == (k < names.by_bit.size and credit.is_on(team, names.roster(), names.by_bit[k], place))
  }
}

proof fn flips_give_lineups(
  team: Marks,
  slot_bytes: [MarkBytes],
  bits: [u8; lineup_bits],
  kept: u32,
  lineups: [[u32; block_size]],
  names: Names,
  count: Int,
) {
  require team.is_valid(),
    tidy.are_apart(team.turns),
    every turn in team.turns { turn.slot < names.by_slot.size }
  require names.agree_with(bits),
    names.are_kept(kept),
    graphs.has_slots(slot_bytes, team),
    slot_bytes.size == lineups.size,
    0 <= count <= team.size
  require every index in 0..slot_bytes.size {
    are_flips(
      lineups[index],
      last_before(lineups, index),
      slot_bytes[index],
      bits,
      kept,
      block_size,
    )
  }

  decreases count
  claim every place in -1..count { is_lineup(lineup_item(lineups, place), team, names, place) }

  place = count - 1
  if count > 0 {
    (slot, before) = (team.slot_at(place), lineup_item(lineups, place - 1))
    flips_give_lineups(team, slot_bytes, bits, kept, lineups, names, place)
    marks.mark_moves_one_player(team, place)
    prove lineup_item(lineups, place)
      == (before ^ flip_of(graphs.byte_at(slot_bytes, place), bits, kept))
    prove every k, player in names.by_bit {
      credit.is_on(team, names.roster(), player, place)
        == (credit.is_on(team, names.roster(), player, place - 1)
          != (k == bits[slot] and has_bit(kept, k)))
    }
  }
}

pub proof fn masks_compare_by_bits(a: u32, b: u32) {
  claim (a == b) == every k in 0..32 { has_bit(a, k) == has_bit(b, k) } by bits
  claim ((a & b) == b) == every k in 0..32 { has_bit(a, k) or not has_bit(b, k) } by bits
  claim (b == 0) == every k in 0..32 { not has_bit(b, k) } by bits
}

proof fn bits_match_as_ids(lineup: u32, team: Marks, names: Names, place: Int, query: Query) {
  require is_lineup(lineup, team, names, place),
    is_rising(names.by_bit),
    names.by_bit.size <= lineup_bits
  require every player in names.by_slot { names.by_bit.has(player) }
  claim query.matches(lineup) == query.by_ids(names.by_bit).matches(team, names.roster(), place)

  question = query.by_ids(names.by_bit)
  masks_compare_by_bits(lineup, query.players)
  unfold question.matches(team, names.roster(), place)
  if vectors.are_below(query.players, names.by_bit.size) {
    prove every k, player in names.by_bit {
      question.players.has(player) == has_bit(query.players, k)
    }

    prove every player in question.players {
      vectors.is_chosen(names.by_bit, query.players, 32, player)
    }

    prove (question.players.size > 0) == (query.players != 0)
  }
}

proof fn lineups_give_credit(
  graph: Graph,
  number: Int,
  lineups: [[u32; block_size]],
  names: Names,
  query: Query,
) {
  spec outing = graph.added[number]

  require 0 <= number < graph.added.size,
    outing.is_sound(),
    outing.marks.codes.size == block_size * lineups.size
  require is_rising(names.by_bit),
    names.by_bit.size <= lineup_bits,
    every player in names.by_slot { names.by_bit.has(player) }
  require every place in 0..outing.marks.size {
    is_lineup(lineup_item(lineups, place), outing.marks, names, place)
  }

  claim outing.unflagged(query.count, places_of(lineups, query))
    == credit.in_outing(graph, number, names.roster(), query.by_ids(names.by_bit))

  question = query.by_ids(names.by_bit)
  prove every place in 0..outing.marks.size {
    query.matches(lineup_item(lineups, place))
      == question.matches(outing.marks, names.roster(), place)
  } by {
    bits_match_as_ids(lineup_item(lineups, place), outing.marks, names, place, query)
  }

  graphs.padding_adds_nothing(
    outing,
    places_of(lineups, query),
    question.places(outing.marks, names.roster()),
  )
}

// Entries and groups

spec fn Table.held_by_first(self, count: Int, query: Query) -> Int {
  decreases count

  if not (0 < count <= @players.size) { return 0 }
  @held_by_first(count - 1, query)
    + query.share(@players[count - 1], @value(count - 1, query.count))
}

proof fn entries_hold_all(table: Table, query: Query, count: Int) {
  spec values = match query.count {
    :seconds => table.seconds
    :goals_for => column(table.goals, 0)
    :goals_against => column(table.goals, 1)
  }

  require 0 <= count <= table.players.size
  decreases count

  claim table.held_by_first(count, query)
    == range_list(0, count).sum(i => term(table.players, values, query, i))
  claim count < table.players.size or table.held_by_first(count, query) == table.held(query)

  if count > 0 { entries_hold_all(table, query, count - 1) }
}

spec fn is_choice(players: u32, chosen: u32, from: u32, count: Int) -> Bool {
  (players & ~from) == chosen and (players & from).count_ones() == count
}

spec fn choice_share(query: Query, chosen: u32, from: u32, count: Int, whole: Tally) -> Int {
  opaque

  if is_choice(query.players, chosen, from, count) { counted(whole, query.count) } else { 0 }
}

proof fn choices_are_groups(lineup: Entry, size: Size) {
  require size >= 1
  claim every query: Query {
    choice_share(query, 0, lineup.players, size, lineup.tally)
      == query.for_size(size).share(lineup.players, counted(lineup.tally, query.count))
  }
}

proof fn too_few_are_left(chosen: u32, from: u32, count: Int, whole: Tally) {
  require from.count_ones() < count
  claim every query: Query { choice_share(query, chosen, from, count, whole) == 0 }
}

proof fn nobody_is_left_to_choose(chosen: u32, from: u32, whole: Tally) {
  require chosen != 0, (chosen & from) == 0
  claim every query: Query {
    if query.is_exact {
      choice_share(query, chosen, from, 0, whole)
        == query.share(chosen, counted(whole, query.count))
    }
  } by {
    prove is_choice(query.players, chosen, from, 0) == (query.players == chosen) by bits
  }
}

proof fn lowest_is_chosen_or_not(chosen: u32, from: u32, count: Int, whole: Tally) {
  spec lowest = from & ~(from -% 1)
  spec rest = from & (from -% 1)

  require from != 0, (chosen & from) == 0

  claim (chosen | lowest) != 0 and ((chosen | lowest) & rest) == 0 and (chosen & rest) == 0 by bits
  claim every query: Query {
    choice_share(query, chosen, from, count, whole)
      == choice_share(query, chosen | lowest, rest, count - 1, whole)
        + choice_share(query, chosen, rest, count, whole)
  } by {
    prove (query.players & from).count_ones()
      == (query.players & rest).count_ones() + Int((query.players & lowest) != 0) by bits
    prove ((query.players & ~rest) == chosen)
      == ((query.players & ~from) == chosen and (query.players & lowest) == 0) by bits
    prove ((query.players & ~rest) == (chosen | lowest))
      == ((query.players & ~from) == chosen and (query.players & lowest) != 0) by bits
  }
}
