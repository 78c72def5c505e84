// Adds up players, pairs or trios in a list that has an item for each, and so needs no hashing.
//
// The trio of bits a < b < c is at a + pairs_below(b) + trios_below(c), which is how many trios
// come before it in the order of their masks. Pairs and players leave out the last terms.

part proofs/small_groups

import ./lineups { Entry, Query, are_entries, listed }
import ./tally { Count, Tally, counted }

pub const largest = 3

inline fn pairs_below(bit: Int) -> Int { (bit * (bit - 1)) >> 1 }

const trios_below: List<Int> = List.filled_by(33, bit => bit * (bit - 1) * (bit - 2) / 6)

// A tally's three numbers, and a spare one that makes them a vector.
type Sum = [u64; 4]

// The players' bits are all below `player_count`.
pub inline fn of_lineups(all: [Entry], size: Size, player_count: Size) -> List<Entry> {
  require 1 <= size <= largest, player_count <= 32
  claim are_entries(result)
  claim every query: Query {
    if query.is_exact { listed(result, query) == listed(all, query.for_size(size)) }
  }

  count = [player_count, pairs_below(player_count), trios_below[player_count]][size - 1]
  var sums = List.filled(count, [u64(0); 4])
  for at, lineup in all {
    invariant every query: Query {
      summed(sums, size, query) == listed(all[..at], query.for_size(size))
    }

    spec before = sums
    tally = lineup.tally
    sum = [u64(tally.seconds), u64(tally.goals_for), u64(tally.goals_against), 0]
    match size {
      1 => add_players(lineup.players, sum, 0, edit sums)
      2 => add_pairs(lineup.players, sum, 0, edit sums)
      else => add_trios(lineup.players, sum, edit sums)
    }

    proof lineup_is_summed(before, sums, sum, size, lineup)
  }

  entries_of(sums, size)
}

inline fn add_trios(players: u32, sum: Sum, edit sums: [Sum]) {
  claim has_added(old sums, sums, sum, 0, 3, players)

  // The lowest bit is never a group's highest.
  var rest = players & (players -% 1)
  proof lowest_makes_no_group(sums, sum, 0, 3, players)
  while rest != 0 {
    invariant is_top_of(rest, players) and has_added(old sums, sums, sum, 0, 3, players ^ rest)
    decreases rest

    spec before = sums
    add_pairs(players ^ rest, sum, trios_below[rest.trailing_zeros()], edit sums)
    proof formulas_count_choices(rest.trailing_zeros())
    proof one_more_player(old sums, before, sums, sum, 0, 3, players, rest)
    rest &= rest - 1
  }
}

inline fn add_pairs(players: u32, sum: Sum, start: Int, edit sums: [Sum]) {
  claim has_added(old sums, sums, sum, start, 2, players)

  var rest = players & (players -% 1)
  proof lowest_makes_no_group(sums, sum, start, 2, players)
  while rest != 0 {
    invariant is_top_of(rest, players) and has_added(old sums, sums, sum, start, 2, players ^ rest)
    decreases rest

    spec before = sums
    add_players(players ^ rest, sum, start + pairs_below(rest.trailing_zeros()), edit sums)
    proof formulas_count_choices(rest.trailing_zeros())
    proof one_more_player(old sums, before, sums, sum, start, 2, players, rest)
    rest &= rest - 1
  }
}

inline fn add_players(players: u32, sum: Sum, start: Int, edit sums: [Sum]) {
  claim has_added(old sums, sums, sum, start, 1, players)

  var rest = players
  proof too_few_make_no_group(sums, sum, start, 1, 0)
  while rest != 0 {
    decreases rest

    spec before = sums
    add_one(sum, start + rest.trailing_zeros(), edit sums)
    proof one_sum_is_added(before, sums, sum, start + rest.trailing_zeros(), players ^ rest)
    proof formulas_count_choices(rest.trailing_zeros())
    proof one_more_player(old sums, before, sums, sum, start, 1, players, rest)
    rest &= rest - 1
  }
}

inline fn add_one(sum: Sum, index: Int, edit sums: [Sum]) {
  claim every i: Int {
    every count: Count {
      item(sums, i, count)
        == item(old sums, i, count) + if i == index { lane(sum, count) } else { 0 }
    }
  }

  edit total = sums[index]
  for k in 0..4 { total[k] += sum[k] }
}

// Returns the groups that have anything.
inline fn entries_of(sums: [Sum], size: Size) -> List<Entry> {
  require 1 <= size <= largest
  claim are_entries(result)
  claim every query: Query {
    if query.is_exact { listed(result, query) == summed(sums, size, query) }
  }

  var players = (u64(1) << size) - 1, entries = List<Entry>()
  entries.reserve(sums.size)
  proof first_group_is_first(players, size)
  for index, sum in sums {
    invariant players < 1 << 33
      and players.count_ones() == size
      and index_of(players, size) == index
    invariant are_entries(entries)
      and every entry in entries { index_of(entry.players, size) < index }
    invariant every query: Query {
      if query.is_exact {
        listed(entries, query)
          == if index_of(query.players, size) < index { summed(sums, size, query) } else { 0 }
      }
    }

    entry = Entry { players: u32(players), tally: Tally.of_sums(sum[0], sum[1], sum[2]) }

    proof entry_is_its_sum(sums, size, entry)
    if entry.tally != Tally {} { entries.push(entry) }
    proof next_group_is_next(players, size)
    players = next_group(players)
  }

  entries
}

// This is the next number with as many bits.
inline fn next_group(players: u64) -> u64 {
  require 0 < players < 1 << 32

  carried = players + (u64(1) << players.trailing_zeros())
  carried | (((players ^ carried) >> 2) >> players.trailing_zeros())
}
