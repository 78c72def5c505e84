// Adds up players, pairs or trios in a list that has an item for each, and so needs no hashing.
//
// The trio of bits a < b < c is at a + pairs_below(b) + trios_below(c), which is how many trios
// come before it in the order of their masks. Pairs and players leave out the last terms.

import masks
import ./lineups { Entry }
import ./tally { Tally }
import ./vectors

pub const largest = 3

inline fn pairs_below(bit: Int) -> Int { (bit * (bit - 1)) >> 1 }

const trios_below: List<Int> = List.filled_by(33, bit => bit * (bit - 1) * (bit - 2) / 6)

// A tally's three numbers, and a spare one that makes them a vector.
type Sum = [u64; 4]

type Sums { size: Int where 1 <= it <= largest, sums: List<Sum> }

pub inline fn of_lineups(all: [Entry], size: Size, player_count: Size) -> List<Entry> {
  var sums = Sums.new(size, player_count)
  for lineup in all { sums.add_lineup(lineup.players, lineup.tally) }
  sums.entries()
}

fn Sums.new(size: Size, player_count: Size) -> Sums {
  require 1 <= size <= largest, player_count <= 32

  count = [player_count, pairs_below(player_count), trios_below[player_count]][size - 1]
  Sums { size, sums: List.filled(count, [u64(0); 4]) }
}

inline fn Sums.add_lineup(edit self, players: u32, tally: Tally) {
  sum = [u64(tally.seconds), u64(tally.goals_for), u64(tally.goals_against), 0]
  match @size {
    1 => add_players(players, sum, 0, edit @sums)
    2 => add_pairs(players, sum, 0, edit @sums)
    else =>
      each_highest(players, (bit, lower) => add_pairs(lower, sum, trios_below[bit], edit @sums))
  }
}

inline fn add_pairs(players: u64, sum: Sum, start: Int, edit sums: [Sum]) {
  each_highest(
    players,
    (bit, lower) => add_players(lower, sum, start + pairs_below(bit), edit sums),
  )
}

inline fn add_players(players: u64, sum: Sum, start: Int, edit sums: [Sum]) {
  vectors.each_bit(players, bit => {
    edit total = sums[start + bit]
    for k in 0..4 { total[k] += sum[k] }
  })
}

// Visits each bit but the lowest, with the bits that are below it.
inline fn each_highest(bits: u64, visit: fn(Int, u64)) {
  var rest = masks.clear_first_set_bit(bits)
  while rest != 0 {
    decreases rest

    visit(rest.trailing_zeros(), bits ^ rest)
    rest &= rest - 1
  }
}

inline fn Sums.entries(self) -> List<Entry> {
  var players = (u64(1) << @size) - 1, entries = List<Entry>()
  for sum in @sums {
    if sum[0] > 0 {
      tally = Tally { seconds: Int(sum[0]), goals_for: Int(sum[1]), goals_against: Int(sum[2]) }
      entries.push(Entry { players: u32(players), tally })
    }

    // This is the next number with as many bits.
    carried = players + (u64(1) << players.trailing_zeros())
    players = carried | (((players ^ carried) >> 2) >> players.trailing_zeros())
  }

  entries
}
