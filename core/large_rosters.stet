// Adds up lineups and groups by their players' ids, for rosters that are too long for a table of
// bits.

import ./graph { Graph }
import ./pools { Pool }
import ./sheets { PlayerId }
import ./sweep
import ./tally { Tally }
import ./vectors

// A key has players' ids in order.
pub type Totals = Map<List<PlayerId>, Tally>

pub fn lineups(graph: Graph, pool: Pool) -> Totals {
  var totals = Totals(), key = List.filled(pool.players.size, PlayerId(0))
  for outing in pool.members[0].outings {
    sweep.each_stint(graph, outing, pool.players.size, (is_on, tally) => {
      var size = 0
      for index, word in is_on {
        vectors.each_bit(word, bit => {
          key[size] = pool.players[64 * index + bit]
          size += 1
        })
      }

      if size > 0 { totals.get_or_insert(key[..size], Tally {}).add(tally) }
    })
  }

  totals
}

// Returns what each choice of `size` players adds up to, over the lineups that it's part of.
pub fn groups(by_lineup: Totals, size: Size) -> Totals {
  var totals = Totals()
  for lineup, tally in by_lineup {
    each_subset(lineup, size, subset => totals.get_or_insert(subset, Tally {}).add(tally))
  }

  totals
}

fn each_subset(players: [PlayerId], size: Size, visit: fn([PlayerId])) {
  if size > players.size { return }

  // These are indexes into the players, in order.
  var chosen = List.filled_by(size, i => i), subset = copy players[..size]
  spare = players.size - size
  loop {
    visit(subset)

    // The last index that has room moves on by one, and those after it close up behind it.
    var moved = size - 1
    while moved >= 0 and chosen[moved] == moved + spare { moved -= 1 }
    if moved < 0 { return }
    next = chosen[moved] + 1
    for i in moved..size {
      chosen[i] = next + i - moved
      subset[i] = players[chosen[i]]
    }
  }
}
