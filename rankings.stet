// Ranks every lineup, by one pass over each game's entrances and exits.

part of floor

// Some players of one team, in order of their ids, and how they fared outside flagged stretches.
pub data Lineup { team: TeamId, players: List<PlayerId>, tally: Tally }

// Ranks each exact set of players that a team had on the floor for at least `min_seconds`, best
// first. The best has the most goals for less goals against, for each second played. Ties go to the
// one with more seconds, and then to the lower ids.
pub fn League.rank_lineups(self, min_seconds: Int, scope: Scope = Scope {}) -> List<Lineup> {
  ranked(@tally_lineups(scope), min_seconds)
}

pub type GroupSize = Size where it >= 1

// Ranks every pair, trio or other group of `size` teammates in the same way, whoever was on the
// floor with them.
pub fn League.rank_groups(
  self,
  size: GroupSize,
  min_seconds: Int,
  scope: Scope = Scope {},
) -> List<Lineup> {
  var totals = Totals()
  for key, tally in @tally_lineups(scope) {
    each_subset(key, size, subset => totals.get_or_insert(subset, Tally {}).add(tally))
  }

  ranked(totals, min_seconds)
}

// Visits the key of each choice of `size` of a key's players.
fn each_subset(key: [u32], size: GroupSize, visit: fn([u32])) {
  if size >= key.size { return }

  // These are indexes into the key, in order. The first is the team's, and never moves.
  var chosen = List.filled_by(size + 1, i => i), subset = copy key[..size + 1]
  spare = key.size - chosen.size
  loop {
    visit(subset)

    // The last index that has room moves on by one, and those after it close up behind it.
    var moved = size
    while moved > 0 and chosen[moved] == moved + spare { moved -= 1 }
    if moved == 0 { return }
    next = chosen[moved] + 1
    for i in moved..=size {
      chosen[i] = next + i - moved
      subset[i] = key[chosen[i]]
    }
  }
}

// A key is a team's id, and then its players' ids in order.
type Totals = Map<List<u32>, Tally>

fn ranked(totals: Totals, min_seconds: Int) -> List<Lineup> {
  var lineups = List<Lineup>()
  for key, tally in totals {
    if tally.seconds >= min_seconds {
      lineups.push(Lineup { team: key[0], players: key[1..], tally })
    }
  }

  lineups.sort_with((a, b) => {
    if a.tally.outranks(b.tally) { return true }
    not b.tally.outranks(a.tally) and (a.team, a.players[..]) < (b.team, b.players[..])
  })

  lineups
}

fn League.tally_lineups(self, scope: Scope) -> Totals {
  var totals = Totals()
  for squad in @squads.all {
    for outing in scope.outings(squad) { tally_outing(@graph, squad, outing, edit totals) }
  }

  totals
}

fn tally_outing(graph: Graph, squad: Squad, outing: Size, edit totals: Totals) {
  var key = List.filled(squad.players.size + 1, squad.team)
  sweep.each_stint(graph, outing, squad.players.size, (is_on, tally) => {
    var size = 1
    for index, word in is_on {
      var bits = word
      while bits != 0 {
        key[size] = squad.players[64 * index + bits.trailing_zeros()]
        size += 1
        bits &= bits - 1
      }
    }

    if size > 1 { totals.get_or_insert(key[..size], Tally {}).add(tally) }
  })
}
