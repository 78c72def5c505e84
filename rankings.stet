// Ranks every lineup, by one pass over each outing's entrances and exits.

part of floor

import parallel
import ./core/credit { Question }
import ./core/pools { Member }
import ./core/rows
import ./core/standings

// Some players of one team, in order of their ids, and how they fared outside flagged stretches.
pub data Lineup { team: TeamId, players: List<PlayerId>, tally: Tally }

// No lineup comes after one with a lower rate, or with the same rate over fewer seconds.
pub spec fn is_best_first(lineups: [Lineup]) -> Bool {
  every j in 0..lineups.size {
    every i in 0..j { not lineups[j].tally.is_better(lineups[i].tally) }
  }
}

// Ranks each exact set of players that a team had on the floor for at least `min_seconds`, best
// first. The best has the most goals for less goals against, for each second played. Ties go to the
// one with more seconds, and then to the lower ids.
pub fn League.rank_lineups(self, min_seconds: Int, scope: Scope = Scope {}) -> List<Lineup> {
  claim is_best_first(result)

  @rank(none, min_seconds, scope)
}

pub type GroupSize = Size where it >= 1

// Ranks every pair, trio or other group of `size` teammates in the same way, whoever was on the
// floor with them.
pub fn League.rank_groups(
  self,
  size: GroupSize,
  min_seconds: Int,
  scope: Scope = Scope {},
) -> List<Lineup> {
  claim is_best_first(result)

  @rank(size, min_seconds, scope)
}

// Ranks groups of a size, or whole lineups if there's none. Pools are added up on several cores.
fn League.rank(self, size: GroupSize?, min_seconds: Int, scope: Scope) -> List<Lineup> {
  claim is_best_first(result)

  by_team = @members_by_team(scope)

  // A lineup whose seconds were all flagged has no row.
  least = max(min_seconds, 1)
  teams = by_team.map((team, members) => pools.gather(team, members))
  all = rows.join(parallel.map(teams, team => rows.of_team(@graph, team, size, least)))
  order = standings.order(all.rows, row => row.tally, (a, b) => all.has_lower_ids(a, b))
  order.map(index => {
    row = all.rows[Int(index)]
    Lineup { team: all.team(row), players: all.players(row), tally: row.tally }
  })
}

// Returns each team's squads, with their outings that are in the scope.
inline fn League.members_by_team(self, scope: Scope) -> Map<TeamId, List<Member>> {
  claim every _, members in result {
    every member in members { member.is_sound(@graph) }
  }

  var by_team = Map<TeamId, List<Member>>()
  for index, squad in @squads.all {
    invariant every _, members in by_team {
      every member in members { member.is_sound(@graph) }
    }

    outings = scope.outings(squad)
    if outings.is_empty() { continue }
    proof squad_has_roster(self, index, outings, scope)
    by_team.get_or_insert(squad.team, []).push(Member { players: squad.players, outings })
  }

  by_team
}
