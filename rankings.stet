// Ranks every lineup, by one pass over each outing's entrances and exits.

part of floor

import parallel
import ./core/credit { Question }
import ./core/pools { Member }
import ./core/rows { Job, Row, Rows }
import ./core/standings

// Some players of one team, in order of their ids, and how they fared outside flagged stretches.
pub data Lineup { team: TeamId, players: List<PlayerId>, tally: Tally }

// No lineup comes after one with a lower rate, or with the same rate over fewer seconds.
pub spec fn is_best_first(lineups: [Lineup]) -> Bool {
  every j in 0..lineups.size {
    every i in 0..j { not lineups[j].tally.is_better(lineups[i].tally) }
  }
}

// One number of one row, in a ranking of groups of a size, or of whole lineups if there's none.
pub spec data Cell { team: TeamId, players: List<PlayerId>, size: Size?, count: Count }

pub spec fn Cell.has_second(self, sheet: Sheet, second: Int) -> Bool {
  @players.size > 0
    and tidy.is_rising(@players)
    and all_play(@players, sheet, second)
    and if @size is some(size) {
      @players.size == size
    } else {
      every player: PlayerId {
        @players.has(player) or not tidy.plays(sheet.shifts, player, second)
      }
    }
}

// What a cell should hold, found by going through each sheet in the scope a second at a time.
pub spec fn League.earned(self, cell: Cell, scope: Scope) -> Int {
  opaque

  range_list(0, 2 * @history.size).sum(outing => @earned_on_sheet(outing, cell, scope))
}

// No second counts, and no goal in it, if either team had too many players.
pub spec fn League.earned_on_sheet(self, outing: Int, cell: Cell, scope: Scope) -> Int {
  opaque

  if not (0 <= outing < 2 * @history.size) { return 0 }
  (game, side) = (@history[outing / 2], outing % 2)
  if not scope.has_sheet(outing / 2, game, side) or sheet_of(game, side).team != cell.team {
    return 0
  }

  moments(game, side, @max_players, Measure { count: cell.count, is_flagged: false }).count(
    second => not is_crowded(game, @max_players, second)
      and cell.has_second(sheet_of(game, side), second)
  )
}

pub spec fn League.is_earned(self, row: Lineup, size: Size?, scope: Scope) -> Bool {
  every count: Count {
    tallies.counted(row.tally, count)
      == @earned(Cell { team: row.team, players: row.players, size, count }, scope)
  }
}

// Players with enough seconds have one row, with just what they earned, and others have none.
pub spec fn League.is_ranking(
  self,
  ranked: [Lineup],
  size: Size?,
  min_seconds: Int,
  scope: Scope,
) -> Bool {
  (every row in ranked { @is_earned(row, size, scope) }) and every team: TeamId {
    every players: List<PlayerId> {
      ranked.count(row => row.team == team and row.players == players)
        == Int(@earned(Cell { team, players, size, count: :seconds }, scope) >= max(min_seconds, 1))
    }
  }
}

// Ranks each exact set of players that a team had on the floor for at least `min_seconds`, best
// first. The best has the most goals for less goals against, for each second played. Ties go to the
// one with more seconds, and then to the lower ids.
pub fn League.rank_lineups(self, min_seconds: Int, scope: Scope = Scope {}) -> List<Lineup> {
  claim is_best_first(result) and @is_ranking(result, none, min_seconds, scope)

  @rank(none, min_seconds, scope)
}

pub type GroupSize = Size where it >= 1

// Ranks every pair, trio or other group of `size` teammates in the same way, whoever was on the
// floor with them.
pub fn League.rank_groups(
  self,
  size: GroupSize,
  min_seconds: Int,
  scope: Scope = Scope {},
) -> List<Lineup> {
  claim is_best_first(result) and @is_ranking(result, size, min_seconds, scope)

  @rank(size, min_seconds, scope)
}

// Ranks groups of a size, or whole lineups if there's none. Pools are added up on several cores.
fn League.rank(self, size: Size?, min_seconds: Int, scope: Scope) -> List<Lineup> {
  proved require size != 0
  claim is_best_first(result) and @is_ranking(result, size, min_seconds, scope)

  // A lineup whose seconds were all flagged has no row.
  least = max(min_seconds, 1)
  teams = @members_by_team(scope)
  parts = parallel.map(teams, team => rows_of_team(@graph, team, size, least))
  prove every i, team in teams { has_team(parts[i], team, Job { graph: @graph, size, least }) }
  spec each_team = parts
  all = rows.join(parts)
  proof teams_make_ranking(self, teams, each_team, all, size, least, scope)
  best_first(all)
}

// A team's squads, each with its outings that are in the scope.
type Team { id: TeamId, members: List<Member> }

fn rows_of_team(graph: Graph, team: Team, size: Size?, least: Int) -> Rows {
  proved require team.is_sound(graph), size != 0, least > 0
  claim has_team(result, team, Job { graph, size, least })

  rows.of_team(graph, pools.gather(team.id, team.members), size, least)
}

inline fn best_first(all: Rows) -> List<Lineup> {
  proved require every row in all.rows { all.can_name(row) }
  claim is_best_first(result)
  claim every lineup in result {
    any row in all.rows { is_row(lineup, row) }
  }

  claim every team: TeamId {
    every players: List<PlayerId> {
      result.count(row => row.team == team and row.players == players)
        == rows.rows_for(all.rows, team, players)
    }
  }

  order = standings.order(all.rows, row => row.tally, (a, b) => all.has_lower_ids(a, b))
  ranked = order.map(index => {
    row = all.rows[index]
    Lineup { team: all.team(row), players: all.players(row), tally: row.tally }
  })

  proof order_keeps_rows(ranked, all.rows, order.map(index => Int(index)))
  ranked
}

inline fn League.members_by_team(self, scope: Scope) -> List<Team> {
  claim @are_teams(result, @squads.all.size, scope)

  var teams = List<Team>(), numbers = Map<TeamId, Size>()
  for index, squad in @squads.all {
    invariant @are_teams(teams, index, scope)
    invariant (every i, team in teams { numbers.get(team.id) == i })
      and every id, i in numbers { i < teams.size and teams[i].id == id }

    member = Member { players: squad.players, outings: scope.outings(squad) }
    if not member.outings.is_empty() {
      number = numbers.get_or_insert(squad.team, teams.size)
      if number == teams.size {
        teams.push(Team { id: squad.team, members: [member] })
      } else {
        teams[number].members.push(member)
      }
    }

    proof squad_has_roster(self, index, member.outings, scope)
    prove every cell: Cell {
      owed_to(teams, @graph, cell) == @earned_in_squads(index + 1, cell, scope)
    } by {
      one_more_squad(self, index, member.outings, cell, scope)
    }
  }

  teams
}
