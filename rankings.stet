// Ranks every lineup, by one pass over each outing's entrances and exits.

part of floor

import parallel
import ./core/credit { Question, Roster }
import ./core/pools { Member }
import ./core/rows { Row, Rows }
import ./core/standings
import ./core/team_sums { Job }

// Some players of one team, in order of their ids, and how they fared outside flagged stretches.
pub data Lineup { team: TeamId, players: List<PlayerId>, tally: Tally }

// No lineup comes after one with a lower rate, or with the same rate over fewer seconds.
pub spec fn is_best_first(lineups: [Lineup]) -> Bool {
  every j in 0..lineups.size {
    every i in 0..j { not lineups[j].tally.is_better(lineups[i].tally) }
  }
}

// Lineups with the same seconds and net goals go by their team's id, and then by their players'.
pub spec fn are_ties_by_ids(lineups: [Lineup]) -> Bool {
  every j in 0..lineups.size {
    every i in 0..j {
      if fared_alike(lineups[i].tally, lineups[j].tally) {
        are_ids_in_order(lineups[i], lineups[j])
      }
    }
  }
}

pub spec fn fared_alike(a: Tally, b: Tally) -> Bool {
  a.seconds == b.seconds and a.goals_for - a.goals_against == b.goals_for - b.goals_against
}

pub spec fn are_ids_in_order(a: Lineup, b: Lineup) -> Bool {
  a.team < b.team or (a.team == b.team and a.players <= b.players)
}

// One number of one row, in a ranking of groups of a size, or of whole lineups if there's none,
// that leaves out the players in `without`.
pub spec data Cell {
  team: TeamId,
  players: List<PlayerId>,
  size: Size?,
  count: Count,
  without: List<PlayerId> = [],
}

pub spec fn Cell.has_second(self, sheet: Sheet, second: Int) -> Bool {
  @players.size > 0
    and tidy.is_rising(@players)
    and all_play(@players, sheet, second)
    and (every player in @players { not @without.has(player) })
    and if @size is some(size) {
      @players.size == size
    } else {
      every player: PlayerId {
        @players.has(player) or @without.has(player) or not tidy.plays(sheet.shifts, player, second)
      }
    }
}

// What a cell should hold, found by going through each sheet in the scope a second at a time.
pub spec fn League.earned(self, cell: Cell, scope: Scope) -> Int {
  opaque

  range_list(0, 2 * @history.size).sum(sheet => @earned_on_sheet(sheet, cell, scope))
}

// No second counts, and no goal in it, if either team had too many players.
pub spec fn League.earned_on_sheet(self, outing: Int, cell: Cell, scope: Scope) -> Int {
  opaque

  sheet = outing  // It's a sheet's number, but importers may write the old label.
  if not (0 <= sheet < 2 * @history.size) { return 0 }
  (game, side) = (@history[sheet / 2], sheet % 2)
  if not scope.has_sheet(sheet / 2, game, side) or sheet_of(game, side).team != cell.team {
    return 0
  }

  moments(game, side, @max_players, Measure { count: cell.count, is_flagged: false }).count(
    second => not is_crowded(game, @max_players, second)
      and scope.has_strength(game, side, second)
      and cell.has_second(sheet_of(game, side), second)
  )
}

pub spec fn League.is_earned_without(
  self,
  row: Lineup,
  size: Size?,
  scope: Scope,
  without: [PlayerId],
) -> Bool {
  every count: Count {
    tallies.counted(row.tally, count)
      == @earned(Cell { team: row.team, players: row.players, size, count, without }, scope)
  }
}

// Players with enough seconds have one row, with just what they earned, and others have none.
pub spec fn League.is_ranking_without(
  self,
  ranked: [Lineup],
  size: Size?,
  min_seconds: Int,
  scope: Scope,
  without: [PlayerId],
) -> Bool {
  (every row in ranked { @is_earned_without(row, size, scope, without) }) and every team: TeamId {
    every players: List<PlayerId> {
      ranked.count(row => row.team == team and row.players == players) == Int(
        @earned(Cell { team, players, size, count: :seconds, without }, scope)
          >= max(min_seconds, 1)
      )
    }
  }
}

// These two say the same of a ranking that leaves nobody out.
pub spec fn League.is_earned(self, row: Lineup, size: Size?, scope: Scope) -> Bool {
  @is_earned_without(row, size, scope, [])
}

pub spec fn League.is_ranking(
  self,
  ranked: [Lineup],
  size: Size?,
  min_seconds: Int,
  scope: Scope,
) -> Bool {
  @is_ranking_without(ranked, size, min_seconds, scope, [])
}

// Ranks each exact set of players that a team had on the floor for at least `min_seconds`, best
// first. The best has the most goals for less goals against, for each second played. Ties go to the
// one with more seconds, and then to the lower ids.
//
// The players in `without`, such as the goalies, are left out of every lineup. So lineups that
// differ only in them are one row. They still count toward a team's limit.
pub fn League.rank_lineups(
  self,
  min_seconds: Int,
  scope: Scope = Scope {},
  without: [PlayerId] = [],
) -> List<Lineup> {
  claim is_best_first(result) and are_ties_by_ids(result)
  claim @is_ranking_without(result, none, min_seconds, scope, without)

  @rank(none, min_seconds, scope, without)
}

pub type GroupSize = Size where it >= 1

// Ranks every pair, trio or other group of `size` teammates in the same way, whoever was on the
// floor with them. No group has a player who's in `without`.
pub fn League.rank_groups(
  self,
  size: GroupSize,
  min_seconds: Int,
  scope: Scope = Scope {},
  without: [PlayerId] = [],
) -> List<Lineup> {
  claim is_best_first(result) and are_ties_by_ids(result)
  claim @is_ranking_without(result, size, min_seconds, scope, without)

  @rank(size, min_seconds, scope, without)
}

// Ranks groups of a size, or whole lineups if there's none. Pools are added up on several cores.
fn League.rank(
  self,
  size: Size?,
  min_seconds: Int,
  scope: Scope,
  without: [PlayerId],
) -> List<Lineup> {
  proved require size != 0
  claim is_best_first(result) and are_ties_by_ids(result)
  claim @is_ranking_without(result, size, min_seconds, scope, without)

  // A lineup whose seconds were all flagged has no row.
  least = max(min_seconds, 1)
  sorted_without = without.sorted()
  teams = @members_by_team(scope, sorted_without)

  // With `parallel.map`, an importer can't prove what `rows_of_team` requires.
  parts = parallel.filled_by(teams.size, i => rows_of_team(@graph, teams[i], size, least))
  prove every i, team in teams { has_team(parts[i], team, Job { graph: @graph, size, least }) }
  spec each_team = parts
  all = rows.join(parts)
  proof teams_make_ranking(self, teams, each_team, all, size, least, scope, sorted_without)
  var ranked = best_first(all)
  break_ties(edit ranked)
  proof same_names_rank_alike(self, ranked, size, min_seconds, scope, sorted_without, without)
  ranked
}

// A team's squads, each with its outings that are in the scope.
type Team { id: TeamId, members: List<Member> }

fn rows_of_team(graph: Graph, team: Team, size: Size?, least: Int) -> Rows {
  proved require team.is_sound(graph), size != 0, least > 0
  claim has_team(result, team, Job { graph, size, least })

  team_sums.of_team(graph, pools.gather(team.id, team.members), size, least)
}

inline fn best_first(all: Rows) -> List<Lineup> {
  proved require every row in all.rows { all.can_name(row) }
  claim is_best_first(result)
  claim every lineup in result {
    lineup.tally.seconds > 0 and any row in all.rows { is_row(lineup, row) }
  }

  claim every team: TeamId {
    every players: List<PlayerId> {
      result.count(row => row.team == team and row.players == players)
        == rows.rows_for(all.rows, team, players)
    }
  }

  order = standings.order(all.rows, row => row.tally)
  ranked = order.map(index => {
    row = all.rows[index]
    Lineup { team: all.team(row), players: all.players(row), tally: row.tally }
  })

  proof order_keeps_rows(ranked, all.rows, order.map(index => Int(index)))
  ranked
}

// Puts each run of tied rows in order of their ids.
fn break_ties(edit ranked: [Lineup]) {
  proved require is_best_first(ranked), every row in ranked { row.tally.seconds > 0 }
  claim is_permutation(ranked, old ranked)
  claim is_best_first(ranked) and are_ties_by_ids(ranked)

  var start: Size = 0
  for end in 1..ranked.size + 1 {
    invariant start < end
      and ranked.size == old ranked.size
      and ranked[start..] == (old ranked)[start..]
    invariant every i in 0..start { fared_alike(ranked[i].tally, (old ranked)[i].tally) }

    // The run so far is all one tie.
    invariant every i in start..min(end, ranked.size) {
      fared_alike((old ranked)[start].tally, (old ranked)[i].tally)
    }

    // No tie reaches back past the run's start, so the run can be sorted by itself.
    invariant splits_no_tie(old ranked, start)
    invariant are_ties_by_ids(ranked[..start])

    if end < ranked.size and ranked[start].ties_with(ranked[end]) { continue }
    spec before = ranked
    proof ties_are_adjacent(old ranked, start, end)
    prove ranked[start..end] == (old ranked)[start..end]
    sort_by_ids(edit ranked[start..end])
    prove ranked[..end] == before[..start] + ranked[start..end]
    prove (old ranked)[..end] == (old ranked)[..start] + (old ranked)[start..end]
    prove every i in start..end {
      any k in start..end { ranked[i] == (old ranked)[k] }
    }

    start = end
  }
}

inline fn Lineup.ties_with(self, other: Lineup) -> Bool {
  @tally.seconds == other.tally.seconds and @tally.net_goals() == other.tally.net_goals()
}

inline fn sort_by_ids(edit run: [Lineup]) {
  claim is_permutation(run, old run)
  claim every j in 0..run.size {
    every i in 0..j { are_ids_in_order(run[i], run[j]) }
  }

  if run.size < 2 { return }
  run.sort_with((a, b) => if a.team == b.team { a.players < b.players } else { a.team < b.team })
}

inline fn League.members_by_team(self, scope: Scope, without: [PlayerId]) -> List<Team> {
  proved require without.is_sorted()
  claim @are_teams(result, @squads.all.size, scope, without)

  var teams = List<Team>(), numbers = Map<TeamId, Size>()
  for index, squad in @squads.all {
    invariant @are_teams(teams, index, scope, without)
    invariant (every i, team in teams { numbers.get(team.id) == i })
      and every id, i in numbers { i < teams.size and teams[i].id == id }

    member = Member { players: squad.players, outings: @outings(squad, scope), without }
    if not member.outings.is_empty() {
      number = numbers.get_or_insert(squad.team, teams.size)
      if number == teams.size {
        teams.push(Team { id: squad.team, members: [member] })
      } else {
        teams[number].members.push(member)
      }
    }

    proof squad_has_roster(self, index, member.outings, scope)
    prove every cell: Cell {
      if cell.without == without {
        owed_to(teams, @graph, cell) == @earned_in_squads(index + 1, cell, scope)
      }
    } by {
      one_more_squad(self, index, member.outings, cell, scope)
    }
  }

  teams
}
