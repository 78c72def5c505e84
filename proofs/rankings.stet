// Why what the rankings owe some players, place by place, is what the sheets say.

part of floor

proof fn squad_has_roster(league: League, index: Size, outings: [Size], scope: Scope) {
  require index < league.squads.all.size,
    league.are_outings_of(outings, league.squads.all[index], scope)
  claim credit.have_roster(league.graph, outings, league.squads.all[index].players.size)

  prove every outing in outings {
    outing < league.graph.added.size and every turn in league.graph.added[outing].marks.turns {
      turn.slot < league.squads.all[index].players.size
    }
  } by {
    prove outings.has(outing)
  }
}

spec fn Cell.question(self) -> Question {
  Question { players: @players, is_exact: true, count: @count }.for_size(@size)
}

spec fn Cell.roster(self, players: [PlayerId]) -> Roster { Roster { players, without: @without } }

proof fn place_matches_its_seconds(
  team: Marks,
  roster: [PlayerId],
  game: Game,
  side: Int,
  strength: Strength,
  cell: Cell,
  place: Int,
  second: Int,
) {
  require team.is_valid(), are_turns_at(roster, team.turns, game, side, strength)
  require 0 <= second <= u32.max_value(),
    strength_of(game, 0, second) == strength,
    marks.is_in_place(team.times, place, clock(game, strength, second))
  claim cell.question().matches(team, cell.roster(roster), place)
    == cell.has_second(sheet_of(game, side), second)

  playing_is_covering(team, roster, game, side, strength, second)
}

spec fn earns(cell: Cell, game: Game, side: Int, max_players: Int, second: Int) -> Bool {
  not is_crowded(game, max_players, second) and cell.has_second(sheet_of(game, side), second)
}

// The part of a sheet's earnings that's at one of the home team's strengths.
spec fn League.earned_at(
  self,
  id: Int,
  side: Int,
  strength: Strength,
  cell: Cell,
  scope: Scope,
) -> Int {
  opaque

  game = @history.get(id) else return 0
  if not scope.has_sheet(id, game, side) or sheet_of(game, side).team != cell.team { return 0 }
  max_players = @max_players
  seconds = moments(game, side, max_players, Measure { count: cell.count, is_flagged: false })
  count_at(
    seconds,
    game,
    side,
    scope,
    strength,
    second => earns(cell, game, side, max_players, second),
  )
}

spec fn League.earned_in_outing(self, outing: Int, cell: Cell, scope: Scope) -> Int {
  origin = @origins.get(outing) else return 0
  @earned_at(origin.game, origin.side(), origin.strength(), cell, scope)
}

proof fn strengths_have_all_earned(league: League, sheet: Int, cell: Cell, scope: Scope) {
  spec id = sheet / 2
  spec side = sheet % 2

  require 0 <= sheet < 2 * league.games.size

  claim league.earned_on_sheet(sheet, cell, scope)
    == league.earned_at(id, side, :even, cell, scope)
      + league.earned_at(id, side, :power_play, cell, scope)
      + league.earned_at(id, side, :short_handed, cell, scope)
  claim every strength: Strength {
    strength == :even
      or league.games[id].timeline.spells.size > 0
      or league.earned_at(id, side, strength, cell, scope) == 0
  }

  (game, max_players) = (league.history[id], league.max_players)
  measure = Measure { count: cell.count, is_flagged: false }
  seconds = moments(game, side, max_players, measure)
  no_spells_leave_only_even(league.games[id].timeline, side, max_players, measure)
  strengths_share_out(
    seconds,
    game,
    side,
    scope,
    second => earns(cell, game, side, max_players, second),
  )
  count_same(
    seconds,
    second => not is_crowded(game, max_players, second)
      and scope.has_strength(game, side, second)
      and cell.has_second(sheet_of(game, side), second),
    second => scope.has_strength(game, side, second)
      and earns(cell, game, side, max_players, second),
  )
}

proof fn outings_have_all_earned(league: League, cell: Cell, scope: Scope) {
  claim league.earned(cell, scope) == range_list(0, league.origins.size)
    .sum(outing => league.earned_in_outing(outing, cell, scope))

  prove every sheet in 0..2 * league.games.size {
    league.is_split(
      sheet,
      own => league.earned_on_sheet(own, cell, scope),
      outing => league.earned_in_outing(outing, cell, scope),
    )
  } by {
    strengths_have_all_earned(league, sheet, cell, scope)
  }

  outings_make_sheets(
    league,
    league.games.size,
    own => league.earned_on_sheet(own, cell, scope),
    outing => league.earned_in_outing(outing, cell, scope),
  )
}

// Taking the flagged parts from some places leaves just their moments that aren't crowded.
proof fn outing_owes_what_was_earned(league: League, outing: Int, cell: Cell, scope: Scope) {
  spec squad = league.squads.all[league.squads.by_outing[outing]]

  require 0 <= outing < league.origins.size

  claim league.earned_in_outing(outing, cell, scope)
    == if league.has_outing(scope, squad, outing) and squad.team == cell.team {
      credit.in_outing(league.graph, outing, cell.roster(squad.players), cell.question())
    } else {
      0
    }

  outing_is_sheet(league, outing)
  (origin, added) = (league.origins[outing], league.graph.added[outing])
  (game, side, strength) = (league.history[origin.game], origin.side(), origin.strength())
  matching_places_count_moments(
    added, squad.players, game, side, strength, league.max_players, cell, false,
  )
  matching_places_count_moments(
    added, squad.players, game, side, strength, league.max_players, cell, true,
  )
  all = moments_at(game, side, strength, league.max_players, Measure {
    count: cell.count,
    is_flagged: false,
  })

  flagged = moments_at(game, side, strength, league.max_players, Measure {
    count: cell.count,
    is_flagged: true,
  })

  prove all.count(second => earns(cell, game, side, league.max_players, second))
    == all.count(second => cell.has_second(sheet_of(game, side), second))
      - flagged.count(second => cell.has_second(sheet_of(game, side), second))
}

proof fn matching_places_count_moments(
  added: Added,
  roster: [PlayerId],
  game: Game,
  side: Int,
  strength: Strength,
  max_players: Int,
  cell: Cell,
  is_flagged: Bool,
) {
  spec measure = Measure { count: cell.count, is_flagged }
  spec sheet = sheet_of(game, side)
  spec chosen = cell.question().places(added.marks, cell.roster(roster))
  spec seconds = moments_at(game, side, strength, max_players, measure)

  require added.marks.is_valid(),
    are_turns_at(roster, added.marks.turns, game, side, strength),
    is_tallied(added, game, side, strength, max_players)

  claim added.total(measure, chosen) == seconds.count(second => cell.has_second(sheet, second))

  team = added.marks
  prove every place in 0..chosen.size {
    every second in seconds {
      if marks.is_in_place(team.times, place, clock(game, strength, second)) {
        cell.has_second(sheet, second) == chosen[place]
      }
    }
  } by {
    place_matches_its_seconds(team, roster, game, side, strength, cell, place, second)
  }

  places_count_moments(
    added,
    measure,
    seconds,
    chosen,
    chosen.size,
    second => clock(game, strength, second),
    second => cell.has_second(sheet, second),
  )
  prove every second in seconds {
    if cell.has_second(sheet, second) {
      team.times[0] < clock(game, strength, second) <= team.times[chosen.size]
    }
  } by {
    playing_is_covering(team, roster, game, side, strength, second)
    prove tidy.plays(sheet.shifts, cell.players[0], second)
  }
}

// The part of a cell that's from the first `count` squads.
spec fn League.earned_in_squads(self, count: Int, cell: Cell, scope: Scope) -> Int {
  opaque

  claim count > 0 or result == 0

  range_list(0, @origins.size).sum(outing => if (@squads.by_outing.get(outing) else 0) < count {
    @earned_in_outing(outing, cell, scope)
  } else {
    0
  })
}

proof fn one_more_squad(league: League, index: Size, outings: [Size], cell: Cell, scope: Scope) {
  spec squad = league.squads.all[index]

  require index < league.squads.all.size, league.are_outings_of(outings, squad, scope)

  claim league.earned_in_squads(index + 1, cell, scope)
    == league.earned_in_squads(index, cell, scope)
      + if squad.team == cell.team {
        credit.in_outings(league.graph, outings, cell.roster(squad.players), cell.question())
      } else {
        0
      }

  (count, by_outing) = (league.origins.size, league.squads.by_outing)
  own = range_list(0, count).sum(outing => if by_outing.get(outing) == index {
    league.earned_in_outing(outing, cell, scope)
  } else {
    0
  })

  prove league.earned_in_squads(index + 1, cell, scope)
    == league.earned_in_squads(index, cell, scope) + own

  prove every outing in 0..count {
    by_outing[outing] != index
      or league.earned_in_outing(outing, cell, scope)
        == if outings.has(outing) and squad.team == cell.team {
          credit.in_outing(league.graph, outing, cell.roster(squad.players), cell.question())
        } else {
          0
        }
  } by {
    outing_owes_what_was_earned(league, outing, cell, scope)
  }

  if squad.team == cell.team {
    sums.sum_of_chosen(
      outings,
      outings.map(
        outing => credit.in_outing(
          league.graph,
          outing,
          cell.roster(squad.players),
          cell.question(),
        )
      ),
      range_list(0, count).map(outing => if by_outing.get(outing) == index {
        league.earned_in_outing(outing, cell, scope)
      } else {
        0
      }),
    )
  }
}

spec fn Team.is_sound(self, graph: Graph) -> Bool {
  @members.size > 0 and every member in @members { member.is_sound(graph) }
}

spec fn owed_to(teams: [Team], graph: Graph, cell: Cell) -> Int {
  teams.sum(team => if team.id == cell.team {
    pools.owed_by(team.members, graph, cell.question())
  } else {
    0
  })
}

spec fn League.are_teams(
  self,
  teams: [Team],
  squad_count: Int,
  scope: Scope,
  without: [PlayerId],
) -> Bool {
  (every team in teams { team.is_sound(@graph) })
    and (every j in 0..teams.size {
      every i in 0..j { teams[i].id != teams[j].id }
    })
    and every cell: Cell {
      if cell.without == without {
        owed_to(teams, @graph, cell) == @earned_in_squads(squad_count, cell, scope)
      }
    }
}

spec fn has_team(part: Rows, team: Team, job: Job) -> Bool {
  (every row in part.rows { part.can_name(row) and row.team == team.id })
    and every players: List<PlayerId> {
      rows.are_ranked(part.rows, players, job.least, count => job.due(team.members, players, count))
    }
}

proof fn team_is_due_what_it_earned(
  league: League,
  teams: [Team],
  job: Job,
  cell: Cell,
  scope: Scope,
) {
  require league.are_teams(teams, league.squads.all.size, scope, cell.without),
    identical(job.graph, league.graph),
    job.size == cell.size
  claim every team in teams {
    team.id != cell.team
      or job.due(team.members, cell.players, cell.count) == league.earned(cell, scope)
  }

  claim league.earned(cell, scope) == 0 or any team in teams { team.id == cell.team }

  outings_have_all_earned(league, cell, scope)
  prove league.earned(cell, scope) == owed_to(teams, league.graph, cell)
}

spec fn League.row_is_earned(
  self,
  row: Row,
  size: Size?,
  scope: Scope,
  without: [PlayerId],
) -> Bool {
  every count: Count {
    tallies.counted(row.tally, count)
      == @earned(Cell { team: row.team, players: row.players, size, count, without }, scope)
  }
}

proof fn teams_make_ranking(
  league: League,
  teams: [Team],
  parts: [Rows],
  all: Rows,
  size: Size?,
  least: Int,
  scope: Scope,
  without: [PlayerId],
) {
  spec job = Job { graph: league.graph, size, least }

  require league.are_teams(teams, league.squads.all.size, scope, without),
    least > 0,
    all.are_joined(parts)
  require parts.size == teams.size, every i, team in teams { has_team(parts[i], team, job) }

  claim every row in all.rows { league.row_is_earned(row, size, scope, without) }
  claim every team: TeamId {
    every players: List<PlayerId> {
      rows.rows_for(all.rows, team, players) == Int(
        league.earned(Cell { team, players, size, count: :seconds, without }, scope) >= least
      )
    }
  } by {
    team_is_due_what_it_earned(
      league,
      teams,
      job,
      Cell { team, players, size, count: :seconds, without },
      scope,
    )
    prove every i, part in parts {
      teams[i].id == team or rows.rows_for(part.rows, team, players) == 0
    }

    if teams.find_where(own => own.id == team) is some(at) {
      sum_differs_at(parts, at, part => rows.rows_for(part.rows, team, players), _ => 0)
      prove rows.rows_for(parts[at].rows, team, players)
        == parts[at].rows.count(row => row.players == players)
    }
  }

  prove every i, part in parts {
    every at, row in part.rows { league.row_is_earned(row, size, scope, without) }
  } by {
    team_row_is_earned(league, teams, teams[i], part, at, job, scope, without)
  }
}

proof fn team_row_is_earned(
  league: League,
  teams: [Team],
  team: Team,
  part: Rows,
  at: Int,
  job: Job,
  scope: Scope,
  without: [PlayerId],
) {
  spec row = part.rows[at]

  require league.are_teams(teams, league.squads.all.size, scope, without),
    identical(job.graph, league.graph)
  require teams.has(team), has_team(part, team, job), 0 <= at < part.rows.size

  claim league.row_is_earned(row, job.size, scope, without)

  rows.only_row_has_all_credit(part.rows, at)
  prove every count: Count {
    job.due(team.members, row.players, count) == league.earned(
      Cell { team: row.team, players: row.players, size: job.size, count, without },
      scope,
    )
  } by {
    team_is_due_what_it_earned(
      league,
      teams,
      job,
      Cell { team: row.team, players: row.players, size: job.size, count, without },
      scope,
    )
  }
}

// The two lists name the same players, of those who have a shift.
spec fn League.are_same_names(self, named: [PlayerId], others: [PlayerId]) -> Bool {
  every game in @history {
    every shift in game.home.shifts + game.away.shifts {
      named.has(shift.player) == others.has(shift.player)
    }
  }
}

proof fn same_seconds_earn_alike(league: League, cell: Cell, other: Cell, scope: Scope) {
  require cell.team == other.team, cell.count == other.count
  require every game in league.history {
    every side in 0..2 {
      every second: Int {
        cell.has_second(sheet_of(game, side), second)
          == other.has_second(sheet_of(game, side), second)
      }
    }
  }

  claim league.earned(cell, scope) == league.earned(other, scope)

  prove every sheet in 0..2 * league.history.size {
    league.earned_on_sheet(sheet, cell, scope) == league.earned_on_sheet(sheet, other, scope)
  }
}

proof fn same_names_rank_alike(
  league: League,
  ranked: [Lineup],
  size: Size?,
  min_seconds: Int,
  scope: Scope,
  named: [PlayerId],
  others: [PlayerId],
) {
  require league.are_same_names(named, others),
    league.is_ranking_without(ranked, size, min_seconds, scope, named)
  claim league.is_ranking_without(ranked, size, min_seconds, scope, others)

  prove every team: TeamId {
    every players: List<PlayerId> {
      every count: Count {
        league.earned(Cell { team, players, size, count, without: named }, scope)
          == league.earned(Cell { team, players, size, count, without: others }, scope)
      }
    }
  } by {
    cell = Cell { team, players, size, count, without: named }
    same_seconds_earn_alike(league, cell, Cell { ..cell, without: others }, scope)
  }
}

spec fn is_row(lineup: Lineup, row: Row) -> Bool {
  lineup.team == row.team and lineup.players == row.players and lineup.tally == row.tally
}

spec fn is_for(all: [Row], index: Int, team: TeamId, players: [PlayerId]) -> Int {
  Int(all.get(index) is some(row) and row.team == team and row.players == players)
}

proof fn order_keeps_rows(ranked: [Lineup], all: [Row], order: [Int]) {
  require is_permutation(order, range_list(0, all.size)), ranked.size == order.size
  require every i, index in order { 0 <= index < all.size and is_row(ranked[i], all[index]) }
  claim every team: TeamId {
    every players: List<PlayerId> {
      ranked.count(row => row.team == team and row.players == players)
        == rows.rows_for(all, team, players)
    }
  } by {
    permutation_sum(order, range_list(0, all.size), index => is_for(all, index, team, players))
    prove ranked.map(row => Int(row.team == team and row.players == players))
      == order.map(index => is_for(all, index, team, players))
  }
}

spec fn splits_no_tie(ranked: [Lineup], at: Int) -> Bool {
  0 <= at <= ranked.size and every i in 0..at {
    every j in at..ranked.size { not fared_alike(ranked[i].tally, ranked[j].tally) }
  }
}

// Once a run of ties has ended, no later row ties with an earlier one.
proof fn ties_are_adjacent(ranked: [Lineup], start: Int, end: Int) {
  require is_best_first(ranked), every row in ranked { row.tally.seconds > 0 }
  require splits_no_tie(ranked, start), start < end <= ranked.size
  require every i in start..end { fared_alike(ranked[start].tally, ranked[i].tally) }
  require end == ranked.size or not fared_alike(ranked[start].tally, ranked[end].tally)
  claim splits_no_tie(ranked, end)
}

proof fn cell_has_no_more_than_are_on(cell: Cell, sheet: Sheet, second: Int) {
  claim if cell.has_second(sheet, second) { cell.players.size <= head_count(sheet.shifts, second) }

  if cell.has_second(sheet, second) {
    all = range_list(0, 1 << 32).filter(player => tidy.plays(sheet.shifts, player, second))
    prove every id in cell.players { all.has(id) } by { prove range_list(0, 1 << 32)[id] == id }
    pigeonhole(cell.players, id => Int(id), all)
  }
}

proof fn too_many_earn_nothing(league: League, cell: Cell, scope: Scope) {
  spec most = league.max_players - Int(scope.strength == Strength.short_handed)

  claim if cell.players.size > most { league.earned(cell, scope) == 0 }

  if cell.players.size > most {
    prove every sheet in 0..2 * league.history.size {
      league.earned_on_sheet(sheet, cell, scope) == 0
    } by {
      (game, side) = (league.history[sheet / 2], sheet % 2)
      seconds =
        moments(game, side, league.max_players, Measure { count: cell.count, is_flagged: false })
      prove every second in seconds {
        is_crowded(game, league.max_players, second)
          or not scope.has_strength(game, side, second)
          or not cell.has_second(sheet_of(game, side), second)
      } by {
        cell_has_no_more_than_are_on(cell, sheet_of(game, side), second)
      }
    }
  }
}
