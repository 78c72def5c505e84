// Why the rules on penalties, and on leaving players out, follow from the claims on each call.

part of floor

proof fn short_counts_the_box(sheet: Sheet, second: Int) {
  claim was_short(short_by(sheet, second), sheet, second)

  serving =
    range_list(0, 1 << 32).filter(player => strengths.serves(sheet.penalties, player, second))
  prove every one in sheet.penalties {
    not (one.start < second <= one.end) or serving.has(one.player)
  } by {
    prove range_list(0, 1 << 32)[one.player] == one.player
  }
}

spec fn Scope.at(self, strength: Strength) -> Scope { Scope { ..self, strength } }

proof fn shared_adds_up(league: League, group: [PlayerId], scope: Scope, measure: Measure) {
  require scope.strength is none
  claim league.shared_by(group, scope, measure)
    == league.shared_by(group, scope.at(:even), measure)
      + league.shared_by(group, scope.at(:power_play), measure)
      + league.shared_by(group, scope.at(:short_handed), measure)

  prove every sheet in 0..2 * league.history.size {
    league.shared_on_sheet(sheet, group, scope, measure)
      == league.shared_on_sheet(sheet, group, scope.at(:even), measure)
        + league.shared_on_sheet(sheet, group, scope.at(:power_play), measure)
        + league.shared_on_sheet(sheet, group, scope.at(:short_handed), measure)
  }
}

proof fn earned_adds_up(league: League, cell: Cell, scope: Scope) {
  require scope.strength is none
  claim league.earned(cell, scope)
    == league.earned(cell, scope.at(:even))
      + league.earned(cell, scope.at(:power_play))
      + league.earned(cell, scope.at(:short_handed))

  prove every sheet in 0..2 * league.history.size {
    league.earned_on_sheet(sheet, cell, scope)
      == league.earned_on_sheet(sheet, cell, scope.at(:even))
        + league.earned_on_sheet(sheet, cell, scope.at(:power_play))
        + league.earned_on_sheet(sheet, cell, scope.at(:short_handed))
  }
}

// A goal's second counts too, so no goal is lost with the rows that have no seconds.
proof fn no_seconds_earn_no_goals(league: League, cell: Cell, scope: Scope) {
  spec played = Cell { ..cell, count: :seconds }

  claim league.earned(played, scope) > 0 or league.earned(cell, scope) == 0

  all = range_list(0, 2 * league.history.size)
  prove every sheet in all {
    league.earned_on_sheet(sheet, played, scope) >= 0
      and (league.earned_on_sheet(sheet, played, scope) > 0
        or league.earned_on_sheet(sheet, cell, scope) == 0)
  } by {
    (game, side, max_players) = (league.history[sheet / 2], sheet % 2, league.max_players)
    seconds = moments(game, side, max_players, Measure { count: cell.count, is_flagged: false })
    prove every second in seconds { range_list(0, 1 << 32)[second] == second }
    count_range(
      seconds,
      second => not is_crowded(game, max_players, second)
        and scope.has_strength(game, side, second)
        and cell.has_second(sheet_of(game, side), second),
    )
    count_range(
      range_list(0, 1 << 32),
      second => not is_crowded(game, max_players, second)
        and scope.has_strength(game, side, second)
        and played.has_second(sheet_of(game, side), second),
    )
  }
}

proof fn rows_have_what_was_earned(
  league: League,
  ranked: [Lineup],
  size: Size?,
  scope: Scope,
  without: [PlayerId],
) {
  require league.is_ranking_without(ranked, size, 0, scope, without)
  claim every team: TeamId {
    every players: List<PlayerId> {
      every count: Count {
        in_row(ranked, team, players, count)
          == league.earned(Cell { team, players, size, count, without }, scope)
      }
    }
  } by {
    cell = Cell { team, players, size, count, without }
    no_seconds_earn_no_goals(league, cell, scope)
    rows_hold_the_same(ranked, cell, league.earned(cell, scope))
  }
}

proof fn rows_hold_the_same(ranked: [Lineup], cell: Cell, value: Int) {
  spec own = ranked.count(row => row.team == cell.team and row.players == cell.players)

  require every row in ranked {
    row.team != cell.team
      or row.players != cell.players
      or tallies.counted(row.tally, cell.count) == value
  }

  decreases ranked.size

  claim if own <= 1 {
    in_row(ranked, cell.team, cell.players, cell.count) == if own == 1 { value } else { 0 }
  }

  if ranked.size > 0 { rows_hold_the_same(ranked[..ranked.size - 1], cell, value) }
}

proof fn earned_rows_add_up(
  league: League,
  whole: [Lineup],
  even: [Lineup],
  power_play: [Lineup],
  short_handed: [Lineup],
  size: Size?,
  scope: Scope,
  without: [PlayerId],
) {
  require scope.strength is none,
    league.is_ranking_without(whole, size, 0, scope, without),
    league.is_ranking_without(even, size, 0, scope.at(:even), without),
    league.is_ranking_without(power_play, size, 0, scope.at(:power_play), without),
    league.is_ranking_without(short_handed, size, 0, scope.at(:short_handed), without)
  claim rows_add_up(whole, even, power_play, short_handed)

  rows_have_what_was_earned(league, whole, size, scope, without)
  rows_have_what_was_earned(league, even, size, scope.at(:even), without)
  rows_have_what_was_earned(league, power_play, size, scope.at(:power_play), without)
  rows_have_what_was_earned(league, short_handed, size, scope.at(:short_handed), without)
  prove every team: TeamId {
    every players: List<PlayerId> {
      every count: Count {
        in_row(whole, team, players, count)
          == in_row(even, team, players, count)
            + in_row(power_play, team, players, count)
            + in_row(short_handed, team, players, count)
      }
    }
  } by {
    earned_adds_up(league, Cell { team, players, size, count, without }, scope)
  }
}

proof fn row_is_ranked_if_earned(
  league: League,
  ranked: [Lineup],
  row: Lineup,
  size: Size?,
  min_seconds: Int,
  scope: Scope,
  without: [PlayerId],
) {
  require league.is_ranking_without(ranked, size, min_seconds, scope, without)
  claim ranked.has(row)
    == (league.is_earned_without(row, size, scope, without)
      and row.tally.seconds >= max(min_seconds, 1))

  count_range(ranked, own => own.team == row.team and own.players == row.players)
}

proof fn left_out_earn_nothing(league: League, cell: Cell, scope: Scope) {
  claim if cell.players.size == 0 or any player in cell.without { cell.players.has(player) } {
    league.earned(cell, scope) == 0
  }

  if cell.players.size == 0 or any player in cell.without { cell.players.has(player) } {
    prove every sheet in 0..2 * league.history.size {
      league.earned_on_sheet(sheet, cell, scope) == 0
    }
  }
}

proof fn earned_rows_have_others_once(
  league: League,
  ranked: [Lineup],
  size: Size?,
  min_seconds: Int,
  scope: Scope,
  without: [PlayerId],
) {
  require league.is_ranking_without(ranked, size, min_seconds, scope, without)
  claim has_others_once(ranked, without)

  prove every row in ranked {
    row.players.size > 0 and every player in without { not row.players.has(player) }
  } by {
    left_out_earn_nothing(
      league,
      Cell { team: row.team, players: row.players, size, count: :seconds, without },
      scope,
    )
  }

  prove every j in 0..ranked.size {
    every i in 0..j {
      ranked[i].team != ranked[j].team or ranked[i].players != ranked[j].players
    }
  } by {
    row = ranked[j]
    count_range(ranked[..j], own => own.team == row.team and own.players == row.players)
    count_range(ranked[j..], own => own.team == row.team and own.players == row.players)
  }
}

proof fn moments_come_once(
  game: Game,
  side: Size,
  max_players: Size,
  measure: Measure,
  second: Second,
) {
  require side < 2, sheets.lists_goals_once(game.home), sheets.lists_goals_once(game.away)
  claim moments(game, side, max_players, measure).count(moment => moment == second) <= 1

  // An importer needs these cases one at a time.
  if measure.count is :seconds {
    second_comes_once(second)
    crowded_are_no_more(range_list(0, 1 << 32), game, max_players, second)
  } else {
    sheet = sheet_of(game, if measure.count is :goals_for { side } else { 1 - side })
    goal_comes_once(sheet, second)
    crowded_are_no_more(sheet.goals.map(goal => Int(goal)), game, max_players, second)
  }
}

proof fn second_comes_once(second: Second) {
  claim range_list(0, 1 << 32).count(moment => moment == second) <= 1
}

proof fn goal_comes_once(sheet: Sheet, second: Second) {
  require sheets.lists_goals_once(sheet)
  claim sheet.goals.map(goal => Int(goal)).count(moment => moment == second) <= 1
}

proof fn crowded_are_no_more(all: [Int], game: Game, max_players: Size, second: Second) {
  claim all
      .filter(moment => is_crowded(game, max_players, moment))
      .count(moment => moment == second)
    <= all.count(moment => moment == second)
}
