// The spec's rules, from a player's and a statistician's side. They compare the sheets' seconds and
// count players themselves, so a slip in `tidy.plays` or `is_crowded`, which the other claims
// share, would show up here.

part of floor

pub spec fn only_take_turns(sheet: Sheet, a: PlayerId, b: PlayerId) -> Bool {
  every ours in sheet.shifts {
    every theirs in sheet.shifts {
      ours.player != a
        or theirs.player != b
        or ours.exit <= theirs.enter
        or theirs.exit <= ours.enter
    }
  }
}

// Two players who only relieve each other in a scope's games share no second and no goal in them.
pub proof fn relief_shares_nothing(
  league: League,
  a: PlayerId,
  b: PlayerId,
  scope: Scope,
  measure: Measure,
) {
  require every id, game in league.history {
    if scope.has_game(id, game) {
      only_take_turns(game.home, a, b) and only_take_turns(game.away, a, b)
    }
  }

  claim if league.together([a, b], scope) returns shared { measured(shared, measure) == 0 }

  prove every outing in 0..2 * league.history.size {
    league.shared_on_sheet(outing, [a, b], scope, measure) == 0
  } by {
    (game, side) = (league.history[outing / 2], outing % 2)
    count_range(
      moments(game, side, league.max_players, measure),
      second => scope.has_strength(game, side, second)
        and all_play([a, b], sheet_of(game, side), second),
    )
  }
}

pub spec fn misses_every_goal(game: Game, player: PlayerId) -> Bool {
  every shift in game.home.shifts + game.away.shifts {
    every goal in game.home.goals + game.away.goals {
      shift.player != player or goal <= shift.enter or goal > shift.exit
    }
  }
}

// A player gets neither credit nor blame for a goal at the second that they enter.
pub proof fn incoming_gets_no_goal(
  league: League,
  player: PlayerId,
  scope: Scope,
  measure: Measure,
) {
  require measure.count is not :seconds,
    every id, game in league.history {
      if scope.has_game(id, game) { misses_every_goal(game, player) }
    }

  claim if league.together([player], scope) returns shared { measured(shared, measure) == 0 }

  prove every outing in 0..2 * league.history.size {
    league.shared_on_sheet(outing, [player], scope, measure) == 0
  } by {
    (game, side) = (league.history[outing / 2], outing % 2)

    prove every second in moments(game, side, league.max_players, measure) {
      any goal in game.home.goals + game.away.goals { goal == second }
    }

    count_range(
      moments(game, side, league.max_players, measure),
      second => scope.has_strength(game, side, second)
        and all_play([player], sheet_of(game, side), second),
    )
  }
}

// A player gets every goal at the second that they leave, on top of those during the shift,
// unless the scope names a strength that it wasn't scored at.
pub proof fn outgoing_gets_the_goal(
  league: League,
  id: GameId,
  side: Size,
  shift: Shift,
  is_ours: Bool,
  scope: Scope,
) {
  spec game = league.history[id]
  spec measure = Measure {
    count: if is_ours { Count.goals_for } else { Count.goals_against },
    is_flagged: false,
  }

  spec goals = sheet_of(game, if is_ours { side } else { 1 - side }).goals
  spec during =
    goals.count(goal => shift.enter < goal < shift.exit and scope.has_strength(game, side, goal))
  spec on_leaving = goals.count(goal => goal == shift.exit and scope.has_strength(game, side, goal))

  require 0 <= id < league.history.size, side < 2
  require sheet_of(game, side).shifts.has(shift), shift.enter < shift.exit
  require scope.has_sheet(id, game, side)

  claim if league.together([shift.player], scope) returns shared {
    measured(shared, measure) >= during + on_leaving
  }

  (all, own) = (range_list(0, 2 * league.history.size), 2 * id + side)
  prove every outing in all {
    league.shared_on_sheet(outing, [shift.player], scope, measure) >= 0
  }

  prove league.shared_on_sheet(own, [shift.player], scope, measure) >= during + on_leaving

  prove all == all[..own] + [own] + all[own + 1..]
}

// A question with no scope leaves out no season, game, team or strength.
pub proof fn default_scope_has_everything(id: GameId, game: Game, side: Size) {
  claim Scope {}.has_game(id, game) and Scope {}.has_sheet(id, game, side)
  claim every second: Second { Scope {}.has_strength(game, side, second) }
}

// A second is in a flagged stretch exactly when `on_floor` names some players for a team, and
// with the number that it's short they come to more than the league's limit.
pub proof fn flag_means_too_many(league: League, id: GameId, second: Second) {
  claim if league.on_floor(id, second) returns some(now) {
    if league.flagged() returns found {
      has_second(found, id, second)
        == ((now.home.size > 0 and now.home.size + now.home_short > league.max_players)
          or (now.away.size > 0 and now.away.size + now.away_short > league.max_players))
    }
  }
}

// No ranking has a row with more players than a team may have on the floor.
pub proof fn too_many_are_never_ranked(
  league: League,
  size: GroupSize,
  min_seconds: Int,
  scope: Scope,
) {
  claim if league.rank_lineups(min_seconds, scope) returns ranked {
    every row in ranked { row.players.size <= league.max_players }
  }

  claim if league.rank_groups(size, min_seconds, scope) returns ranked {
    every row in ranked { row.players.size <= league.max_players }
  }

  prove every cell: Cell {
    cell.players.size <= league.max_players or league.earned(cell, scope) == 0
  } by {
    too_many_earn_nothing(league, cell, scope)
  }
}
