// The spec's rules, from a player's and a statistician's side. They compare the sheets' seconds and
// count players themselves, so a slip in `tidy.plays`, `short_by` or `is_crowded`, which the other
// claims share, would show up here.
//
// A lemma's numbers and lists have no limits. Where it requires that they fit in code's, every
// value that a program can hold does. This project would infer those lines, but an importer needs
// them.

part of floor

pub spec fn only_take_turns(sheet: Sheet, a: PlayerId, b: PlayerId) -> Bool {
  every ours in sheet.shifts {
    every theirs in sheet.shifts {
      ours.player != a
        or theirs.player != b
        or ours.exit <= theirs.enter
        or theirs.exit <= ours.enter
    }
  }
}

// Two players who only relieve each other in a scope's games share no second and no goal in them.
pub proof fn relief_shares_nothing(
  league: League,
  a: PlayerId,
  b: PlayerId,
  scope: Scope,
  measure: Measure,
) {
  require every id, game in league.history {
    if scope.has_game(id, game) {
      only_take_turns(game.home, a, b) and only_take_turns(game.away, a, b)
    }
  }

  claim if league.together([a, b], scope) returns shared { measured(shared, measure) == 0 }

  prove every sheet in 0..2 * league.history.size {
    league.shared_on_sheet(sheet, [a, b], scope, measure) == 0
  } by {
    (game, side) = (league.history[sheet / 2], sheet % 2)
    count_range(
      moments(game, side, league.max_players, measure),
      second => scope.has_strength(game, side, second)
        and all_play([a, b], sheet_of(game, side), second),
    )
  }
}

pub spec fn misses_every_goal(game: Game, player: PlayerId) -> Bool {
  every shift in game.home.shifts + game.away.shifts {
    every goal in game.home.goals + game.away.goals {
      shift.player != player or goal <= shift.enter or goal > shift.exit
    }
  }
}

// A player gets neither credit nor blame for a goal at the second that they enter.
pub proof fn incoming_gets_no_goal(
  league: League,
  player: PlayerId,
  scope: Scope,
  measure: Measure,
) {
  require measure.count is not :seconds,
    every id, game in league.history {
      if scope.has_game(id, game) { misses_every_goal(game, player) }
    }

  claim if league.together([player], scope) returns shared { measured(shared, measure) == 0 }

  prove every sheet in 0..2 * league.history.size {
    league.shared_on_sheet(sheet, [player], scope, measure) == 0
  } by {
    (game, side) = (league.history[sheet / 2], sheet % 2)

    prove every second in moments(game, side, league.max_players, measure) {
      any goal in game.home.goals + game.away.goals { goal == second }
    }

    count_range(
      moments(game, side, league.max_players, measure),
      second => scope.has_strength(game, side, second)
        and all_play([player], sheet_of(game, side), second),
    )
  }
}

// A player gets every goal at the second that they leave, on top of those during the shift,
// unless the scope names a strength that it wasn't scored at.
pub proof fn outgoing_gets_the_goal(
  league: League,
  id: GameId,
  side: Size,
  shift: Shift,
  is_ours: Bool,
  scope: Scope,
) {
  spec game = league.history[id]
  spec measure = Measure {
    count: if is_ours { Count.goals_for } else { Count.goals_against },
    is_flagged: false,
  }

  spec goals = sheet_of(game, if is_ours { side } else { 1 - side }).goals
  spec during =
    goals.count(goal => shift.enter < goal < shift.exit and scope.has_strength(game, side, goal))
  spec on_leaving = goals.count(goal => goal == shift.exit and scope.has_strength(game, side, goal))

  require 0 <= id < league.history.size, side < 2
  require sheet_of(game, side).shifts.has(shift), shift.enter < shift.exit
  require scope.has_sheet(id, game, side)

  claim if league.together([shift.player], scope) returns shared {
    measured(shared, measure) >= during + on_leaving
  }

  (all, own) = (range_list(0, 2 * league.history.size), 2 * id + side)
  prove every sheet in all {
    league.shared_on_sheet(sheet, [shift.player], scope, measure) >= 0
  }

  prove league.shared_on_sheet(own, [shift.player], scope, measure) >= during + on_leaving

  prove all == all[..own] + [own] + all[own + 1..]
}

// Every number in an answer counts some of a game's moments. No second is among those twice, so
// nobody gets two goals for it, or two against.
pub proof fn no_goal_counts_twice(
  league: League,
  id: GameId,
  side: Size,
  measure: Measure,
  second: Second,
) {
  spec game = league.history[id]

  require 0 <= id < league.history.size, side < 2

  claim moments(game, side, league.max_players, measure).count(moment => moment == second) <= 1

  moments_come_once(game, side, league.max_players, measure, second)
}

// A question with no scope leaves out no season, game, team or strength.
pub proof fn default_scope_has_everything(id: GameId, game: Game, side: Size) {
  claim Scope {}.has_game(id, game) and Scope {}.has_sheet(id, game, side)
  claim every second: Second { Scope {}.has_strength(game, side, second) }
}

// A second is in a flagged stretch exactly when `on_floor` names some players for a team, and
// with the number that it's short they come to more than the league's limit.
pub proof fn flag_means_too_many(league: League, id: GameId, second: Second) {
  claim if league.on_floor(id, second) returns some(now) {
    if league.flagged() returns found {
      has_second(found, id, second)
        == ((now.home.size > 0 and now.home.size + now.home_short > league.max_players)
          or (now.away.size > 0 and now.away.size + now.away_short > league.max_players))
    }
  }
}

// No ranking has a row with more players than a team may have on the floor.
pub proof fn too_many_are_never_ranked(
  league: League,
  size: GroupSize,
  min_seconds: Int,
  scope: Scope,
) {
  claim every without: List<PlayerId> {
    if league.rank_lineups(min_seconds, scope, without) returns ranked {
      every row in ranked { row.players.size <= league.max_players }
    }
  }

  claim every without: List<PlayerId> {
    if league.rank_groups(size, min_seconds, scope, without) returns ranked {
      every row in ranked { row.players.size <= league.max_players }
    }
  }

  prove every cell: Cell {
    cell.players.size <= league.max_players or league.earned(cell, scope) == 0
  } by {
    too_many_earn_nothing(league, cell, scope)
  }
}

// Nor has a short-handed ranking a row with as many as that.
pub proof fn full_lineups_never_kill_penalties(
  league: League,
  size: GroupSize,
  min_seconds: Int,
  scope: Scope,
) {
  require scope.strength == Strength.short_handed

  claim every without: List<PlayerId> {
    if league.rank_lineups(min_seconds, scope, without) returns ranked {
      every row in ranked { row.players.size < league.max_players }
    }
  }

  claim every without: List<PlayerId> {
    if league.rank_groups(size, min_seconds, scope, without) returns ranked {
      every row in ranked { row.players.size < league.max_players }
    }
  }

  prove every cell: Cell {
    cell.players.size < league.max_players or league.earned(cell, scope) == 0
  } by {
    too_many_earn_nothing(league, cell, scope)
  }
}

// A team is one short if one player was in the box just before this second, and two if more were.
pub spec fn was_short(short: Int, sheet: Sheet, second: Int) -> Bool {
  0 <= short <= 2
    and (short >= 1) == (any one in sheet.penalties { one.start <= second - 1 < one.end })
    and (short == 2) == any one in sheet.penalties {
      any other in sheet.penalties {
        one.player != other.player
          and max(one.start, other.start) <= second - 1 < min(one.end, other.end)
      }
    }
}

// A penalty that starts at a second makes no difference to it, and one that ends at it still
// counts.
pub proof fn short_is_from_just_before(league: League, id: GameId, second: Second) {
  claim if league.on_floor(id, second) returns some(now) {
    was_short(now.home_short, league.history[id].home, second)
      and was_short(now.away_short, league.history[id].away, second)
  }

  if league.history.get(id) is some(game) {
    short_counts_the_box(game.home, second)
    short_counts_the_box(game.away, second)
  }
}

// A goal counts at the strength that held just before it, from the player's own side, and at no
// other.
pub proof fn goal_has_strength_from_before(
  game: Game,
  side: Size,
  goal: Second,
  ours: Int,
  theirs: Int,
  strength: Strength,
) {
  require side < 2,
    was_short(ours, sheet_of(game, side), goal),
    was_short(theirs, sheet_of(game, 1 - side), goal)
  claim Scope { strength }.has_strength(game, side, goal) == match strength {
    :even => ours == theirs
    :power_play => ours < theirs
    :short_handed => ours > theirs
  }

  short_counts_the_box(game.home, goal)
  short_counts_the_box(game.away, goal)
}

// A group's numbers at the three strengths add up to those with none named, and so do their flagged
// parts.
pub proof fn strengths_add_up(league: League, group: [PlayerId], scope: Scope, measure: Measure) {
  require group.size <= 1 << 48, scope.strength is none

  claim if league.together(group, scope) returns whole
      and league.together(group, Scope { ..scope, strength: :even }) returns even
      and league.together(group, Scope { ..scope, strength: :power_play }) returns power_play
      and league.together(group, Scope { ..scope, strength: :short_handed }) returns short_handed {
    measured(whole, measure)
      == measured(even, measure) + measured(power_play, measure) + measured(short_handed, measure)
  }

  shared_adds_up(league, group, scope, measure)
}

// One of the numbers in some players' row, or 0 if they have none.
pub spec fn in_row(ranked: [Lineup], team: TeamId, players: [PlayerId], count: Count) -> Int {
  ranked.sum(row => if row.team == team and row.players == players {
    tallies.counted(row.tally, count)
  } else {
    0
  })
}

pub spec fn rows_add_up(
  whole: [Lineup],
  even: [Lineup],
  power_play: [Lineup],
  short_handed: [Lineup],
) -> Bool {
  every team: TeamId {
    every players: List<PlayerId> {
      every count: Count {
        in_row(whole, team, players, count)
          == in_row(even, team, players, count)
            + in_row(power_play, team, players, count)
            + in_row(short_handed, team, players, count)
      }
    }
  }
}

// So do its rows in either ranking, when there's no minimum, whoever is left out.
pub proof fn rankings_add_up(league: League, size: GroupSize, scope: Scope) {
  spec at_even = Scope { ..scope, strength: :even }
  spec at_power_play = Scope { ..scope, strength: :power_play }
  spec at_short_handed = Scope { ..scope, strength: :short_handed }

  require scope.strength is none

  claim every without: List<PlayerId> {
    if league.rank_lineups(0, scope, without) returns whole
        and league.rank_lineups(0, at_even, without) returns even
        and league.rank_lineups(0, at_power_play, without) returns power_play
        and league.rank_lineups(0, at_short_handed, without) returns short_handed {
      rows_add_up(whole, even, power_play, short_handed)
    }
  } by {
    if league.rank_lineups(0, scope, without) returns whole
        and league.rank_lineups(0, at_even, without) returns even
        and league.rank_lineups(0, at_power_play, without) returns power_play
        and league.rank_lineups(0, at_short_handed, without) returns short_handed {
      earned_rows_add_up(league, whole, even, power_play, short_handed, none, scope, without)
    }
  }

  claim every without: List<PlayerId> {
    if league.rank_groups(size, 0, scope, without) returns whole
        and league.rank_groups(size, 0, at_even, without) returns even
        and league.rank_groups(size, 0, at_power_play, without) returns power_play
        and league.rank_groups(size, 0, at_short_handed, without) returns short_handed {
      rows_add_up(whole, even, power_play, short_handed)
    }
  } by {
    if league.rank_groups(size, 0, scope, without) returns whole
        and league.rank_groups(size, 0, at_even, without) returns even
        and league.rank_groups(size, 0, at_power_play, without) returns power_play
        and league.rank_groups(size, 0, at_short_handed, without) returns short_handed {
      earned_rows_add_up(league, whole, even, power_play, short_handed, size, scope, without)
    }
  }
}

// Each row has somebody, none of them was left out, and no other row is for the same players.
pub spec fn has_others_once(ranked: [Lineup], without: [PlayerId]) -> Bool {
  (every row in ranked {
    row.players.size > 0 and every player in without { not row.players.has(player) }
  })
    and every j in 0..ranked.size {
      every i in 0..j {
        ranked[i].team != ranked[j].team or ranked[i].players != ranked[j].players
      }
    }
}

pub proof fn left_out_are_never_ranked(
  league: League,
  size: GroupSize,
  min_seconds: Int,
  scope: Scope,
  without: [PlayerId],
) {
  require Int.min_value() <= min_seconds <= Int.max_value(), without.size <= 1 << 48

  claim if league.rank_lineups(min_seconds, scope, without) returns ranked {
    has_others_once(ranked, without)
  }

  claim if league.rank_groups(size, min_seconds, scope, without) returns ranked {
    has_others_once(ranked, without)
  }

  if league.rank_lineups(min_seconds, scope, without) returns ranked {
    earned_rows_have_others_once(league, ranked, none, min_seconds, scope, without)
  }

  if league.rank_groups(size, min_seconds, scope, without) returns ranked {
    earned_rows_have_others_once(league, ranked, size, min_seconds, scope, without)
  }
}

// A group with none of the named players has the row that it has when nobody is named.
pub proof fn other_groups_keep_their_rows(
  league: League,
  size: GroupSize,
  min_seconds: Int,
  scope: Scope,
  without: [PlayerId],
  row: Lineup,
) {
  require Int.min_value() <= min_seconds <= Int.max_value(), without.size <= 1 << 48
  require every player in without { not row.players.has(player) }
  claim if league.rank_groups(size, min_seconds, scope) returns all
      and league.rank_groups(size, min_seconds, scope, without) returns others {
    others.has(row) == all.has(row)
  }

  prove every count: Count {
    league.earned(Cell { team: row.team, players: row.players, size, count, without }, scope)
      == league.earned(Cell { team: row.team, players: row.players, size, count }, scope)
  } by {
    cell = Cell { team: row.team, players: row.players, size, count }
    same_seconds_earn_alike(league, cell, Cell { ..cell, without }, scope)
  }

  if league.rank_groups(size, min_seconds, scope) returns all
      and league.rank_groups(size, min_seconds, scope, without) returns others {
    row_is_ranked_if_earned(league, all, row, size, min_seconds, scope, [])
    row_is_ranked_if_earned(league, others, row, size, min_seconds, scope, without)
  }
}
