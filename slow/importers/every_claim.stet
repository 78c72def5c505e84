// Builds a claim of its own on each call's claims, and on each rule in rules.stet. An importer only
// proves the claims that it depends on, so this one depends on them all.

import floor {
  Game, GameId, GroupSize, League, Lineup, Measure, OnFloor, Partner, PlayerId, Refusal, Scope,
  Second, Shared, Shift, Strength, Stretch, Tally,
}

fn new_league() -> League {
  claim result.history.size == 0 and result.max_players == 5

  League.new(5)
}

fn add(edit league: League, game: Game) -> GameId fails Refusal {
  claim terminates
  claim if game.home.goals.has(0) or game.home.goals == [50, 50] { fails }
  claim if fails { identical(league, old league) }
  claim if fails Refusal(refusal) { refusal.is_true_of(game) }
  claim if succeeds {
    league.history == (old league).history + [game] and result == (old league).game_count()
  }

  claim league.max_players == (old league).max_players

  league.add_game(game)
}

fn on_floor(league: League, id: GameId, second: Second) -> OnFloor? {
  claim terminates
  claim never panics
  claim (result is not none) == (0 <= id < league.history.size)
  claim if result is some(now) {
    now.is_flagged == floor.is_crowded(league.history[id], league.max_players, second)
      and floor.all_play(now.home, league.history[id].home, second)
      and floor.was_short(now.home_short, league.history[id].home, second)
  }

  proof floor.short_is_from_just_before(league, id, second)
  league.on_floor(id, second)
}

fn flagged(league: League, scope: Scope) -> List<Stretch> {
  claim terminates
  claim never panics
  claim floor.are_in_order(result) and every stretch in result { league.is_stretch(stretch, scope) }

  league.flagged(scope)
}

fn together(league: League, group: [PlayerId], scope: Scope) -> Shared fails floor.EmptyGroup {
  claim fails == group.is_empty()
  claim if succeeds {
    result.total.seconds
      == league.shared_by(group, scope, Measure { count: :seconds, is_flagged: false })
  }

  league.together(group, scope)
}

fn partners(league: League, player: PlayerId, scope: Scope) -> List<Partner> {
  claim floor.are_most_shared_first(result)
  claim every partner in result { league.is_partner(partner, player, scope) }

  league.partners(player, scope)
}

fn lineups(league: League, scope: Scope, without: [PlayerId]) -> List<Lineup> {
  claim floor.is_best_first(result) and floor.are_ties_by_ids(result)
  claim league.is_ranking_without(result, none, 0, scope, without)

  league.rank_lineups(0, scope, without)
}

fn groups(league: League, size: GroupSize, scope: Scope) -> List<Lineup> {
  claim floor.is_best_first(result) and floor.are_ties_by_ids(result)
  claim league.is_ranking(result, size, 0, scope)

  league.rank_groups(size, 0, scope)
}

fn outranks(ours: Tally, theirs: Tally) -> Bool {
  claim result == ours.is_better(theirs)

  ours.outranks(theirs)
}

// The rules

pub proof fn relief(league: League, a: PlayerId, b: PlayerId) {
  require every game in league.history {
    floor.only_take_turns(game.home, a, b) and floor.only_take_turns(game.away, a, b)
  }

  claim if league.together([a, b]) returns shared { shared.total.seconds == 0 }

  floor.relief_shares_nothing(
    league,
    a,
    b,
    Scope {},
    Measure { count: :seconds, is_flagged: false },
  )
}

pub proof fn incoming(league: League, player: PlayerId) {
  require every game in league.history { floor.misses_every_goal(game, player) }
  claim if league.together([player]) returns shared { shared.total.goals_for == 0 }

  scored = Measure { count: :goals_for, is_flagged: false }
  floor.incoming_gets_no_goal(league, player, Scope {}, scored)
}

pub proof fn outgoing(league: League, shift: Shift) {
  spec game = league.history[0]

  require league.history.size > 0, game.home.shifts.has(shift)
  require shift.enter < shift.exit, game.home.goals == [shift.exit]

  claim if league.together([shift.player]) returns shared { shared.total.goals_for >= 1 }

  // The claim holds without this rule, but citing it has the importer prove it.
  floor.default_scope_has_everything(0, game, 0)
  floor.outgoing_gets_the_goal(league, 0, 0, shift, true, Scope {})
}

pub proof fn one_goal_a_second(league: League, second: Second) {
  spec scored = Measure { count: :goals_for, is_flagged: false }

  require league.history.size > 0

  claim floor.moments(league.history[0], 0, league.max_players, scored)
      .count(goal => goal == second)
    <= 1

  floor.no_goal_counts_twice(league, 0, 0, scored, second)
}

pub proof fn flags(league: League, id: GameId, second: Second) {
  claim if league.on_floor(id, second) returns some(now) and league.flagged() returns found {
    now.home.size <= league.max_players or floor.has_second(found, id, second)
  }

  // The claim holds without this rule, but citing it has the importer prove it.
  floor.flag_means_too_many(league, id, second)
}

pub proof fn row_sizes(league: League, min_seconds: Int, scope: Scope) {
  claim if league.rank_lineups(min_seconds, scope) returns ranked {
    every row in ranked {
      row.players.size <= league.max_players - Int(scope.strength == Strength.short_handed)
    }
  }

  floor.too_many_are_never_ranked(league, 1, min_seconds, scope)
  if scope.strength == Strength.short_handed {
    floor.full_lineups_never_kill_penalties(league, 1, min_seconds, scope)
  }
}

pub proof fn power_play_goal(game: Game, goal: Second) {
  require floor.was_short(0, game.home, goal), floor.was_short(1, game.away, goal)
  claim Scope { strength: :power_play }.has_strength(game, 0, goal)

  floor.goal_has_strength_from_before(game, 0, goal, 0, 1, :power_play)
}

pub proof fn seconds_add_up(league: League, group: [PlayerId], scope: Scope) {
  require group.size <= Size.max_items(), scope.strength is none
  claim if league.together(group, scope) returns whole
      and league.together(group, Scope { ..scope, strength: :even }) returns even
      and league.together(group, Scope { ..scope, strength: :power_play }) returns up
      and league.together(group, Scope { ..scope, strength: :short_handed }) returns down {
    whole.total.seconds == even.total.seconds + up.total.seconds + down.total.seconds
  }

  floor.strengths_add_up(league, group, scope, Measure { count: :seconds, is_flagged: false })
}

pub proof fn rows_add_up(league: League) {
  claim if league.rank_lineups(0) returns whole
      and league.rank_lineups(0, Scope { strength: :even }) returns even
      and league.rank_lineups(0, Scope { strength: :power_play }) returns power_play
      and league.rank_lineups(0, Scope { strength: :short_handed }) returns short_handed {
    floor.rows_add_up(whole, even, power_play, short_handed)
  }

  floor.rankings_add_up(league, 1, Scope {})
}

pub proof fn goalie_left_out(league: League, goalie: PlayerId, row: Lineup) {
  require not row.players.has(goalie)
  claim if league.rank_groups(2, 0) returns all
      and league.rank_groups(2, 0, without: [goalie]) returns others {
    floor.has_others_once(others, [goalie]) and others.has(row) == all.has(row)
  }

  floor.left_out_are_never_ranked(league, 2, 0, Scope {}, [goalie])
  floor.other_groups_keep_their_rows(league, 2, 0, Scope {}, [goalie], row)
}

fn main() {
  shifts = [1, 2].map(player => Shift { player: u32(player), enter: 0, exit: 100 })
  home = floor.Sheet { team: 1, shifts, goals: [50] }
  var league = new_league()
  id = add(edit league, Game { season: 2026, home, away: floor.Sheet { team: 2, shifts: [] } })

  all = Scope {}
  Console.print("{on_floor(league, id, 50) is not none} {flagged(league, all).size}")
  Console.print("{outranks(together(league, [1], all).total, Tally {})}")
  Console.print("{partners(league, 1, all).size}")
  Console.print("{lineups(league, all, []).size} {groups(league, 1, all).size}")
}
