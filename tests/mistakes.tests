// Mistakes on the sheets, and what becomes of each.

import floor { League, Penalty, Scope, Second, Shared }
import random
import ./samples { game, ids, league_of, lineup, penalty, shift, tally, unit }

test "a sheet with two goals at one second is refused, and changes nothing" {
  (home, away) = ([shift(1, 0, 100)], [shift(21, 0, 100)])
  var league = League.new()
  expect league.add_game(game(home, away, scored: [50, 20, 50])) fails :repeated_goal(1, 50)
  expect league.add_game(game(home, away, allowed: [150, 150])) fails :repeated_goal(2, 150)

  expect league.game_count() == 0 and league.together([1]) == Shared {}
  expect league.add_game(game(home, away)) == 0
}

test "a refusal names the home sheet's earliest repeated goal, unless there's another mistake" {
  var league = League.new(), played = game([], scored: [90, 90, 70, 70], allowed: [10, 10])
  expect league.add_game(played) fails :repeated_goal(1, 70)

  played.away.penalties = [penalty(22, 30, 20)]
  expect league.add_game(played) fails :end_before_start(Penalty { player: 22, start: 30, end: 20 })
}

test "goals may be a second apart, or at one second on both sheets, even if they're one team's" {
  var played = game([shift(1, 0, 100)], [shift(21, 0, 100)], scored: [51, 50], allowed: [50])
  played.away.team = each(2, 1)
  expect league_of([played]).together([1]).total == tally(100, 2, 1)
}

test "a game is refused if it repeats a goal, and otherwise each counts once" (seed: u32) {
  var rng = random.new(seed)
  scored = List.filled_by(rng.below(7), _ => Second(rng.between(1, 20)))
  allowed = List.filled_by(rng.below(7), _ => Second(rng.between(1, 20)))
  due = tally(20, Set.of(scored).size, Set.of(allowed).size)
  played = game([shift(1, 0, 20)], scored: scored, allowed: allowed)

  var league = League.new()
  if due.goals_for < scored.size or due.goals_against < allowed.size {
    expect league.add_game(played) fails :repeated_goal(_, _)
  } else {
    _ = league.add_game(played)
    expect league.together([1]).total == due and league.rank_lineups(0)[0].tally == due
  }
}

test "a repeated shift or penalty counts once, but a game that's added twice is two games" {
  var played = game([shift(1, 0, 100), shift(1, 0, 100)], [shift(21, 0, 100)], scored: [50])
  played.home.penalties = [penalty(2, 10, 30), penalty(2, 10, 30)]
  var league = league_of([played])
  expect league.together([1]).total == tally(100, 1, 0)
  expect league.on_floor(0, 20)?.home_short == 1

  expect league.add_game(played) == 1
  expect league.together([1]).total == tally(200, 2, 0)
  expect league.flagged() == []
}

test "a shift during its player's own penalty counts as it's written, and isn't flagged" {
  var played = game(unit(ids(1, 5), 0, 100), [shift(21, 0, 100)])
  played.home.penalties = [penalty(1, 20, 80)]
  league = league_of([played])
  expect league.flagged() == []
  expect league.rank_lineups(0, Scope { strength: :short_handed })
    == [lineup(1, ids(1, 5), tally(60, 0, 0))]
}

test "a mistyped exit counts as it's written, and isn't flagged" {
  league = league_of([game([shift(1, 0, 36_000), shift(2, 0, 3600)], [shift(21, 0, 100)])])
  expect league.flagged() == []
  expect league.together([1]).total == tally(36_000, 0, 0)
  expect league.rank_lineups(0, Scope { team: 1 })
    == [lineup(1, [1], tally(32_400, 0, 0)), lineup(1, [1, 2], tally(3600, 0, 0))]
}
