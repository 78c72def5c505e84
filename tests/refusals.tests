// Which games are refused, and that a refusal changes nothing. core/sheets.tests has the wording.

import floor { League, Penalty, Second, Shared }
import random
import ./samples { game, league_of, one_penalty, penalty, shift, tally }

test "a refused game takes no number" {
  var league = League.new()
  expect league.add_game(game([shift(1, 0, 9), shift(2, 9, 0)])) fails :exit_before_entrance(_)
  expect league.add_game(game([shift(3, 0, 9), shift(3, 0, 9)])) == 0
  expect league.game_count() == 1 and league.shift_count() == 1
}

test "a backward penalty or one for an opponent is refused, and changes nothing" {
  var league = league_of([one_penalty()]), backward = one_penalty(), stray = one_penalty()
  size = league.size_in_bytes()
  backward.home.penalties = [penalty(6, 150, 60)]
  stray.home.penalties.push(penalty(21, 10, 20))
  expect league.add_game(backward) fails :end_before_start(Penalty {
    player: 6,
    start: 150,
    end: 60,
  })

  expect league.add_game(stray) fails :on_both_teams(21)
  expect league.game_count() == 1 and league.size_in_bytes() == size
}

test "a player is on both teams by any shift or penalty, even one of no seconds" {
  var league = league_of([]), both = game([])
  if each(true, false) {
    both.home.shifts.push(shift(7, 5, 5))
  } else {
    both.home.penalties.push(penalty(7, 5, 5))
  }

  expect league.add_game(both) == 0
  if each(true, false) {
    both.away.shifts.push(shift(7, 9, 9))
  } else {
    both.away.penalties.push(penalty(7, 9, 9))
  }

  expect league.add_game(both) fails :on_both_teams(7)
}

test "a sheet with two goals at one second is refused, and changes nothing" {
  (home, away) = ([shift(1, 0, 100)], [shift(21, 0, 100)])
  var league = League.new()
  expect league.add_game(game(home, away, scored: [50, 20, 50])) fails :repeated_goal(1, 50)
  expect league.add_game(game(home, away, allowed: [150, 150])) fails :repeated_goal(2, 150)

  expect league.game_count() == 0 and league.together([1]) == Shared {}
  expect league.add_game(game(home, away)) == 0
}

test "a refusal names the home sheet's earliest repeated goal, unless there's another mistake" {
  var league = League.new(), played = game([], scored: [90, 90, 70, 70], allowed: [10, 10])
  expect league.add_game(played) fails :repeated_goal(1, 70)

  played.away.penalties = [penalty(22, 30, 20)]
  expect league.add_game(played) fails :end_before_start(Penalty { player: 22, start: 30, end: 20 })
}

test "goals may be a second apart, or at one second on both sheets, even if they're one team's" {
  var played = game([shift(1, 0, 100)], [shift(21, 0, 100)], scored: [51, 50], allowed: [50])
  played.away.team = each(2, 1)
  expect league_of([played]).together([1]).total == tally(100, 2, 1)
}

test "a game is refused if it repeats a goal, and otherwise each counts once" (seed: u32) {
  var rng = random.new(seed)
  scored = List.filled_by(rng.below(7), _ => Second(rng.between(1, 20)))
  allowed = List.filled_by(rng.below(7), _ => Second(rng.between(1, 20)))
  due = tally(20, Set.of(scored).size, Set.of(allowed).size)
  played = game([shift(1, 0, 20)], scored: scored, allowed: allowed)

  var league = League.new()
  if due.goals_for < scored.size or due.goals_against < allowed.size {
    expect league.add_game(played) fails :repeated_goal(_, _)
  } else {
    _ = league.add_game(played)
    expect league.together([1]).total == due and league.rank_lineups(0)[0].tally == due
  }
}
