// Mistakes on the sheets that are neither refused nor flagged, and what becomes of each.

import floor { Scope }
import ./samples { game, ids, league_of, lineup, penalty, shift, tally, unit }

test "a repeated shift or penalty counts once, but a game that's added twice is two games" {
  var played = game([shift(1, 0, 100), shift(1, 0, 100)], [shift(21, 0, 100)], scored: [50])
  played.home.penalties = [penalty(2, 10, 30), penalty(2, 10, 30)]
  var league = league_of([played])
  expect league.together([1]).total == tally(100, 1, 0)
  expect league.on_floor(0, 20)?.home_short == 1

  expect league.add_game(played) == 1
  expect league.together([1]).total == tally(200, 2, 0)
  expect league.flagged() == []
}

test "a shift during its player's own penalty counts as it's written, and isn't flagged" {
  var played = game(unit(ids(1, 5), 0, 100), [shift(21, 0, 100)])
  played.home.penalties = [penalty(1, 20, 80)]
  league = league_of([played])
  expect league.flagged() == []
  expect league.rank_lineups(0, Scope { strength: :short_handed })
    == [lineup(1, ids(1, 5), tally(60, 0, 0))]
}

test "a mistyped exit counts as it's written, and isn't flagged" {
  league = league_of([game([shift(1, 0, 36_000), shift(2, 0, 3600)], [shift(21, 0, 100)])])
  expect league.flagged() == []
  expect league.together([1]).total == tally(36_000, 0, 0)
  expect league.rank_lineups(0, Scope { team: 1 })
    == [lineup(1, [1], tally(32_400, 0, 0)), lineup(1, [1, 2], tally(3600, 0, 0))]
}
