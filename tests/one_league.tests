// Asks every kind of question of one small league, whose answers were worked out by hand.

import floor { League, OnFloor, Partner, Scope, Shared, Stretch }
import ./samples { game, league_of, lineup, penalty, shift, tally }

// Team 1 has too many on from 40 to 50 of the first game. In the second, two seasons earlier,
// players 1 and 2 are on team 2, and both teams are one short from 20 to 40.
fn two_games() -> League {
  home = [shift(1, 0, 100), shift(2, 0, 50), shift(3, 40, 90)]
  first = game(home, [shift(21, 0, 100)], scored: [45, 60], allowed: [95])

  away = [shift(1, 0, 60), shift(2, 0, 20), shift(2, 40, 60)]
  var second = game([shift(31, 0, 60)], away, allowed: [20, 40])
  second.season = 2024
  second.home.team = 3
  second.home.penalties = [penalty(32, 20, 40)]
  second.away.penalties = [penalty(2, 20, 40)]
  league_of([first, second], max_players: 2)
}

test "a scope that matches no game isn't refused, and has nothing in it" {
  league = two_games()
  scope = each(
    Scope { game: 99 },
    Scope { game: -1 },
    Scope { first_season: 2026, last_season: 2024 },
    Scope { game: 0, team: 3 },
  )
  expect league.together([1], scope) == Shared {} and league.partners(1, scope) == []
  expect league.flagged(scope) == []
  expect league.rank_lineups(0, scope) == [] and league.rank_groups(2, 0, scope) == []
}

test "a team's scope lists the stretches of its games, whichever team had too many" {
  league = two_games()
  expect league.flagged(Scope { team: each(1, 2) })
    == [Stretch { game: 0, from: 40, to: 50, most_home: 3, most_away: 1, too_many: :home }]
  expect league.flagged(Scope { team: 3 }) == []
}

test "a pair has a row for each of its teams, and `together` adds up both" {
  league = two_games()
  earlier = lineup(2, [1, 2], tally(40, 1, 0))
  expect league.rank_groups(2, 0)
    == [lineup(1, [1, 3], tally(40, 1, 0)), earlier, lineup(1, [1, 2], tally(40, 0, 0))]

  expect league.rank_groups(2, 0, Scope { last_season: 2025 }) == [earlier]
  expect league.together([1, 2]).total == tally(90, 2, 0)
}

test "a game whose penalties coincide is all at even strength" {
  league = two_games()
  expect league.on_floor(1, 40)
    == OnFloor { home: [31], away: [1], is_flagged: false, home_short: 1, away_short: 1 }
  expect league.rank_lineups(0, Scope { game: 1, strength: :even }) == [
    lineup(2, [1], tally(20, 1, 0)),
    lineup(2, [1, 2], tally(40, 1, 0)),
    lineup(3, [31], tally(60, 0, 2)),
  ]

  expect league.rank_lineups(0, Scope { game: 1, strength: each(:power_play, :short_handed) }) == []
}

test "partners with the same seconds go by id, and each shows its flagged part" {
  flagged = tally(10, 1, 0)
  expect two_games().partners(1, Scope { game: 0 }) == [
    Partner { player: 2, shared: Shared { total: tally(50, 1, 0), flagged } },
    Partner { player: 3, shared: Shared { total: tally(50, 2, 0), flagged } },
  ]
}

test "adding a game to a copy leaves the original as it was" {
  original = two_games()
  var longer = copy original
  expect longer.add_game(game([shift(1, 0, 100)])) == 2
  expect longer.game_count() == 3 and longer.together([1]).total == tally(260, 4, 1)
  expect original.game_count() == 2 and original.together([1]).total == tally(160, 4, 1)
}
