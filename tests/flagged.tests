import floor { League, Stretch }
import random
import ./model
import ./samples { game, ids, league_of, shift, unit }

test "by default a seventh player is too many, and a whole line changing at once isn't" {
  var league = League.new()
  _ = league.add_game(
    game(unit(ids(0, 5), 0, 30) + unit(ids(10, 15), 30, 60), unit(ids(20, 25), 0, 60))
  )
  expect league.flagged() == []

  _ = league.add_game(game([], unit(ids(20, 25), 0, 60) + [shift(26, 40, 43)]))
  expect league.flagged()
    == [Stretch { game: 1, from: 40, to: 43, most_home: 0, most_away: 7, too_many: :away }]
  expect [40, 41, 43, 44].map(second => league.on_floor(1, u32(second))?.is_flagged)
    == [false, true, true, false]
}

test "a shift that was written down twice isn't an extra player" {
  expect league_of([game(unit(ids(0, 5), 0, 30) + [shift(0, 5, 20)])]).flagged() == []
}

test "a stretch that passes from one team to the other is one stretch" {
  home = [shift(1, 0, 20), shift(2, 5, 10)]
  away = [shift(3, 0, 20), shift(4, 10, 15), shift(5, 12, 13)]
  expect league_of([game(home, away)], max_players: 1).flagged()
    == [Stretch { game: 0, from: 5, to: 15, most_home: 2, most_away: 3, too_many: :both }]
}

test "the flagged stretches agree with the sheets" (seed: u32) {
  var rng = random.new(seed)
  drawn = samples.random_league(lowest_limit: 0, highest_limit: 4, edit rng)
  expect drawn.league.flagged(drawn.scope)
    == model.flagged(drawn.games, drawn.max_players, drawn.scope)
}
