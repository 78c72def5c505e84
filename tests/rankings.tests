import floor { PlayerId }
import random
import ./model
import ./samples { game, league_of, lineup, shift, tally }

test "a change makes no lineup of its own, and its goal goes to the outgoing one" {
  home = [shift(1, 0, 60), shift(2, 0, 30), shift(3, 30, 60)]
  league = league_of([game(home, [shift(9, 0, 60)], scored: [30], allowed: [31, 60])])
  expect league.rank_lineups(min_seconds: 0) == [
    lineup(1, [1, 2], tally(30, 1, 0)),
    lineup(2, [9], tally(60, 2, 1)),
    lineup(1, [1, 3], tally(30, 0, 2)),
  ]
}

test "a flagged stretch and its goals are left out for both teams" {
  home = [shift(1, 0, 60), shift(2, 20, 25)]
  league = league_of([game(home, [shift(9, 0, 60)], scored: [20, 21, 25, 26])], max_players: 1)
  expect league.rank_lineups(min_seconds: 0)
    == [lineup(1, [1], tally(55, 2, 0)), lineup(2, [9], tally(55, 0, 2))]
}

test "the rate decides, then seconds, then ids, and min_seconds is included" {
  home = [shift(1, 0, 10), shift(2, 10, 30), shift(4, 30, 35), shift(3, 35, 40), shift(5, 40, 90)]
  league = league_of([game(home, scored: [5, 15, 25, 50, 60, 70])])
  expect league.rank_lineups(min_seconds: 5).map(row => row.players[0]) == [2, 1, 5, 3, 4]
  expect league.rank_lineups(min_seconds: 6).map(row => row.players[0]) == [2, 1, 5]
}

test "tied rows go by team and then by players, however many goals made their net" {
  home = [shift(8, 0, 10), shift(7, 10, 30), shift(9, 10, 20)]
  league = league_of([game(home, [shift(1, 0, 10)], scored: [15], allowed: [16])])
  expect league.rank_lineups(min_seconds: 0) == [
    lineup(1, [7], tally(10, 0, 0)),
    lineup(1, [7, 9], tally(10, 1, 1)),
    lineup(1, [8], tally(10, 0, 0)),
    lineup(2, [1], tally(10, 0, 0)),
  ]
}

test "lineups agree with the sheets" (seed: u32) {
  var rng = random.new(seed)
  drawn = samples.random_league(lowest_limit: 1, highest_limit: 5, edit rng)
  min_seconds = rng.below(4)
  expect drawn.league.rank_lineups(min_seconds, drawn.scope)
    == model.rank_lineups(drawn.ticks(), min_seconds)
}

test "a pair's row adds up every lineup that it was part of" {
  home = [shift(1, 0, 60), shift(2, 0, 60), shift(3, 0, 30), shift(4, 30, 60)]
  league = league_of([game(home, scored: [30, 40])])
  expect league.rank_groups(2, min_seconds: 31) == [lineup(1, [1, 2], tally(60, 2, 0))]
  expect league.rank_groups(2, min_seconds: 0).size == 5
  expect league.rank_groups(each(4, 1 << 56), min_seconds: 0) == []
}

test "groups of every size agree with the sheets" (seed: u32) {
  var rng = random.new(seed)
  drawn = samples.random_league(lowest_limit: 2, highest_limit: 5, edit rng)
  ticks = drawn.ticks()
  for size in 1..=5 {
    min_seconds = rng.below(4)
    expect drawn.league.rank_groups(size, min_seconds, drawn.scope)
      == model.rank_groups(ticks, size, min_seconds)
  }
}

test "a roster can be longer than a word has bits" {
  home = List.filled_by(150, i => shift(PlayerId(i), u32(i), u32(i + 3)))
  away = List.filled_by(65, i => shift(PlayerId(500 + i), u32(2 * i), u32(2 * i + 5)))
  games = [game(home, away, scored: [64, 65, 129], allowed: [66, 152])]
  expect league_of(games).rank_lineups(min_seconds: 0)
    == model.rank_lineups(model.ticks(games, 6, floor.Scope {}), 0)
}

test "a group can be nearly all of a huge lineup" {
  home = List.filled_by(300, i => shift(PlayerId(i), 0, 10))
  league = league_of([game(home, scored: [10])], max_players: 300)
  everyone = home.map(own => own.player)
  expect league.rank_groups(300, min_seconds: 0) == [lineup(1, everyone, tally(10, 1, 0))]
  expect league.rank_groups(299, min_seconds: 0)
    == everyone.reversed().map(out => lineup(1, everyone.filter(id => id != out), tally(10, 1, 0)))
}
