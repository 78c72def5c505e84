import floor { Game, PlayerId, Scope }
import random
import ./model
import ./samples { game, ids, league_of, lineup, penalty, shift, tally, unit }

const goalies: List<PlayerId> = [1, 2, 31]

// The home team changes its goalie at 100, and pulls the second for runner 11 at 280.
fn goalie_changes() -> Game {
  runners = unit(ids(11, 15), 0, 200) + unit(ids(16, 20), 200, 300) + [shift(11, 280, 300)]
  home = runners + [shift(1, 0, 100), shift(2, 100, 280)]
  game(home, unit([31] + ids(41, 45), 0, 300), scored: [50, 100, 150, 290], allowed: [120, 250])
}

// The home team is short from 30 to 90, and then has only its goalie.
fn late_penalty() -> Game {
  home = unit(ids(11, 14), 0, 90) + [shift(2, 0, 100), shift(15, 0, 30)]
  var played = game(home, unit([31] + ids(41, 45), 0, 100), scored: [20], allowed: [60, 95])
  played.home.penalties = [penalty(15, 30, 90)]
  played
}

test "lineups that differ only in their goalie are one row, however the goalies are named" {
  named = each(goalies, [31, 2, 99, 1, 2])
  expect league_of([goalie_changes()]).rank_lineups(0, without: named) == [
    lineup(1, [11] + ids(16, 20), tally(20, 1, 0)),
    lineup(1, ids(11, 15), tally(200, 3, 1)),
    lineup(2, ids(41, 45), tally(300, 2, 4)),
    lineup(1, ids(16, 20), tally(80, 0, 1)),
  ]
}

test "the minimum goes by the whole row" {
  (league, ours) = (league_of([goalie_changes()]), Scope { team: 1 })
  expect league.rank_lineups(200, ours) == []
  expect league.rank_lineups(200, ours, without: goalies)
    == [lineup(1, ids(11, 15), tally(200, 3, 1))]
  expect league.rank_lineups(201, ours, without: goalies) == []
}

test "a goalie who isn't named stays in" {
  expect league_of([goalie_changes()]).rank_lineups(0, Scope { team: 1 }, without: [1]) == [
    lineup(1, [11] + ids(16, 20), tally(20, 1, 0)),
    lineup(1, ids(11, 15), tally(100, 2, 0)),
    lineup(1, [2] + ids(11, 15), tally(100, 1, 1)),
    lineup(1, [2] + ids(16, 20), tally(80, 0, 1)),
  ]
}

test "a group's size counts only the other players" {
  league = league_of([goalie_changes()])
  six = [11] + ids(16, 20)
  with_11 =
    ids(16, 20).reversed().map(out => lineup(1, six.filter(id => id != out), tally(20, 1, 0)))
  expect league.rank_groups(5, 0, without: goalies)
    == with_11 + [
      lineup(1, ids(11, 15), tally(200, 3, 1)),
      lineup(1, ids(16, 20), tally(100, 1, 1)),
      lineup(2, ids(41, 45), tally(300, 2, 4)),
    ]

  expect league.rank_groups(6, 0, without: goalies) == [lineup(1, six, tally(20, 1, 0))]
}

test "a team whose players are all left out has no row" {
  (league, visitors) = (league_of([goalie_changes()]), [31] + ids(41, 45))
  expect league.rank_lineups(0, without: visitors) == league.rank_lineups(0, Scope { team: 1 })
  for size in 1..=6 {
    expect league.rank_groups(size, 0, without: visitors)
      == league.rank_groups(size, 0, Scope { team: 1 })
  }
}

test "a row adds up every game at the scope's strength, and a goalie alone has none" {
  league = league_of([goalie_changes(), late_penalty()])
  expect league.rank_lineups(0, Scope { team: 1, strength: :even }, without: goalies) == [
    lineup(1, [11] + ids(16, 20), tally(20, 1, 0)),
    lineup(1, ids(11, 15), tally(230, 4, 1)),
    lineup(1, ids(16, 20), tally(80, 0, 1)),
  ]

  expect league.rank_lineups(0, Scope { team: 1, strength: :short_handed }, without: goalies)
    == [lineup(1, ids(11, 14), tally(60, 0, 1))]
}

test "players are left out of one question alone" {
  league = league_of([goalie_changes()])
  expect league.rank_lineups(0, without: goalies).size == 4
  expect league.rank_lineups(0).size == 5
  expect league.together([1, 11]).total == tally(100, 2, 0)
}

test "players who are left out still count toward the limit, with a roster of any length" {
  benched = unit(ids(100, each(100, 140)), 0, 0)
  home = unit(ids(11, 15), 0, 60) + [shift(1, 0, 40), shift(2, 30, 60)] + benched
  expect league_of([game(home, scored: [30, 35, 41])]).rank_lineups(0, without: goalies)
    == [lineup(1, ids(11, 15), tally(50, 2, 0))]
}

test "a player who's left out still makes their team short" {
  expect league_of([late_penalty()])
      .rank_lineups(0, Scope { strength: :short_handed }, without: [15])
    == [lineup(1, [2] + ids(11, 14), tally(60, 0, 1))]
}

// The names come in any order, some come twice, and players 10 and 11 never play.
test "both rankings agree with the sheets, whoever is left out" (seed: u32) {
  var rng = random.new(seed)
  drawn = samples.random_league(lowest_limit: 2, highest_limit: 5, edit rng)
  named = List.filled_by(rng.between(1, 10), _ => PlayerId(rng.below(12)))
  least = rng.below(4)

  ticks = model.without(drawn.ticks(), named)
  expect drawn.league.rank_lineups(least, drawn.scope, named) == model.rank_lineups(ticks, least)
  for size in 1..=4 {
    expect drawn.league.rank_groups(size, least, drawn.scope, named)
      == model.rank_groups(ticks, size, least)
  }
}
