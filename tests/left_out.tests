import floor { Game, Lineup, PlayerId, Scope, Second, Shift, Tally, TeamId }
import random
import ./model
import ./samples { game, league_of, penalty, shift, tally }

const goalies: List<PlayerId> = [1, 2, 31]

fn ids(first: PlayerId, last: PlayerId) -> List<PlayerId> {
  List.filled_by(last - first + 1, i => first + PlayerId(i))
}

fn unit(players: [PlayerId], enter: Second, exit: Second) -> List<Shift> {
  players.map(player => shift(player, enter, exit))
}

fn row(team: TeamId, players: [PlayerId], fared: Tally) -> Lineup {
  Lineup { team, players, tally: fared }
}

// The home team changes its goalie at 100, and pulls the second for runner 11 at 280.
fn game_a() -> Game {
  runners = unit(ids(11, 15), 0, 200) + unit(ids(16, 20), 200, 300) + [shift(11, 280, 300)]
  home = runners + [shift(1, 0, 100), shift(2, 100, 280)]
  game(home, unit([31] + ids(41, 45), 0, 300), scored: [50, 100, 150, 290], allowed: [120, 250])
}

// The home team is short from 30 to 90, and then has only its goalie.
fn game_b() -> Game {
  home = unit(ids(11, 14), 0, 90) + [shift(2, 0, 100), shift(15, 0, 30)]
  var played = game(home, unit([31] + ids(41, 45), 0, 100), scored: [20], allowed: [60, 95])
  played.home.penalties = [penalty(15, 30, 90)]
  played
}

test "lineups that differ only in their goalie are one row, however the goalies are named" {
  named = each(goalies, [31, 2, 99, 1, 2])
  expect league_of([game_a()]).rank_lineups(0, without: named) == [
    row(1, [11] + ids(16, 20), tally(20, 1, 0)),
    row(1, ids(11, 15), tally(200, 3, 1)),
    row(2, ids(41, 45), tally(300, 2, 4)),
    row(1, ids(16, 20), tally(80, 0, 1)),
  ]
}

test "the minimum goes by the whole row" {
  (league, ours) = (league_of([game_a()]), Scope { team: 1 })
  expect league.rank_lineups(200, ours) == []
  expect league.rank_lineups(200, ours, without: goalies) == [row(1, ids(11, 15), tally(200, 3, 1))]
  expect league.rank_lineups(201, ours, without: goalies) == []
}

test "a goalie who isn't named stays in" {
  expect league_of([game_a()]).rank_lineups(0, Scope { team: 1 }, without: [1]) == [
    row(1, [11] + ids(16, 20), tally(20, 1, 0)),
    row(1, ids(11, 15), tally(100, 2, 0)),
    row(1, [2] + ids(11, 15), tally(100, 1, 1)),
    row(1, [2] + ids(16, 20), tally(80, 0, 1)),
  ]
}

test "a group's size counts only the other players" {
  league = league_of([game_a()])
  six = [11] + ids(16, 20)
  with_11 = ids(16, 20).reversed().map(out => row(1, six.filter(id => id != out), tally(20, 1, 0)))
  expect league.rank_groups(5, 0, without: goalies)
    == with_11 + [
      row(1, ids(11, 15), tally(200, 3, 1)),
      row(1, ids(16, 20), tally(100, 1, 1)),
      row(2, ids(41, 45), tally(300, 2, 4)),
    ]

  expect league.rank_groups(6, 0, without: goalies) == [row(1, six, tally(20, 1, 0))]
}

test "a team whose players are all left out has no row" {
  (league, visitors) = (league_of([game_a()]), [31] + ids(41, 45))
  expect league.rank_lineups(0, without: visitors) == league.rank_lineups(0, Scope { team: 1 })
  for size in 1..=6 {
    expect league.rank_groups(size, 0, without: visitors)
      == league.rank_groups(size, 0, Scope { team: 1 })
  }
}

test "a row adds up every game at the scope's strength, and a goalie alone has none" {
  league = league_of([game_a(), game_b()])
  expect league.rank_lineups(0, Scope { team: 1, strength: :even }, without: goalies) == [
    row(1, [11] + ids(16, 20), tally(20, 1, 0)),
    row(1, ids(11, 15), tally(230, 4, 1)),
    row(1, ids(16, 20), tally(80, 0, 1)),
  ]

  expect league.rank_lineups(0, Scope { team: 1, strength: :short_handed }, without: goalies)
    == [row(1, ids(11, 14), tally(60, 0, 1))]
}

test "players are left out of one question alone" {
  league = league_of([game_a()])
  expect league.rank_lineups(0, without: goalies).size == 4
  expect league.rank_lineups(0).size == 5
  expect league.together([1, 11]).total == tally(100, 2, 0)
}

test "players who are left out still count toward the limit, with a roster of any length" {
  benched = unit(ids(100, each(100, 140)), 0, 0)
  home = unit(ids(11, 15), 0, 60) + [shift(1, 0, 40), shift(2, 30, 60)] + benched
  expect league_of([game(home, scored: [30, 35, 41])]).rank_lineups(0, without: goalies)
    == [row(1, ids(11, 15), tally(50, 2, 0))]
}

test "a player who's left out still makes their team short" {
  expect league_of([game_b()]).rank_lineups(0, Scope { strength: :short_handed }, without: [15])
    == [row(1, [2] + ids(11, 14), tally(60, 0, 1))]
}

// The names come in any order, some come twice, and players 10 and 11 never play.
test "both rankings agree with the sheets, whoever is left out" (seed: u32) {
  var rng = random.new(seed)
  games = samples.random_games(edit rng)
  max_players = rng.between(2, 5)
  scope = samples.random_scope(edit rng)
  named = List.filled_by(rng.between(1, 10), _ => PlayerId(rng.below(12)))
  least = rng.below(4)

  league = league_of(games, max_players)
  ticks = model.without(model.ticks(games, max_players, scope), named)
  expect league.rank_lineups(least, scope, named) == model.rank_lineups(ticks, least)
  for size in 1..=4 {
    expect league.rank_groups(size, least, scope, named) == model.rank_groups(ticks, size, least)
  }
}
