import floor { Game, OnFloor, Partner, PlayerId, Scope, Second, Shared, Strength, Stretch, Tally }
import random
import ./samples { game, ids, league_of, lineup, one_penalty, penalty, shift, tally, unit }

const even = Scope { strength: :even }
const power_play = Scope { strength: :power_play }
const short_handed = Scope { strength: :short_handed }

// Player 6's penalty is written twice, with another inside it, and player 5 has one of no seconds.
fn untidy_one_penalty() -> Game {
  var played = one_penalty()
  played.home.penalties += [penalty(6, 60, 150), penalty(6, 100, 130), penalty(5, 80, 80)]
  played
}

// The players who serve these have no shifts, and at second 115 there are five of them.
fn rough_game() -> Game {
  var played = game(unit(ids(1, 4), 0, 200), unit(ids(21, 24), 0, 200))
  played.home.penalties = [penalty(7, 0, 120), penalty(8, 20, 140), penalty(9, 40, 160)]
  played.away.penalties = [penalty(27, 100, 200), penalty(28, 110, 150)]
  played
}

test "a team is short at the second a penalty ends, and not at the one it starts" {
  league = league_of([each(one_penalty(), untidy_one_penalty())])
  full = OnFloor { home: ids(1, 6), away: ids(21, 26), is_flagged: false }
  for second in [60, 151] { expect league.on_floor(0, Second(second)) == full }
  for second in 61..=150 {
    expect league.on_floor(0, Second(second)) == OnFloor { ..full, home: ids(1, 5), home_short: 1 }
  }

  expect league.flagged() == []
}

test "a team is never more than two short" {
  league = league_of([rough_game()])
  expect league.on_floor(0, 115) == OnFloor {
    home: ids(1, 4),
    away: ids(21, 24),
    is_flagged: false,
    home_short: 2,
    away_short: 2,
  }

  expect league.flagged() == []
}

test "six players on a penalty kill are flagged" {
  expect league_of([one_penalty(back_on: 140)])
      .flagged(each(Scope {}, even, power_play, short_handed))
    == [Stretch { game: 0, from: 140, to: 150, most_home: 6, most_away: 6, too_many: :home }]
}

test "a stretch goes on from a penalty kill into too many at even strength" {
  var played = one_penalty(back_on: 140)
  played.away.shifts.push(shift(27, 150, 155))
  expect league_of([played]).flagged()
    == [Stretch { game: 0, from: 140, to: 155, most_home: 6, most_away: 7, too_many: :both }]
}

test "a limit stops at zero, so an empty floor is never too many" {
  var played = game([shift(1, 10, 20)])
  played.home.penalties = [penalty(7, 0, 30), penalty(8, 0, 30)]
  expect league_of([played], max_players: each(0, 1, 2)).flagged()
    == [Stretch { game: 0, from: 10, to: 20, most_home: 1, most_away: 0, too_many: :home }]
}

test "a group's time and goals are split by strength, as its own side saw it" {
  league = league_of([each(one_penalty(), untidy_one_penalty())])
  expect league.together([2, 3]) == Shared { total: tally(300, 2, 2) }
  expect league.together([2, 3], even) == Shared { total: tally(210, 2, 1) }
  expect league.together([2, 3], short_handed) == Shared { total: tally(90, 0, 1) }
  expect league.together([2, 3], power_play) == Shared {}
  expect league.together([21, 22], power_play) == Shared { total: tally(90, 1, 0) }
  expect league.together([21, 22], even) == Shared { total: tally(210, 1, 2) }
  expect league.partners(2, short_handed) == [1, 3, 4, 5].map(id => Partner {
    player: PlayerId(id),
    shared: Shared { total: tally(90, 0, 1) },
  })
}

test "a ranking and its minimum count just the seconds at its strength" {
  league = league_of([each(one_penalty(), untidy_one_penalty())])
  expect league.rank_lineups(0, even)
    == [lineup(1, ids(1, 6), tally(210, 2, 1)), lineup(2, ids(21, 26), tally(210, 1, 2))]
  expect league.rank_lineups(each(0, 90), power_play) == [lineup(2, ids(21, 26), tally(90, 1, 0))]
  expect league.rank_lineups(91, power_play) == []
  expect league.rank_groups(2, 0, short_handed).map(row => row.tally)
    == List.filled(10, tally(90, 0, 1))
  expect league.rank_lineups(0) == [
    lineup(1, ids(1, 6), tally(210, 2, 1)),
    lineup(2, ids(21, 26), tally(300, 2, 2)),
    lineup(1, ids(1, 5), tally(90, 0, 1)),
  ]
}

test "a flag on a penalty kill is shown in shared time, and left out of both teams' rankings" {
  league = league_of([one_penalty(back_on: 140)])
  expect league.together([2, 3], short_handed)
    == Shared { total: tally(90, 0, 1), flagged: tally(10, 0, 1) }
  expect league.rank_lineups(0, power_play) == [lineup(2, ids(21, 26), tally(80, 0, 0))]
}

test "teams that are equally short are at even strength" {
  league = league_of([rough_game()])
  expect [short_handed, even, power_play].map(scope => league.together([1], scope).total)
    == [tally(110, 0, 0), tally(40, 0, 0), tally(50, 0, 0)]
}

test "each side of a team that plays itself has its own strength" {
  var played = one_penalty()
  played.away.team = 1
  league = league_of([played])
  expect league.rank_lineups(0, Scope { ..power_play, team: 1 })
    == [lineup(1, ids(21, 26), tally(90, 1, 0))]
  expect league.rank_lineups(0, Scope { ..short_handed, team: 1 })
    == [lineup(1, ids(1, 5), tally(90, 0, 1))]
}

test "a game with no penalties is all at even strength" {
  league = league_of([one_penalty(), game(unit(ids(1, 6), 0, 50), scored: [50]), one_penalty()])
  expect league.together([1], Scope { ..even, game: 1 }).total == tally(50, 1, 0)
  expect league.together([1], Scope { ..each(power_play, short_handed), game: 1 }) == Shared {}
}

test "the three strengths add up to the answer with none named" (seed: u32) {
  var rng = random.new(seed)
  drawn = samples.random_league(lowest_limit: 0, highest_limit: 5, edit rng)
  (league, whole) = (drawn.league, Scope { ..drawn.scope, strength: none })
  group = List.filled_by(rng.between(1, 2), _ => PlayerId(rng.below(10)))
  var shared = Shared {}, rows = Map<(u32, List<PlayerId>), Tally>()
  for strength in Strength.all {
    shared.add(league.together(group, Scope { ..whole, strength }))
    for row in league.rank_groups(group.size, 0, Scope { ..whole, strength }) {
      rows.get_or_insert((row.team, row.players), Tally {}).add(row.tally)
    }
  }

  expect shared == league.together(group, whole)
  expect rows
    == Map.of(league.rank_groups(group.size, 0, whole), row => ((row.team, row.players), row.tally))
}
