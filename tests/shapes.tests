// Compares every answer with the plain version's, on leagues of many shapes: long and short rosters
// that change from game to game, sheets in and out of order, and times that are far apart.

import floor { Game, League, Lineup, PlayerId, Scope, Second, Shared, Sheet, Shift, Stretch, Tally }
import random
import ../demo/invented
import ./model
import ./samples { last_second, league_of, penalty, shift }

// Each of a few spots on the floor is filled by one player after another, with some slips.
fn rolling_sheet(team: u32, players: [PlayerId], edit rng: random.Rng) -> Sheet {
  var shifts = List<Shift>()
  longest = [2, 6, 30][rng.below(3)]
  for _ in 0..rng.between(1, 4) {
    var enter = rng.below(3)
    while enter < last_second {
      exit = min(enter + rng.below(if rng.chance(0.03) { 80 } else { longest }) + 1, last_second)
      shifts.push(shift(players[rng.below(players.size)], Second(enter), Second(exit)))
      enter = if rng.chance(0.1) { max(exit + rng.between(-2, 2), 0) } else { exit }
    }
  }

  // Everyone is on the sheet, even if it's for no time.
  for player in players {
    enter = rng.below(last_second)
    shifts.push(shift(player, Second(enter), Second(enter + Int(rng.chance(0.3)))))
  }

  if rng.chance(0.7) { shifts.sort_by(each_shift => each_shift.enter) }
  goals = samples.random_goals(edit rng)
  Sheet { team, shifts, goals, penalties: samples.random_penalties(players, edit rng) }
}

// The home team's ids are even. Each roster is drawn from a few more players than it needs.
fn rolling_games(roster_size: Size, edit rng: random.Rng) -> List<Game> {
  spare = [0, 2, 40][rng.below(3)]
  step = [2, 2048, 10_000_000][rng.below(3)]
  ids = List.filled_by(roster_size + spare, i => PlayerId(i * step))
  List.filled_by(rng.between(1, 5), _ => {
    home = rolling_sheet(u32(rng.between(1, 2)), rng.sample(ids, roster_size), edit rng)
    visitors = rng.sample(ids, rng.between(1, roster_size)).map(id => id + 1)
    away = rolling_sheet(u32(rng.between(1, 2)), visitors, edit rng)
    Game { season: rng.between(2024, 2026), home, away }
  })
}

fn slowed_sheet(sheet: Sheet, factor: u32) -> Sheet {
  Sheet {
    team: sheet.team,
    shifts: sheet.shifts.map(own => shift(own.player, own.enter * factor, own.exit * factor)),
    goals: sheet.goals.map(goal => goal * factor),
    penalties: sheet.penalties.map(
      own => penalty(own.player, own.start * factor, own.end * factor)
    ),
  }
}

fn slowed_game(game: Game, factor: u32) -> Game {
  Game { ..game, home: slowed_sheet(game.home, factor), away: slowed_sheet(game.away, factor) }
}

fn slowed(tally: Tally, factor: u32) -> Tally { Tally { ..tally, seconds: tally.seconds * factor } }

fn slowed_shared(shared: Shared, factor: u32) -> Shared {
  Shared { total: slowed(shared.total, factor), flagged: slowed(shared.flagged, factor) }
}

fn slowed_rows(rows: [Lineup], factor: u32) -> List<Lineup> {
  rows.map(row => Lineup { ..row, tally: slowed(row.tally, factor) })
}

// The plain version is too slow for huge times. So the League gets games in which each second lasts
// `factor` seconds, and the plain answers are scaled to match.
fn expect_plain_answers(games: [Game], factor: u32, max_players: Size, edit rng: random.Rng) {
  league = league_of(games.map(game => slowed_game(game, factor)), max_players)
  for id, game in games {
    end = Int(game.home.shifts.map(own => own.exit).max() else 0)
    for second in 1..=end + 1 {
      expected = model.on_floor(game, second, max_players)
      expect league.on_floor(id, Second(second) * factor) == expected
      expect league.on_floor(id, Second(second - 1) * factor + 1) == expected
    }
  }

  scope = if rng.chance(0.5) { Scope {} } else { samples.random_scope(edit rng) }
  expect league.flagged(scope) == model.flagged(games, max_players, scope).map(stretch => {
    Stretch { ..stretch, from: stretch.from * factor, to: stretch.to * factor }
  })

  ticks = model.ticks(games, max_players, scope)
  for tick in rng.sample(ticks.filter(tick => not tick.players.is_empty()), 4) {
    group = rng.sample(tick.players, rng.between(1, tick.players.size))
    expect league.together(group + group, scope) == league.together(group, scope)
    expect league.together(group, scope) == slowed_shared(model.together(ticks, group), factor)
    expect league.partners(group[0], scope).map(row => (row.player, row.shared))
      == model.partners(ticks, group[0]).map(row => (row.player, slowed_shared(row.shared, factor)))
  }

  least = rng.below(4)
  expect league.rank_lineups(least * factor, scope)
    == slowed_rows(model.rank_lineups(ticks, least), factor)

  size = rng.between(1, 4)
  expect league.rank_groups(size, least * factor, scope) == slowed_rows(
    model.rank_groups(ticks.filter(tick => not tick.is_flagged), size, least),
    factor,
  )

  everyone = games.flat_map(game => game.home.shifts + game.away.shifts).map(own => own.player)
  named = rng.sample(everyone, rng.between(1, max(everyone.size / 4, 1)))
  others = model.without(ticks.filter(tick => not tick.is_flagged), named)
  expect league.rank_lineups(least * factor, scope, named)
    == slowed_rows(model.rank_lineups(others, least), factor)
  expect league.rank_groups(size, least * factor, scope, named)
    == slowed_rows(model.rank_groups(others, size, least), factor)
}

fn expect_plain_answers_for(roster_sizes: [Size], seed: u32) {
  var rng = random.new(seed)
  games = rolling_games(roster_sizes[rng.below(roster_sizes.size)], edit rng)
  factors: List<u32> = [1, 1, 13, 64, 1001, 47_000_000]
  expect_plain_answers(games, factors[rng.below(factors.size)], rng.between(1, 5), edit rng)
}

test "leagues with short rosters agree with the sheets" (seed: u32) {
  set_time_limit(120s)
  expect_plain_answers_for([1, 3, 8, 9, 16, 20, 31, 32], seed)
}

test "leagues with long rosters agree with the sheets" (seed: u32) {
  set_time_limit(120s)
  expect_plain_answers_for([33, 40, 65, 248, 249, 300], seed)
}

// This is enough for a player's games to be shared among cores, and for a team to have more pools
// than are added up at once.
test "a team that keeps changing its roster agrees with the sheets" {
  set_time_limit(120s)
  var rng = random.new(4)
  ids = List.filled_by(36, i => PlayerId(i + 1))
  games = List.filled_by(50, i => {
    var home = rolling_sheet(1, rng.sample(ids, if i == 25 { 34 } else { 28 }), edit rng)
    home.shifts.push(shift(0, 0, last_second))
    Game { season: 2026, home, away: Sheet { team: 2, shifts: [], goals: [45] } }
  })

  league = league_of(games, max_players: 4)
  ticks = model.ticks(games, 4, Scope { team: 1 })
  unflagged = ticks.filter(tick => not tick.is_flagged)
  expect league.together([0, 1]) == model.together(ticks, [0, 1])
  expect league.partners(0) == model.partners(ticks, 0)
  expect league.rank_lineups(3) == model.rank_lineups(ticks, 3)
  for size in 1..=4 {
    expect league.rank_groups(size, 3) == model.rank_groups(unflagged, size, 3)
  }

  // Without these players, rows from many pools are one.
  named = ids[..18] + [0]
  others = model.without(unflagged, named)
  expect league.rank_lineups(3, without: named) == model.rank_lineups(others, 3)
  expect league.rank_groups(2, 3, without: named) == model.rank_groups(others, 2, 3)
}

test "a whole invented game agrees with its sheets" {
  set_time_limit(120s)
  var rng = random.new(3)
  expect_plain_answers(invented.season(2026, edit rng)[..1], 1, 6, edit rng)
}
