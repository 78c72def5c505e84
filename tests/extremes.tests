// The claims about answers say nothing of a call that panics. So these try each call on the largest
// ids, times and counts, where a guard would be likeliest to fail.

import floor { Game, Lineup, Partner, PlayerId, Scope, Second, Shared, Sheet, Shift, Stretch }
import random
import ./samples { game, league_of, penalty, shift, tally }

const most = u32.max_value()

// Keeps the generated numbers, but mends what would be refused. `parity` keeps the teams apart.
fn acceptable(sheet: Sheet, parity: u32) -> Sheet {
  shifts = sheet.shifts.map(
    own => shift((own.player & ~1) | parity, min(own.enter, own.exit), max(own.enter, own.exit))
  )
  penalties = sheet.penalties.map(
    own => penalty((own.player & ~1) | parity, min(own.start, own.end), max(own.start, own.end))
  )
  goals = Set.of(sheet.goals.map(goal => max(goal, 1))).keys()
  Sheet { team: sheet.team, shifts, goals, penalties }
}

test "any acceptable games can be asked anything" (
  games: List<Game>,
  max_players: Size,
  scope: Scope,
) {
  mended =
    games.map(own => Game { ..own, home: acceptable(own.home, 0), away: acceptable(own.away, 1) })
  league = league_of(mended, max_players)
  for asked in [Scope {}, scope] {
    for stretch in league.flagged(asked) {
      expect league.on_floor(stretch.game, stretch.to)?.is_flagged == true
    }

    lineups = league.rank_lineups(Int.min_value(), asked)
    singles = league.rank_groups(1, Int.min_value(), asked)
    expect singles.sum(row => Int(row.tally.seconds))
      == lineups.sum(row => row.players.size * row.tally.seconds)
    for size in 2..=4 {
      expect league.rank_groups(size, Int.max_value(), asked) == []
    }

    for single in singles {
      player = single.players[0]
      expect league.rank_groups(1, Int.min_value(), asked, without: [most, player, 0])
        == singles.filter(row => not [most, player, 0].has(row.players[0]))
      for partner in league.partners(player, asked) {
        expect partner.shared == league.together([player, partner.player], asked)
      }
    }
  }
}

// The sheet's players change in any order, after waits of no time, seconds or years.
fn uneven_sheet(team: u32, roster_size: Size, edit rng: random.Rng) -> Sheet {
  var sheet = Sheet { team, shifts: [] }
  widest_wait = rng.between(1, 32)
  for _ in 0..[1, 6, 33, 70][rng.below(4)] {
    var enter = Second(0)
    for _ in 0..4 {
      exit = Second(min(enter + rng.below(1 << rng.between(1, widest_wait)), most))
      sheet.shifts.push(shift(PlayerId(2 * rng.below(roster_size)) + team, enter, exit))
      if rng.chance(0.02) {
        sheet.penalties.push(penalty(PlayerId(2 * rng.below(4)) + team, enter, exit))
      }

      if exit > 0 and rng.chance(0.2) { sheet.goals.push_unique(exit) }
      enter = exit
    }
  }

  sheet
}

test "rankings and groups agree on uneven games, with dozens on the floor" (seed: u32) {
  set_time_limit(120s)
  var rng = random.new(seed)
  roster_size = [7, 32, 33, 2000][rng.below(4)]
  games = List.filled_by(rng.between(1, 3), season => {
    home = uneven_sheet(1, roster_size, edit rng)
    Game { season, home, away: uneven_sheet(2, roster_size, edit rng) }
  })

  league = league_of(games, [6, 20, 33, 70][rng.below(4)])
  lineups = league.rank_lineups(0)
  widest = lineups.map(row => row.players.size).max() else 0
  for size in [1, 2, max(widest - 1, 1)] {
    for row in rng.sample(league.rank_groups(size, 0), 5) {
      var summed = tally(0, 0, 0)
      for lineup in lineups {
        if row.players.all(player => lineup.players.has(player)) { summed.add(lineup.tally) }
      }

      expect row.tally == summed

      shared = league.together(row.players)
      summed.add(shared.flagged)
      expect shared.total == summed
      if row.players is [one, other] {
        expect league.partners(one).has(Partner { player: other, shared })
      }
    }
  }
}

test "totals go past what a u32 holds, with a roster of any length" {
  benched = List.filled_by(each(0, 40, 300), i => shift(PlayerId(10 + i), 0, 0))
  line = [0, 1, 2, 3, most].list()
  home = line.map(player => shift(player, 0, most)) + [shift(4, 0, 1 << 31)] + benched
  longest = game(home, scored: [1 << 31, most], allowed: [1])
  league = league_of([longest, longest, longest], max_players: 5)

  shared = Shared { total: tally(3 * Int(most), 6, 3), flagged: tally(3 << 31, 3, 3) }
  ranked = tally(3 * Int(most) - (3 << 31), 3, 0)
  expect league.together(line) == shared
  expect league.partners(most)[0] == Partner { player: 0, shared }
  expect league.flagged(Scope { game: 2 })
    == [Stretch { game: 2, from: 0, to: 1 << 31, most_home: 6, most_away: 0, too_many: :home }]
  expect league.rank_lineups(0) == [Lineup { team: 1, players: line, tally: ranked }]
  for i, count in [5, 10, 10, 5, 1] {
    expect league.rank_groups(i + 1, 0).map(row => row.tally) == List.filled(count, ranked)
  }

  expect league.rank_lineups(0, without: [most, 4, 0])
    == [Lineup { team: 1, players: [1, 2, 3], tally: ranked }]
}

test "there can be more goals between two changes than a u16 counts" {
  goals = List.filled_by(70_000, i => Second(i + 1))
  league = league_of([game([shift(1, 0, 70_000), shift(2, 70_000, 70_030)], scored: goals)])
  expect league.together([1]).total == tally(70_000, 70_000, 0)
  expect league.rank_lineups(0).map(row => row.tally) == [tally(70_000, 70_000, 0), tally(30, 0, 0)]
}

test "a penalty can last as long as a game, and be served by hundreds at once" {
  var longest = game([shift(1, 0, most)], [shift(most, 0, most)], scored: [1, most - 1, most])
  longest.away.penalties = List.filled_by(300, i => penalty(PlayerId(2 + i), 1, most))
  league = league_of([longest, longest])
  expect league.on_floor(1, most)?.away_short == 2
  expect league.together([1], Scope { strength: :even }).total == tally(2, 2, 0)
  expect league.rank_lineups(0, Scope { strength: :short_handed })
    == [Lineup { team: 2, players: [most], tally: tally(2 * Int(most - 1), 0, 4) }]
}
