// The claims about answers say nothing of a call that panics. So these try each call on the largest
// ids, times and counts, where a guard would be likeliest to fail.

import floor { Game, Lineup, Partner, PlayerId, Scope, Second, Shared, Sheet, Shift, Stretch }
import ./samples { game, league_of, shift, tally }

const most = u32.max_value()

// Keeps the generated numbers, but mends what would be refused. `parity` keeps the teams apart.
fn acceptable(sheet: Sheet, parity: u32) -> Sheet {
  shifts = sheet.shifts.map(
    own => shift((own.player & ~1) | parity, min(own.enter, own.exit), max(own.enter, own.exit))
  )
  Sheet { team: sheet.team, shifts, goals: sheet.goals.map(goal => max(goal, 1)) }
}

test "any acceptable games can be asked anything" (
  games: List<Game>,
  max_players: Size,
  scope: Scope,
) {
  mended =
    games.map(own => Game { ..own, home: acceptable(own.home, 0), away: acceptable(own.away, 1) })
  league = league_of(mended, max_players)
  for asked in [Scope {}, scope] {
    for stretch in league.flagged(asked) {
      expect league.on_floor(stretch.game, stretch.to)?.is_flagged == true
    }

    lineups = league.rank_lineups(Int.min_value(), asked)
    singles = league.rank_groups(1, Int.min_value(), asked)
    expect singles.sum(row => Int(row.tally.seconds))
      == lineups.sum(row => row.players.size * row.tally.seconds)
    for size in 2..=4 {
      expect league.rank_groups(size, Int.max_value(), asked) == []
    }

    for single in singles {
      player = single.players[0]
      for partner in league.partners(player, asked) {
        expect partner.shared == league.together([player, partner.player], asked)
      }
    }
  }
}

test "totals go past what a u32 holds, with a roster of any length" {
  benched = List.filled_by(each(0, 40, 300), i => shift(PlayerId(10 + i), 0, 0))
  line = [0, 1, 2, 3, most].list()
  home = line.map(player => shift(player, 0, most)) + [shift(4, 0, 1 << 31)] + benched
  longest = game(home, scored: [1 << 31, most], allowed: [1])
  league = league_of([longest, longest, longest], max_players: 5)

  shared = Shared { total: tally(3 * Int(most), 6, 3), flagged: tally(3 << 31, 3, 3) }
  ranked = tally(3 * Int(most) - (3 << 31), 3, 0)
  expect league.together(line) == shared
  expect league.partners(most)[0] == Partner { player: 0, shared }
  expect league.flagged(Scope { game: 2 })
    == [Stretch { game: 2, from: 0, to: 1 << 31, most_home: 6, most_away: 0 }]
  expect league.rank_lineups(0) == [Lineup { team: 1, players: line, tally: ranked }]
  for i, count in [5, 10, 10, 5, 1] {
    expect league.rank_groups(i + 1, 0).map(row => row.tally) == List.filled(count, ranked)
  }
}

test "one second can have more goals than a u16 counts" {
  goals = List.filled(70_000, Second(30))
  league = league_of([game([shift(1, 0, 30), shift(2, 30, 60)], scored: goals)])
  expect league.together([1]).total == tally(30, 70_000, 0)
  expect league.rank_lineups(0).map(row => row.tally) == [tally(30, 70_000, 0), tally(30, 0, 0)]
}
