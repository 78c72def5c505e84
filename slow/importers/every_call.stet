// Makes every call in the README's table.

import floor { Game, League, Penalty, Sheet, Shift }

fn game() -> Game {
  shifts = List.filled_by(7, i => Shift { player: u32(i + 1), enter: u32(10 * i), exit: 100 })
  away = Sheet {
    team: 2,
    shifts: [Shift { player: 21, enter: 0, exit: 100 }],
    goals: [45],
    penalties: [Penalty { player: 22, start: 10, end: 30 }],
  }

  Game { season: 2026, home: Sheet { team: 1, shifts, goals: [30, 80] }, away }
}

fn main() {
  var league = League.new()
  _ = league.add_game(game())
  if league.on_floor(0, 30) is some(now) { Console.print("{now.home} {now.away_short}") }
  Console.print("{league.together([1, 2]).total.seconds}")
  Console.print("{league.partners(1).map(partner => partner.player)}")
  Console.print("{league.flagged().map(stretch => (stretch.from, stretch.to))}")
  Console.print("{league.rank_lineups(0, without: [1]).map(row => row.players)}")
  Console.print("{league.rank_groups(2, 20, floor.Scope { team: 1 }).map(row => row.players)}")
  Console.print("{league.game_count()} {league.shift_count()} {league.size_in_bytes()}")
}
