// Adds a game, and asks nothing about it.

import floor { Game, League, Sheet, Shift }

fn main() {
  home = Sheet { team: 1, shifts: [Shift { player: 1, enter: 0, exit: 100 }], goals: [50] }
  away = Sheet { team: 2, shifts: [Shift { player: 21, enter: 0, exit: 100 }] }
  var league = League.new()
  id = league.add_game(Game { season: 2026, home, away })
  Console.print("{id}")
}
