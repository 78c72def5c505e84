// Mistakes on the sheets, and what becomes of each.

import floor { League, Shared }
import ./samples { game, shift }

test "a sheet with two goals at one second is refused, and changes nothing" {
  (home, away) = ([shift(1, 0, 100)], [shift(21, 0, 100)])
  var league = League.new()
  expect league.add_game(game(home, away, scored: [50, 20, 50])) fails _
  expect league.add_game(game(home, away, allowed: [150, 150])) fails _

  expect league.game_count() == 0 and league.together([1]) == Shared {}
  expect league.add_game(game(home, away)) == 0
}
