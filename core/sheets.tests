fn shift(player: PlayerId, enter: Second, exit: Second) -> Shift { Shift { player, enter, exit } }

fn game(home: [Shift], away: [Shift], away_goals: [Second] = []) -> Game {
  Game {
    season: 2026,
    home: Sheet { team: 1, shifts: home },
    away: Sheet { team: 2, shifts: away, goals: away_goals },
  }
}

expect validate(game([], [])) succeeds
expect validate(game([shift(7, 5, 5)], [shift(8, 0, 9)], [1])) succeeds
expect validate(game([shift(7, 6, 5)], [])) fails :exit_before_entrance(Shift { player: 7, .. })
expect validate(game([], [shift(8, 6, 5)])) fails :exit_before_entrance(Shift { player: 8, .. })
expect validate(game([], [], [4, 0])) fails :goal_before_play(2)
expect validate(game([shift(7, 0, 5)], [shift(7, 9, 12)])) fails :on_both_teams(7)

test "a refusal names what to look for on the sheet" {
  expect "{Refusal.exit_before_entrance(shift(7, 60, 20))}"
    == "player 7 leaves at second 20, before entering at 60"

  expect "{Refusal.goal_before_play(2)}"
    == "team 2 has a goal at second 0, before anyone has played"
  expect "{Refusal.on_both_teams(7)}" == "player 7 has shifts for both teams"
}

test tidy {
  [shift(7, 5, 5)]                                  => []
  [shift(7, 0, 9), shift(7, 0, 9)]                  => [shift(7, 0, 9)]
  [shift(7, 8, 12), shift(7, 2, 3), shift(7, 0, 9)] => [shift(7, 0, 12)]
  [shift(7, 9, 12), shift(7, 0, 9)]                 => [shift(7, 0, 9), shift(7, 9, 12)]
  [shift(8, 0, 9), shift(7, 4, 6)]                  => [shift(7, 4, 6), shift(8, 0, 9)]
}
