fn shift(player: PlayerId, enter: Second, exit: Second) -> Shift { Shift { player, enter, exit } }

fn game(home: [Shift], away: [Shift], away_goals: [Second] = []) -> Game {
  Game {
    season: 2026,
    home: Sheet { team: 1, shifts: home },
    away: Sheet { team: 2, shifts: away, goals: away_goals },
  }
}

expect accept(game([], [])) succeeds
expect accept(game([shift(7, 5, 5)], [shift(8, 0, 9)], [1])) succeeds
expect accept(game([shift(7, 6, 5)], [])) fails :exit_before_entrance(Shift { player: 7, .. })
expect accept(game([], [shift(8, 6, 5)])) fails :exit_before_entrance(Shift { player: 8, .. })
expect accept(game([], [], [4, 0])) fails :goal_before_play(2)
expect accept(game([shift(7, 0, 5)], [shift(7, 9, 12)])) fails :on_both_teams(7)
expect accept(game([], [], [9, 4, 9, 4, 4])) fails :repeated_goal(2, 4)
expect accept(game([], [], [0, 0])) fails :goal_before_play(2)
expect accept(game([shift(7, 0, 5)], [shift(7, 9, 12)], [4, 4])) fails :on_both_teams(7)

test "a refusal names what to look for on the sheet" {
  expect "{Refusal.exit_before_entrance(shift(7, 60, 20))}"
    == "player 7 leaves at second 20, before entering at 60"

  expect "{Refusal.goal_before_play(2)}"
    == "team 2 has a goal at second 0, before anyone has played"
  expect "{Refusal.on_both_teams(7)}" == "player 7 is on both teams"
  expect "{Refusal.end_before_start(Penalty { player: 6, start: 150, end: 60 })}"
    == "player 6's penalty ends at second 60, before starting at 150"
  expect "{Refusal.repeated_goal(1, 50)}" == "team 1 has more than one goal at second 50"
}

test "the away sheet's first player who is on both teams is named, even for a shift of no seconds" {
  home = [shift(3, 0, 5), shift(7, 5, 5)]
  expect accept(game(home, [shift(9, 0, 5), shift(7, 4, 4), shift(3, 0, 9)])) fails :on_both_teams(
    7
  )
}
