import ./sheets { Sheet, Shift }

test "at the second of a change, the goal comes first and the entrance last" {
  shifts = [Shift { player: 4, enter: 30, exit: 50 }, Shift { player: 9, enter: 0, exit: 30 }]
  game = Game {
    season: 2026,
    home: Sheet { team: 1, shifts },
    away: Sheet { team: 2, shifts: [Shift { player: 2, enter: 10, exit: 60 }], goals: [30] },
  }

  ordered = timeline(game, sheets.accept(game))
  expect ordered.roster == [4, 9, 2] and ordered.home_size == 2
  expect ordered.events.map(event => (Int(event.second), event.action)) == [
    (0, :entrance(1)),
    (10, :entrance(2)),
    (30, :goal(:away)),
    (30, :exit(1)),
    (30, :entrance(0)),
    (50, :exit(0)),
    (60, :exit(2)),
  ]
}
