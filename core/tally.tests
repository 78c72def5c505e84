test "players who never played rank below those who were outscored, and don't outrank themselves" {
  (outscored, unplayed) = (Tally { seconds: 100, goals_against: 3 }, Tally {})
  expect outscored.outranks(unplayed)
  expect not unplayed.outranks(outscored) and not unplayed.outranks(unplayed)
}
