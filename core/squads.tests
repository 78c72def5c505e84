test "a squad lasts until its team's roster or season changes" {
  var squads = Squads.new()
  expect squads.add(0, 1, :even, 2025, [4, 6]) == 0
  expect squads.add(1, 2, :even, 2025, [4, 6]) == 1
  expect squads.add(2, 1, :even, 2025, [4, 6]) == 0
  expect squads.add(3, 1, :even, 2026, [4, 6]) == 2
  expect squads.add(4, 1, :even, 2026, [4, 9]) == 3
  expect squads.all[0].outings == [0, 2]
  expect squads.with_player(6) == [0, 1, 2] and squads.with_player(5).is_empty()
}

test "a player's slot is their index in the squad" {
  squad = Squad { team: 1, strength: :even, season: 2026, players: [4, 9] }
  expect squad.slot_of(4) == 0 and squad.slot_of(9) == 1
  expect squad.slot_of(each(0, 5, 10)) is none
}

test "each strength has a squad of its own, which lasts as long" {
  var squads = Squads.new()
  for outing in 0..6 {
    expect squads.add(outing, 1, Strength.all[outing % 3], 2025, [4, 6]) == outing % 3
  }
}
