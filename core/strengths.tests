fn timeline(home: [(Second, Second)], away: [(Second, Second)]) -> Timeline {
  Timeline.of(Game { season: 2026, home: sheet(1, home), away: sheet(2, away) })
}

// Each pair is the start and the end of another player's penalty.
fn sheet(team: u32, times: [(Second, Second)]) -> Sheet {
  penalties =
    List.filled_by(times.size, i => Penalty { player: u32(i), start: times[i].0, end: times[i].1 })
  Sheet { team, shifts: [], penalties }
}

test "each second moves the clock of its own strength, and no other" (
  home: List<(u8, u8)>,
  away: List<(u8, u8)>,
) {
  widened = [home, away].map(times => times.map(((a, b)) => (Second(min(a, b)), Second(max(a, b)))))
  line = timeline(widened[0], widened[1])
  var clocks = [Second(0); 3]
  for second in 0..=256 {
    reading = line.at(Second(second))
    if second > 0 { clocks[Int(reading.strength())] += 1 }
    expect reading.clocks == clocks
  }
}

test "a clock can run for as long as a game" {
  most = u32.max_value()
  expect timeline([], [(0, most)]).at(most) == Reading { short: [0, 1], clocks: [0, most, 0] }
}

test "a turn stays whole on each clock that ran during it" {
  line = timeline([(10, 20), (30, 40)], [])
  turns = [Turn { slot: 0, enter: 5, exit: 50 }, Turn { slot: 1, enter: 20, exit: 30 }]
  parts = line.split(turns)
  expect parts[Int(Strength.even)]
    == [Turn { slot: 0, enter: 5, exit: 30 }, Turn { slot: 1, enter: 10, exit: 20 }]
  expect parts[Int(Strength.short_handed)] == [Turn { slot: 0, enter: 0, exit: 20 }]
  expect parts[Int(Strength.power_play)] == []
}

test "a goal as a penalty starts or ends is on the clock that was running" {
  line = timeline([(10, 20)], [])
  expect line.goals_at_strength(:even, [10, 11, 20, 21]) == [10, 11]
  expect line.goals_at_strength(:short_handed, [10, 11, 20, 21]) == [1, 10]
}
