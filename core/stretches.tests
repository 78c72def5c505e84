import ./tidy { Slot, Turn }

// Each pair is the entrance and the exit of another player.
fn team(times: [(Second, Second)]) -> Marks {
  marks.arrange(
    List.filled_by(times.size, i => Turn { slot: Slot(i), enter: times[i].0, exit: times[i].1 }),
    [],
  )
}

fn no_penalties() -> Timeline {
  nobody = Sheet { team: 1, shifts: [] }
  Timeline.of(Game { season: 2026, home: nobody, away: nobody })
}

fn seconds_by_place(parts: [FlaggedPart]) -> List<(Int, Int)> {
  parts.map(part => (Int(part.place), Int(part.tally.seconds)))
}

test "one team's stretch takes part of the other's places" {
  crowding = find(team([(0, 60), (20, 30)]), team([(22, 25), (25, 60)]), no_penalties(), 1)
  expect crowding.crowds == [Crowd { from: 20, to: 30, peaks: [2, 1], too_many: [true, false] }]
  expect seconds_by_place(crowding.parts[0]) == [(1, 10)]
  expect seconds_by_place(crowding.parts[1]) == [(0, 3), (2, 5)]
  expect [20, 21, 30, 31].map(second => crowding.covers(Second(second)))
    == [false, true, true, false]
}

test "a crowd can be larger than a block" {
  nested = team(List.filled_by(200, i => (Second(i), Second(400 - i))))
  limit = each(0, 63, 64, 65, 130, 199)
  expect find(team([]), nested, no_penalties(), limit).crowds == [
    Crowd {
      from: Second(limit),
      to: Second(400 - limit),
      peaks: [0, 200],
      too_many: [false, true],
    },
  ]

  expect find(nested, nested, no_penalties(), each(200, 1 << 56)).crowds == []
}
