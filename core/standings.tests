import random

type Row { name: Int, tally: Tally }

test "grades give the order of the exact comparison, for numbers of any size" (seed: u32) {
  var rng = random.new(seed)
  most_goals = 1 << [1, 3, 20, 55][rng.below(4)]
  most_seconds = 1 << [1, 3, 20, 55][rng.below(4)]

  // Close numbers have equal grades when they're large, and one huge row coarsens all the grades.
  var rows = List.filled_by(rng.below(200), i => {
    near = rng.chance(0.7)
    tally = Tally {
      seconds: if near { most_seconds + rng.below(4) } else { rng.between(1, most_seconds) },
      goals_for: if near { most_goals + rng.below(3) } else { rng.below(most_goals) },
      goals_against: if rng.chance(0.5) { most_goals } else { rng.below(3) },
    }

    Row { name: i, tally }
  })

  rng.shuffle(edit rows)
  indexes = order(rows, row => row.tally)
  var expected = copy rows
  expected.sort_with((a, b) => a.tally.outranks(b.tally))
  expect indexes.map(index => rows[Int(index)]) == expected
}
