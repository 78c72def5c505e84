import random

fn turn(slot: Slot, enter: Second, exit: Second) -> Turn { Turn { slot, enter, exit } }

test "at the second of a change, the goal comes first and the entrance last" {
  // Times that are far apart are sorted, and the others are counted.
  unit: u32 = each(1, 1000)
  turns = [
    turn(0, 30 * unit, 50 * unit),
    turn(1, 5 * unit, 30 * unit),
    turn(2, 10 * unit, 60 * unit),
  ]
  marks = arrange(turns, [5 * unit, 30 * unit, 60 * unit, 61 * unit])
  expect marks.times[..marks.size].map(time => Int(time / unit)) == [5, 10, 30, 30, 50, 60]
  expect marks.codes[..marks.size] == [entrance_bit + 1, entrance_bit + 2, 2, entrance_bit, 1, 4]
  expect marks.goals == [PlacedGoal { goal: 1, place: 1 }, PlacedGoal { goal: 2, place: 4 }]
}

test "a shift is long if its link or its slot needs a sixth bit" {
  inside = List.filled_by(15, i => turn(31, Second(i + 1), Second(i + 2)))
  expect arrange([turn(0, 0, 20)].list() + inside, []).long_shifts == []
  long = [turn(0, 0, 20), turn(32, 19, 21)].list()
  expect arrange(long + inside, []).long_shifts
    == [LongShift { from: 0, to: 32, turn: long[0] }, LongShift { from: 31, to: 33, turn: long[1] }]
}

fn slowed(own: Turn) -> Turn { turn(own.slot, 100_000 * own.enter, 100_000 * own.exit) }

test "counting and sorting give one order" (seed: u32) {
  var rng = random.new(seed)
  turns = List.filled_by(rng.between(2, 150), _ => {
    enter = rng.below(100)
    turn(Slot(rng.below(36)), Second(enter), Second(enter + rng.between(1, 20)))
  })

  goals = List.filled_by(20, _ => Second(rng.between(1, 130)))
  counted = arrange(turns, goals)
  expect counted.times.is_sorted()

  sorted = arrange(turns.map(slowed), goals.map(second => 100_000 * second))
  expect sorted.size == counted.size and sorted.codes == counted.codes
  expect sorted.goals == counted.goals
  expect sorted.times == counted.times.map(time => 100_000 * time)
  expect sorted.long_shifts
    == counted.long_shifts.map(shift => LongShift { ..shift, turn: slowed(shift.turn) })
}

test "a sheet can have more marks than a u16 counts" {
  count = each(32_767, 32_768)
  marks = arrange(List.filled_by(count, i => turn(0, Second(i), Second(i + 1))), [Second(count)])
  expect marks.codes[marks.size - 2..marks.size] == [entrance_bit, 1]
  expect marks.goals == [PlacedGoal { goal: 0, place: marks.size - 2 }]
}
