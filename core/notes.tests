import random
import ./tidy { Turn }

// A shift whose marks are a second apart, as far as a Second goes.
fn long_shift(slot: Slot, from: Size, to: Size) -> LongShift {
  LongShift { from, to, turn: Turn { slot, enter: u32.wrap(from), exit: u32.wrap(to) } }
}

test "notes of every width read back, whatever is beside them" {
  largest = min((1 << each(0..=57)) - 1, 1 << 56)
  shifts = [long_shift(u32.wrap(largest), 0, largest)]
  goals = List.filled_by(each(0, 9), i => Goal { place: largest / 3, is_against: i % 2 == 0 })
  tally = Tally { seconds: largest, goals_for: largest / 2, goals_against: largest }
  parts = List.filled(3, FlaggedPart { place: largest / 5, tally })

  var notebook = Notebook.new()
  for start in List.filled_by(3, _ => notebook.add(shifts, goals, parts)) {
    notes = notebook.notes_at(start)
    expect notes.long_shifts().map(((slot, from, to)) => long_shift(slot, from, to)) == shifts
    expect notes.goals() == goals and notes.flagged_parts() == parts
  }
}

test "one large number widens only its own team's notes" {
  var notebook = Notebook.new()
  goals = List.filled(5, Goal { place: 3, is_against: true })
  first = notebook.add([], goals, [])
  second = notebook.add([long_shift(0, 0, 1 << 40)], goals, [])
  third = notebook.add([], goals, [])
  expect second - first == 1 + (3 + 5) * 3 / 8
  expect notebook.add([], [], []) - third == second - first
}

test "the long shifts at a second are those that cover it" (seed: u32) {
  var rng = random.new(seed), notebook = Notebook.new()
  shifts = List.filled_by(rng.below(40), i => {
    length = rng.between(1, if rng.chance(0.2) { 90 } else { 9 })
    long_shift(Slot(i), 2 * i + 1, 2 * i + 1 + length)
  })

  start = notebook.add(shifts, [], [])
  for second in 0..180 {
    notes = notebook.notes_at(start)
    bits = notes.small_slots_at(Second(second))
    small = vectors.chosen(List.filled_by(code_limit, slot => Slot(slot)), bits)
    expect (small + notes.large_slots_at(Second(second))).sorted()
      == shifts.filter(shift => shift.from < second <= shift.to).map(shift => shift.turn.slot)
  }
}
