import random

test "notes of every width read back, whatever is beside them" {
  largest = min((1 << each(0..=57)) - 1, 1 << 56)
  shifts = [LongShift { from: 0, to: largest, slot: u32.wrap(largest) }]
  goals = List.filled_by(each(0, 9), i => Goal { place: largest / 3, is_against: i % 2 == 0 })
  tally = Tally { seconds: largest, goals_for: largest / 2, goals_against: largest }
  parts = List.filled(3, FlaggedPart { place: largest / 5, tally })

  var notebook = Notebook.new()
  for start in List.filled_by(3, _ => notebook.add(shifts, goals, parts)) {
    notes = notebook.notes_at(start)
    var read_shifts = List<LongShift>(), read_goals = List<Goal>(), read_parts = List<FlaggedPart>()
    notes.each_long_shift(shift => read_shifts.push(shift))
    notes.each_goal(goal => read_goals.push(goal))
    notes.each_flagged_part(part => read_parts.push(part))
    expect read_shifts == shifts and read_goals == goals and read_parts == parts
  }
}

test "one large number widens only its own team's notes" {
  var notebook = Notebook.new()
  goals = List.filled(5, Goal { place: 3, is_against: true })
  first = notebook.add([], goals, [])
  second = notebook.add([LongShift { from: 0, to: 1 << 40, slot: 0 }], goals, [])
  third = notebook.add([], goals, [])
  expect second - first == 1 + (3 + 5) * 3 / 8
  expect notebook.add([], [], []) - third == second - first
}

test "the long shifts at a place are those that cover it" (seed: u32) {
  var rng = random.new(seed), notebook = Notebook.new()
  shifts = List.filled_by(rng.below(40), i => {
    length = rng.between(1, if rng.chance(0.2) { 90 } else { 9 })
    LongShift { from: 2 * i + 1, to: 2 * i + 1 + length, slot: Slot(i) }
  })

  start = notebook.add(shifts, [], [])
  for place in 0..180 {
    var slots = List<Slot>()
    notebook.notes_at(start).each_long_shift_at(place, slot => slots.push(slot))
    expect slots.sorted()
      == shifts.filter(shift => shift.from <= place < shift.to).map(shift => shift.slot)
  }
}
