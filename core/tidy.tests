import random

fn shift(player: PlayerId, enter: Second, exit: Second) -> Shift { Shift { player, enter, exit } }

// What's left of the shifts, by player and then by time.
fn tidied_shifts(shifts: [Shift]) -> List<Shift> {
  tidied = tidy(shifts)
  kept = tidied.turns.map(turn => shift(tidied.roster[turn.slot], turn.enter, turn.exit))
  kept.sorted_by(own => own.player)
}

test tidied_shifts {
  [shift(7, 5, 5)]                                  => []
  [shift(7, 0, 9), shift(7, 0, 9)]                  => [shift(7, 0, 9)]
  [shift(7, 8, 12), shift(7, 2, 3), shift(7, 0, 9)] => [shift(7, 0, 12)]
  [shift(7, 9, 12), shift(7, 0, 9)]                 => [shift(7, 0, 9), shift(7, 9, 12)]
  [shift(8, 0, 9), shift(7, 4, 6)]                  => [shift(7, 4, 6), shift(8, 0, 9)]
}

// The plain version, which sorts first.
fn plain_tidy(shifts: [Shift]) -> List<Shift> {
  var sorted = shifts.filter(own => own.enter < own.exit)
  sorted.sort_by_int(own => own.enter)
  sorted.sort_by_int(own => own.player)

  var joined = List<Shift>()
  for next in sorted {
    if edit joined.last() is some(last) and last.player == next.player and next.enter < last.exit {
      last.exit = max(last.exit, next.exit)
    } else {
      joined.push(next)
    }
  }

  joined
}

test "one pass agrees with sorting first" (seed: u32) {
  var rng = random.new(seed)
  ids = List.filled_by(rng.between(1, 90), _ => u32.wrap(rng.next()))
  var shifts = List.filled_by(rng.below(300), _ => {
    enter = rng.below(200)
    shift(ids[rng.below(ids.size)], Second(enter), Second(enter + rng.below(30)))
  })

  if rng.chance(0.5) { shifts.sort_by(own => own.enter) }
  expect tidied_shifts(shifts) == plain_tidy(shifts)
  expect tidy(shifts).roster == Set.of(shifts.map(own => own.player)).keys().sorted()
}
