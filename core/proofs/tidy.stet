// Why counting the turns that are on counts the players who are.

part of tidy

pub proof fn turns_count_heads(roster: [PlayerId], turns: [Turn], shifts: [Shift]) {
  require are_turns_of(roster, turns, shifts)
  claim every second: Second { count_on(turns, second) == head_count(shifts, second) } by {
    turns_count_heads_at(roster, turns, shifts, second)
  }
}

proof fn turns_count_heads_at(roster: [PlayerId], turns: [Turn], shifts: [Shift], second: Second) {
  require are_turns_of(roster, turns, shifts)
  claim count_on(turns, second) == head_count(shifts, second)

  on = turns.filter(turn => turn.enter < second <= turn.exit)

  ids = on.map(turn => Int(roster.get(turn.slot) else 0))
  prove every slot in 0..roster.size { not is_on(turns, slot, second) or ids.has(roster[slot]) }
  list_counts_heads(ids, shifts, second)
}

pub proof fn list_counts_heads(ids: [Int], shifts: [Shift], second: Second) {
  require every j in 0..ids.size {
    every i in 0..j { ids[i] != ids[j] }
  }

  require every id in ids { plays(shifts, id, second) }
  require every shift in shifts {
    if shift.enter < second <= shift.exit { ids.has(shift.player) }
  }

  claim ids.size == head_count(shifts, second)

  all = range_list(0, 1 << 32).filter(player => plays(shifts, player, second))
  prove every id in ids { all.has(id) } by { prove range_list(0, 1 << 32)[id] == id }

  pigeonhole(ids, id => id, all)
  pigeonhole(all, id => id, ids)
}

pub proof fn same_ids_are_equal(a: [PlayerId], b: [PlayerId]) {
  claim if is_choice(a, b) and is_choice(b, a) { a == b }

  choice_is_no_longer(a, b)
  choice_is_no_longer(b, a)
}

pub proof fn choice_is_no_longer(some_ids: [PlayerId], ids: [PlayerId]) {
  decreases ids.size
  claim if is_choice(some_ids, ids) and is_rising(ids) {
    some_ids.size < ids.size or some_ids == ids
  }

  if some_ids.size > 0 and ids.size > 0 and is_choice(some_ids, ids) and is_rising(ids) {
    rest = if some_ids[0] == ids[0] { some_ids[1..] } else { some_ids }
    choice_is_no_longer(rest, ids[1..])
  }
}
