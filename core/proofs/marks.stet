// Why both ways to arrange marks give an order, and why writing each turn into it loses nothing.

part of marks

// This is the last exit's second.
spec fn is_end(turns: [Turn], end: Second) -> Bool {
  (every turn in turns { turn.exit <= end })
    and (end == 0 or any turn in turns { turn.exit == end })
}

spec fn Marks.is_blank(self, turns: [Turn], end: Second) -> Bool {
  @turns == turns
    and @size == 2 * turns.size
    and @codes.size < @size + block_size
    and is_end(turns, end)
    and (every turn in turns { turn.enter < turn.exit })
    and (every code in @codes { code == 0 })
    and (every time in @times { time == end })
    and @long_shifts.size == 0
    and @goals.size == 0
}

// The turns that have been written, and the one that's next.
spec data Progress { end: Second, done: List<Int>, next: Int }

spec fn Marks.has_some_turns(self, end: Second, done: [Int]) -> Bool {
  @size == 2 * @turns.size
    and @codes.size < @size + block_size
    and is_end(@turns, end)
    and is_order(@turns, @spans)
    and (every i, turn in @turns {
      turn.enter < turn.exit
        and if done.has(i) {
          @has_turn(turn, @spans[i])
        } else {
          @codes[@spans[i].to] == 0 and every shift in @long_shifts { shift.from != @spans[i].from }
        }
    })
    and (every shift in @long_shifts { @has_long_turn(shift) })
    and (every j in 0..@long_shifts.size {
      every i in 0..j { @long_shifts[i].from != @long_shifts[j].from }
    })
    and (every position in @size..@codes.size { @codes[position] == 0 })
    and (every position in @size..@times.size { @times[position] == end })
}

spec fn Marks.is_filled(self, end: Second) -> Bool {
  @has_some_turns(end, range_list(0, @turns.size))
}

proof fn filled_marks_are_valid(filled: Marks, marks: Marks, end: Second) {
  require filled.is_filled(end),
    identical(marks, Marks { ..filled, long_shifts: marks.long_shifts })
  require is_permutation(marks.long_shifts, filled.long_shifts)
  require every j in 0..marks.long_shifts.size {
    every i in 0..j { marks.long_shifts[i].from <= marks.long_shifts[j].from }
  }

  claim marks.is_valid()

  prove every x in 0..marks.size { marks.times[x] <= end } by { prove is_taken(marks.spans, x) }
  prove every y in 0..marks.size {
    every x in 0..y { marks.times[x] <= marks.times[y] }
  }
}

// Just the first `count` marks are before this second.
spec fn is_cut(turns: [Turn], spans: [Span], second: Int, count: Int) -> Bool {
  spans.size == turns.size and every i, turn in turns {
    (spans[i].from < count) == (turn.enter < second)
      and (spans[i].to < count) == (turn.exit < second)
  }
}

spec fn Marks.has_cuts(self, goals: [Second]) -> Bool {
  (every placed in @goals {
    placed.goal < goals.size
      and placed.place + 1 < @size
      and is_cut(@turns, @spans, goals[placed.goal], placed.place + 1)
  })
    and (every j in 0..@goals.size {
      every i in 0..j { @goals[i].goal < @goals[j].goal }
    })
    and every goal, second in goals {
      (every turn in @turns { turn.enter >= second })
        or (every turn in @turns { turn.exit < second })
        or any placed in @goals { placed.goal == goal }
    }
}

proof fn goals_are_placed(marks: Marks, goals: [Second]) {
  require marks.is_valid(), marks.has_cuts(goals)
  claim marks.has_goals(goals)

  prove every placed in marks.goals {
    is_in_place(marks.times, placed.place, goals[placed.goal])
  } by {
    prove is_taken(marks.spans, placed.place) and is_taken(marks.spans, placed.place + 1)
  }

  if marks.size > 0 {
    prove is_taken(marks.spans, 0) and is_taken(marks.spans, marks.size - 1)
  }
}

// Counting

spec fn with_key(turns: [Turn], key: Int) -> Int {
  turns.count(turn => 2 * turn.enter + 1 == key) + turns.count(turn => 2 * turn.exit == key)
}

spec fn below_key(turns: [Turn], key: Int) -> Int {
  turns.count(turn => 2 * turn.enter + 1 < key) + turns.count(turn => 2 * turn.exit < key)
}

// A mark comes after those with lower keys, and after those of earlier turns with the same key.
spec fn counted_position(turns: [Turn], i: Int, key: Int) -> Int {
  require 0 <= i <= turns.size
  claim result >= 0

  below_key(turns, key) + with_key(turns[..i], key)
}

spec fn counted_spans(turns: [Turn]) -> [Span] {
  require turns.size <= 1 << 48

  range_list(0, turns.size).map(i => Span {
    from: counted_position(turns, i, 2 * turns[i].enter + 1),
    to: counted_position(turns, i, 2 * turns[i].exit),
  })
}

proof fn one_more_turn(turns: [Turn], at: Int) {
  require 0 <= at < turns.size
  claim every key: Int {
    with_key(turns[..at + 1], key)
      == with_key(turns[..at], key)
        + Int(key == 2 * turns[at].enter + 1)
        + Int(key == 2 * turns[at].exit)
  }
}

proof fn keys_add_up(turns: [Turn]) {
  claim below_key(turns, 0) == 0
  claim every key: Int {
    key <= 0 or below_key(turns, key) == below_key(turns, key - 1) + with_key(turns, key - 1)
  }
}

proof fn buckets_rise(turns: [Turn], low: Int, high: Int) {
  claim if low < high {
    below_key(turns, low) + with_key(turns, low) <= below_key(turns, high)
  }

  claim below_key(turns, low) + with_key(turns, low) <= 2 * turns.size
}

proof fn is_in_bucket(turns: [Turn], i: Int, j: Int, key: Int) {
  require 0 <= i < j <= turns.size, key == 2 * turns[i].enter + 1 or key == 2 * turns[i].exit
  claim with_key(turns[..i], key) < with_key(turns[..j], key)
}

proof fn positions_rise(turns: [Turn], i: Int, key: Int, j: Int, other: Int) {
  require 0 <= i < turns.size,
    0 <= j <= turns.size,
    key == 2 * turns[i].enter + 1 or key == 2 * turns[i].exit
  claim counted_position(turns, i, key) < 2 * turns.size
  claim if key < other or (key == other and i < j) {
    counted_position(turns, i, key) < counted_position(turns, j, other)
  }

  buckets_rise(turns, key, other)
  if i < j { is_in_bucket(turns, i, j, key) }
}

proof fn counting_gives_order(turns: [Turn]) {
  require turns.size <= 1 << 48, every turn in turns { turn.enter < turn.exit }
  claim is_order(turns, counted_spans(turns))

  spans = counted_spans(turns)
  prove every i in 0..turns.size {
    every j in 0..turns.size {
      spans[i].to < 2 * turns.size
        and (i == j or (spans[i].from != spans[j].from and spans[i].to != spans[j].to))
        and (turns[i].enter >= turns[j].enter or spans[i].from < spans[j].from)
        and (turns[i].exit >= turns[j].exit or spans[i].to < spans[j].to)
        and if turns[i].exit <= turns[j].enter {
          spans[i].to < spans[j].from
        } else {
          spans[j].from < spans[i].to
        }
    }
  } by {
    positions_rise(turns, i, 2 * turns[i].enter + 1, j, 2 * turns[j].enter + 1)
    positions_rise(turns, j, 2 * turns[j].enter + 1, i, 2 * turns[i].enter + 1)
    positions_rise(turns, i, 2 * turns[i].exit, j, 2 * turns[j].exit)
    positions_rise(turns, j, 2 * turns[j].exit, i, 2 * turns[i].exit)
    positions_rise(turns, i, 2 * turns[i].exit, j, 2 * turns[j].enter + 1)
    positions_rise(turns, j, 2 * turns[j].enter + 1, i, 2 * turns[i].exit)
  }

  all_are_taken(spans)
}

// With as many positions as marks, and no two marks at one, none is left over.
proof fn all_are_taken(spans: [Span]) {
  require every span in spans { span.from < span.to < 2 * spans.size }
  require every i in 0..spans.size {
    every j in 0..spans.size {
      spans[i].from != spans[j].to
        and (i == j or (spans[i].from != spans[j].from and spans[i].to != spans[j].to))
    }
  }

  claim every position in 0..2 * spans.size { is_taken(spans, position) }

  positions = spans.map(span => Int(span.from)) + spans.map(span => Int(span.to))
  pigeonhole_in_range(positions, position => position, 0, 2 * spans.size)
}

proof fn counting_gives_cut(turns: [Turn], second: Second) {
  require turns.size <= 1 << 48
  claim is_cut(turns, counted_spans(turns), second, below_key(turns, 2 * second))
  claim if any turn in turns { turn.exit >= second } {
    below_key(turns, 2 * second) < 2 * turns.size
  }

  spans = counted_spans(turns)
  count = below_key(turns, 2 * second)
  prove every i, turn in turns {
    (spans[i].from < count) == (turn.enter < second)
      and (spans[i].to < count) == (turn.exit < second)
      and spans[i].to < 2 * turns.size
  } by {
    positions_rise(turns, i, 2 * turn.enter + 1, 0, 2 * second)
    positions_rise(turns, i, 2 * turn.exit, 0, 2 * second)
  }
}

// Sorting

spec fn entrance_of(turns: [Turn], i: Size) -> Keyed {
  require i < turns.size

  Keyed { key: 2 * turns[i].enter + 1, turn: i }
}

spec fn exit_of(turns: [Turn], i: Size) -> Keyed {
  require i < turns.size

  Keyed { key: 2 * turns[i].exit, turn: i }
}

spec fn is_mark_of(turns: [Turn], mark: Keyed) -> Bool {
  mark.turn < turns.size
    and (mark == entrance_of(turns, mark.turn) or mark == exit_of(turns, mark.turn))
}

spec fn is_sorting(turns: [Turn], order: [Keyed]) -> Bool {
  order.size == 2 * turns.size
    and order.size <= 1 << 48
    and (every mark in order { is_mark_of(turns, mark) })
    and (every i in 0..turns.size {
      order.has(entrance_of(turns, i)) and order.has(exit_of(turns, i))
    })
    and every b in 0..order.size {
      every a in 0..b { order[a] != order[b] and order[a].key <= order[b].key }
    }
}

// This builds no Keyed to compare with, since an importer couldn't show that that returns.
spec fn sorted_position(order: [Keyed], turn: Int, key: Int) -> Size {
  require order.size <= 1 << 48

  order.find_where(mark => mark.turn == turn and mark.key == key) else 0
}

spec fn sorted_spans(turns: [Turn], order: [Keyed]) -> [Span] {
  require order.size <= 1 << 48
  claim result.size == turns.size

  range_list(0, turns.size).map(i => Span {
    from: sorted_position(order, i, 2 * turns[i].enter + 1),
    to: sorted_position(order, i, 2 * turns[i].exit),
  })
}

proof fn sorting_gives_order(turns: [Turn], order: [Keyed]) {
  spec spans = sorted_spans(turns, order)

  require is_sorting(turns, order), every turn in turns { turn.enter < turn.exit }

  claim is_order(turns, spans)
  claim every i, span in spans {
    order[span.from] == entrance_of(turns, i) and order[span.to] == exit_of(turns, i)
  }

  prove every i, span in spans {
    span.from < order.size
      and span.to < order.size
      and order[span.from] == entrance_of(turns, i)
      and order[span.to] == exit_of(turns, i)
  }
}

// Reading the order

// A mark puts its player on the floor if they were off, or off if they were on, and moves nobody
// else.
pub proof fn mark_moves_one_player(marks: Marks, position: Int) {
  spec mover = marks.slot_at(position)

  require marks.is_valid(), tidy.are_apart(marks.turns), 0 <= position < marks.size

  claim marks.covers(mover, position) == (marks.codes[position] >= entrance_bit)
  claim marks.covers(mover, position - 1) == (marks.codes[position] < entrance_bit)
  claim every slot: Int {
    slot == mover or marks.covers(slot, position) == marks.covers(slot, position - 1)
  }

  claim any turn in marks.turns { turn.slot == mover }

  prove is_taken(marks.spans, position)
}

pub proof fn nobody_covers_the_ends(marks: Marks) {
  require marks.is_valid()
  claim every slot: Int {
    every place: Int {
      if marks.covers(slot, place) { 0 <= place < marks.size - 1 }
    }
  }

  claim marks.codes.size < marks.size + block_size
}
