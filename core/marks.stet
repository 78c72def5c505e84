// Puts one team's entrances and exits in a game into one order. Ties are settled here and nowhere
// else: the queries only compare positions in this order.
//
// A *mark* is an entrance or an exit, and its *position* is its index in the order. *Place* p is
// the time from mark p to the next. So a shift covers the places from its entrance's position up to
// its exit's, and two shifts overlap exactly when they cover the same place.

import ./sheets { Second }
import ./tidy { Turn }
import ./vectors

// Marks are stored 64 at a time.
pub const block_size = 64

// A mark has a code of five bits. An entrance's is its player's slot. An exit's is its link, which
// is how far back its entrance is.
pub const code_width = 5
pub const code_limit = 1 << code_width

// This is added to an entrance's code.
pub const entrance_bit: u8 = 128

// A shift whose link or slot is too large for a code, such as a goalie's. Its marks have the
// code 0.
pub data LongShift { from: Size, to: Size, turn: Turn }

// `goal` is an index into the goals that were passed to `arrange`.
pub data PlacedGoal { goal: Size, place: Size }

// The codes are padded with zeros to a whole number of blocks. The times repeat their last one as
// far as that, and once more, so that every place has an end.
pub data Marks {
  size: Size,
  codes: List<u8>,
  times: List<Second>,
  long_shifts: List<LongShift> = [],  // In order of their entrances.
  goals: List<PlacedGoal> = [],       // Only those between the first mark and the last.
}

// Marks are sorted by these keys, so within a second the exits come before the entrances.
fn exit_key(second: Second) -> Int { 2 * Int(second) }

fn entrance_key(second: Second) -> Int { 2 * Int(second) + 1 }

// A goal comes after just the marks whose keys are less than this.
fn goal_key(second: Second) -> Int { 2 * Int(second) }

// Counting needs two u16s for each second. Above this many seconds for each turn, sorting is
// faster.
const seconds_worth_counting = 100

pub simd fn arrange(turns: [Turn], goals: [Second]) -> Marks {
  var end = Second(0)
  for turn in turns { end = max(end, turn.exit) }

  size = 2 * turns.size
  padded = size.round_up(block_size)
  var marks = Marks { size, codes: List.filled(padded, u8(0)), times: List.filled(padded + 1, end) }
  marks.goals.reserve(goals.size)
  if size <= u16.max_value() and end <= seconds_worth_counting * turns.size {
    marks.fill_by_counting(turns, goals, end)
  } else {
    marks.fill_by_sorting(turns, goals)
  }

  marks.long_shifts.sort_by_int(shift => shift.from)
  marks
}

inline fn Marks.fill_by_counting(edit self, turns: [Turn], goals: [Second], end: Second) {
  var next = List.filled((entrance_key(end) + 1).round_up(64), u16(0))
  for turn in turns {
    next[entrance_key(turn.enter)] += 1
    next[exit_key(turn.exit)] += 1
  }

  sum_earlier(edit next)
  for goal, second in goals {
    if second <= end { @put_goal(goal, next[goal_key(second)]) }
  }

  for turn in turns {
    from = next[entrance_key(turn.enter)]
    next[entrance_key(turn.enter)] = from + 1
    to = next[exit_key(turn.exit)]
    next[exit_key(turn.exit)] = to + 1
    @put_turn(turn, from, to)
  }
}

// Replaces each count with the sum of those before it. Adding up pairs first halves the work.
inline fn sum_earlier(edit counts: [u16]) {
  require counts.size % 64 == 0

  var before = [u16(0); 32]
  for start in 0..counts.size by 64 {
    edit own = counts[start..start + 64]
    var firsts = [u16(0); 32], pairs = [u16(0); 32], earlier = [u16(0); 32]
    for k in 0..32 { firsts[k] = own[2 * k] }
    for k in 0..32 { pairs[k] = firsts[k] + own[2 * k + 1] }
    sums = vectors.running(pairs, 0, (a, b) => a + b)
    for k in 0..32 {
      earlier[k] = if k > 0 { sums[k - 1] } else { 0 }
    }

    for k in 0..32 { earlier[k] += before[k] }
    for k in 0..32 {
      (own[2 * k], own[2 * k + 1]) = (earlier[k], earlier[k] + firsts[k])
    }

    for k in 0..32 { before[k] += sums[31] }
  }
}

type Keyed { key: Int, turn: Size }

fn Marks.fill_by_sorting(edit self, turns: [Turn], goals: [Second]) {
  var order = List<Keyed>()
  for i, turn in turns {
    order.push(Keyed { key: entrance_key(turn.enter), turn: i })
    order.push(Keyed { key: exit_key(turn.exit), turn: i })
  }

  order.sort_by_int(mark => mark.key)
  for goal, second in goals {
    before = order.partition_point(mark => mark.key < goal_key(second))
    if before < order.size { @put_goal(goal, before) }
  }

  var entrances = List<Size>.filled(turns.size, 0)
  for position, mark in order {
    turn = turns[mark.turn]
    if mark.key == entrance_key(turn.enter) {
      entrances[mark.turn] = position
    } else {
      @put_turn(turn, entrances[mark.turn], position)
    }
  }
}

inline fn Marks.put_turn(edit self, turn: Turn, from: Size, to: Size) {
  @times[from] = turn.enter
  @times[to] = turn.exit
  if to - from < code_limit and turn.slot < code_limit {
    @codes[from] = entrance_bit + u8(turn.slot)
    @codes[to] = u8(to - from)
  } else {
    @codes[from] = entrance_bit
    @long_shifts.push(LongShift { from, to, turn })
  }
}

inline fn Marks.put_goal(edit self, goal: Size, marks_before: Size) {
  if marks_before > 0 { @goals.push(PlacedGoal { goal, place: marks_before - 1 }) }
}

// Two shifts overlap in the order exactly when there's a whole second that both players spent on
// the floor. So a player who leaves as another enters never plays with them.
pub proof fn overlap_means_shared_time(a: Turn, b: Turn) {
  require a.enter < a.exit, b.enter < b.exit

  claim if min(a.exit, b.exit) > max(a.enter, b.enter) {
    entrance_key(a.enter) < exit_key(b.exit) and entrance_key(b.enter) < exit_key(a.exit)
  } else {
    exit_key(a.exit) < entrance_key(b.enter) or exit_key(b.exit) < entrance_key(a.enter)
  }
}

// A goal at the second of a change is inside the outgoing shift and before the incoming one. Any
// other goal is ordered by its second.
pub proof fn goal_goes_to_outgoing(scored: Second, changed: Second) {
  claim if scored <= changed {
    goal_key(scored) <= exit_key(changed) and goal_key(scored) <= entrance_key(changed)
  } else {
    exit_key(changed) < goal_key(scored) and entrance_key(changed) < goal_key(scored)
  }
}
