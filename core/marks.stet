// Puts one team's entrances and exits in a game into one order, which settles the ties for every
// total. `on_floor` and the flagged stretches compare seconds too, and their claims hold them to
// the same rule, which is `tidy.plays`.
//
// A *mark* is an entrance or an exit, and its *position* is its index in the order. *Place* p is
// the time from mark p to the next. So a shift covers the places from its entrance's position up to
// its exit's, and two shifts overlap exactly when they cover the same place.

part proofs/marks

import cpu/simd512
import ./sheets { Second }
import ./tidy { Slot, Turn }
import ./vectors

// Marks are stored 64 at a time.
pub const block_size = 64

// A mark has a code of five bits. An entrance's is its player's slot. An exit's is its link, which
// is how far back its entrance is.
pub const code_width = 5
pub const code_limit = 1 << code_width

// This is added to an entrance's code.
pub const entrance_bit: u8 = 128

// A shift whose link or slot is too large for a code, such as a goalie's. Its marks have the
// code 0.
pub data LongShift { from: Size, to: Size, turn: Turn }

// `goal` is an index into the goals that were passed to `arrange`.
pub data PlacedGoal { goal: Size, place: Size }

// The positions of a turn's entrance and its exit.
pub data Span { from: Size, to: Size }

// The codes are padded with zeros to a whole number of blocks. The times repeat their last one as
// far as that, and once more, so that every place has an end.
pub data Marks {
  size: Size,
  codes: List<u8>,
  times: List<Second>,
  long_shifts: List<LongShift> = [],  // In order of their entrances.
  goals: List<PlacedGoal> = [],       // Only those between the first mark and the last.
  turns: ProofOnly<List<Turn>>,
  spans: ProofOnly<List<Span>> = proof_only([]),
} where size <= codes.size, codes.size % block_size == 0, times.size == codes.size + 1

// Each mark has a position of its own, and they're in order of time. Within a second, the exits
// come before the entrances.
pub spec fn is_order(turns: [Turn], spans: [Span]) -> Bool {
  spans.size == turns.size
    and (every span in spans { span.from < span.to < 2 * turns.size })
    and (every position in 0..2 * turns.size { is_taken(spans, position) })
    and every i in 0..turns.size {
      every j in 0..turns.size {
        (i == j or (spans[i].from != spans[j].from and spans[i].to != spans[j].to))
          and (turns[i].enter >= turns[j].enter or spans[i].from < spans[j].from)
          and (turns[i].exit >= turns[j].exit or spans[i].to < spans[j].to)
          and if turns[i].exit <= turns[j].enter {
            spans[i].to < spans[j].from
          } else {
            spans[j].from < spans[i].to
          }
      }
    }
}

pub spec fn is_taken(spans: [Span], position: Int) -> Bool {
  any span in spans { span.from == position or span.to == position }
}

pub spec fn is_long(turn: Turn, span: Span) -> Bool {
  span.to - span.from >= code_limit or turn.slot >= code_limit
}

// A turn's times, slot and link can be read at these positions.
pub spec fn Marks.has_turn(self, turn: Turn, span: Span) -> Bool {
  span.from < span.to < @size
    and @times[span.from] == turn.enter
    and @times[span.to] == turn.exit
    and if is_long(turn, span) {
      @codes[span.from] == entrance_bit
        and @codes[span.to] == 0
        and @long_shifts.has(LongShift { from: span.from, to: span.to, turn })
    } else {
      @codes[span.from] == entrance_bit + turn.slot and @codes[span.to] == span.to - span.from
    }
}

pub spec fn Marks.has_long_turn(self, shift: LongShift) -> Bool {
  any i in 0..min(@turns.size, @spans.size) {
    shift.turn == @turns[i]
      and shift.from == @spans[i].from
      and shift.to == @spans[i].to
      and is_long(@turns[i], @spans[i])
  }
}

// The marks hold all of their turns and nothing else.
pub spec fn Marks.is_valid(self) -> Bool {
  opaque

  claim if result {
    are_in_order(@times) and @size == 2 * @turns.size and @spans.size == @turns.size
  }

  @size == 2 * @turns.size
    and @codes.size < @size + block_size
    and is_order(@turns, @spans)
    and (every i, turn in @turns { turn.enter < turn.exit and @has_turn(turn, @spans[i]) })
    and (every shift in @long_shifts { @has_long_turn(shift) })
    and (every j in 0..@long_shifts.size {
      every i in 0..j { @long_shifts[i].from < @long_shifts[j].from }
    })
    and (every position in @size..@codes.size { @codes[position] == 0 })
    and are_in_order(@times)
    and @times[max(@size - 1, 0)] == @times[@codes.size]
}

pub spec fn are_in_order(times: [Second]) -> Bool {
  every j in 0..times.size {
    every i in 0..j { times[i] <= times[j] }
  }
}

// Says whether a second is in a place. Like a shift, a place has its last second and not its first.
pub spec fn is_in_place(times: [Second], place: Int, second: Int) -> Bool {
  0 <= place < times.size - 1 and times[place] < second <= times[place + 1]
}

// Says whether one of a slot's turns covers a place.
pub spec fn Marks.covers(self, slot: Int, place: Int) -> Bool {
  any i in 0..min(@turns.size, @spans.size) {
    @turns[i].slot == slot and @spans[i].from <= place < @spans[i].to
  }
}

// Says of each place whether all of these slots cover it.
pub spec fn Marks.shared_places(self, slots: [Slot]) -> [Bool] {
  claim result.size == @codes.size

  range_list(0, @codes.size).map(place => @all_cover(slots, place))
}

pub spec fn Marks.all_cover(self, slots: [Slot], place: Int) -> Bool {
  every slot in slots { @covers(slot, place) }
}

// Whose mark is at a position.
pub spec fn Marks.slot_at(self, position: Int) -> Slot {
  opaque

  i = @spans.find_where(span => span.from == position or span.to == position) else return 0
  if i < @turns.size { @turns[i].slot } else { 0 }
}

// Each goal that's in a place is listed once, with that place.
pub spec fn Marks.has_goals(self, goals: [Second]) -> Bool {
  (every placed in @goals {
    placed.goal < goals.size and is_in_place(@times, placed.place, goals[placed.goal])
  })
    and (every j in 0..@goals.size {
      every i in 0..j { @goals[i].goal < @goals[j].goal }
    })
    and every goal, second in goals {
      if @times[0] < second <= @times[@codes.size] {
        any placed in @goals { placed.goal == goal }
      }
    }
}

// Marks are sorted by these keys, so within a second the exits come before the entrances.
fn exit_key(second: Second) -> Int { 2 * Int(second) }

fn entrance_key(second: Second) -> Int { 2 * Int(second) + 1 }

// A goal comes after just the marks whose keys are less than this.
fn goal_key(second: Second) -> Int { 2 * Int(second) }

// Counting needs two u16s for each second. Above this many seconds for each turn, sorting is
// faster.
const seconds_worth_counting = 100

pub simd fn arrange(turns: [Turn], goals: [Second]) -> Marks {
  proved require every turn in turns { turn.enter < turn.exit }
  claim result.turns == turns and result.is_valid() and result.has_goals(goals)

  // A player who leaves as another enters never has a place with them.
  claim every i, a in turns {
    every j, b in turns {
      (a.enter < b.exit and b.enter < a.exit)
        == (result.spans[i].from < result.spans[j].to and result.spans[j].from < result.spans[i].to)
    }
  }

  // A goal is inside just the turns that have its second, so one at a change is the outgoing
  // turn's.
  claim every placed in result.goals {
    every i, turn in turns {
      (result.spans[i].from <= placed.place < result.spans[i].to)
        == (turn.enter < goals[placed.goal] <= turn.exit)
    }
  }

  simd512.enable()
  var end = Second(0)
  for turn in turns { end = max(end, turn.exit) }

  size = 2 * turns.size
  padded = size.round_up(block_size)
  var marks = Marks {
    size,
    codes: List.filled(padded, u8(0)),
    times: List.filled(padded + 1, end),
    turns: proof_only(turns),
  }

  marks.goals.reserve(goals.size)
  if size <= u16.max_value() and end <= seconds_worth_counting * turns.size {
    marks.fill_by_counting(turns, goals, end)
  } else {
    marks.fill_by_sorting(turns, goals, proof_only(end))
  }

  spec filled = marks
  marks.long_shifts.sort_by_int(shift => shift.from)
  proof filled_marks_are_valid(filled, marks, end)
  proof goals_are_placed(marks, goals)
  marks
}

inline fn Marks.fill_by_counting(edit self, turns: [Turn], goals: [Second], end: Second) {
  proved require @is_blank(turns, end)
  claim @turns == turns and @is_filled(end) and @has_cuts(goals)

  var next = List.filled((entrance_key(end) + 1).round_up(64), u16(0))
  spec key_count = next.size
  for at, turn in turns {
    invariant next.size == key_count
      and every key in 0..key_count { next[key] == with_key(turns[..at], key) }

    proof one_more_turn(turns, at)
    next[entrance_key(turn.enter)] += 1
    next[exit_key(turn.exit)] += 1
  }

  sum_earlier(edit next)
  proof keys_add_up(turns)
  prove every key in 0..key_count { next[key] == below_key(turns, key) }
  @spans = proof_only(counted_spans(turns))
  proof counting_gives_order(turns)
  spec blank = self
  for goal, second in goals {
    invariant identical(self, Marks { ..blank, goals: @goals })
    invariant @has_cuts(goals[..goal])

    proof counting_gives_cut(turns, second)
    if second <= end { @put_goal(goal, next[goal_key(second)], proof_only(goals)) }
  }

  spec with_goals = self
  for at, turn in turns {
    invariant next.size == key_count and every key in 0..key_count {
      next[key] == below_key(turns, key) + with_key(turns[..at], key)
    }

    invariant @goals == with_goals.goals and @turns == turns and @spans == blank.spans
    invariant @has_some_turns(end, range_list(0, at))

    proof one_more_turn(turns, at)
    from = next[entrance_key(turn.enter)]
    next[entrance_key(turn.enter)] = from + 1
    to = next[exit_key(turn.exit)]
    next[exit_key(turn.exit)] = to + 1
    @put_turn(turn, from, to, proof_only(Progress { end, done: range_list(0, at), next: at }))
    prove range_list(0, at + 1) == range_list(0, at) + [at]
  }
}

// Replaces each count with the sum of those before it. Adding up pairs first halves the work.
inline fn sum_earlier(edit counts: [u16]) {
  require counts.size % 64 == 0
  claim counts.size == old counts.size
  claim every i in 0..counts.size {
    counts[i] == if i == 0 { 0 } else { counts[i - 1] + (old counts)[i - 1] }
  }

  var before = [u16(0); 32]
  for chunk in 0..counts.size / 64 {
    spec done = 64 * chunk

    invariant counts.size == old counts.size
      and every i in done..counts.size { counts[i] == (old counts)[i] }

    invariant every k in 0..32 {
      before[k] == if chunk == 0 { 0 } else { counts[done - 1] + (old counts)[done - 1] }
    }

    sum_chunk(edit counts[64 * chunk..64 * chunk + 64], edit before)
  }
}

// Each lane of `before` has the sum of the earlier chunks.
inline fn sum_chunk(edit own: [u16], edit before: [u16; 32]) {
  require own.size == 64
  proved require every k in 0..32 { before[k] == before[0] }
  claim own.size == 64 and own[0] == (old before)[0]
  claim every i in 1..64 { own[i] == own[i - 1] + (old own)[i - 1] }
  claim every k in 0..32 { before[k] == own[63] + (old own)[63] }

  var firsts = [u16(0); 32], pairs = [u16(0); 32], earlier = [u16(0); 32]
  for k in 0..32 { firsts[k] = own[2 * k] }
  for k in 0..32 { pairs[k] = own[2 * k + 1] }
  for k in 0..32 { pairs[k] += firsts[k] }
  sums = running_sums(pairs)
  for k in 0..32 {
    earlier[k] = if k > 0 { sums[k - 1] } else { 0 }
  }

  for k in 0..32 { earlier[k] += before[k] }
  for k in 0..32 {
    (own[2 * k], own[2 * k + 1]) = (earlier[k], earlier[k] + firsts[k])
  }

  for k in 0..32 { before[k] += sums[31] }
}

inline fn running_sums(counts: [u16; 32]) -> [u16; 32] {
  claim result[0] == counts[0], every k in 1..32 { result[k] == result[k - 1] + counts[k] }

  vectors.running(counts, 0, (a, b) => a + b)
}

type Keyed { key: Int, turn: Size }

fn Marks.fill_by_sorting(edit self, turns: [Turn], goals: [Second], end: ProofOnly<Second>) {
  proved require @is_blank(turns, end)
  claim never panics
  claim @turns == turns and @is_filled(end) and @has_cuts(goals)

  order = sorted_marks(turns)
  @spans = proof_only(sorted_spans(turns, order))
  proof sorting_gives_order(turns, order)
  spec blank = self
  for goal, second in goals {
    invariant identical(self, Marks { ..blank, goals: @goals })
    invariant @has_cuts(goals[..goal])

    before = order.partition_point(mark => mark.key < goal_key(second))
    prove is_cut(turns, @spans, second, before)
    if before < order.size { @put_goal(goal, before, proof_only(goals)) }
  }

  spec with_goals = self
  spec var done = List<Int>()
  var entrances = List<Size>.filled(turns.size, 0)
  for position, mark in order {
    invariant @goals == with_goals.goals and @turns == turns and @spans == blank.spans
    invariant @has_some_turns(end, done)
    invariant every i in 0..turns.size { done.has(i) == (@spans[i].to < position) }
    invariant entrances.size == turns.size
      and every i in 0..turns.size { @spans[i].from >= position or entrances[i] == @spans[i].from }

    turn = turns[mark.turn]
    if mark.key == entrance_key(turn.enter) {
      entrances[mark.turn] = position
    } else {
      @put_turn(
        turn,
        entrances[mark.turn],
        position,
        proof_only(Progress { end, done, next: mark.turn }),
      )
      spec done = done + [mark.turn]
    }
  }
}

fn sorted_marks(turns: [Turn]) -> List<Keyed> {
  claim is_sorting(turns, result)

  var order = List<Keyed>()
  for i, turn in turns {
    invariant order.size == 2 * i
    invariant every mark in order { mark.turn < i and is_mark_of(turns, mark) }
    invariant every k in 0..i {
      order[2 * k] == entrance_of(turns, k) and order[2 * k + 1] == exit_of(turns, k)
    }

    invariant every b in 0..order.size {
      every a in 0..b { order[a] != order[b] }
    }

    order.push(Keyed { key: entrance_key(turn.enter), turn: i })
    order.push(Keyed { key: exit_key(turn.exit), turn: i })
  }

  prove every k in 0..turns.size {
    order.has(entrance_of(turns, k)) and order.has(exit_of(turns, k))
  } by {
    prove order[2 * k] == entrance_of(turns, k) and order[2 * k + 1] == exit_of(turns, k)
  }

  order.sort_by_int(mark => mark.key)
  order
}

inline fn Marks.put_turn(edit self, turn: Turn, from: Size, to: Size, so_far: ProofOnly<Progress>) {
  require from < to < @size
  proved require @has_some_turns(so_far.end, so_far.done)
  proved require 0 <= so_far.next < @turns.size and not so_far.done.has(so_far.next)
  proved require @turns[so_far.next] == turn and @spans[so_far.next] == Span { from, to }
  claim @has_some_turns(so_far.end, so_far.done + [so_far.next])
  claim @goals == old @goals and @turns == old @turns and @spans == old @spans

  @times[from] = turn.enter
  @times[to] = turn.exit
  if to - from < code_limit and turn.slot < code_limit {
    @codes[from] = entrance_bit + u8(turn.slot)
    @codes[to] = u8(to - from)
  } else {
    @codes[from] = entrance_bit
    @long_shifts.push(LongShift { from, to, turn })
  }
}

inline fn Marks.put_goal(
  edit self,
  goal: Size,
  marks_before: Size,
  goals: ProofOnly<List<Second>>,
) {
  proved require goal < goals.size and @has_cuts(goals[..goal])
  proved require marks_before < max(@size, 1) and is_cut(@turns, @spans, goals[goal], marks_before)
  claim @has_cuts(goals[..goal + 1]) and identical(self, Marks { ..old self, goals: @goals })

  if marks_before > 0 { @goals.push(PlacedGoal { goal, place: marks_before - 1 }) }
}
