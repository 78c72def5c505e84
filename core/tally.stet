// How some players fared.

pub data Tally { seconds: Size = 0, goals_for: Size = 0, goals_against: Size = 0 }

pub fn Tally.add(edit self, other: Tally) {
  @seconds += other.seconds
  @goals_for += other.goals_for
  @goals_against += other.goals_against
}

pub fn Tally.add_goal(edit self, is_ours: Bool) {
  if is_ours { @goals_for += 1 } else { @goals_against += 1 }
}

internal inline fn Tally.of_sums(seconds: u64, goals_for: u64, goals_against: u64) -> Tally {
  require max(seconds, max(goals_for, goals_against)) <= 1 << 56

  Tally { seconds: Int(seconds), goals_for: Int(goals_for), goals_against: Int(goals_against) }
}

pub fn one_goal(is_against: Bool) -> Tally {
  var tally = Tally {}
  tally.add_goal(is_ours: not is_against)
  tally
}

// What has been added to an earlier tally.
internal fn Tally.since(self, earlier: Tally) -> Tally {
  Tally {
    seconds: @seconds - earlier.seconds,
    goals_for: @goals_for - earlier.goals_for,
    goals_against: @goals_against - earlier.goals_against,
  }
}

pub fn Tally.net_goals(self) -> Int { @goals_for - @goals_against }

// Says whether these players' net goals for each second are higher, or are equal over more seconds.
pub spec fn Tally.is_better(self, other: Tally) -> Bool {
  ours = (@goals_for - @goals_against) * other.seconds
  theirs = (other.goals_for - other.goals_against) * @seconds
  if ours == theirs { @seconds > other.seconds } else { ours > theirs }
}

// Compares net goals for each second without rounding, and then seconds played.
pub fn Tally.outranks(self, other: Tally) -> Bool {
  claim result == @is_better(other)

  // The other four claims follow from that one, and are here to check `is_better` itself. Every
  // ranking's order is proved against it, so nothing else would prove a slip in it wrong.

  // Players who were outscored never rank above players who played and weren't.
  claim if @goals_for < @goals_against
      and other.goals_for >= other.goals_against
      and other.seconds > 0 {
    not result
  }

  // Players who outscored their opponents always rank above players who played and didn't.
  claim if @goals_for > @goals_against
      and other.goals_for <= other.goals_against
      and other.seconds > 0 {
    result
  }

  // Players who never played have no rate, and go below all who did.
  claim if self == Tally {} { not result }
  claim if other == Tally {} and @seconds > 0 { result }

  ours = i128(@net_goals()) * i128(other.seconds)
  theirs = i128(other.net_goals()) * i128(@seconds)
  ours > theirs or (ours == theirs and @seconds > other.seconds)
}

// If c is better than a, then b is between them or beyond one of them. So a sort by `outranks` has
// one answer, apart from ties.
pub proof fn ranks_are_consistent(a: Tally, b: Tally, c: Tally) {
  require a.seconds > 0, b.seconds > 0, c.seconds > 0

  about c.is_better(a), b.is_better(a)

  claim if c.is_better(a) { c.is_better(b) or b.is_better(a) }
  claim not (a.is_better(b) and b.is_better(a))
}

// `flagged` is the part of `total` that's in flagged stretches.
pub data Shared { total: Tally = Tally {}, flagged: Tally = Tally {} }

pub fn Shared.add(edit self, other: Shared) {
  claim every measure: Measure {
    measured(self, measure) == measured(old self, measure) + measured(other, measure)
  }

  @total.add(other.total)
  @flagged.add(other.flagged)
}

internal fn Shared.since(self, earlier: Shared) -> Shared {
  claim every measure: Measure {
    measured(result, measure) == measured(self, measure) - measured(earlier, measure)
  }

  Shared { total: @total.since(earlier.total), flagged: @flagged.since(earlier.flagged) }
}

// One of a tally's three numbers, so that a claim can be about each of them.
pub type Count = seconds | goals_for | goals_against

pub spec fn counted(tally: Tally, count: Count) -> Int {
  match count {
    :seconds => tally.seconds
    :goals_for => tally.goals_for
    :goals_against => tally.goals_against
  }
}

// One of a Shared's six.
pub spec data Measure { count: Count, is_flagged: Bool }

pub spec fn measured(shared: Shared, measure: Measure) -> Int {
  counted(if measure.is_flagged { shared.flagged } else { shared.total }, measure.count)
}
