// How some players fared.

pub data Tally { seconds: Size = 0, goals_for: Size = 0, goals_against: Size = 0 }

pub fn Tally.add(edit self, other: Tally) {
  @seconds += other.seconds
  @goals_for += other.goals_for
  @goals_against += other.goals_against
}

pub fn Tally.add_goal(edit self, is_ours: Bool) {
  if is_ours { @goals_for += 1 } else { @goals_against += 1 }
}

pub fn one_goal(is_against: Bool) -> Tally {
  var tally = Tally {}
  tally.add_goal(is_ours: not is_against)
  tally
}

// What has been added to an earlier tally.
internal fn Tally.since(self, earlier: Tally) -> Tally {
  Tally {
    seconds: @seconds - earlier.seconds,
    goals_for: @goals_for - earlier.goals_for,
    goals_against: @goals_against - earlier.goals_against,
  }
}

pub fn Tally.net_goals(self) -> Int { @goals_for - @goals_against }

// Compares net goals for each second without rounding, and then seconds played.
pub fn Tally.outranks(self, other: Tally) -> Bool {
  // Players who were outscored never rank above players who weren't.
  claim if @goals_for < @goals_against
      and other.goals_for >= other.goals_against
      and other.seconds > 0 {
    not result
  }

  // Players who outscored their opponents always rank above players who didn't.
  claim if @goals_for > @goals_against
      and other.goals_for <= other.goals_against
      and other.seconds > 0 {
    result
  }

  ours = i128(@net_goals()) * i128(other.seconds)
  theirs = i128(other.net_goals()) * i128(@seconds)
  ours > theirs or (ours == theirs and @seconds > other.seconds)
}

// `flagged` is the part of `total` that's in flagged stretches.
pub data Shared { total: Tally = Tally {}, flagged: Tally = Tally {} }

pub fn Shared.add(edit self, other: Shared) {
  @total.add(other.total)
  @flagged.add(other.flagged)
}

internal fn Shared.since(self, earlier: Shared) -> Shared {
  Shared { total: @total.since(earlier.total), flagged: @flagged.since(earlier.flagged) }
}
