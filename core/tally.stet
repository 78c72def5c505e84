// How some players fared.

pub data Tally { seconds: Size = 0, goals_for: Size = 0, goals_against: Size = 0 }

pub fn Tally.add(edit self, other: Tally) {
  @seconds += other.seconds
  @goals_for += other.goals_for
  @goals_against += other.goals_against
}

pub fn Tally.add_goal(edit self, is_ours: Bool) {
  if is_ours { @goals_for += 1 } else { @goals_against += 1 }
}
