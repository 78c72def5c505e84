// Why each place of an outing has just its own seconds and goals, by its phase's clock.

part of phases

pub spec fn Phase.is_valid(self) -> Bool {
  stretches.are_apart(@crowding.crowds) and every side in 0..2 {
    @teams[side].is_valid()
      and @teams[side].has_goals(@goals[0] + @goals[1])
      and tidy.are_apart(@teams[side].turns)
      and stretches.are_seconds_of(@crowding.parts[side], @teams[side], @crowding.crowds)
      and stretches.have_no_goals(@crowding.parts[side])
  }
}

// The seconds that count toward one of a team's numbers: all of them, or one for each goal.
pub spec fn Phase.moments(self, side: Int, measure: Measure) -> [Int] {
  is_home = (measure.count is :goals_for) == (side == 0)
  all = if measure.count is :seconds {
    range_list(0, 1 << 32)
  } else {
    (if is_home { @goals[0] } else { @goals[1] }).map(second => Int(second))
  }

  if measure.is_flagged {
    all.filter(second => stretches.is_flagged(@crowding.crowds, second))
  } else {
    all
  }
}

pub spec fn moments_in(seconds: [Int], team: Marks, place: Int) -> Int {
  seconds.count(second => marks.is_in_place(team.times, place, second))
}

pub spec fn is_tallied(outing: Added, phase: Phase, side: Int) -> Bool {
  opaque

  every place in 0..outing.marks.codes.size {
    every measure: Measure {
      outing.at(measure, place) == moments_in(phase.moments(side, measure), outing.marks, place)
    }
  }
}

// Says whether a goal counts toward a measure. The home team's goals are numbered first.
spec fn counts_toward(goal: Int, phase: Phase, side: Int, measure: Measure) -> Bool {
  is_against = (goal < phase.goals[0].size) != (side == 0)
  measure.count == (if is_against { Count.goals_against } else { Count.goals_for })
    and (not measure.is_flagged
      or stretches.is_flagged(
        phase.crowding.crowds,
        (phase.goals[0] + phase.goals[1]).get(goal) else 0,
      ))
}

spec fn placed_at(
  goals: [marks.PlacedGoal],
  phase: Phase,
  side: Int,
  measure: Measure,
  place: Int,
) -> Int {
  goals.count(placed => placed.place == place and counts_toward(placed.goal, phase, side, measure))
}

proof fn place_is_tallied(phase: Phase, side: Int, measure: Measure, place: Int) {
  spec team = phase.teams[side]
  spec bare = Added { marks: team, goals: [], flagged: phase.crowding.parts[side] }

  require 0 <= side < 2, 0 <= place < team.codes.size, phase.is_valid()

  claim bare.at(measure, place) + placed_at(team.goals, phase, side, measure, place)
    == moments_in(phase.moments(side, measure), team, place)

  if measure.count is :seconds {
    prove placed_at(team.goals, phase, side, measure, place) == 0
    seconds_are_tallied(team, phase, side, measure, place)
  } else {
    prove bare.at(measure, place) == 0
    goals_are_tallied(team, phase, side, measure, place)
  }
}

proof fn seconds_are_tallied(team: Marks, phase: Phase, side: Int, measure: Measure, place: Int) {
  spec from = Int(team.times[place])
  spec to = Int(team.times[place + 1])
  spec crowds = phase.crowding.crowds

  require 0 <= place < team.codes.size, team.is_valid(), measure.count is :seconds

  claim moments_in(phase.moments(side, measure), team, place)
    == if measure.is_flagged { stretches.flagged_seconds(crowds, from, to) } else { to - from }

  prove 0 <= from <= to < 1 << 32
  count_same(
    phase.moments(side, measure),
    second => marks.is_in_place(team.times, place, second),
    second => from < second <= to,
  )
  if measure.is_flagged {
    count_between(1 << 32, from, to, second => stretches.is_flagged(crowds, second))
  } else {
    prove range_list(0, 1 << 32)
      == range_list(0, from + 1) + range_list(from + 1, to + 1) + range_list(to + 1, 1 << 32)
  }
}

proof fn count_between(end: Int, from: Int, to: Int, passes: fn(Int) -> Bool) {
  require 0 <= from, 0 <= end
  decreases end
  claim range_list(0, end).count(second => passes(second) and from < second <= to)
    == range_list(from + 1, min(to + 1, end)).count(second => passes(second))

  if end > 0 { count_between(end - 1, from, to, passes) }
}

proof fn goals_are_tallied(team: Marks, phase: Phase, side: Int, measure: Measure, place: Int) {
  spec scored = phase.goals[0] + phase.goals[1]

  require 0 <= side < 2, 0 <= place < team.codes.size, team.is_valid(), team.has_goals(scored)
  require measure.count is not :seconds

  claim placed_at(team.goals, phase, side, measure, place)
    == moments_in(phase.moments(side, measure), team, place)

  counts_home = (measure.count is :goals_for) == (side == 0)
  values = phase.goals[0].map(
    second => Int(counts_home and is_counted(team, phase, measure, place, second))
  )
    + phase.goals[1].map(
      second => Int(not counts_home and is_counted(team, phase, measure, place, second))
    )

  indexes = team.goals.map(placed => Int(placed.goal))
  sums.sum_of_some(indexes, values)

  prove placed_at(team.goals, phase, side, measure, place) == values.sum()
  counted = if counts_home { phase.goals[0] } else { phase.goals[1] }
  prove values.sum() == counted.count(second => is_counted(team, phase, measure, place, second))
}

pub spec fn is_counted(
  team: Marks,
  phase: Phase,
  measure: Measure,
  place: Int,
  second: Int,
) -> Bool {
  marks.is_in_place(team.times, place, second)
    and (not measure.is_flagged or stretches.is_flagged(phase.crowding.crowds, second))
}
