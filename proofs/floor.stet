// How what a League stores is tied to the sheets that it was given.

part of floor

spec fn first_crowd(games: [StoredGame], id: Int) -> Int {
  if 0 < id <= games.size { games[id - 1].crowds_end } else { 0 }
}

spec fn are_crowds_in(game: Game, max_players: Int, crowds: [Crowd]) -> Bool {
  opaque

  stretches.are_apart(crowds)
    and (every second: Second {
      stretches.is_flagged(crowds, second) == is_crowded(game, max_players, second)
    })
    and every crowd in crowds {
      is_most(crowd.peaks[0], game.home, crowd.from, crowd.to)
        and is_most(crowd.peaks[1], game.away, crowd.from, crowd.to)
        and crowd.too_many[0] == ever_has_too_many(game.home, max_players, crowd.from, crowd.to)
        and crowd.too_many[1] == ever_has_too_many(game.away, max_players, crowd.from, crowd.to)
    }
}

proof fn crowds_of_turns_are_in_game(
  game: Game,
  tidied: [Tidied; 2],
  max_players: Int,
  crowds: [Crowd],
) {
  require tidied[0].is_of(game.home.shifts), tidied[1].is_of(game.away.shifts)
  require stretches.are_crowds_of(crowds, tidied[0].turns, tidied[1].turns, game, max_players)
  claim are_crowds_in(game, max_players, crowds)

  tidy.turns_count_heads(tidied[0].roster, tidied[0].turns, game.home.shifts)
}

spec fn moments_in(seconds: [Int], team: Marks, place: Int) -> Int {
  seconds.count(second => marks.is_in_place(team.times, place, second))
}

spec fn is_tallied_at(
  outing: Added,
  game: Game,
  side: Int,
  max_players: Int,
  measure: Measure,
  place: Int,
) -> Bool {
  outing.at(measure, place)
    == moments_in(moments(game, side, max_players, measure), outing.marks, place)
}

spec fn is_tallied(outing: Added, game: Game, side: Int, max_players: Int) -> Bool {
  opaque

  every place in 0..outing.marks.codes.size {
    every measure: Measure {
      is_tallied_at(outing, game, side, max_players, measure, place)
    }
  }
}

// Says whether a goal counts toward a measure. The home team's goals are numbered first.
spec fn counts_toward(
  goal: Int,
  game: Game,
  side: Int,
  max_players: Int,
  measure: Measure,
) -> Bool {
  is_against = (goal < game.home.goals.size) != (side == 0)
  measure.count == (if is_against { tallies.Count.goals_against } else { tallies.Count.goals_for })
    and (not measure.is_flagged
      or is_crowded(game, max_players, (game.home.goals + game.away.goals).get(goal) else 0))
}

spec fn placed_at(
  goals: [marks.PlacedGoal],
  game: Game,
  side: Int,
  max_players: Int,
  measure: Measure,
  place: Int,
) -> Int {
  goals.count(
    placed => placed.place == place and counts_toward(placed.goal, game, side, max_players, measure)
  )
}

proof fn place_is_tallied(
  team: Marks,
  parts: [FlaggedPart],
  crowds: [Crowd],
  game: Game,
  side: Int,
  max_players: Int,
  measure: Measure,
  place: Int,
) {
  require 0 <= side < 2,
    0 <= place < team.codes.size,
    team.is_valid(),
    team.has_goals(game.home.goals + game.away.goals)
  require are_crowds_in(game, max_players, crowds),
    stretches.are_seconds_of(parts, team, crowds),
    stretches.have_no_goals(parts)
  claim Added { marks: team, goals: [], flagged: parts }.at(measure, place)
      + placed_at(team.goals, game, side, max_players, measure, place)
    == moments_in(moments(game, side, max_players, measure), team, place)

  if measure.count is :seconds {
    prove placed_at(team.goals, game, side, max_players, measure, place) == 0
    seconds_are_tallied(team, crowds, game, side, max_players, measure, place)
  } else {
    prove Added { marks: team, goals: [], flagged: parts }.at(measure, place) == 0
    goals_are_tallied(team, game, side, max_players, measure, place)
  }
}

proof fn seconds_are_tallied(
  team: Marks,
  crowds: [Crowd],
  game: Game,
  side: Int,
  max_players: Int,
  measure: Measure,
  place: Int,
) {
  spec from = Int(team.times[place])
  spec to = Int(team.times[place + 1])

  require 0 <= place < team.codes.size,
    team.is_valid(),
    are_crowds_in(game, max_players, crowds),
    measure.count is :seconds

  claim moments_in(moments(game, side, max_players, measure), team, place)
    == if measure.is_flagged { stretches.flagged_seconds(crowds, from, to) } else { to - from }

  inside = range_list(from + 1, to + 1)
  (earlier, later) = (range_list(0, from + 1), range_list(to + 1, 1 << 32))
  prove range_list(0, 1 << 32) == earlier + inside + later
  if measure.is_flagged {
    prove earlier.count(
      second => is_crowded(game, max_players, second)
        and marks.is_in_place(team.times, place, second)
    ) == 0
    prove later.count(
      second => is_crowded(game, max_players, second)
        and marks.is_in_place(team.times, place, second)
    ) == 0
    count_same(
      inside,
      second => is_crowded(game, max_players, second)
        and marks.is_in_place(team.times, place, second),
      second => stretches.is_flagged(crowds, second),
    )
  } else {
    prove moments_in(earlier, team, place) == 0 and moments_in(later, team, place) == 0
  }
}

proof fn goals_are_tallied(
  team: Marks,
  game: Game,
  side: Int,
  max_players: Int,
  measure: Measure,
  place: Int,
) {
  require 0 <= side < 2,
    0 <= place < team.codes.size,
    team.is_valid(),
    team.has_goals(game.home.goals + game.away.goals)
  require measure.count is not :seconds
  claim placed_at(team.goals, game, side, max_players, measure, place)
    == moments_in(moments(game, side, max_players, measure), team, place)

  scored = game.home.goals + game.away.goals
  counts_home = (measure.count is :goals_for) == (side == 0)
  values = game.home.goals.map(
    second => Int(counts_home and is_counted(team, game, max_players, measure, place, second))
  )
    + game.away.goals.map(
      second => Int(not counts_home and is_counted(team, game, max_players, measure, place, second))
    )

  prove every i, second in scored {
    values[i] == Int(
      marks.is_in_place(team.times, place, second)
        and counts_toward(i, game, side, max_players, measure)
    )
  }

  indexes = team.goals.map(placed => Int(placed.goal))
  sums.sum_of_some(indexes, values)

  prove placed_at(team.goals, game, side, max_players, measure, place) == values.sum()
  counted = if counts_home { game.home.goals } else { game.away.goals }
  prove values.sum()
    == counted.count(second => is_counted(team, game, max_players, measure, place, second))
}

spec fn is_counted(
  team: Marks,
  game: Game,
  max_players: Int,
  measure: Measure,
  place: Int,
  second: Int,
) -> Bool {
  marks.is_in_place(team.times, place, second)
    and (not measure.is_flagged or is_crowded(game, max_players, second))
}
