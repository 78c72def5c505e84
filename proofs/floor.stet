// How what a League stores is tied to the sheets that it was given.

part of floor

spec fn first_crowd(games: [StoredGame], id: Int) -> Int {
  if 0 < id <= games.size { games[id - 1].crowds_end } else { 0 }
}

spec fn are_crowds_in(game: Game, max_players: Int, crowds: [Crowd]) -> Bool {
  opaque

  stretches.are_apart(crowds)
    and (every second: Second {
      stretches.is_flagged(crowds, second) == is_crowded(game, max_players, second)
    })
    and every crowd in crowds {
      is_most(crowd.peaks[0], game.home, crowd.from, crowd.to)
        and is_most(crowd.peaks[1], game.away, crowd.from, crowd.to)
        and crowd.too_many[0] == ever_has_too_many(game.home, max_players, crowd.from, crowd.to)
        and crowd.too_many[1] == ever_has_too_many(game.away, max_players, crowd.from, crowd.to)
    }
}

proof fn crowds_of_turns_are_in_game(
  game: Game,
  tidied: [Tidied; 2],
  max_players: Int,
  crowds: [Crowd],
) {
  require tidied[0].is_of(game.home.shifts), tidied[1].is_of(game.away.shifts)
  require stretches.are_crowds_of(crowds, tidied[0].turns, tidied[1].turns, game, max_players)
  claim are_crowds_in(game, max_players, crowds)

  tidy.turns_count_heads(tidied[0].roster, tidied[0].turns, game.home.shifts)
}

// Where each outing is from

// `number` is the outing's among its game's.
spec data Origin { game: Int, number: Int }

spec fn Origin.side(self) -> Int { side_in(@number) }

// The home team's.
spec fn Origin.strength(self) -> Strength { strength_in(@number) }

// These two undo `outing_number`.
spec fn side_in(number: Int) -> Int { number % sides }

spec fn strength_in(number: Int) -> Strength {
  if number < outing_number(:power_play, 0) { return :even }
  if number < outing_number(:short_handed, 0) { :power_play } else { :short_handed }
}

spec fn seen_from(side: Int, strength: Strength) -> Strength {
  if side == 0 { strength } else { strength.opposite() }
}

spec fn outings_before(games: [StoredGame], id: Int) -> Int {
  if 0 < id <= games.size { games[id - 1].outings_end() } else { 0 }
}

spec fn origins_of(game: Int, count: Int) -> [Origin] {
  claim result.size == max(count, 0)
    and every number, origin in result { origin == Origin { game, number } }

  range_list(0, count).map(number => Origin { game, number })
}

// Each game's outings come right after the last game's.
spec fn are_origins(origins: [Origin], games: [StoredGame]) -> Bool {
  (every id, game in games {
    game.first_outing == outings_before(games, id)
      and game.outings_end() <= origins.size
      and every outing in game.first_outing..game.outings_end() { origins[outing].game == id }
  })
    and every outing, origin in origins {
      0 <= origin.game < games.size
        and games[origin.game].first_outing <= outing < games[origin.game].outings_end()
        and origin.number == outing - games[origin.game].first_outing
    }
}

proof fn one_more_game(
  old_origins: [Origin],
  old_games: [StoredGame],
  origins: [Origin],
  games: [StoredGame],
) {
  spec last = games[games.size - 1]

  require games.size == old_games.size + 1, old_games.is_prefix_of(games)
  require are_origins(old_origins, old_games),
    old_origins.size == outings_before(old_games, old_games.size)
  require last.first_outing == old_origins.size,
    origins == old_origins + origins_of(old_games.size, last.outings_end() - last.first_outing)

  claim are_origins(origins, games)
}

// What an outing holds

spec fn is_sheet(all: [Squad], index: Size, season: Int, sheet: Sheet) -> Bool {
  index < all.size
    and all[index].team == sheet.team
    and all[index].season == season
    and tidy.is_roster_of(all[index].players, sheet.shifts)
}

spec fn is_outing(
  all: [Squad],
  index: Size,
  outing: Added,
  game: Game,
  number: Int,
  max_players: Int,
) -> Bool {
  (side, strength) = (side_in(number), strength_in(number))
  is_sheet(all, index, game.season, sheet_of(game, side))
    and all[index].strength == seen_from(side, strength)
    and are_turns_at(all[index].players, outing.marks.turns, game, side, strength)
    and is_tallied(outing, game, side, strength, max_players)
}

// The outings from `first` on are a game's, from its outing `number` on.
spec fn are_outings(
  graph: Graph,
  all: Squads,
  first: Int,
  number: Int,
  game: Game,
  max_players: Int,
) -> Bool {
  0 <= first
    and all.by_outing.size == graph.added.size
    and every outing in first..graph.added.size {
      is_outing(
        all.all,
        all.by_outing[outing],
        graph.added[outing],
        game,
        number + outing - first,
        max_players,
      )
    }
}

// Outings were added, and nothing that was known of the earlier ones has changed.
spec fn is_growth(old_graph: Graph, old_all: Squads, graph: Graph, all: Squads) -> Bool {
  old_graph.added.is_prefix_of(graph.added)
    and old_all.by_outing.is_prefix_of(all.by_outing)
    and all.by_outing.size == graph.added.size
    and all.all.size >= old_all.all.size
    and every index, squad in old_all.all {
      all.all[index].players == squad.players
        and all.all[index].team == squad.team
        and all.all[index].strength == squad.strength
        and all.all[index].season == squad.season
    }
}

// The players who have a turn at `time` are those whom the sheet has on at `second`.
spec fn are_on_as_written(
  roster: [PlayerId],
  turns: [Turn],
  time: Int,
  shifts: [Shift],
  second: Int,
) -> Bool {
  tidy.is_roster_of(roster, shifts)
    and tidy.are_apart(turns)
    and (every turn in turns { turn.slot < roster.size })
    and every slot in 0..roster.size {
      tidy.is_on(turns, slot, time) == tidy.plays(shifts, roster[slot], second)
    }
}

// That holds for each second at a strength, by its clock.
spec fn are_turns_at(
  roster: [PlayerId],
  turns: [Turn],
  game: Game,
  side: Int,
  strength: Strength,
) -> Bool {
  opaque

  claim if result {
    every turn in turns { turn.slot < roster.size }
  }

  (every turn in turns {
    turn.slot < roster.size and turn.exit <= clock(game, strength, u32.max_value())
  })
    and every second: Second {
      if strength_of(game, 0, second) == strength {
        are_on_as_written(
          roster,
          turns,
          clock(game, strength, second),
          sheet_of(game, side).shifts,
          second,
        )
      }
    }
}

spec fn moments_at(
  game: Game,
  side: Int,
  strength: Strength,
  max_players: Int,
  measure: Measure,
) -> [Int] {
  claim every second in result {
    0 <= second <= u32.max_value() and strength_of(game, 0, second) == strength
  }

  moments(game, side, max_players, measure)
    .filter(second => strength_of(game, 0, second) == strength)
}

spec fn is_tallied_at(
  outing: Added,
  game: Game,
  side: Int,
  strength: Strength,
  max_players: Int,
  measure: Measure,
  place: Int,
) -> Bool {
  outing.at(measure, place) == moments_at(game, side, strength, max_players, measure)
    .count(second => marks.is_in_place(outing.marks.times, place, clock(game, strength, second)))
}

spec fn is_tallied(
  outing: Added,
  game: Game,
  side: Int,
  strength: Strength,
  max_players: Int,
) -> Bool {
  opaque

  every place in 0..outing.marks.codes.size {
    every measure: Measure {
      is_tallied_at(outing, game, side, strength, max_players, measure, place)
    }
  }
}

proof fn second_is_in_outing(league: League, id: Int, side: Int, second: Second) {
  spec game = league.history[id]
  spec strength = strength_of(game, 0, second)
  spec outing = league.games[id].outing(strength, side)

  require 0 <= id < league.history.size, 0 <= side < 2

  claim outing < league.graph.added.size
    and are_on_as_written(
      league.squads.all[league.games[id].squads[side]].players,
      league.graph.added[outing].marks.turns,
      clock(game, strength, second),
      sheet_of(game, side).shifts,
      second,
    )

  if league.games[id].timeline.spells.size == 0 {
    strengths.no_spells_means_even(league.games[id].timeline)
  }

  prove league.origins[outing] == Origin { game: id, number: outing_number(strength, side) }
  own = league.squads.all[league.squads.by_outing[outing]].players
  tidy.same_ids_are_equal(own, league.squads.all[league.games[id].squads[side]].players)
}

// Why a phase is its game's time at one strength

spec fn is_whole(whole: Phase, game: Game, tidied: [Tidied; 2], max_players: Int) -> Bool {
  whole.is_valid()
    and tidied[0].is_of(game.home.shifts)
    and tidied[1].is_of(game.away.shifts)
    and whole.teams[0].turns == tidied[0].turns
    and whole.teams[1].turns == tidied[1].turns
    and whole.goals[0] == game.home.goals
    and whole.goals[1] == game.away.goals
    and are_crowds_in(game, max_players, whole.crowding.crowds)
}

spec fn is_phase(
  phase: Phase,
  game: Game,
  strength: Strength,
  tidied: [Tidied; 2],
  max_players: Int,
) -> Bool {
  phase.is_valid()
    and tidy.is_roster_of(tidied[0].roster, game.home.shifts)
    and tidy.is_roster_of(tidied[1].roster, game.away.shifts)
    and are_turns_at(tidied[0].roster, phase.teams[0].turns, game, 0, strength)
    and are_turns_at(tidied[1].roster, phase.teams[1].turns, game, 1, strength)
    and phase.goals[0] == strengths.goals_on_clock(game, strength, game.home.goals)
    and phase.goals[1] == strengths.goals_on_clock(game, strength, game.away.goals)
    and every second: Second {
      if strength_of(game, 0, second) == strength {
        stretches.is_flagged(phase.crowding.crowds, clock(game, strength, second))
          == is_crowded(game, max_players, second)
      }
    }
}

proof fn whole_is_even(whole: Phase, timeline: Timeline, tidied: [Tidied; 2], max_players: Int) {
  require timeline.spells.size == 0, is_whole(whole, timeline.game, tidied, max_players)
  claim is_phase(whole, timeline.game, :even, tidied, max_players)

  strengths.no_spells_means_even(timeline)
}

proof fn timed_turns_are_at_strength(tidied: Tidied, game: Game, side: Int, strength: Strength) {
  spec timed = strengths.turns_at(game, strength, tidied.turns)

  require tidied.is_of(sheet_of(game, side).shifts)

  claim are_turns_at(tidied.roster, timed, game, side, strength)

  strengths.turns_keep_their_seconds(game, strength, tidied.turns)

  prove every second: Second {
    every slot in 0..tidied.roster.size {
      if strength_of(game, 0, second) == strength {
        tidy.is_on(timed, slot, clock(game, strength, second))
          == tidy.is_on(tidied.turns, slot, second)
      }
    }
  } by {
    if strength_of(game, 0, second) == strength {
      strengths.clock_keeps_order(game, strength, second)
    }
  }
}

proof fn part_is_phase(
  phase: Phase,
  whole: Phase,
  game: Game,
  strength: Strength,
  tidied: [Tidied; 2],
  max_players: Int,
) {
  require is_whole(whole, game, tidied, max_players), phase.is_valid()
  require phase.teams[0].turns == strengths.turns_at(game, strength, tidied[0].turns),
    phase.teams[1].turns == strengths.turns_at(game, strength, tidied[1].turns)
  require phase.goals[0] == strengths.goals_on_clock(game, strength, game.home.goals),
    phase.goals[1] == strengths.goals_on_clock(game, strength, game.away.goals)
  require stretches.are_flagged_alike(phase.crowding.crowds, whole.crowding.crowds, game, strength)
  claim is_phase(phase, game, strength, tidied, max_players)

  timed_turns_are_at_strength(tidied[0], game, 0, strength)
  timed_turns_are_at_strength(tidied[1], game, 1, strength)
}

proof fn phase_is_tallied(
  outing: Added,
  phase: Phase,
  game: Game,
  side: Int,
  strength: Strength,
  tidied: [Tidied; 2],
  max_players: Int,
) {
  require 0 <= side < 2, is_phase(phase, game, strength, tidied, max_players)
  require outing.marks == phase.teams[side], phases.is_tallied(outing, phase, side)
  claim is_tallied(outing, game, side, strength, max_players)

  marks_end_with_turns(outing.marks, clock(game, strength, u32.max_value()))
  prove every place in 0..outing.marks.codes.size {
    every measure: Measure {
      is_tallied_at(outing, game, side, strength, max_players, measure, place)
    }
  } by {
    place_has_its_moments(outing.marks, phase, game, side, strength, max_players, measure, place)
  }
}

proof fn marks_end_with_turns(team: Marks, end: Int) {
  require team.is_valid(), every turn in team.turns { turn.exit <= end }
  claim every place in 0..team.codes.size { team.times[place + 1] <= end }
}

proof fn place_has_its_moments(
  team: Marks,
  phase: Phase,
  game: Game,
  side: Int,
  strength: Strength,
  max_players: Int,
  measure: Measure,
  place: Int,
) {
  spec end = clock(game, strength, u32.max_value())
  spec all = Measure { count: measure.count, is_flagged: false }

  require 0 <= side < 2, 0 <= place < team.codes.size, team.times[place + 1] <= end
  require phase.goals[0] == strengths.goals_on_clock(game, strength, game.home.goals),
    phase.goals[1] == strengths.goals_on_clock(game, strength, game.away.goals)
  require every second: Second {
    if strength_of(game, 0, second) == strength {
      stretches.is_flagged(phase.crowding.crowds, clock(game, strength, second))
        == is_crowded(game, max_players, second)
    }
  }

  claim phases.moments_in(phase.moments(side, measure), team, place)
    == moments_at(game, side, strength, max_players, measure)
      .count(second => marks.is_in_place(team.times, place, clock(game, strength, second)))

  // Each side of that is restated as a count of all the moments, flagged or not.
  (timed, real) = (phase.moments(side, all), moments(game, side, max_players, all))
  prove phases.moments_in(phase.moments(side, measure), team, place)
    == timed.count(time => phases.is_counted(team, phase, measure, place, time))
  count_same(
    real,
    second => (not measure.is_flagged or is_crowded(game, max_players, second))
      and strength_of(game, 0, second) == strength
      and marks.is_in_place(team.times, place, clock(game, strength, second)),
    second => strength_of(game, 0, second) == strength
      and phases.is_counted(team, phase, measure, place, clock(game, strength, second)),
  )
  prove moments_at(game, side, strength, max_players, measure)
      .count(second => marks.is_in_place(team.times, place, clock(game, strength, second)))
    == real.count(
      second => strength_of(game, 0, second) == strength
        and phases.is_counted(team, phase, measure, place, clock(game, strength, second))
    )

  if measure.count is :seconds {
    strengths.clock_counts_its_seconds(
      game,
      strength,
      u32.max_value(),
      time => phases.is_counted(team, phase, measure, place, time),
    )
    prove range_list(0, 1 << 32) == range_list(0, end + 1) + range_list(end + 1, 1 << 32)
    prove timed.count(time => phases.is_counted(team, phase, measure, place, time))
      == range_list(0, end + 1).count(time => phases.is_counted(team, phase, measure, place, time))
  } else {
    goals = if (measure.count is :goals_for) == (side == 0) {
      game.home.goals
    } else {
      game.away.goals
    }

    strengths.clock_counts_its_goals(
      game,
      strength,
      goals,
      time => phases.is_counted(team, phase, measure, place, time),
    )
  }
}
