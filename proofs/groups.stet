// Why adding up places, outings and squads gives what the sheets would, a second at a time.

part of floor

spec fn Scope.has_origin(self, origin: Origin, game: Game) -> Bool {
  @has_sheet(origin.game, game, origin.side())
    and (@strength is none or @strength == seen_from(origin.side(), origin.strength()))
}

// How many of these moments are at one of the home team's strengths, and pass a test. None are if
// the scope names another strength.
spec fn count_at(
  seconds: [Int],
  game: Game,
  side: Int,
  scope: Scope,
  strength: Strength,
  passes: fn(Int) -> Bool,
) -> Int {
  if scope.strength is some(only) and only != seen_from(side, strength) { return 0 }
  seconds.count(second => strength_of(game, 0, second) == strength and passes(second))
}

// Each of a sheet's moments is at just one strength, and so in just one outing.
proof fn strengths_share_out(
  seconds: [Int],
  game: Game,
  side: Int,
  scope: Scope,
  passes: fn(Int) -> Bool,
) {
  require 0 <= side < 2
  decreases seconds.size
  claim seconds.count(second => scope.has_strength(game, side, second) and passes(second))
    == count_at(seconds, game, side, scope, :even, passes)
      + count_at(seconds, game, side, scope, :power_play, passes)
      + count_at(seconds, game, side, scope, :short_handed, passes)

  if seconds.size > 0 {
    strengths_share_out(seconds[..seconds.size - 1], game, side, scope, passes)
  }
}

proof fn no_spells_leave_only_even(
  timeline: Timeline,
  side: Int,
  max_players: Int,
  measure: Measure,
) {
  claim timeline.spells.size > 0
    or every second in moments(timeline.game, side, max_players, measure) {
      strength_of(timeline.game, 0, second) == :even
    }
}

spec fn League.is_split(
  self,
  sheet: Int,
  by_sheet: fn(Int) -> Int,
  by_outing: fn(Int) -> Int,
) -> Bool {
  game = @games.get(sheet / 2) else return false
  side = sheet % 2
  by_sheet(sheet)
    == by_outing(game.outing(:even, side))
      + if game.timeline.spells.size == 0 {
        0
      } else {
        by_outing(game.outing(:power_play, side)) + by_outing(game.outing(:short_handed, side))
      }
}

proof fn outings_make_sheets(
  league: League,
  count: Int,
  by_sheet: fn(Int) -> Int,
  by_outing: fn(Int) -> Int,
) {
  require 0 <= count <= league.games.size,
    every sheet in 0..2 * count { league.is_split(sheet, by_sheet, by_outing) }
  decreases count
  claim range_list(0, 2 * count).sum(sheet => by_sheet(sheet))
    == range_list(0, outings_before(league.games, count)).sum(outing => by_outing(outing))

  if count > 0 {
    outings_make_sheets(league, count - 1, by_sheet, by_outing)
    last = league.games[count - 1]
    two_more(2 * count - 2, by_sheet)
    two_more(last.outing(:even, 0), by_outing)
    two_more(last.outing(:power_play, 0), by_outing)
    two_more(last.outing(:short_handed, 0), by_outing)
  }
}

proof fn two_more(count: Int, value: fn(Int) -> Int) {
  require count >= 0
  claim range_list(0, count + 2).sum(i => value(i))
    == range_list(0, count).sum(i => value(i)) + value(count) + value(count + 1)

  prove range_list(0, count + 2) == range_list(0, count) + [count, count + 1]
}

// The part of a sheet's answer that's at one of the home team's strengths.
spec fn League.shared_at(
  self,
  id: Int,
  side: Int,
  strength: Strength,
  group: [PlayerId],
  scope: Scope,
  measure: Measure,
) -> Int {
  opaque

  game = @history.get(id) else return 0
  if not scope.has_sheet(id, game, side) { return 0 }
  count_at(
    moments(game, side, @max_players, measure),
    game,
    side,
    scope,
    strength,
    second => all_play(group, sheet_of(game, side), second),
  )
}

spec fn League.shared_in_outing(
  self,
  outing: Int,
  group: [PlayerId],
  scope: Scope,
  measure: Measure,
) -> Int {
  origin = @origins.get(outing) else return 0
  @shared_at(origin.game, origin.side(), origin.strength(), group, scope, measure)
}

proof fn strengths_have_all_shared(
  league: League,
  sheet: Int,
  group: [PlayerId],
  scope: Scope,
  measure: Measure,
) {
  spec id = sheet / 2
  spec side = sheet % 2

  require 0 <= sheet < 2 * league.games.size

  claim league.shared_on_sheet(sheet, group, scope, measure)
    == league.shared_at(id, side, :even, group, scope, measure)
      + league.shared_at(id, side, :power_play, group, scope, measure)
      + league.shared_at(id, side, :short_handed, group, scope, measure)
  claim every strength: Strength {
    strength == :even
      or league.games[id].timeline.spells.size > 0
      or league.shared_at(id, side, strength, group, scope, measure) == 0
  }

  game = league.history[id]
  no_spells_leave_only_even(league.games[id].timeline, side, league.max_players, measure)
  strengths_share_out(
    moments(game, side, league.max_players, measure),
    game,
    side,
    scope,
    second => all_play(group, sheet_of(game, side), second),
  )
}

proof fn outings_have_all_shared(
  league: League,
  group: [PlayerId],
  scope: Scope,
  measure: Measure,
) {
  claim league.shared_by(group, scope, measure) == range_list(0, league.origins.size)
    .sum(outing => league.shared_in_outing(outing, group, scope, measure))

  prove every sheet in 0..2 * league.games.size {
    league.is_split(
      sheet,
      own => league.shared_on_sheet(own, group, scope, measure),
      outing => league.shared_in_outing(outing, group, scope, measure),
    )
  } by {
    strengths_have_all_shared(league, sheet, group, scope, measure)
  }

  outings_make_sheets(
    league,
    league.games.size,
    own => league.shared_on_sheet(own, group, scope, measure),
    outing => league.shared_in_outing(outing, group, scope, measure),
  )
}

spec fn League.shared_in_squad(
  self,
  index: Int,
  group: [PlayerId],
  scope: Scope,
  measure: Measure,
) -> Int {
  opaque

  range_list(0, @origins.size).sum(outing => if @squads.by_outing.get(outing) == index {
    @shared_in_outing(outing, group, scope, measure)
  } else {
    0
  })
}

spec fn League.shared_in_squads(
  self,
  indexes: [Size],
  group: [PlayerId],
  scope: Scope,
  measure: Measure,
) -> Int {
  indexes.sum(index => @shared_in_squad(index, group, scope, measure))
}

// These squads all have the player, and have each of the player's outings in the scope.
spec fn League.are_squads_of(self, indexes: [Size], player: PlayerId, scope: Scope) -> Bool {
  squads.are_rising(indexes)
    and (every index in indexes {
      index < @squads.all.size and @squads.all[index].players.has(player)
    })
    and every index, squad in @squads.all {
      every outing in squad.outings {
        if squad.players.has(player) and @has_outing(scope, squad, outing) {
          any own in indexes { own == index }
        }
      }
    }
}

spec fn League.are_outings_of(self, outings: [Size], squad: Squad, scope: Scope) -> Bool {
  squads.are_rising(outings) and every outing: Size {
    outings.has(outing) == (squad.outings.has(outing) and @has_outing(scope, squad, outing))
  }
}

proof fn outing_is_sheet(league: League, outing: Int) {
  spec origin = league.origins[outing]
  spec game = league.history[origin.game]
  spec squad = league.squads.all[league.squads.by_outing[outing]]
  spec added = league.graph.added[outing]

  require 0 <= outing < league.origins.size

  claim 0 <= origin.game < league.history.size and 0 <= origin.side() < 2
  claim every scope: Scope {
    league.has_outing(scope, squad, outing) == scope.has_origin(origin, game)
  }

  claim squad.team == sheet_of(game, origin.side()).team
    and tidy.is_roster_of(squad.players, sheet_of(game, origin.side()).shifts)
  claim are_turns_at(squad.players, added.marks.turns, game, origin.side(), origin.strength())
  claim added.is_sound()
  claim is_tallied(added, game, origin.side(), origin.strength(), league.max_players)
}

// If the chosen places are those whose seconds pass a test, the first `count` of them add up to
// the moments so far that pass it. `time` is the outing's clock.
proof fn places_count_moments(
  outing: Added,
  measure: Measure,
  seconds: [Int],
  chosen: [Bool],
  count: Int,
  time: fn(Int) -> Int,
  passes: fn(Int) -> Bool,
) {
  spec times = outing.marks.times

  require outing.marks.is_valid(), 0 <= count <= chosen.size, chosen.size == outing.marks.codes.size
  require every place in 0..chosen.size {
    outing.at(measure, place)
      == seconds.count(second => marks.is_in_place(times, place, time(second)))
  }

  require every place in 0..chosen.size {
    every second in seconds {
      if marks.is_in_place(times, place, time(second)) { passes(second) == chosen[place] }
    }
  }

  decreases count

  claim outing.total(measure, chosen[..count])
    == seconds.count(second => passes(second) and times[0] < time(second) <= times[count])

  if count > 0 {
    places_count_moments(outing, measure, seconds, chosen, count - 1, time, passes)
    graph.one_more_place(outing, measure, chosen, count - 1)
    prove times[0] <= times[count - 1] <= times[count]
    prove seconds.count(second => passes(second) and times[0] < time(second) <= times[count])
      == seconds.count(second => passes(second) and times[0] < time(second) <= times[count - 1])
        + seconds.count(
          second => passes(second) and marks.is_in_place(times, count - 1, time(second))
        )
  }
}

// Nobody plays before the first mark or after the last, and those who play in a place cover it.
proof fn playing_is_covering(
  team: Marks,
  roster: [PlayerId],
  game: Game,
  side: Int,
  strength: Strength,
  second: Int,
) {
  spec shifts = sheet_of(game, side).shifts
  spec time = clock(game, strength, second)

  require team.is_valid(), are_turns_at(roster, team.turns, game, side, strength)
  require 0 <= second <= u32.max_value(), strength_of(game, 0, second) == strength

  claim tidy.is_roster_of(roster, shifts)
  claim every player: PlayerId {
    if tidy.plays(shifts, player, second) {
      roster.has(player) and team.times[0] < time <= team.times[team.codes.size]
    }
  }

  claim every place in 0..team.codes.size {
    every slot, player in roster {
      if marks.is_in_place(team.times, place, time) {
        team.covers(slot, place) == tidy.plays(shifts, player, second)
      }
    }
  }

  prove are_on_as_written(roster, team.turns, time, shifts, Second(second))
}

proof fn shared_places_count_moments(
  league: League,
  outing: Int,
  slots: [Slot],
  group: [PlayerId],
  scope: Scope,
  measure: Measure,
) {
  spec squad = league.squads.all[league.squads.by_outing[outing]]

  require 0 <= outing < league.origins.size, group.size > 0
  require squads.are_slots_of(slots, group, squad.players), league.has_outing(scope, squad, outing)

  claim league.graph.shared_in_one(outing, slots, measure)
    == league.shared_in_outing(outing, group, scope, measure)

  outing_is_sheet(league, outing)
  (origin, added) = (league.origins[outing], league.graph.added[outing])
  (game, side, strength) = (league.history[origin.game], origin.side(), origin.strength())
  (team, sheet) = (added.marks, sheet_of(game, side))
  seconds = moments_at(game, side, strength, league.max_players, measure)
  chosen = team.shared_places(slots)

  prove every place in 0..chosen.size {
    every second in seconds {
      if marks.is_in_place(team.times, place, clock(game, strength, second)) {
        all_play(group, sheet, second) == chosen[place]
      }
    }
  } by {
    playing_is_covering(team, squad.players, game, side, strength, second)
    prove every i in 0..slots.size {
      team.covers(slots[i], place) == tidy.plays(sheet.shifts, group[i], second)
    }
  }

  places_count_moments(
    added,
    measure,
    seconds,
    chosen,
    chosen.size,
    second => clock(game, strength, second),
    second => all_play(group, sheet, second),
  )
  prove every second in seconds {
    if all_play(group, sheet, second) {
      team.times[0] < clock(game, strength, second) <= team.times[chosen.size]
    }
  } by {
    playing_is_covering(team, squad.players, game, side, strength, second)
    prove tidy.plays(sheet.shifts, group[0], second)
  }

  count_same(
    seconds,
    second => all_play(group, sheet, second)
      and team.times[0] < clock(game, strength, second) <= team.times[chosen.size],
    second => all_play(group, sheet, second),
  )
}

proof fn sheet_adds_nothing(
  league: League,
  outing: Int,
  group: [PlayerId],
  scope: Scope,
  measure: Measure,
) {
  spec squad = league.squads.all[league.squads.by_outing[outing]]

  require 0 <= outing < league.origins.size

  claim if not league.has_outing(scope, squad, outing)
      or (any player in group { not squad.players.has(player) }) {
    league.shared_in_outing(outing, group, scope, measure) == 0
  }

  origin = league.origins[outing]
  game = league.history[origin.game]
  count_range(
    moments(game, origin.side(), league.max_players, measure),
    second => strength_of(game, 0, second) == origin.strength()
      and all_play(group, sheet_of(game, origin.side()), second),
  )
}

proof fn strangers_share_nothing(
  league: League,
  index: Size,
  group: [PlayerId],
  scope: Scope,
  measure: Measure,
) {
  require index < league.squads.all.size,
    any player in group { not league.squads.all[index].players.has(player) }
  claim league.shared_in_squad(index, group, scope, measure) == 0

  prove every outing in 0..league.origins.size {
    league.squads.by_outing[outing] != index
      or league.shared_in_outing(outing, group, scope, measure) == 0
  } by {
    sheet_adds_nothing(league, outing, group, scope, measure)
  }
}

proof fn slots_share_as_players(
  league: League,
  index: Size,
  outings: [Size],
  slots: [Slot],
  group: [PlayerId],
  scope: Scope,
  measure: Measure,
) {
  require index < league.squads.all.size, group.size > 0
  require league.are_outings_of(outings, league.squads.all[index], scope),
    squads.are_slots_of(slots, group, league.squads.all[index].players)
  claim league.graph.shared_in(outings, slots, measure)
    == league.shared_in_squad(index, group, scope, measure)

  count = league.origins.size
  prove every outing in outings {
    outing < count
      and league.squads.by_outing[outing] == index
      and league.has_outing(scope, league.squads.all[index], outing)
  }

  prove every outing in outings {
    league.graph.shared_in_one(outing, slots, measure)
      == league.shared_in_outing(outing, group, scope, measure)
  } by {
    shared_places_count_moments(league, outing, slots, group, scope, measure)
  }

  prove every outing in 0..count {
    league.squads.by_outing[outing] != index
      or league.shared_in_outing(outing, group, scope, measure) == 0
      or outings.has(outing)
  }

  sums.sum_of_chosen(
    outings,
    outings.map(outing => league.graph.shared_in_one(outing, slots, measure)),
    range_list(0, count).map(outing => if league.squads.by_outing.get(outing) == index {
      league.shared_in_outing(outing, group, scope, measure)
    } else {
      0
    }),
  )
}

proof fn squads_have_all_shared(
  league: League,
  indexes: [Size],
  player: PlayerId,
  group: [PlayerId],
  scope: Scope,
  measure: Measure,
) {
  require league.are_squads_of(indexes, player, scope), group.has(player)
  claim league.shared_in_squads(indexes, group, scope, measure)
    == league.shared_by(group, scope, measure)

  outings_have_all_shared(league, group, scope, measure)
  all = range_list(0, league.origins.size)
  prove every outing in all {
    league.shared_in_outing(outing, group, scope, measure)
      == indexes.sum(index => if league.squads.by_outing.get(outing) == index {
        league.shared_in_outing(outing, group, scope, measure)
      } else {
        0
      })
  } by {
    sheet_adds_nothing(league, outing, group, scope, measure)
  }

  sum_by_rows_or_columns(
    indexes,
    all,
    (index, outing) => if league.squads.by_outing.get(outing) == index {
      league.shared_in_outing(outing, group, scope, measure)
    } else {
      0
    },
    index => league.shared_in_squad(index, group, scope, measure),
    outing => league.shared_in_outing(outing, group, scope, measure),
  )
}

// Partners

spec fn kept_for(by_player: Map<PlayerId, Shared>, player: PlayerId, measure: Measure) -> Int {
  if by_player.get(player) is some(shared) { measured(shared, measure) } else { 0 }
}

spec fn listed_for(partners: [Partner], player: PlayerId, measure: Measure) -> Int {
  partners.sum(partner => if partner.player == player {
    measured(partner.shared, measure)
  } else {
    0
  })
}

spec fn League.are_partners_in(
  self,
  partners: [Partner],
  index: Int,
  player: PlayerId,
  scope: Scope,
) -> Bool {
  every other: PlayerId {
    every measure: Measure {
      listed_for(partners, other, measure)
        == if other == player {
          0
        } else {
          @shared_in_squad(index, [player, other], scope, measure)
        }
    }
  }
}

// These partners have the totals of the first `count` slots, apart from the player's own.
spec fn are_listed(
  partners: [Partner],
  roster: [PlayerId],
  totals: [Shared],
  own: Slot,
  count: Int,
) -> Bool {
  totals.size == roster.size
    and (every partner in partners { roster.has(partner.player) })
    and every slot, player in roster {
      every measure: Measure {
        listed_for(partners, player, measure)
          == if slot < count and slot != own { measured(totals[slot], measure) } else { 0 }
      }
    }
}

proof fn slots_are_partners(
  league: League,
  index: Size,
  outings: [Size],
  own: Slot,
  totals: [Shared],
  partners: [Partner],
  scope: Scope,
) {
  spec roster = league.squads.all[index].players

  require index < league.squads.all.size,
    own < roster.size,
    league.are_outings_of(outings, league.squads.all[index], scope)
  require league.graph.are_partners(totals, outings, roster.size, own),
    are_listed(partners, roster, totals, own, totals.size)

  claim league.are_partners_in(partners, index, roster[own], scope)

  pigeonhole_in_range(roster, id => Int(id), 0, 1 << 32)
  prove every other: PlayerId {
    every measure: Measure {
      listed_for(partners, other, measure)
        == if other == roster[own] {
          0
        } else {
          league.shared_in_squad(index, [roster[own], other], scope, measure)
        }
    }
  } by {
    if roster.find_where(id => id == other) is some(slot) {
      slots_share_as_players(
        league,
        index,
        outings,
        [own, Slot(slot)],
        [roster[own], other],
        scope,
        measure,
      )
    } else {
      strangers_share_nothing(league, index, [roster[own], other], scope, measure)
    }
  }
}
