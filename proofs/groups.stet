// Why adding up places, outings and squads gives what the sheets would, a second at a time.

part of floor

spec fn League.shared_in_squad(
  self,
  index: Int,
  group: [PlayerId],
  scope: Scope,
  measure: Measure,
) -> Int {
  opaque

  range_list(0, 2 * @history.size).sum(outing => if @squads.by_outing.get(outing) == index {
    @shared_on_sheet(outing, group, scope, measure)
  } else {
    0
  })
}

spec fn League.shared_in_squads(
  self,
  indexes: [Size],
  group: [PlayerId],
  scope: Scope,
  measure: Measure,
) -> Int {
  indexes.sum(index => @shared_in_squad(index, group, scope, measure))
}

// These squads all have the player, and have each of the player's outings in the scope.
spec fn League.are_squads_of(self, indexes: [Size], player: PlayerId, scope: Scope) -> Bool {
  squads.are_rising(indexes)
    and (every index in indexes {
      index < @squads.all.size and @squads.all[index].players.has(player)
    })
    and every index, squad in @squads.all {
      every outing in squad.outings {
        if squad.players.has(player) and scope.has_outing(squad, outing) {
          any own in indexes { own == index }
        }
      }
    }
}

spec fn are_outings_of(outings: [Size], squad: Squad, scope: Scope) -> Bool {
  squads.are_rising(outings) and every outing: Size {
    outings.has(outing) == (squad.outings.has(outing) and scope.has_outing(squad, outing))
  }
}

proof fn outing_is_sheet(league: League, outing: Int) {
  spec game = league.history[outing / 2]
  spec squad = league.squads.all[league.squads.by_outing[outing]]

  require 0 <= outing < 2 * league.history.size

  claim squad.season == game.season and squad.team == sheet_of(game, outing % 2).team
  claim are_turns_of(
    squad.players,
    league.graph.added[outing].marks.turns,
    sheet_of(game, outing % 2).shifts,
  )
  claim league.graph.added[outing].is_sound()
  claim is_tallied(league.graph.added[outing], game, outing % 2, league.max_players)
}

// If the chosen places are those whose seconds pass a test, the first `count` of them add up to
// the moments so far that pass it.
proof fn places_count_moments(
  outing: Added,
  measure: Measure,
  seconds: [Int],
  chosen: [Bool],
  count: Int,
  passes: fn(Int) -> Bool,
) {
  spec times = outing.marks.times

  require outing.marks.is_valid(), 0 <= count <= chosen.size, chosen.size == outing.marks.codes.size
  require every place in 0..chosen.size {
    outing.at(measure, place) == moments_in(seconds, outing.marks, place)
  }

  require every place in 0..chosen.size {
    every second in seconds {
      if marks.is_in_place(times, place, second) { passes(second) == chosen[place] }
    }
  }

  decreases count

  claim outing.total(measure, chosen[..count])
    == seconds.count(second => passes(second) and times[0] < second <= times[count])

  if count > 0 {
    places_count_moments(outing, measure, seconds, chosen, count - 1, passes)
    graph.one_more_place(outing, measure, chosen, count - 1)
    prove times[0] <= times[count - 1] <= times[count]
    prove seconds.count(second => passes(second) and times[0] < second <= times[count])
      == seconds.count(second => passes(second) and times[0] < second <= times[count - 1])
        + seconds.count(second => passes(second) and marks.is_in_place(times, count - 1, second))
  }
}

// Nobody plays before the first mark or after the last, and those who play in a place cover it.
proof fn playing_is_covering(team: Marks, roster: [PlayerId], shifts: [Shift]) {
  require team.is_valid(), are_turns_of(roster, team.turns, shifts)
  claim every player: PlayerId {
    every second: Int {
      if tidy.plays(shifts, player, second) {
        roster.has(player) and team.times[0] < second <= team.times[team.codes.size]
      }
    }
  }

  claim every place in 0..team.codes.size {
    every second: Int {
      every slot, player in roster {
        if marks.is_in_place(team.times, place, second) {
          team.covers(slot, place) == tidy.plays(shifts, player, second)
        }
      }
    }
  }
}

proof fn shared_places_count_moments(
  league: League,
  outing: Int,
  slots: [Slot],
  group: [PlayerId],
  scope: Scope,
  measure: Measure,
) {
  spec squad = league.squads.all[league.squads.by_outing[outing]]

  require 0 <= outing < 2 * league.history.size, group.size > 0
  require squads.are_slots_of(slots, group, squad.players), scope.has_outing(squad, outing)

  claim league.graph.shared_in_one(outing, slots, measure)
    == league.shared_on_sheet(outing, group, scope, measure)

  (game, side, added) = (league.history[outing / 2], outing % 2, league.graph.added[outing])
  (team, sheet) = (added.marks, sheet_of(game, side))
  seconds = moments(game, side, league.max_players, measure)
  chosen = team.shared_places(slots)
  outing_is_sheet(league, outing)
  playing_is_covering(team, squad.players, sheet.shifts)

  prove every place in 0..chosen.size {
    every second in seconds {
      if marks.is_in_place(team.times, place, second) {
        all_play(group, sheet, second) == chosen[place]
      }
    }
  } by {
    prove every i in 0..slots.size {
      team.covers(slots[i], place) == tidy.plays(sheet.shifts, group[i], second)
    }
  }

  places_count_moments(
    added,
    measure,
    seconds,
    chosen,
    chosen.size,
    second => all_play(group, sheet, second),
  )
  prove every second in seconds {
    if all_play(group, sheet, second) { tidy.plays(sheet.shifts, group[0], second) }
  }

  count_same(
    seconds,
    second => all_play(group, sheet, second) and team.times[0] < second <= team.times[chosen.size],
    second => all_play(group, sheet, second),
  )
}

proof fn sheet_adds_nothing(
  league: League,
  outing: Int,
  group: [PlayerId],
  scope: Scope,
  measure: Measure,
) {
  spec squad = league.squads.all[league.squads.by_outing[outing]]

  require 0 <= outing < 2 * league.history.size

  claim if not scope.has_outing(squad, outing)
      or (any player in group { not squad.players.has(player) }) {
    league.shared_on_sheet(outing, group, scope, measure) == 0
  }

  (game, side) = (league.history[outing / 2], outing % 2)
  count_range(
    moments(game, side, league.max_players, measure),
    second => all_play(group, sheet_of(game, side), second),
  )
}

proof fn strangers_share_nothing(
  league: League,
  index: Size,
  group: [PlayerId],
  scope: Scope,
  measure: Measure,
) {
  require index < league.squads.all.size,
    any player in group { not league.squads.all[index].players.has(player) }
  claim league.shared_in_squad(index, group, scope, measure) == 0

  prove every outing in 0..2 * league.history.size {
    league.squads.by_outing[outing] != index
      or league.shared_on_sheet(outing, group, scope, measure) == 0
  } by {
    sheet_adds_nothing(league, outing, group, scope, measure)
  }
}

proof fn slots_share_as_players(
  league: League,
  index: Size,
  outings: [Size],
  slots: [Slot],
  group: [PlayerId],
  scope: Scope,
  measure: Measure,
) {
  require index < league.squads.all.size, group.size > 0
  require are_outings_of(outings, league.squads.all[index], scope),
    squads.are_slots_of(slots, group, league.squads.all[index].players)
  claim league.graph.shared_in(outings, slots, measure)
    == league.shared_in_squad(index, group, scope, measure)

  count = 2 * league.history.size
  prove every outing in outings {
    outing < count
      and league.squads.by_outing[outing] == index
      and scope.has_outing(league.squads.all[index], outing)
  }

  prove every outing in outings {
    league.graph.shared_in_one(outing, slots, measure)
      == league.shared_on_sheet(outing, group, scope, measure)
  } by {
    shared_places_count_moments(league, outing, slots, group, scope, measure)
  }

  prove every outing in 0..count {
    league.squads.by_outing[outing] != index
      or league.shared_on_sheet(outing, group, scope, measure) == 0
      or outings.has(outing)
  }

  sums.sum_of_chosen(
    outings,
    outings.map(outing => league.graph.shared_in_one(outing, slots, measure)),
    range_list(0, count).map(outing => if league.squads.by_outing.get(outing) == index {
      league.shared_on_sheet(outing, group, scope, measure)
    } else {
      0
    }),
  )
}

proof fn squads_have_all_shared(
  league: League,
  indexes: [Size],
  player: PlayerId,
  group: [PlayerId],
  scope: Scope,
  measure: Measure,
) {
  require league.are_squads_of(indexes, player, scope), group.has(player)
  claim league.shared_in_squads(indexes, group, scope, measure)
    == league.shared_by(group, scope, measure)

  all = range_list(0, 2 * league.history.size)
  prove every outing in all {
    league.shared_on_sheet(outing, group, scope, measure)
      == indexes.sum(index => if league.squads.by_outing.get(outing) == index {
        league.shared_on_sheet(outing, group, scope, measure)
      } else {
        0
      })
  } by {
    sheet_adds_nothing(league, outing, group, scope, measure)
  }

  sum_by_rows_or_columns(
    indexes,
    all,
    (index, outing) => if league.squads.by_outing.get(outing) == index {
      league.shared_on_sheet(outing, group, scope, measure)
    } else {
      0
    },
    index => league.shared_in_squad(index, group, scope, measure),
    outing => league.shared_on_sheet(outing, group, scope, measure),
  )
}

// Partners

spec fn kept_for(by_player: Map<PlayerId, Shared>, player: PlayerId, measure: Measure) -> Int {
  if by_player.get(player) is some(shared) { measured(shared, measure) } else { 0 }
}

spec fn listed_for(partners: [Partner], player: PlayerId, measure: Measure) -> Int {
  partners.sum(partner => if partner.player == player {
    measured(partner.shared, measure)
  } else {
    0
  })
}

spec fn League.are_partners_in(
  self,
  partners: [Partner],
  index: Int,
  player: PlayerId,
  scope: Scope,
) -> Bool {
  every other: PlayerId {
    every measure: Measure {
      listed_for(partners, other, measure)
        == if other == player {
          0
        } else {
          @shared_in_squad(index, [player, other], scope, measure)
        }
    }
  }
}

// These partners have the totals of the first `count` slots, apart from the player's own.
spec fn are_listed(
  partners: [Partner],
  roster: [PlayerId],
  totals: [Shared],
  own: Slot,
  count: Int,
) -> Bool {
  totals.size == roster.size
    and (every partner in partners { roster.has(partner.player) })
    and every slot, player in roster {
      every measure: Measure {
        listed_for(partners, player, measure)
          == if slot < count and slot != own { measured(totals[slot], measure) } else { 0 }
      }
    }
}

proof fn slots_are_partners(
  league: League,
  index: Size,
  outings: [Size],
  own: Slot,
  totals: [Shared],
  partners: [Partner],
  scope: Scope,
) {
  spec roster = league.squads.all[index].players

  require index < league.squads.all.size,
    own < roster.size,
    are_outings_of(outings, league.squads.all[index], scope)
  require league.graph.are_partners(totals, outings, roster.size, own),
    are_listed(partners, roster, totals, own, totals.size)

  claim league.are_partners_in(partners, index, roster[own], scope)

  pigeonhole_in_range(roster, id => Int(id), 0, 1 << 32)
  prove every other: PlayerId {
    every measure: Measure {
      listed_for(partners, other, measure)
        == if other == roster[own] {
          0
        } else {
          league.shared_in_squad(index, [roster[own], other], scope, measure)
        }
    }
  } by {
    if roster.find_where(id => id == other) is some(slot) {
      slots_share_as_players(
        league,
        index,
        outings,
        [own, Slot(slot)],
        [roster[own], other],
        scope,
        measure,
      )
    } else {
      strangers_share_nothing(league, index, [roster[own], other], scope, measure)
    }
  }
}
