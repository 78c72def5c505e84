// Who was on the floor at one second of a game.

part of floor

import ./core/vectors

// Each team's players, in order of their ids, and how many players short it is.
pub data OnFloor {
  home: List<PlayerId>,
  away: List<PlayerId>,
  is_flagged: Bool,
  home_short: Size = 0,
  away_short: Size = 0,
}

// Returns the players that a goal at this second would belong to, or none if there's no such game.
// At the second of a change those are the outgoing players, and a second later the incoming ones.
pub simd fn League.on_floor(self, game: GameId, second: Second) -> OnFloor? {
  claim terminates
  claim never panics
  claim (result is not none) == (0 <= game < @history.size)

  // These are just the players with a shift that began before this second, and hadn't ended.
  claim if result is some(now) {
    are_playing(now.home, @history[game].home.shifts, second)
      and are_playing(now.away, @history[game].away.shifts, second)
      and now.is_flagged == is_crowded(@history[game], @max_players, second)
  }

  claim if result is some(now) {
    now.home_short == short_by(@history[game].home, second)
      and now.away_short == short_by(@history[game].away, second)
  }

  claim if result is some(now) {
    now.is_flagged
      == (now.home.size > max(@max_players - now.home_short, 0)
        or now.away.size > max(@max_players - now.away_short, 0))
  }

  stored = try @games.get(game)
  reading = stored.timeline.at(second)
  (short, time) = (reading.short, reading.clocks[Int(reading.strength())])
  home_outing = stored.outing(reading.strength(), 0)
  away_outing = stored.outing(reading.strength(), 1)
  proof second_is_in_outing(self, game, 0, second)
  proof second_is_in_outing(self, game, 1, second)
  @graph.prefetch_second(home_outing, time)
  @graph.prefetch_second(away_outing, time)
  home_search = @graph.start_search(home_outing, time)
  away_search = @graph.start_search(away_outing, time)
  home_roster = @squads.all[stored.squads[0]].players
  away_roster = @squads.all[stored.squads[1]].players
  home_roster.prefetch(8)
  away_roster.prefetch(8)

  // All of that was done while the blocks were on their way.
  home_slots = @graph.finish_search(home_search)
  away_slots = @graph.finish_search(away_search)
  home = players_on(
    @graph,
    home_outing,
    time,
    home_roster,
    home_slots,
    proof_only(@history[game].home),
    proof_only(second),
  )
  away = players_on(
    @graph,
    away_outing,
    time,
    away_roster,
    away_slots,
    proof_only(@history[game].away),
    proof_only(second),
  )
  is_flagged = home.size > strengths.limit(@max_players, short[0])
    or away.size > strengths.limit(@max_players, short[1])
  OnFloor { home, away, is_flagged, home_short: short[0], away_short: short[1] }
}

// Names the players in these slots, and then any in the slots that have no bit. `time` is the
// second by the outing's clock.
inline fn players_on(
  graph: Graph,
  outing: Size,
  time: Second,
  roster: [PlayerId],
  slots: u32,
  sheet: ProofOnly<Sheet>,
  second: ProofOnly<Second>,
) -> List<PlayerId> {
  spec turns = graph.added[outing].marks.turns

  proved require outing < graph.added.size
    and are_on_as_written(roster, turns, time, sheet.shifts, second)
  proved require every slot in 0..marks.code_limit {
    has_bit(slots, slot) == tidy.is_on(turns, slot, time)
  }

  claim never panics
  claim are_playing(result, sheet.shifts, second)
    and result.size == head_count(sheet.shifts, second)

  var players = vectors.chosen(roster, slots)
  if roster.size > marks.code_limit {
    large = graph.large_slots(outing, time)
    spec small = players
    for i, slot in large {
      invariant players == small + large[..i].map(done => roster.get(done) else 0)

      prove large.has(slot)
      players.push(roster[slot])
    }

    prove every slot in large {
      marks.code_limit <= slot < roster.size and tidy.is_on(turns, slot, time)
    }

    prove every player in small { player < roster[marks.code_limit] }
  }

  prove every slot in 0..roster.size {
    not tidy.is_on(turns, slot, time) or players.has(roster[slot])
  }

  prove are_playing(players, sheet.shifts, second)
  proof tidy.list_counts_heads(players.map(player => Int(player)), sheet.shifts, second)
  players
}
