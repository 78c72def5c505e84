// Lists the stretches in which a team had too many players. They were found when their game was
// added.

part of floor

// Which teams were over their limit at some second of a stretch.
pub type TooMany = home | away | both

// A time in which one team or both had too many players, with the most that each had. Like a shift,
// it has a goal at its last second and not one at its first.
pub data Stretch {
  game: GameId,
  from: Second,
  to: Second,
  most_home: Size,
  most_away: Size,
  too_many: TooMany,
}

// Returns the stretches with too many players, by game and then by time. A scope's team chooses the
// games that it played in, whichever team had too many. Its strength makes no difference.
pub fn League.flagged(self, scope: Scope = Scope {}) -> List<Stretch> {
  claim terminates
  claim never panics

  // A second is in a stretch exactly when its game is in the scope and a team had too many players.
  claim every stretch in result { @is_stretch(stretch, scope) }
  claim every id, game in @history {
    every second: Second {
      if scope.has_game(id, game) and is_crowded(game, @max_players, second) {
        has_second(result, id, second)
      }
    }
  }

  // No second is in two stretches, and no two stretches touch.
  claim are_in_order(result)

  var found = List<Stretch>()
  for id, game in @games {
    // Most games are ruled out before their squads have to be fetched.
    if not scope.admits(game.season, game: id) { continue }
    (home, away) = (@squads.all[game.squads[0]], @squads.all[game.squads[1]])
    if not scope.admits(game.season, team: home.team)
        and not scope.admits(game.season, team: away.team) {
      continue
    }

    first = if id == 0 { 0 } else { @games[id - 1].crowds_end }
    add_stretches(
      edit found,
      id,
      @crowds[first..game.crowds_end],
      proof_only(@history[id]),
      proof_only(@max_players),
    )
  }

  found
}

inline fn add_stretches(
  edit found: List<Stretch>,
  id: GameId,
  crowds: [Crowd],
  game: ProofOnly<Game>,
  max_players: ProofOnly<Size>,
) {
  proved require are_crowds_in(game, max_players, crowds)
  proved require are_in_order(found) and every stretch in found { stretch.game < id }
  claim (old found).is_prefix_of(found) and are_in_order(found)
  claim every i in old found.size..found.size {
    found[i].game == id and is_stretch_in(game, max_players, found[i])
  }

  claim every second: Second {
    if is_crowded(game, max_players, second) { has_second(found, id, second) }
  }

  for at, crowd in crowds {
    invariant (old found).is_prefix_of(found) and found.size == old found.size + at
    invariant every i in old found.size..found.size {
      found[i] == stretch_of(id, crowds[i - old found.size])
    }

    found.push(stretch_of(id, crowd))
  }
}

fn stretch_of(game: GameId, crowd: Crowd) -> Stretch {
  Stretch {
    game,
    from: crowd.from,
    to: crowd.to,
    most_home: crowd.peaks[0],
    most_away: crowd.peaks[1],
    too_many: if not crowd.too_many[1] {
      :home
    } else if not crowd.too_many[0] {
      :away
    } else {
      :both
    },
  }
}

pub spec fn League.is_stretch(self, stretch: Stretch, scope: Scope) -> Bool {
  0 <= stretch.game < @history.size
    and scope.has_game(stretch.game, @history[stretch.game])
    and is_stretch_in(@history[stretch.game], @max_players, stretch)
}

// Each of its seconds had too many players, and it has the most that each team had, and which had
// too many.
pub spec fn is_stretch_in(game: Game, max_players: Int, stretch: Stretch) -> Bool {
  opaque

  stretch.from < stretch.to
    and (every second in stretch.from + 1..stretch.to + 1 { is_crowded(game, max_players, second) })
    and is_most(stretch.most_home, game.home, stretch.from, stretch.to)
    and is_most(stretch.most_away, game.away, stretch.from, stretch.to)
    and (stretch.too_many != :away)
      == ever_has_too_many(game.home, max_players, stretch.from, stretch.to)
    and (stretch.too_many != :home)
      == ever_has_too_many(game.away, max_players, stretch.from, stretch.to)
}

pub spec fn is_most(most: Int, sheet: Sheet, from: Int, to: Int) -> Bool {
  (every second in from + 1..to + 1 { head_count(sheet.shifts, second) <= most })
    and any second in from + 1..to + 1 { head_count(sheet.shifts, second) == most }
}

pub spec fn ever_has_too_many(sheet: Sheet, max_players: Int, from: Int, to: Int) -> Bool {
  any second in from + 1..to + 1 { has_too_many(sheet, max_players, second) }
}

pub spec fn has_second(found: [Stretch], game: GameId, second: Int) -> Bool {
  any stretch in found { stretch.game == game and stretch.from < second <= stretch.to }
}

pub spec fn are_in_order(found: [Stretch]) -> Bool {
  every j in 0..found.size {
    every i in 0..j {
      found[i].game < found[j].game
        or (found[i].game == found[j].game and found[i].to < found[j].from)
    }
  }
}
