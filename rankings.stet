// Ranks every lineup, by one pass over each game's entrances and exits.

part of floor

// Some players of one team, in order of their ids, and how they fared outside flagged stretches.
pub data Lineup { team: TeamId, players: List<PlayerId>, tally: Tally }

// Ranks each exact set of players that a team had on the floor for at least `min_seconds`, best
// first. The best has the most goals for less goals against, for each second played. Ties go to the
// one with more seconds, and then to the lower ids.
pub fn League.rank_lineups(self, min_seconds: Int, scope: Scope = Scope {}) -> List<Lineup> {
  ranked(@tally_lineups(scope), min_seconds)
}

pub type GroupSize = Size where it >= 1

// Ranks every pair, trio or other group of `size` teammates in the same way, whoever was on the
// floor with them.
pub fn League.rank_groups(
  self,
  size: GroupSize,
  min_seconds: Int,
  scope: Scope = Scope {},
) -> List<Lineup> {
  var totals = Totals()
  for key, tally in @tally_lineups(scope) {
    each_subset(key, size, subset => totals.get_or_insert(subset, Tally {}).add(tally))
  }

  ranked(totals, min_seconds)
}

// Visits the key of each choice of `size` of a key's players.
fn each_subset(key: [u32], size: GroupSize, visit: fn([u32])) {
  if size >= key.size { return }

  // These are indexes into the key, in order. The first is the team's, and never moves.
  var chosen = List.filled_by(size + 1, i => i), subset = copy key[..size + 1]
  spare = key.size - chosen.size
  loop {
    visit(subset)

    // The last index that has room moves on by one, and those after it close up behind it.
    var moved = size
    while moved > 0 and chosen[moved] == moved + spare { moved -= 1 }
    if moved == 0 { return }
    next = chosen[moved] + 1
    for i in moved..=size {
      chosen[i] = next + i - moved
      subset[i] = key[chosen[i]]
    }
  }
}

// A key is a team's id, and then its players' ids in order.
type Totals = Map<List<u32>, Tally>

fn ranked(totals: Totals, min_seconds: Int) -> List<Lineup> {
  var lineups = List<Lineup>()
  for key, tally in totals {
    if tally.seconds >= min_seconds {
      lineups.push(Lineup { team: key[0], players: key[1..], tally })
    }
  }

  lineups.sort_with((a, b) => {
    if a.tally.outranks(b.tally) { return true }
    not b.tally.outranks(a.tally) and (a.team, a.players[..]) < (b.team, b.players[..])
  })

  lineups
}

// Who one team has on the floor, as a key of Totals, and how they've fared since its last change.
type Stint { is_wanted: Bool, key: List<u32>, tally: Tally = Tally {} }

fn Stint.change(edit self, player: PlayerId, is_entrance: Bool, edit totals: Totals) {
  if @tally.seconds > 0 and @key.size > 1 { totals.get_or_insert(@key, Tally {}).add(@tally) }
  @tally = Tally {}
  at = 1 + @key[1..].partition_point(other => other < player)
  if is_entrance { @key.insert(at, player) } else { _ = @key.remove(at) }
}

fn League.tally_lineups(self, scope: Scope) -> Totals {
  var totals = Totals()
  for id, game in @games {
    var stints = Side.all.map(side => Stint {
      is_wanted: scope.includes(id, game, side),
      key: [game.team(side)],
    })

    if stints.any(stint => stint.is_wanted) { @tally_game(game, edit stints, edit totals) }
  }

  totals
}

fn League.tally_game(self, game: StoredGame, edit stints: [Stint], edit totals: Totals) {
  start = game.positions.start
  crowded = @crowds_in(game)
  var now = game.time_zero, next_goal = game.goals.start, next_crowd = 0
  @graph.replay(start, game.positions.end, (position, mark) => {
    // First comes the place before this position, and then the change that's made at it.
    is_flagged = crowded.get(next_crowd) is some(crowd) and crowd.span.covers(position - start)
    if is_flagged and crowded[next_crowd].span.to == position - start { next_crowd += 1 }

    time = @times.get(position)
    if not is_flagged {
      for edit stint in stints { stint.tally.seconds += time - now }
    }

    now = time
    while next_goal < game.goals.end and @goal(game, next_goal).place == position {
      scorer = @goal(game, next_goal).scorer
      if not is_flagged {
        for side in Side.all { stints[Int(side)].tally.add_goal(is_ours: side == scorer) }
      }

      next_goal += 1
    }

    edit stint = stints[Int(order.side_of(mark.slot, game.home_size))]
    if stint.is_wanted {
      stint.change(@player(game, mark.slot), mark.is_entrance, edit totals)
    }
  })
}
