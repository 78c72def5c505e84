// Ranks every lineup, by one pass over each game's entrances and exits.

part of floor

// Some players of one team, in order of their ids, and how they fared outside flagged stretches.
pub data Lineup { team: TeamId, players: List<PlayerId>, tally: Tally }

// Ranks each exact set of players that a team had on the floor for at least `min_seconds`, best
// first. The best has the most goals for less goals against, for each second played. Ties go to the
// one with more seconds, and then to the lower ids.
pub fn League.rank_lineups(self, min_seconds: Int, scope: Scope = Scope {}) -> List<Lineup> {
  ranked(@tally_lineups(scope), min_seconds)
}

pub type GroupSize = Size where it >= 1

// Ranks every pair, trio or other group of `size` teammates in the same way, whoever was on the
// floor with them.
pub fn League.rank_groups(
  self,
  size: GroupSize,
  min_seconds: Int,
  scope: Scope = Scope {},
) -> List<Lineup> {
  var totals = Totals()
  for key, tally in @tally_lineups(scope) {
    each_subset(key, size, subset => totals.get_or_insert(subset, Tally {}).add(tally))
  }

  ranked(totals, min_seconds)
}

// Visits the key of each choice of `size` of a key's players.
fn each_subset(key: [u32], size: GroupSize, visit: fn([u32])) {
  if size >= key.size { return }

  // These are indexes into the key, in order. The first is the team's, and never moves.
  var chosen = List.filled_by(size + 1, i => i), subset = copy key[..size + 1]
  spare = key.size - chosen.size
  loop {
    visit(subset)

    // The last index that has room moves on by one, and those after it close up behind it.
    var moved = size
    while moved > 0 and chosen[moved] == moved + spare { moved -= 1 }
    if moved == 0 { return }
    next = chosen[moved] + 1
    for i in moved..=size {
      chosen[i] = next + i - moved
      subset[i] = key[chosen[i]]
    }
  }
}

// A key is a team's id, and then its players' ids in order.
type Totals = Map<List<u32>, Tally>

fn ranked(totals: Totals, min_seconds: Int) -> List<Lineup> {
  var lineups = List<Lineup>()
  for key, tally in totals {
    if tally.seconds >= min_seconds {
      lineups.push(Lineup { team: key[0], players: key[1..], tally })
    }
  }

  lineups.sort_with((a, b) => {
    if a.tally.outranks(b.tally) { return true }
    not b.tally.outranks(a.tally) and (a.team, a.players[..]) < (b.team, b.players[..])
  })

  lineups
}

fn League.tally_lineups(self, scope: Scope) -> Totals {
  var totals = Totals()
  for id, game in @games {
    if not Side.all.any(side => scope.includes(id, game, side)) { continue }
    var stints = [
      @first_stint(game, :home, is_wanted: scope.includes(id, game, :home)),
      @first_stint(game, :away, is_wanted: scope.includes(id, game, :away)),
    ]

    @tally_game(game, edit stints, edit totals)
  }

  totals
}

// A game's seconds so far and each side's goals, apart from those in flagged stretches.
type Score { seconds: Size = 0, goals: [Size; 2] = [0, 0] }

// Who one team has on the floor, and the score when it last changed.
type Stint {
  side: Side,
  is_wanted: Bool,
  first_slot: Size,
  roster: List<PlayerId>,
  is_on: List<u64>,  // A bit for each player in the roster.
  key: List<u32>,    // The team's id, and room to write the rest of a key.
  began: Score = Score {},
}

fn League.first_stint(self, game: StoredGame, side: Side, is_wanted: Bool) -> Stint {
  slots = game.slots(side)
  size = slots.end - slots.start
  Stint {
    side,
    is_wanted,
    first_slot: slots.start,
    roster: List.filled_by(size, i => @player(game, Slot(slots.start + i))),
    is_on: List.filled(size.ceil_div(64), u64(0)),
    key: List.filled(size + 1, game.team(side)),
  }
}

// Credits the players on the floor with all that has happened since the last change.
fn Stint.finish(edit self, score: Score, edit totals: Totals) {
  var size = 1
  for index, word in @is_on {
    var bits = word
    while bits != 0 {
      @key[size] = @roster[64 * index + bits.trailing_zeros()]
      size += 1
      bits &= bits - 1
    }
  }

  if size > 1 {
    ours = Int(@side)
    totals.get_or_insert(@key[..size], Tally {}).add(Tally {
      seconds: score.seconds - @began.seconds,
      goals_for: score.goals[ours] - @began.goals[ours],
      goals_against: score.goals[1 - ours] - @began.goals[1 - ours],
    })
  }

  @began = score
}

fn League.tally_game(self, game: StoredGame, edit stints: [Stint; 2], edit totals: Totals) {
  start = game.positions.start
  crowded = @crowds_in(game).map(crowd => crowd.span)

  // Taking the flagged seconds and goals out first leaves the pass with nothing to test for.
  var gaps = @times.gaps(start, game.positions.end), goals = List<Goal>()
  for span in crowded { gaps[span.from + 1..span.to + 1].fill(0) }
  for index in reverse game.goals.start..game.goals.end {
    goal = @goal(game, index)
    if not spans.cover(crowded, goal.place - start) { goals.push(goal) }
  }

  var score = Score {}
  @graph.replay(start, game.positions.end, (position, mark) => {
    // First comes the place before this position, and then the change that's made at it.
    score.seconds += Int(gaps[position - start])
    while goals.last() is some(goal) and goal.place == position {
      score.goals[Int(goal.scorer)] += 1
      _ = goals.pop()
    }

    edit stint = stints[Int(mark.slot >= game.home_size)]
    if stint.is_wanted and score.seconds > stint.began.seconds { stint.finish(score, edit totals) }
    player = mark.slot - stint.first_slot
    stint.is_on[player / 64] ^= u64(1) << (player % 64)
  })
}
