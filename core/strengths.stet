// Works out how many players short each team is, from the penalties that they served.

import ./sheets { Game, Penalty, Second, Sheet, Shift }
import ./tidy

// A penalty has its last second and not its first, so a goal at either has the strength from
// before.
pub spec fn serves(penalties: [Penalty], player: Int, second: Int) -> Bool {
  any penalty in penalties {
    penalty.player == player and penalty.start < second <= penalty.end
  }
}

// Counts each player once, however many penalties the sheet has for them at this second.
pub spec fn short_by(sheet: Sheet, second: Int) -> Int {
  opaque

  claim 0 <= result <= 2

  min(range_list(0, 1 << 32).count(player => serves(sheet.penalties, player, second)), 2)
}

// The most players that a team may have on the floor at this second.
pub spec fn limit_of(sheet: Sheet, max_players: Int, second: Int) -> Int {
  max(max_players - short_by(sheet, second), 0)
}

pub inline fn limit(max_players: Size, short: u8) -> Size { max(max_players - short, 0) }

const most_short = 2

// A time in which a team is short. `short` says by how many the home and the away team are, all
// through it. Like a penalty, it has its last second and not its first.
pub data Spell { from: Second, to: Second, short: [u8; 2] }

// A game's spells, in order. Neither team is short outside them.
pub type Timeline { pub readonly spells: List<Spell>, pub readonly game: ProofOnly<Game> }

pub fn Timeline.of(game: Game) -> Timeline {
  claim result.game == game

  var spells = List<Spell>()
  if game.home.penalties.is_empty() and game.away.penalties.is_empty() {
    return Timeline { spells, game: proof_only(game) }
  }

  (home, away) = (Served.of(game.home), Served.of(game.away))
  times = (home.starts + home.ends + away.starts + away.ends).sorted()
  for at in 1..times.size {
    (from, to) = (times[at - 1], times[at])
    short = [home.short_at(to), away.short_at(to)]
    if from < to and short != [0, 0] { spells.push(Spell { from, to, short }) }
  }

  Timeline { spells, game: proof_only(game) }
}

// When one team's players began and finished serving. Each list is in order.
type Served { starts: List<Second>, ends: List<Second> }

// Penalties are tidied as shifts are, so a player is never serving two at once.
fn Served.of(sheet: Sheet) -> Served {
  turns = tidy.tidy(sheet.penalties.map(as_shift)).turns
  Served {
    starts: turns.map(turn => turn.enter).sorted(),
    ends: turns.map(turn => turn.exit).sorted(),
  }
}

fn as_shift(penalty: Penalty) -> Shift {
  Shift { player: penalty.player, enter: penalty.start, exit: penalty.end }
}

fn Served.short_at(self, second: Second) -> u8 {
  begun = @starts.partition_point(start => start < second)
  over = @ends.partition_point(end => end < second)
  u8(min(begun - over, most_short))
}

// Returns how many players short the home and the away team are.
pub inline fn Timeline.short_at(self, second: Second) -> [u8; 2] {
  claim result[0] == short_by(@game.home, second) and result[1] == short_by(@game.away, second)

  begun = @spells[..@spells.partition_point(spell => spell.from < second)]
  if begun.last() is some(spell) and second <= spell.to { spell.short } else { [0, 0] }
}

// A Spell takes 12 bytes.
pub fn Timeline.size_in_bytes(self) -> Int { 12 * @spells.size }
