// Works out how many players short each team is, from the penalties that they served.
//
// Each of the home team's three strengths has a *clock*, which only runs while it's at that
// strength.

part proofs/strengths

import ./marks
import ./sheets { Game, Penalty, Second, Sheet, Shift, sheet_of }
import ./tidy { Turn }

// Whether a team is as short as its opponent, less short, or more so.
pub type Strength = even | power_play | short_handed

// The opponent's.
pub fn Strength.opposite(self) -> Strength {
  match self {
    :even => :even
    :power_play => :short_handed
    :short_handed => :power_play
  }
}

// A penalty has its last second and not its first, so a goal at either has the strength from
// before.
pub spec fn serves(penalties: [Penalty], player: Int, second: Int) -> Bool {
  any penalty in penalties {
    penalty.player == player and penalty.start < second <= penalty.end
  }
}

// Counts each player once, however many penalties the sheet has for them at this second.
pub spec fn short_by(sheet: Sheet, second: Int) -> Int {
  opaque

  claim 0 <= result <= 2

  min(range_list(0, 1 << 32).count(player => serves(sheet.penalties, player, second)), 2)
}

// The most players that a team may have on the floor at this second.
pub spec fn limit_of(sheet: Sheet, max_players: Int, second: Int) -> Int {
  max(max_players - short_by(sheet, second), 0)
}

// Side 0 is the home team's.
pub spec fn strength_of(game: Game, side: Int, second: Int) -> Strength {
  (ours, theirs) =
    (short_by(sheet_of(game, side), second), short_by(sheet_of(game, 1 - side), second))
  if ours == theirs { :even } else if ours < theirs { :power_play } else { :short_handed }
}

// How many of the seconds so far the home team has spent at a strength.
pub spec fn clock(game: Game, strength: Strength, second: Int) -> Int {
  decreases second
  claim 0 <= result <= max(second, 0)

  if second <= 0 { return 0 }
  clock(game, strength, second - 1) + Int(strength_of(game, 0, second) == strength)
}

pub inline fn limit(max_players: Size, short: u8) -> Size { max(max_players - short, 0) }

const most_short = 2

// A time in which a team is short. `short` says by how many the home and the away team are, all
// through it. Like a penalty, it has its last second and not its first. `power_plays` has the
// seconds that each had spent on the power play before it.
pub data Spell { from: Second, to: Second, short: [u8; 2], power_plays: [Second; 2] }

// The same seconds, up to a time that isn't before the spell.
inline fn Spell.power_plays_by(self, second: Second) -> [Second; 2] {
  passed = min(second, @to) - @from
  [
    @power_plays[0] + if @short[0] < @short[1] { passed } else { 0 },
    @power_plays[1] + if @short[1] < @short[0] { passed } else { 0 },
  ]
}

// A game's spells, in order. Neither team is short outside them.
pub type Timeline { pub readonly spells: List<Spell>, pub readonly game: ProofOnly<Game> }
  claim are_spells_until(@spells, @game, u32.max_value())

pub fn Timeline.of(game: Game) -> Timeline {
  claim result.game == game

  var spells = List<Spell>()
  if game.home.penalties.is_empty() and game.away.penalties.is_empty() {
    return Timeline { spells, game: proof_only(game) }
  }

  (home, away) = (Served.of(game.home), Served.of(game.away))
  times = (home.starts + home.ends + away.starts + away.ends).sorted()
  prove every second: Second {
    if times.size == 0 or second <= times[0] or second > times[times.size - 1] {
      short_by(game.home, second) == 0 and short_by(game.away, second) == 0
    }
  } by {
    nobody_is_short_outside(home, game.home, times, second)
    nobody_is_short_outside(away, game.away, times, second)
  }

  for at in 1..times.size {
    invariant times.size == 0 or are_spells_until(spells, game, times[at - 1])

    (from, to) = (times[at - 1], times[at])
    short = [home.short_at(to), away.short_at(to)]
    prove every second in from + 1..to + 1 {
      short[0] == short_by(game.home, second) and short[1] == short_by(game.away, second)
    } by {
      nothing_changes_between(home, game.home, times, at, second)
      nothing_changes_between(away, game.away, times, at, second)
    }

    if from == to or short == [0, 0] { continue }
    proof latest_spell_gives_clocks(spells, game, from, spells.size, from)
    power_plays = if spells.last() is some(last) { last.power_plays_by(from) } else { [0, 0] }
    spells.push(Spell { from, to, short, power_plays })
  }

  spells.shrink_to_fit()
  Timeline { spells, game: proof_only(game) }
}

// When one team's players began and finished serving. Each list is in order.
type Served { starts: List<Second>, ends: List<Second> }

// Penalties are tidied as shifts are, so a player is never serving two at once.
fn Served.of(sheet: Sheet) -> Served {
  claim result.is_of(sheet)

  shifts = sheet.penalties.map(as_shift)
  tidied = tidy.tidy(shifts)
  starts = tidied.turns.map(turn => turn.enter).sorted()
  ends = tidied.turns.map(turn => turn.exit).sorted()
  proof tidy.turns_count_heads(tidied.roster, tidied.turns, shifts)
  prove every second: Second {
    short_by(sheet, second) == min(before(starts, second) - before(ends, second), 2)
  } by {
    shifts_count_those_serving(sheet, shifts, second)
    times_count_turns(tidied.turns, starts, ends, second)
  }

  Served { starts, ends }
}

fn as_shift(penalty: Penalty) -> Shift {
  Shift { player: penalty.player, enter: penalty.start, exit: penalty.end }
}

fn Served.short_at(self, second: Second) -> u8 {
  proved require marks.are_in_order(@starts), marks.are_in_order(@ends)
  claim result == min(before(@starts, second) - before(@ends, second), 2)

  begun = @starts.partition_point(start => start < second)
  over = @ends.partition_point(end => end < second)
  u8(min(begun - over, most_short))
}

// How many players short the home and the away team are at a second, and what each clock shows.
pub data Reading { short: [u8; 2], clocks: [Second; 3] }

// The home team's.
pub inline fn Reading.strength(self) -> Strength {
  if @short[0] == @short[1] {
    :even
  } else if @short[0] < @short[1] {
    :power_play
  } else {
    :short_handed
  }
}

pub inline fn Timeline.at(self, second: Second) -> Reading {
  claim never panics
  claim result.strength() == strength_of(@game, 0, second)
  claim result.short[0] == short_by(@game.home, second)
    and result.short[1] == short_by(@game.away, second)
  claim every strength: Strength {
    result.clocks[Int(strength)] == clock(@game, strength, second)
  }

  begun = @spells[..@spells.partition_point(spell => spell.from < second)]
  proof latest_spell_gives_clocks(@spells, @game, u32.max_value(), begun.size, second)
  proof clocks_add_up(@game, second)
  spell = begun.last() else return Reading { short: [0, 0], clocks: [second, 0, 0] }
  [home, away] = spell.power_plays_by(second)
  Reading {
    short: if second <= spell.to { spell.short } else { [0, 0] },
    clocks: [second - home - away, home, away],
  }
}

pub inline fn Timeline.clock_at(self, strength: Strength, second: Second) -> Second {
  claim result == clock(@game, strength, second)

  @at(second).clocks[Int(strength)]
}

// Returns the turns that have some time at each strength, by its clock. A turn stays in one piece,
// however often the strength changes during it.
pub fn Timeline.split(self, turns: [Turn]) -> [List<Turn>; 3] {
  claim every strength: Strength { result[Int(strength)] == turns_at(@game, strength, turns) }

  var parts = [List<Turn>(), List<Turn>(), List<Turn>()]
  for edit part in parts { part.reserve(turns.size) }
  for turn in turns {
    (enters, exits) = (@at(turn.enter).clocks, @at(turn.exit).clocks)
    for k in 0..3 {
      if enters[k] < exits[k] {
        parts[k].push(Turn { slot: turn.slot, enter: enters[k], exit: exits[k] })
      }
    }
  }

  parts
}

// Returns the goals that were scored at a strength, by its clock.
pub fn Timeline.goals_at_strength(self, strength: Strength, goals: [Second]) -> List<Second> {
  claim result == goals_on_clock(@game, strength, goals)

  goals.filter(goal => @at(goal).strength() == strength).map(goal => @clock_at(strength, goal))
}

// A Spell takes 20 bytes.
pub fn Timeline.size_in_bytes(self) -> Int { 20 * @spells.size }
