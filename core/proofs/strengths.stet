// Why the spells say how short each team is, and why a clock keeps the order of its own seconds.

part of strengths

// These spells have each second up to `until` at which a team is short, and no later one.
pub spec fn are_spells_until(spells: [Spell], game: Game, until: Int) -> Bool {
  (every spell in spells { is_spell_of(spell, game) and spell.to <= until })
    and (every j in 0..spells.size {
      every i in 0..j { spells[i].to <= spells[j].from }
    })
    and every second in 0..until + 1 {
      (short_by(game.home, second) == 0 and short_by(game.away, second) == 0)
        or any spell in spells { spell.from < second <= spell.to }
    }
}

pub spec fn is_spell_of(spell: Spell, game: Game) -> Bool {
  spell.from < spell.to
    and spell.power_plays[0] == clock(game, :power_play, spell.from)
    and spell.power_plays[1] == clock(game, :short_handed, spell.from)
    and every second in spell.from + 1..spell.to + 1 {
      spell.short[0] == short_by(game.home, second)
        and spell.short[1] == short_by(game.away, second)
    }
}

spec fn before(times: [Second], second: Int) -> Int { times.count(time => time < second) }

spec fn Served.is_of(self, sheet: Sheet) -> Bool {
  marks.are_in_order(@starts)
    and marks.are_in_order(@ends)
    and @starts.size == @ends.size
    and every second: Second {
      short_by(sheet, second) == min(before(@starts, second) - before(@ends, second), 2)
    }
}

spec fn Served.is_among(self, times: [Second]) -> Bool {
  marks.are_in_order(times)
    and (every time in @starts { times.has(time) })
    and every time in @ends { times.has(time) }
}

proof fn shifts_count_those_serving(sheet: Sheet, shifts: [Shift], second: Int) {
  require shifts.size == sheet.penalties.size,
    every i, penalty in sheet.penalties { shifts[i] == as_shift(penalty) }
  claim short_by(sheet, second) == min(tidy.head_count(shifts, second), 2)
}

proof fn times_count_turns(turns: [Turn], starts: [Second], ends: [Second], second: Int) {
  require every turn in turns { turn.enter < turn.exit }
  require is_permutation(starts, turns.map(turn => turn.enter)),
    is_permutation(ends, turns.map(turn => turn.exit))
  claim tidy.count_on(turns, second) == before(starts, second) - before(ends, second)

  prove before(starts, second) == turns.count(turn => turn.enter < second)
  prove before(ends, second) == turns.count(turn => turn.exit < second)
}

proof fn nobody_is_short_outside(served: Served, sheet: Sheet, times: [Second], second: Second) {
  require served.is_of(sheet), served.is_among(times)
  require times.size == 0 or second <= times[0] or second > times[times.size - 1]
  claim short_by(sheet, second) == 0
}

proof fn nothing_changes_between(
  served: Served,
  sheet: Sheet,
  times: [Second],
  at: Int,
  second: Int,
) {
  require served.is_of(sheet),
    served.is_among(times),
    0 < at < times.size,
    times[at - 1] < second <= times[at]
  claim short_by(sheet, second) == short_by(sheet, times[at])

  count_same(served.ends, time => time < second, time => time < times[at])
}

// Clocks

proof fn clocks_add_up(game: Game, second: Int) {
  require second >= 0
  decreases second
  claim clock(game, :even, second)
      + clock(game, :power_play, second)
      + clock(game, :short_handed, second)
    == second

  if second > 0 { clocks_add_up(game, second - 1) }
}

proof fn one_clock_runs(game: Game, running: Strength, from: Int, to: Int) {
  require 0 <= from <= to,
    every second in from + 1..to + 1 { strength_of(game, 0, second) == running }
  decreases to - from
  claim every strength: Strength {
    clock(game, strength, to)
      == clock(game, strength, from) + if strength == running { to - from } else { 0 }
  }

  if from < to { one_clock_runs(game, running, from, to - 1) }
}

spec fn Spell.power_play_by(self, side: Int, second: Int) -> Int {
  require 0 <= side < 2

  @power_plays[side]
    + if @short[side] < @short[1 - side] { min(second, Int(@to)) - @from } else { 0 }
}

// The first `count` spells are those that have begun by this second.
proof fn latest_spell_gives_clocks(
  spells: [Spell],
  game: Game,
  until: Int,
  count: Int,
  second: Int,
) {
  require are_spells_until(spells, game, until), 0 <= second <= until, 0 <= count <= spells.size
  require count == 0 or spells[count - 1].from <= second,
    count == spells.size or second <= spells[count].from
  claim clock(game, :power_play, second)
    == if count == 0 { 0 } else { spells[count - 1].power_play_by(0, second) }
  claim clock(game, :short_handed, second)
    == if count == 0 { 0 } else { spells[count - 1].power_play_by(1, second) }

  // One clock runs all through a spell, and only the even one runs between spells.
  if count == 0 {
    one_clock_runs(game, :even, 0, second)
  } else {
    spell = spells[count - 1]
    end = min(second, Int(spell.to))
    one_clock_runs(game, strength_of(game, 0, spell.to), spell.from, end)
    one_clock_runs(game, :even, end, second)
  }
}

pub proof fn no_spells_means_even(timeline: Timeline) {
  require timeline.spells.size == 0
  claim every second: Second { strength_of(timeline.game, 0, second) == :even }
  claim every second: Second { clock(timeline.game, :even, second) == second }
}

pub proof fn clock_never_goes_back(game: Game, strength: Strength, from: Int, to: Int) {
  decreases to - from
  claim if from <= to { clock(game, strength, from) <= clock(game, strength, to) }

  if from < to { clock_never_goes_back(game, strength, from, to - 1) }
}

// A second at a strength is after a time exactly when it's after it on that strength's clock. So
// shifts, stretches and places have the same seconds and goals on either.
pub proof fn clock_keeps_order(game: Game, strength: Strength, second: Int) {
  require strength_of(game, 0, second) == strength
  claim every time: Second {
    (time < second) == (clock(game, strength, time) < clock(game, strength, second))
  } by {
    // The clock moves on at this second, and never goes back before it or after it.
    clock_never_goes_back(game, strength, time, second - 1)
    clock_never_goes_back(game, strength, second, time)
  }
}

// A clock shows each number once, as the seconds at its strength go by.
pub proof fn clock_counts_its_seconds(
  game: Game,
  strength: Strength,
  until: Int,
  passes: fn(Int) -> Bool,
) {
  require until >= 0, not passes(0)
  decreases until
  claim range_list(0, until + 1).count(
    second => strength_of(game, 0, second) == strength and passes(clock(game, strength, second))
  ) == range_list(0, clock(game, strength, until) + 1).count(time => passes(time))

  if until > 0 { clock_counts_its_seconds(game, strength, until - 1, passes) }
}

pub spec fn on_clock(game: Game, strength: Strength, second: Second) -> Second {
  Second(clock(game, strength, second))
}

pub spec fn turn_at(game: Game, strength: Strength, turn: Turn) -> Turn {
  Turn {
    slot: turn.slot,
    enter: on_clock(game, strength, turn.enter),
    exit: on_clock(game, strength, turn.exit),
  }
}

pub spec fn turns_at(game: Game, strength: Strength, turns: [Turn]) -> [Turn] {
  decreases turns.size

  last = turns.last() else return []
  timed = turn_at(game, strength, last)
  earlier = turns_at(game, strength, turns[..turns.size - 1])
  if timed.enter < timed.exit { earlier + [timed] } else { earlier }
}

pub spec fn goals_on_clock(game: Game, strength: Strength, goals: [Second]) -> [Second] {
  goals
    .filter(goal => strength_of(game, 0, goal) == strength)
    .map(goal => on_clock(game, strength, goal))
}

pub proof fn clock_counts_its_goals(
  game: Game,
  strength: Strength,
  goals: [Second],
  passes: fn(Int) -> Bool,
) {
  decreases goals.size
  claim goals_on_clock(game, strength, goals).map(time => Int(time)).count(time => passes(time))
    == goals
      .map(goal => Int(goal))
      .count(
        second => strength_of(game, 0, second) == strength and passes(clock(game, strength, second))
      )

  if goals.size > 0 {
    clock_counts_its_goals(game, strength, goals[..goals.size - 1], passes)
  }
}

pub proof fn turns_keep_their_seconds(game: Game, strength: Strength, turns: [Turn]) {
  spec timed = turns_at(game, strength, turns)

  require tidy.are_apart(turns)
  decreases turns.size

  claim tidy.are_apart(timed)
  claim every own in timed {
    any turn in turns { own == turn_at(game, strength, turn) }
  }

  claim every turn in turns {
    on_clock(game, strength, turn.enter) >= on_clock(game, strength, turn.exit)
      or timed.has(turn_at(game, strength, turn))
  }

  if turns.last() is some(last) {
    rest = turns[..turns.size - 1]
    turns_keep_their_seconds(game, strength, rest)
  }
}
