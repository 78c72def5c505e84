// Finds the stretches of a game in which a team has too many players recorded.

part proofs/stretches

import masks
import ./marks { Marks, block_size, entrance_bit }
import ./notes { FlaggedPart }
import ./sheets { Game, Second, Sheet, sheet_of }
import ./strengths { Strength, Timeline, clock, limit_of, strength_of }
import ./tally { Tally }
import ./tidy { Turn, count_on }
import ./vectors

// `peaks` has the most players that the home and the away team had in it, and `too_many` says
// whether each was ever over its limit.
pub data Crowd {
  from: Second,
  to: Second,
  peaks: [Size; 2] = [0, 0],
  too_many: [Bool; 2] = [false, false],
}

// `parts` has each team's flagged seconds, place by place.
pub data Crowding { crowds: List<Crowd>, parts: [List<FlaggedPart>; 2] }

// Like a shift, a stretch has a goal at its last second and not one at its first.
pub spec fn is_flagged(crowds: [Crowd], second: Int) -> Bool {
  any crowd in crowds { crowd.from < second <= crowd.to }
}

// Each stretch has some seconds, and there are some between it and the next.
pub spec fn are_apart(crowds: [Crowd]) -> Bool {
  (every crowd in crowds { crowd.from < crowd.to }) and every j in 0..crowds.size {
    every i in 0..j { crowds[i].to < crowds[j].from }
  }
}

// This is the most players that a team had at any of a stretch's seconds.
pub spec fn is_peak(peak: Int, turns: [Turn], from: Int, to: Int) -> Bool {
  (every second in from + 1..to + 1 { count_on(turns, second) <= peak })
    and any second in from + 1..to + 1 { count_on(turns, second) == peak }
}

pub spec fn is_over(turns: [Turn], sheet: Sheet, max_players: Int, second: Int) -> Bool {
  count_on(turns, second) > limit_of(sheet, max_players, second)
}

// These are all of a game's stretches, each as long as it can be.
pub spec fn are_crowds_of(
  crowds: [Crowd],
  home: [Turn],
  away: [Turn],
  game: Game,
  max_players: Int,
) -> Bool {
  are_apart(crowds)
    and (every second: Second {
      is_flagged(crowds, second)
        == (is_over(home, game.home, max_players, second)
          or is_over(away, game.away, max_players, second))
    })
    and every crowd in crowds {
      is_peak(crowd.peaks[0], home, crowd.from, crowd.to)
        and is_peak(crowd.peaks[1], away, crowd.from, crowd.to)
        and crowd.too_many[0] == (any second in crowd.from + 1..crowd.to + 1 {
          is_over(home, game.home, max_players, second)
        })
        and crowd.too_many[1] == (any second in crowd.from + 1..crowd.to + 1 {
          is_over(away, game.away, max_players, second)
        })
    }
}

pub spec fn flagged_seconds(crowds: [Crowd], from: Int, to: Int) -> Int {
  range_list(from + 1, to + 1).count(second => is_flagged(crowds, second))
}

pub spec fn seconds_at(parts: [FlaggedPart], place: Int) -> Int {
  parts.sum(part => if part.place == place { Int(part.tally.seconds) } else { 0 })
}

// The parts at each place add up to its flagged seconds.
pub spec fn are_seconds_of(parts: [FlaggedPart], team: Marks, crowds: [Crowd]) -> Bool {
  (every part in parts { part.place + 1 < team.size }) and every place in 0..team.codes.size {
    seconds_at(parts, place) == flagged_seconds(crowds, team.times[place], team.times[place + 1])
  }
}

pub spec fn have_no_goals(parts: [FlaggedPart]) -> Bool {
  every part in parts { part.tally.goals_for == 0 and part.tally.goals_against == 0 }
}

// Returns the stretches in order, each as long as it can be.
pub simd fn find(home: Marks, away: Marks, timeline: Timeline, max_players: Size) -> Crowding {
  proved require home.is_valid(), away.is_valid()
  claim are_crowds_of(result.crowds, home.turns, away.turns, timeline.game, max_players)
  claim are_seconds_of(result.parts[0], home, result.crowds) and have_no_goals(result.parts[0])
  claim are_seconds_of(result.parts[1], away, result.crowds) and have_no_goals(result.parts[1])

  at_home = over_limit(home, 0, timeline, max_players)
  at_away = over_limit(away, 1, timeline, max_players)
  var crowds = join(at_home + at_away)
  spec joined = crowds
  note_too_many(at_home, at_away, edit crowds)
  home_parts = measure(home, 0, edit crowds)
  away_parts = measure(away, 1, edit crowds)
  proof same_times_flag_alike(joined, crowds)
  Crowding { crowds, parts: [home_parts, away_parts] }
}

// Each second at a strength is flagged on its clock exactly when it's flagged in the whole game.
pub spec fn are_flagged_alike(
  timed: [Crowd],
  whole: [Crowd],
  game: Game,
  strength: Strength,
) -> Bool {
  every second: Second {
    if strength_of(game, 0, second) == strength {
      is_flagged(timed, clock(game, strength, second)) == is_flagged(whole, second)
    }
  }
}

// Returns what's left of a game's stretches at one strength, by the clock that these marks go by.
pub simd fn at_strength(
  home: Marks,
  away: Marks,
  whole: [Crowd],
  timeline: Timeline,
  strength: Strength,
) -> Crowding {
  proved require home.is_valid(), away.is_valid()
  claim are_apart(result.crowds)
    and are_flagged_alike(result.crowds, whole, timeline.game, strength)
  claim are_seconds_of(result.parts[0], home, result.crowds) and have_no_goals(result.parts[0])
  claim are_seconds_of(result.parts[1], away, result.crowds) and have_no_goals(result.parts[1])

  var pieces = whole.map(crowd => Crowd {
    from: timeline.clock_at(strength, crowd.from),
    to: timeline.clock_at(strength, crowd.to),
  })

  proof pieces_are_flagged_alike(pieces, whole, timeline.game, strength)
  pieces.retain(piece => piece.from < piece.to)
  prove are_flagged_alike(pieces, whole, timeline.game, strength)
  var crowds = join(pieces)
  spec joined = crowds
  home_parts = measure(home, 0, edit crowds)
  away_parts = measure(away, 1, edit crowds)
  proof same_times_flag_alike(joined, crowds)
  Crowding { crowds, parts: [home_parts, away_parts] }
}

// Returns the stretches in which one team was over its limit.
inline fn over_limit(
  team: Marks,
  side: Size,
  timeline: Timeline,
  max_players: Size,
) -> List<Crowd> {
  require side < 2
  proved require team.is_valid()
  claim are_apart(result) and every second: Second {
    is_flagged(result, second)
      == is_over(team.turns, sheet_of(timeline.game, side), max_players, second)
  }

  var pieces = crowded_places(team, max_players), count = HeadCount {}
  for at, spell in timeline.spells {
    invariant every second: Second {
      is_flagged(pieces, second)
        == if at > 0 and second <= timeline.spells[at - 1].to {
          is_over(team.turns, sheet_of(timeline.game, side), max_players, second)
        } else {
          count_on(team.turns, second) > max_players
        }
    }

    if spell.short[side] > 0 {
      limit = strengths.limit(max_players, spell.short[side])
      add_crowded(team, spell.from, spell.to, limit, edit pieces, edit count)
    }
  }

  join(pieces)
}

inline fn note_too_many(at_home: [Crowd], at_away: [Crowd], edit crowds: [Crowd]) {
  proved require are_apart(at_home), are_apart(at_away), are_apart(crowds)
  claim have_same_times(crowds, old crowds)
  claim every crowd in crowds {
    crowd.too_many[0] == flags_any(at_home, crowd.from, crowd.to)
      and crowd.too_many[1] == flags_any(at_away, crowd.from, crowd.to)
  }

  for edit crowd in crowds {
    crowd.too_many = [overlaps(at_home, crowd), overlaps(at_away, crowd)]
  }
}

inline fn overlaps(crowds: [Crowd], other: Crowd) -> Bool {
  proved require are_apart(crowds), other.from < other.to
  claim result == flags_any(crowds, other.from, other.to)

  prove every crowd in crowds {
    crowd.to <= other.from or is_flagged(crowds, max(crowd.from, other.from) + 1)
  }

  crowds.get(crowds.partition_point(crowd => crowd.to <= other.from)) is some(crowd)
    and crowd.from < other.to
}

// Joins the pieces that overlap or touch.
inline fn join(take pieces: List<Crowd>) -> List<Crowd> {
  proved require every piece in pieces { piece.from < piece.to }
  claim are_apart(result)
    and every second: Second { is_flagged(result, second) == is_flagged(pieces, second) }

  var crowds = List<Crowd>()
  pieces.sort_by(piece => piece.from)
  for at, piece in pieces {
    invariant are_apart(crowds)
      and (crowds.size == 0 or (at > 0 and crowds[crowds.size - 1].from <= pieces[at - 1].from))
    invariant every second: Second {
      is_flagged(crowds, second) == is_flagged(pieces[..at], second)
    }

    if edit crowds.last() is some(last) and piece.from <= last.to {
      last.to = max(last.to, piece.to)
    } else {
      crowds.push(piece)
    }
  }

  crowds
}

pub fn Crowding.covers(self, second: Second) -> Bool {
  claim if are_apart(@crowds) { result == is_flagged(@crowds, second) }

  @crowds.get(@crowds.partition_point(crowd => crowd.to < second)) is some(crowd)
    and crowd.from < second
}

inline fn crowded_places(team: Marks, max_players: Size) -> List<Crowd> {
  proved require team.is_valid()
  claim every piece in result { piece.from < piece.to }
  claim every second: Second {
    is_flagged(result, second) == (count_on(team.turns, second) > max_players)
  }

  var pieces = List<Crowd>(), on_floor = 0
  for index in 0..team.codes.size / block_size {
    invariant on_floor == depth(team.codes, block_size * index)

    gains = gains_in(team.codes, index)

    // A block gains or loses at most 64 players, so more room than that makes no difference.
    room = i8((max_players - on_floor).clamp(-block_size - 1, block_size))
    var crowded = masks.bitmask_x64(k => gains[k] > room)
    spec all = crowded
    spec var done = 0
    prove every place in block_size * index..block_size * index + block_size {
      has_bit(all, place - block_size * index) == (depth(team.codes, place + 1) > max_players)
    }

    while crowded != 0 {
      invariant vectors.is_rest_of(crowded, all, done)
      invariant are_pieces(pieces, team, max_players, block_size * index + done)
      decreases crowded

      proof vectors.next_bit(crowded, all, done)
      place = index * block_size + masks.first_set_bit(crowded)
      (from, to) = (team.times[place], team.times[place + 1])

      // A change within a second takes no time, so it crowds nobody.
      if from < to { pieces.push(Crowd { from, to }) }
      crowded = masks.clear_first_set_bit(crowded)
      spec done = place + 1 - index * block_size
    }

    on_floor += gains[block_size - 1]
  }

  prove every second: Second {
    is_flagged(pieces, second) == (count_on(team.turns, second) > max_players)
  } by {
    depth_counts_players(team, second)
  }

  pieces
}

// Adds a piece for each place that has more than `limit` players between these two times.
inline fn add_crowded(
  team: Marks,
  from: Second,
  to: Second,
  limit: Size,
  edit pieces: List<Crowd>,
  edit count: HeadCount,
) {
  proved require team.is_valid(),
    count.is_of(team.codes),
    every piece in pieces { piece.from < piece.to }
  claim count.is_of(team.codes) and every piece in pieces { piece.from < piece.to }
  claim every second: Second {
    is_flagged(pieces, second)
      == (is_flagged(old pieces, second)
        or (from < second <= to and count_on(team.turns, second) > limit))
  }

  var place = first_place_after(team, from)
  while place + 1 < team.size and team.times[place] < to {
    invariant every second: Second {
      is_flagged(pieces, second)
        == (is_flagged(old pieces, second)
          or (from < second <= min(to, team.times[place]) and count_on(team.turns, second) > limit))
    }

    decreases team.size - place

    piece = Crowd { from: max(team.times[place], from), to: min(team.times[place + 1], to) }
    prove every second in piece.from + 1..piece.to + 1 {
      count_on(team.turns, second) == depth(team.codes, place + 1)
    } by {
      place_counts_players(team, place, second)
    }

    if piece.from < piece.to and count.on_in(team, place) > limit { pieces.push(piece) }
    place += 1
  }
}

inline fn first_place_after(team: Marks, second: Second) -> Size {
  max(team.times[..team.size].partition_point(time => time <= second) - 1, 0)
}

// Returns how many more players are on after each of a block's marks than were before the block.
inline fn gains_in(codes: [u8], index: Size) -> [i8; block_size] {
  spec first = block_size * index

  require block_size * index + block_size <= codes.size
  claim every k in 0..block_size {
    -block_size <= result[k] <= block_size
      and result[k] == depth(codes, first + k + 1) - depth(codes, first)
  }

  own = codes.chunk(index, block_size)
  var changes = [i8(0); block_size]
  for k in 0..block_size {
    changes[k] = if own[k] >= entrance_bit { 1 } else { -1 }
  }

  gains = running_gains(changes)

  prove every k in 0..block_size { -1 - k <= gains[k] <= k + 1 }

  gains
}

inline fn running_gains(changes: [i8; block_size]) -> [i8; block_size] {
  claim result[0] == changes[0],
    every k in 1..block_size { result[k] == result[k - 1] + changes[k] }

  vectors.running(changes, 0, (a, b) => a + b)
}

// Sets one side's peaks, and returns its flagged seconds.
inline fn measure(team: Marks, side: Size, edit crowds: [Crowd]) -> List<FlaggedPart> {
  require side < 2
  proved require team.is_valid(), are_apart(crowds)
  claim have_same_times(crowds, old crowds)
    and are_seconds_of(result, team, crowds)
    and have_no_goals(result)
  claim every i, crowd in crowds {
    crowd.peaks[1 - side] == (old crowds)[i].peaks[1 - side]
      and crowd.too_many == (old crowds)[i].too_many
      and is_peak(crowd.peaks[side], team.turns, crowd.from, crowd.to)
  }

  var parts = List<FlaggedPart>(), count = HeadCount {}
  for at in 0..crowds.size {
    invariant every place in 0..team.codes.size {
      seconds_at(parts, place)
        == all_overlaps((old crowds)[..at], team.times[place], team.times[place + 1])
    }

    peak = add_parts(team, crowds[at].from, crowds[at].to, edit parts, edit count)
    crowds[at].peaks[side] = peak
  }

  proof same_times_flag_alike(old crowds, crowds)
  prove every place in 0..team.codes.size {
    seconds_at(parts, place)
      == flagged_seconds(old crowds, team.times[place], team.times[place + 1])
  } by {
    overlaps_add_up(old crowds, team.times[place], team.times[place + 1])
  }

  parts
}

// How many of the first marks are entrances.
type HeadCount { marks: Size = 0, entrances: Size = 0 }

// Moves on to a place, and returns how many players are on in it.
inline fn HeadCount.on_in(edit self, team: Marks, place: Size) -> Int {
  proved require @is_of(team.codes)
  claim @is_of(team.codes) and result == depth(team.codes, place + 1)

  @entrances += team.codes[@marks..place + 1].count(code => code >= entrance_bit)
  @marks = place + 1
  2 * @entrances - @marks
}

// Adds a part for each place that a stretch has seconds in, and returns the most players in those.
inline fn add_parts(
  team: Marks,
  from: Second,
  to: Second,
  edit parts: List<FlaggedPart>,
  edit count: HeadCount,
) -> Size {
  proved require team.is_valid(), from < to, count.is_of(team.codes)
  proved require have_no_goals(parts) and every part in parts { part.place + 1 < team.size }
  claim count.is_of(team.codes) and is_peak(result, team.turns, from, to)
  claim have_no_goals(parts) and every part in parts { part.place + 1 < team.size }
  claim every place in 0..team.codes.size {
    seconds_at(parts, place)
      == seconds_at(old parts, place) + overlap(from, to, team.times[place], team.times[place + 1])
  }

  proof padding_takes_no_time(team)
  var peak: Size = 0
  var place = first_place_after(team, from)
  while place + 1 < team.size and team.times[place] < to {
    invariant count.is_of(team.codes)
      and place <= team.codes.size
      and is_peak_so_far(peak, team, from, to, place)
    invariant every other in 0..team.codes.size {
      seconds_at(parts, other)
        == seconds_at(old parts, other)
          + if other < place {
            overlap(from, to, team.times[other], team.times[other + 1])
          } else {
            0
          }
    }

    decreases team.size - place

    seconds = Int(min(team.times[place + 1], to)) - max(team.times[place], from)
    if seconds > 0 {
      parts.push(FlaggedPart { place, tally: Tally { seconds } })
      peak = max(peak, count.on_in(team, place))
    }

    place += 1
  }

  proof peak_of_places_is_peak(peak, team, from, to)
  peak
}
