// Why counting entrances and exits counts players, and why the flagged parts add up.

part of stretches

// How many more entrances than exits there are among the first marks.
pub spec fn depth(codes: [u8], count: Int) -> Int {
  if 0 <= count <= codes.size {
    2 * codes[..count].count(code => code >= entrance_bit) - count
  } else {
    0
  }
}

spec fn HeadCount.is_of(self, codes: [u8]) -> Bool {
  @marks <= codes.size and 2 * @entrances - @marks == depth(codes, @marks)
}

pub proof fn padding_takes_no_time(team: Marks) {
  require team.is_valid()
  claim every position in max(team.size - 1, 0)..team.times.size {
    team.times[position] == team.times[team.codes.size]
  }
}

pub proof fn depth_counts_spans(team: Marks, count: Int) {
  require team.is_valid(), 0 <= count <= team.size
  decreases count
  claim depth(team.codes, count) == team.spans.count(span => span.from < count <= span.to)

  if count > 0 {
    depth_counts_spans(team, count - 1)
    prove marks.is_taken(team.spans, count - 1)
  }
}

proof fn place_counts_players(team: Marks, place: Int, second: Int) {
  require team.is_valid(), marks.is_in_place(team.times, place, second)
  claim count_on(team.turns, second) == depth(team.codes, place + 1)

  depth_counts_spans(team, place + 1)
}

// A second with anyone on the floor is in a place, and the depth there is how many are on.
proof fn depth_counts_players(team: Marks, second: Int) {
  require team.is_valid()
  claim every place in 0..team.codes.size {
    if team.times[place] < second <= team.times[place + 1] {
      count_on(team.turns, second) == depth(team.codes, place + 1)
    }
  } by {
    if marks.is_in_place(team.times, place, second) { place_counts_players(team, place, second) }
  }

  claim count_on(team.turns, second) == 0
    or any place in 0..team.codes.size { team.times[place] < second <= team.times[place + 1] }
}

// There's a piece for just those of the first places that have too many players and take some time.
spec fn are_pieces(pieces: [Crowd], team: Marks, max_players: Int, count: Int) -> Bool {
  count <= team.codes.size
    and (every piece in pieces {
      piece.from < piece.to and any place in 0..count {
        piece.from == team.times[place]
          and piece.to == team.times[place + 1]
          and depth(team.codes, place + 1) > max_players
      }
    })
    and every place in 0..count {
      if team.times[place] < team.times[place + 1] and depth(team.codes, place + 1) > max_players {
        any piece in pieces {
          piece.from == team.times[place] and piece.to == team.times[place + 1]
        }
      }
    }
}

spec fn have_same_times(a: [Crowd], b: [Crowd]) -> Bool {
  a.size == b.size and every i in 0..a.size { a[i].from == b[i].from and a[i].to == b[i].to }
}

proof fn same_times_flag_alike(a: [Crowd], b: [Crowd]) {
  require have_same_times(a, b)
  claim are_apart(a) == are_apart(b)
  claim every second: Int { is_flagged(a, second) == is_flagged(b, second) }
  claim every from: Second {
    every to: Second { flagged_seconds(a, from, to) == flagged_seconds(b, from, to) }
  }
}

spec fn overlap(from: Int, to: Int, start: Int, end: Int) -> Int {
  max(min(to, end) - max(from, start), 0)
}

spec fn all_overlaps(crowds: [Crowd], start: Int, end: Int) -> Int {
  crowds.sum(crowd => overlap(crowd.from, crowd.to, start, end))
}

proof fn overlaps_add_up(crowds: [Crowd], start: Int, end: Int) {
  require are_apart(crowds), start <= end
  decreases end - start
  claim all_overlaps(crowds, start, end) == flagged_seconds(crowds, start, end)

  if start < end {
    overlaps_add_up(crowds, start, end - 1)
    one_more_second(crowds, start, end)
  }
}

proof fn one_more_second(crowds: [Crowd], start: Int, end: Int) {
  require are_apart(crowds), start < end
  decreases crowds.size
  claim all_overlaps(crowds, start, end)
    == all_overlaps(crowds, start, end - 1) + Int(is_flagged(crowds, end))

  if crowds.size > 0 {
    rest = crowds[..crowds.size - 1]
    one_more_second(rest, start, end)
  }
}

spec fn is_peak_so_far(peak: Int, team: Marks, from: Int, to: Int, count: Int) -> Bool {
  count <= team.codes.size
    and (every place in 0..count {
      overlap(from, to, team.times[place], team.times[place + 1]) == 0
        or depth(team.codes, place + 1) <= peak
    })
    and (peak == 0 or any place in 0..count {
      overlap(from, to, team.times[place], team.times[place + 1]) > 0
        and depth(team.codes, place + 1) == peak
    })
}

proof fn peak_of_places_is_peak(peak: Size, team: Marks, from: Int, to: Int) {
  require team.is_valid(), from < to, is_peak_so_far(peak, team, from, to, team.codes.size)
  claim is_peak(peak, team.turns, from, to)

  prove every second in from + 1..to + 1 { count_on(team.turns, second) <= peak } by {
    depth_counts_players(team, second)
  }

  prove every place in 0..team.codes.size {
    if overlap(from, to, team.times[place], team.times[place + 1]) > 0 {
      count_on(team.turns, min(to, Int(team.times[place + 1]))) == depth(team.codes, place + 1)
    }
  } by {
    place_counts_players(team, place, min(to, Int(team.times[place + 1])))
  }
}

proof fn pieces_are_flagged_alike(pieces: [Crowd], whole: [Crowd], game: Game, strength: Strength) {
  require pieces.size == whole.size,
    every i, crowd in whole {
      pieces[i].from == clock(game, strength, crowd.from)
        and pieces[i].to == clock(game, strength, crowd.to)
    }

  claim are_flagged_alike(pieces, whole, game, strength)
}

spec fn flags_any(crowds: [Crowd], from: Int, to: Int) -> Bool {
  any second in from + 1..to + 1 { is_flagged(crowds, second) }
}
