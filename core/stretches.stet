// Finds the stretches of a game in which a team has too many players recorded.

import masks
import ./marks { Marks, block_size, entrance_bit }
import ./notes { FlaggedPart }
import ./sheets { Second }
import ./tally { Tally }
import ./vectors

// `peaks` has the most players that the home and the away team had in it.
pub data Crowd { from: Second, to: Second, peaks: [Size; 2] = [0, 0] }

// `parts` has each team's flagged seconds, place by place.
pub data Found { crowds: List<Crowd>, parts: [List<FlaggedPart>; 2] }

// Returns the stretches in order, each as long as it can be.
pub simd fn find(home: Marks, away: Marks, max_players: Size) -> Found {
  var pieces = List<Crowd>(), crowds = List<Crowd>()
  add_crowded_places(home, max_players, edit pieces)
  add_crowded_places(away, max_players, edit pieces)
  pieces.sort_by(piece => piece.from)
  for piece in pieces {
    if edit crowds.last() is some(last) and piece.from <= last.to {
      last.to = max(last.to, piece.to)
    } else {
      crowds.push(piece)
    }
  }

  parts = [measure(home, 0, edit crowds), measure(away, 1, edit crowds)]
  Found { crowds, parts }
}

// Like a shift, a stretch has a goal at its last second and not one at its first.
pub fn Found.covers(self, second: Second) -> Bool {
  @crowds.get(@crowds.partition_point(crowd => crowd.to < second)) is some(crowd)
    and crowd.from < second
}

inline fn add_crowded_places(team: Marks, max_players: Size, edit pieces: List<Crowd>) {
  var on_floor = 0
  for index in 0..team.codes.size / block_size {
    codes = team.codes.chunk(index, block_size)
    var changes = [i8(0); block_size]
    for k in 0..block_size {
      changes[k] = if codes[k] >= entrance_bit { 1 } else { -1 }
    }

    gains = vectors.running(changes, 0, (a, b) => a + b)

    // A block gains or loses at most 64 players, so more room than that makes no difference.
    room = i8((max_players - on_floor).clamp(-block_size - 1, block_size))
    var crowded = masks.bitmask_x64(k => gains[k] > room)
    while crowded != 0 {
      place = index * block_size + crowded.trailing_zeros()
      (from, to) = (team.times[place], team.times[place + 1])

      // A change within a second takes no time, so it crowds nobody.
      if from < to { pieces.push(Crowd { from, to }) }
      crowded &= crowded - 1
    }

    on_floor += 2 * masks.bitmask_x64(k => codes[k] >= entrance_bit).count_ones() - block_size
  }
}

// Sets one side's peaks, and returns its flagged seconds.
inline fn measure(team: Marks, side: Size, edit crowds: [Crowd]) -> List<FlaggedPart> {
  var parts = List<FlaggedPart>(), counted = 0, entrances = 0
  for edit crowd in crowds {
    first = max(team.times[..team.size].partition_point(time => time <= crowd.from) - 1, 0)
    for place in first..team.size - 1 {
      if team.times[place] >= crowd.to { break }
      seconds = Int(min(team.times[place + 1], crowd.to)) - max(team.times[place], crowd.from)
      if seconds == 0 { continue }

      parts.push(FlaggedPart { place, tally: Tally { seconds } })
      entrances += team.codes[counted..place + 1].count(code => code >= entrance_bit)
      counted = place + 1
      crowd.peaks[side] = max(crowd.peaks[side], 2 * entrances - counted)
    }
  }

  parts
}
