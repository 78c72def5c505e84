// Finds the stretches of a game in which a team has too many players recorded.

import ./graph { Span }
import ./order { Timeline }
import ./sheets

// The span's positions count from the start of the game. `peaks` has the most players that each
// side had in it.
pub data Crowd { span: Span, peaks: [Size; 2] }

// Returns the stretches in order, each as long as it can be.
pub fn find(timeline: Timeline, max_players: Int) -> List<Crowd> {
  var crowds = List<Crowd>(), counts: [Size; 2] = [0, 0]
  var position: Size = 0, now = sheets.Second(0), was_crowded = false
  for event in timeline.events {
    (slot, change) = match event.action {
      :goal(_) => continue
      :exit(slot) => (slot, -1)
      :entrance(slot) => (slot, 1)
    }

    // Players are only counted when time passes, since a change within a second takes none.
    if event.second > now {
      is_crowded = max(counts[0], counts[1]) > max_players
      if is_crowded and was_crowded {
        edit crowd = crowds[crowds.size - 1]
        crowd.span.to = position
        crowd.peaks = [max(crowd.peaks[0], counts[0]), max(crowd.peaks[1], counts[1])]
      } else if is_crowded {
        crowds.push(Crowd { span: Span { from: position - 1, to: position }, peaks: counts })
      }

      was_crowded = is_crowded
      now = event.second
    }

    counts[Int(order.side_of(slot, timeline.home_size))] += change
    position += 1
  }

  crowds
}
