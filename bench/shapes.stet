// Leagues to time. Only the first is the usual kind. The rest show what tuning for it costs others.

import floor { Game, PlayerId, Sheet, Shift }
import random
import ../demo/invented

// - `tiny` has one game, cut off after two minutes.
// - `shuffled` has each sheet's shifts in a random order.
// - `tenths` counts tenths of a second, so its gaps are long.
// - `call_ups` dresses three of 20 spare runners in each game, so no two rosters are alike.
// - `crowded` has three sets of runners take turns, which makes a roster of 46.
// - `penalties` has a dozen in each game.
pub table Shape | seasons: Int | ticks: Int {
  usual         | 50           | 1
  tiny          | 1            | 1
  shuffled      | 10           | 1
  tenths        | 10           | 10
  call_ups      | 10           | 1
  crowded       | 10           | 1
  penalties     | 50           | 1
}

pub fn Shape.season(self, year: Int, edit rng: random.Rng) -> List<Game> {
  if self == :penalties { return invented.season_with_penalties(year, edit rng) }
  var games = invented.season(year, edit rng)
  if self == :tiny { games.truncate(1) }
  for edit game in games {
    @reshape(edit game.home, edit rng)
    @reshape(edit game.away, edit rng)
  }

  games
}

fn Shape.reshape(self, edit sheet: Sheet, edit rng: random.Rng) {
  match self {
    :usual | :penalties => {}
    :tiny => sheet.shifts.retain(shift => shift.enter < 120)
    :shuffled => rng.shuffle(edit sheet.shifts)
    :tenths => {
      for edit goal in sheet.goals { goal *= 10 }
      for edit shift in sheet.shifts {
        shift = Shift { ..shift, enter: 10 * shift.enter, exit: 10 * shift.exit }
      }
    }
    :call_ups => {
      for spare in rng.sample(List.filled_by(20, i => 50 + i), 3) {
        resting = rng.between(2, 16)
        for edit shift in sheet.shifts {
          if invented.number(shift.player) == resting {
            shift.player = sheet.team * 1_000_000 + PlayerId(spare)
          }
        }
      }
    }
    :crowded => {
      for edit shift in sheet.shifts { shift.player += 20 * (shift.enter / 300 % 3) }
    }
  }
}
