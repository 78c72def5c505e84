// Leagues to time. Only the first is the usual kind. The rest show what tuning for it costs others.

import floor { Game, PlayerId, Second, Sheet, Shift, TeamId }
import random
import ../demo/invented

// - `tiny` has one game, cut off after two minutes.
// - `shuffled` has each sheet's shifts in a random order.
// - `tenths` counts tenths of a second, so its gaps are long.
// - `call_ups` dresses three of 20 spare runners in each game, so no two rosters are alike.
// - `crowded` has three sets of runners take turns, which makes a roster of 46.
// - `penalties` has a dozen in each game, and so do the rest.
// - `two_goalies` has each team's goalies take alternate games.
// - `new_runners` also draws each game's 15 runners from 25.
// - `uneven` draws 18, who change one by one after 20 to 100 seconds, so it has fewer shifts.
pub table Shape | seasons: Int | ticks: Int {
  usual         | 50           | 1
  tiny          | 1            | 1
  shuffled      | 10           | 1
  tenths        | 10           | 10
  call_ups      | 10           | 1
  crowded       | 10           | 1
  penalties     | 50           | 1
  two_goalies   | 10           | 1
  new_runners   | 10           | 1
  uneven        | 10           | 1
}

pub fn Shape.season(self, year: Int, edit rng: random.Rng) -> List<Game> {
  if self == :penalties { return invented.season_with_penalties(year, edit rng) }
  if self is :two_goalies | :new_runners | :uneven { return @changing_season(year, edit rng) }
  var games = invented.season(year, edit rng)
  if self == :tiny { games.truncate(1) }
  for edit game in games {
    @reshape(edit game.home, edit rng)
    @reshape(edit game.away, edit rng)
  }

  games
}

fn Shape.reshape(self, edit sheet: Sheet, edit rng: random.Rng) {
  match self {
    :usual | :penalties | :two_goalies | :new_runners | :uneven => {}
    :tiny => sheet.shifts.retain(shift => shift.enter < 120)
    :shuffled => rng.shuffle(edit sheet.shifts)
    :tenths => {
      for edit goal in sheet.goals { goal *= 10 }
      for edit shift in sheet.shifts {
        shift = Shift { ..shift, enter: 10 * shift.enter, exit: 10 * shift.exit }
      }
    }
    :call_ups => {
      for spare in rng.sample(List.filled_by(20, i => 50 + i), 3) {
        resting = rng.between(2, 16)
        for edit shift in sheet.shifts {
          if invented.number(shift.player) == resting {
            shift.player = sheet.team * 1_000_000 + PlayerId(spare)
          }
        }
      }
    }
    :crowded => {
      for edit shift in sheet.shifts { shift.player += 20 * (shift.enter / 300 % 3) }
    }
  }
}

const second_goalie = 30

fn Shape.changing_season(self, year: Int, edit rng: random.Rng) -> List<Game> {
  var games = invented.season(year, edit rng), played = Map<TeamId, Int>()
  for edit game in games {
    if self == :uneven {
      game.home.shifts = uneven_shifts(game.home.team, year, edit rng)
      game.away.shifts = uneven_shifts(game.away.team, year, edit rng)
    }

    invented.add_penalties(edit game, edit rng)
    @change_roster(edit game.home, year, edit played, edit rng)
    @change_roster(edit game.away, year, edit played, edit rng)
  }

  games
}

fn Shape.change_roster(
  self,
  edit sheet: Sheet,
  year: Int,
  edit played: Map<TeamId, Int>,
  edit rng: random.Rng,
) {
  played.increment(sheet.team)
  goalie = if played[sheet.team] % 2 == 0 { second_goalie } else { 1 }
  var runners = List.filled_by(25, i => 2 + i)
  if self != :two_goalies { rng.shuffle(edit runners) }

  dressed = ([goalie].list() + runners).map(number => invented.player(sheet.team, year, number))
  for edit shift in sheet.shifts { shift.player = dressed[invented.number(shift.player) - 1] }
  for edit penalty in sheet.penalties {
    penalty.player = dressed[invented.number(penalty.player) - 1]
  }
}

// Runners 2 to 19 each keep to one spot, which is how a penalty finds the shifts to cut.
fn uneven_shifts(team: TeamId, year: Int, edit rng: random.Rng) -> List<Shift> {
  end = Second(invented.game_seconds)
  var shifts = [Shift { player: invented.player(team, year, 1), enter: 0, exit: end }].list()
  for spot in 0..invented.spots {
    var enter = Second(0), number = 2 + spot
    while enter < end {
      exit = min(enter + Second(rng.between(20, 100)), end)
      shifts.push(Shift { player: invented.player(team, year, number), enter, exit })
      enter = exit
      number = if number + invented.spots <= 19 { number + invented.spots } else { 2 + spot }
    }
  }

  shifts
}
