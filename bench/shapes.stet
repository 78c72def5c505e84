// Leagues to time. Only the first is the usual kind. The rest show what tuning for it costs others.

import floor { Game, Penalty, PlayerId, Second, Sheet, Shift, TeamId }
import random
import ../demo/invented

// Each shape starts from the demo's invented seasons, and its row says all that's done to them.
// `ticks` is how many make a second, so with 10 the gaps are long. `by_strength` has the benchmark
// rank the league at each strength too.
pub table Shape | seasons: Int | play: Play | penalized: Bool | roster: Roster | ticks: Int
    | by_strength: Bool {
  usual       | 50 | :whole    | false | :fixed       | 1  | false
  tiny        | 1  | :cut_off  | false | :fixed       | 1  | false
  shuffled    | 10 | :shuffled | false | :fixed       | 1  | false
  tenths      | 10 | :whole    | false | :fixed       | 10 | false
  call_ups    | 10 | :whole    | false | :call_ups    | 1  | false
  crowded     | 10 | :whole    | false | :three_sets  | 1  | false
  penalties   | 50 | :whole    | true  | :fixed       | 1  | true
  two_goalies | 10 | :whole    | true  | :two_goalies | 1  | false
  new_runners | 10 | :whole    | true  | :redrawn     | 1  | false
  uneven      | 10 | :uneven   | true  | :redrawn     | 1  | false
}

pub fn Shape.season(self, year: Int, edit rng: random.Rng) -> List<Game> {
  var games = invented.season(year, edit rng), played = Map<TeamId, Int>()
  if @play.games is some(count) { games.truncate(count) }
  for edit game in games {
    @play.reshape(edit game.home, year, edit rng)
    @play.reshape(edit game.away, year, edit rng)
    if @penalized { invented.add_penalties(edit game, edit rng) }
    @roster.dress(edit game.home, year, edit played, edit rng)
    @roster.dress(edit game.away, year, edit played, edit rng)
    count_in_ticks(edit game.home, Second(@ticks))
    count_in_ticks(edit game.away, Second(@ticks))
  }

  games
}

// What becomes of the shifts, and how many games a season keeps if it doesn't keep them all.
// - `cut_off` stops after two minutes.
// - `shuffled` has each sheet's shifts in a random order.
// - `uneven` has 18 runners change one by one after 20 to 100 seconds, so it has fewer shifts.
pub table Play | games: Size? {
  whole        | none
  cut_off      | 1
  shuffled     | none
  uneven       | none
}

fn Play.reshape(self, edit sheet: Sheet, year: Int, edit rng: random.Rng) {
  match self {
    :whole => {}
    :cut_off => sheet.shifts.retain(shift => shift.enter < 120)
    :shuffled => rng.shuffle(edit sheet.shifts)
    :uneven => sheet.shifts = uneven_shifts(sheet.team, year, edit rng)
  }
}

// Runners 2 to 19 each keep to one spot, which is how a penalty finds the shifts to cut.
fn uneven_shifts(team: TeamId, year: Int, edit rng: random.Rng) -> List<Shift> {
  end = Second(invented.game_seconds)
  var shifts = [Shift { player: invented.player(team, year, 1), enter: 0, exit: end }].list()
  for spot in 0..invented.spots {
    var enter = Second(0), number = 2 + spot
    while enter < end {
      exit = min(enter + Second(rng.between(20, 100)), end)
      shifts.push(Shift { player: invented.player(team, year, number), enter, exit })
      enter = exit
      number = if number + invented.spots <= 19 { number + invented.spots } else { 2 + spot }
    }
  }

  shifts
}

// Who dresses for each game.
pub type Roster =
  | fixed
  | call_ups     // Three of 20 spare runners do, so no two rosters are alike.
  | three_sets   // Three sets of runners take turns, which makes a roster of 46.
  | two_goalies  // A team's goalies take alternate games.
  | redrawn      // They do, and each game's runners are also drawn from 25.

// `played` counts each team's games so far this season.
fn Roster.dress(
  self,
  edit sheet: Sheet,
  year: Int,
  edit played: Map<TeamId, Int>,
  edit rng: random.Rng,
) {
  played.increment(sheet.team)
  goalie = if played[sheet.team] % 2 == 0 { second_goalie } else { 1 }
  var runners = List.filled_by(25, i => 2 + i)
  match self {
    :fixed => {}
    :call_ups => call_up_spares(edit sheet, edit rng)
    :three_sets => {
      for edit shift in sheet.shifts { shift.player += 20 * (shift.enter / 300 % 3) }
    }
    :two_goalies => renumber(edit sheet, year, goalie, runners)
    :redrawn => {
      rng.shuffle(edit runners)
      renumber(edit sheet, year, goalie, runners)
    }
  }
}

const second_goalie = 30

fn call_up_spares(edit sheet: Sheet, edit rng: random.Rng) {
  for spare in rng.sample(List.filled_by(20, i => 50 + i), 3) {
    resting = rng.between(2, 16)
    for edit shift in sheet.shifts {
      if invented.number(shift.player) == resting {
        shift.player = sheet.team * 1_000_000 + PlayerId(spare)
      }
    }
  }
}

// Gives the sheet's shifts and penalties to the players who wear these numbers.
fn renumber(edit sheet: Sheet, year: Int, goalie: Int, runners: [Int]) {
  dressed = ([goalie].list() + runners).map(number => invented.player(sheet.team, year, number))
  for edit shift in sheet.shifts { shift.player = dressed[invented.number(shift.player) - 1] }
  for edit penalty in sheet.penalties {
    penalty.player = dressed[invented.number(penalty.player) - 1]
  }
}

fn count_in_ticks(edit sheet: Sheet, ticks: Second) {
  for edit goal in sheet.goals { goal *= ticks }
  for edit shift in sheet.shifts {
    shift = Shift { ..shift, enter: ticks * shift.enter, exit: ticks * shift.exit }
  }

  for edit penalty in sheet.penalties {
    penalty = Penalty { ..penalty, start: ticks * penalty.start, end: ticks * penalty.end }
  }
}
