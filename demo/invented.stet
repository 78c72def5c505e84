// Invents seasons of box lacrosse, for the demo and the benchmark. Each game is four quarters of 15
// minutes. Five runners change often and one at a time, in front of a goalie who stays on.

import floor { Game, Penalty, PlayerId, Second, Sheet, Shift, TeamId }
import random

pub const team_count = 10
pub const game_seconds = 3600

const quarter_seconds = 900

// Each of the five runners' spots is shared by three players, who take turns.
pub const spots = 5
const players_per_spot = 3

// A player's id is their team's, then how many have worn their number before, and then the number.
// The goalie wears 1, and runners 2 to 16. A career lasts eight seasons.
pub fn player(team: TeamId, season: Int, number: Int) -> PlayerId {
  PlayerId(Int(team) * 1_000_000 + (season + number) / 8 * 100 + number)
}

pub fn number(id: PlayerId) -> Int { Int(id) % 100 }

// Every team's goalie in each of these seasons. One who played in several comes several times.
pub fn goalies(first_year: Int, last_year: Int) -> List<PlayerId> {
  var found = List<PlayerId>()
  for year in first_year..=last_year {
    for team in 1..=team_count { found.push(player(TeamId(team), year, 1)) }
  }

  found
}

// Every team is at home once to every other.
pub fn season(year: Int, edit rng: random.Rng) -> List<Game> {
  var games = List<Game>()
  for home in 1..=team_count {
    for away in 1..=team_count {
      if home == away { continue }
      home_sheet = sheet(TeamId(home), year, edit rng)
      games.push(Game { season: year, home: home_sheet, away: sheet(TeamId(away), year, edit rng) })
    }
  }

  games
}

const penalties_per_team = 6
const penalty_seconds = 120

// The same kind of season, with a dozen penalties in each game.
pub fn season_with_penalties(year: Int, edit rng: random.Rng) -> List<Game> {
  var games = season(year, edit rng)
  for edit game in games { add_penalties(edit game, edit rng) }
  games
}

pub fn add_penalties(edit game: Game, edit rng: random.Rng) {
  penalize(edit game.home, game.season, edit game.away.goals, edit rng)
  penalize(edit game.away, game.season, edit game.home.goals, edit rng)
}

// Each penalty leaves one of the runners' spots empty, and may overlap the next.
fn penalize(edit ours: Sheet, year: Int, edit allowed: List<Second>, edit rng: random.Rng) {
  window = (game_seconds - penalty_seconds) / penalties_per_team
  first_spot = rng.below(spots)
  for i in 0..penalties_per_team {
    spot = (first_spot + i) % spots
    start = Second(i * window + rng.below(window))
    var end = start + penalty_seconds

    // A goal sets the player free early.
    if rng.chance(0.4) {
      end = start + Second(rng.between(1, penalty_seconds))
      allowed.push_unique(end)
    }

    ours.penalties.push(Penalty { player: player(ours.team, year, 2 + spot), start, end })
    ours.shifts = without(ours.shifts, spot, start, end)
  }
}

// Cuts a time out of the shifts of one spot's runners.
fn without(shifts: [Shift], spot: Int, start: Second, end: Second) -> List<Shift> {
  var kept = List<Shift>()
  for shift in shifts {
    if number(shift.player) == 1 or (number(shift.player) - 2) % spots != spot {
      kept.push(shift)
      continue
    }

    if shift.enter < start { kept.push(Shift { ..shift, exit: min(shift.exit, start) }) }
    if shift.exit > end { kept.push(Shift { ..shift, enter: max(shift.enter, end) }) }
  }

  kept
}

fn sheet(team: TeamId, year: Int, edit rng: random.Rng) -> Sheet {
  var shifts = [Shift { player: player(team, year, 1), enter: 0, exit: game_seconds }].list()
  for start in 0..game_seconds by quarter_seconds {
    end = start + quarter_seconds
    var whistles = [start].list()
    while whistles[whistles.size - 1] < end - 60 {
      whistles.push(whistles[whistles.size - 1] + rng.between(20, 50))
    }

    for spot in 0..spots {
      var enter = start, turn = 0
      for i in 1..=whistles.size {
        // A line is called off together, and its players reach the bench within a few seconds.
        exit = if i == whistles.size { end } else { whistles[i] + rng.below(5) }

        // Now and then the scorekeeper is late to note an exit.
        late = if exit < end and rng.chance(0.002) { rng.between(1, 8) } else { 0 }
        id = player(team, year, 2 + turn * spots + spot)
        shifts.push(Shift { player: id, enter: Second(enter), exit: Second(exit + late) })
        enter = exit

        // The lines usually roll in order, but the coach mixes them too.
        turn = if rng.chance(0.85) { i % players_per_spot } else { rng.below(players_per_spot) }
      }
    }
  }

  Sheet { team, shifts, goals: goals(shifts, edit rng) }
}

// Numbers 4 and 6 have a knack together, which the rankings ought to find.
fn goals(shifts: [Shift], edit rng: random.Rng) -> List<Second> {
  var scored = List.filled_by(rng.between(4, 14), _ => Second(rng.between(1, game_seconds)))
  sixes = shifts.filter(shift => number(shift.player) == 6)
  for four in shifts {
    if number(four.player) != 4 or not rng.chance(0.1) { continue }
    if sixes.any(six => six.enter < four.exit <= six.exit) { scored.push(four.exit) }
  }

  Set.of(scored).keys()
}
