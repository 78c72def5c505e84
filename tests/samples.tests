// Games for the tests.

import floor {
  Game, League, Lineup, Penalty, PlayerId, Scope, Second, Sheet, Shift, Strength, Tally, TeamId,
}
import random
import ./model { Tick }

// No random game goes on past this second.
pub const last_second = 90

pub fn shift(player: PlayerId, enter: Second, exit: Second) -> Shift {
  Shift { player, enter, exit }
}

// The players from `first` to `last`, including both.
pub fn ids(first: PlayerId, last: PlayerId) -> List<PlayerId> {
  List.filled_by(last - first + 1, i => first + PlayerId(i))
}

// The same shift for each of these players.
pub fn unit(players: [PlayerId], enter: Second, exit: Second) -> List<Shift> {
  players.map(player => shift(player, enter, exit))
}

pub fn penalty(player: PlayerId, start: Second, end: Second) -> Penalty {
  Penalty { player, start, end }
}

pub fn tally(seconds: Size, goals_for: Size, goals_against: Size) -> Tally {
  Tally { seconds, goals_for, goals_against }
}

pub fn lineup(team: TeamId, players: [PlayerId], fared: Tally) -> Lineup {
  Lineup { team, players, tally: fared }
}

// A game of team 1 against team 2.
pub fn game(
  home: [Shift],
  away: [Shift] = [],
  scored: [Second] = [],
  allowed: [Second] = [],
) -> Game {
  Game {
    season: 2026,
    home: Sheet { team: 1, shifts: home, goals: scored },
    away: Sheet { team: 2, shifts: away, goals: allowed },
  }
}

// Player 6 serves a penalty from 60 to 150, and the away team scores as it starts and as it ends.
pub fn one_penalty(back_on: Second = 150) -> Game {
  home = unit(ids(1, 5), 0, 300) + [shift(6, 0, 60), shift(6, back_on, 300)]
  var played = game(home, unit(ids(21, 26), 0, 300), scored: [151, 200], allowed: [60, 150])
  played.home.penalties = [penalty(6, 60, 150)]
  played
}

pub fn league_of(games: [Game], max_players: Size = 6) -> League {
  var league = League.new(max_players)
  for each_game in games { _ = league.add_game(each_game) }
  league
}

// A league, the games that went into it, and a scope to ask about.
pub data RandomLeague { league: League, games: List<Game>, max_players: Size, scope: Scope }

// Its `max_players` is between these two, and may be either.
pub fn random_league(
  lowest_limit: Size,
  highest_limit: Size,
  edit rng: random.Rng,
) -> RandomLeague {
  games = random_games(edit rng)
  max_players = rng.between(lowest_limit, highest_limit)
  league = league_of(games, max_players)
  RandomLeague { league, games, max_players, scope: random_scope(edit rng) }
}

// The scope's seconds, as the plain version sees them.
pub fn RandomLeague.ticks(self) -> List<Tick> { model.ticks(@games, @max_players, @scope) }

// Messy games among three teams and ten players, who change teams often. They have many ties, and
// shifts that are empty, repeated or as long as the game. Some have no shifts at all.
fn random_games(edit rng: random.Rng) -> List<Game> {
  List.filled_by(rng.between(1, 4), _ => {
    var players = List.filled_by(10, i => PlayerId(i))
    rng.shuffle(edit players)
    home = random_sheet(players[..5], edit rng)
    Game { season: rng.between(2024, 2026), home, away: random_sheet(players[5..], edit rng) }
  })
}

fn random_sheet(players: [PlayerId], edit rng: random.Rng) -> Sheet {
  count = if rng.chance(0.1) { 0 } else { rng.below(60) }
  shifts = List.filled_by(count, _ => {
    enter = rng.below(last_second)
    length = rng.below(if rng.chance(0.05) { last_second } else { 9 })
    shift(players[rng.below(players.size)], Second(enter), Second(min(enter + length, last_second)))
  })

  goals = random_goals(edit rng)
  Sheet {
    team: TeamId(rng.between(1, 3)),
    shifts,
    goals,
    penalties: random_penalties(players, edit rng),
  }
}

// They're in any order, with none repeated.
pub fn random_goals(edit rng: random.Rng) -> List<Second> {
  Set.of(List.filled_by(rng.below(20), _ => Second(rng.between(1, last_second)))).keys()
}

// Half of all sheets have none. The rest have some that overlap, touch or take no time.
pub fn random_penalties(players: [PlayerId], edit rng: random.Rng) -> List<Penalty> {
  count = if rng.chance(0.5) { 0 } else { rng.between(1, 10) }
  List.filled_by(count, _ => {
    start = rng.below(last_second)
    end = min(start + rng.below(30), last_second)
    penalty(players[rng.below(players.size)], Second(start), Second(end))
  })
}

pub fn random_scope(edit rng: random.Rng) -> Scope {
  var scope = Scope {}
  if rng.chance(0.2) { scope.first_season = rng.between(2024, 2026) }
  if rng.chance(0.2) { scope.last_season = rng.between(2024, 2026) }
  if rng.chance(0.3) { scope.team = TeamId(rng.between(1, 3)) }
  if rng.chance(0.2) { scope.game = rng.between(-1, 3) }
  if rng.chance(0.5) { scope.strength = Strength.all[rng.below(3)] }
  scope
}
