// Finds who shared the floor in box lacrosse, and how each lineup fared.
//
// Add games to a League as shift times and goals, and then ask it questions. It keeps them as a
// succinct interval graph, in a few bytes for each shift.

pub module

part groups, rankings

import ./core/graph { Graph }
import ./core/marks { Marks }
import ./core/notes { FlaggedPart, Goal }
import ./core/sheets
import ./core/squads { Squad, Squads }
import ./core/stretches { Crowd }
import ./core/tally as tallies
import ./core/tidy { Slot, Tidied }
import ./core/vectors

pub type PlayerId = sheets.PlayerId
pub type TeamId = sheets.TeamId
pub type Second = sheets.Second
pub type Shift = sheets.Shift
pub type Sheet = sheets.Sheet
pub type Game = sheets.Game
pub type Refusal = sheets.Refusal
pub type Tally = tallies.Tally
pub type Shared = tallies.Shared

// Games are numbered from 0, in the order that they were added.
pub type GameId = Int

// Each team's players, in order of their ids.
pub data OnFloor { home: List<PlayerId>, away: List<PlayerId>, is_flagged: Bool }

// A time in which one team or both had too many players, with the most that each had. Like a shift,
// it has a goal at its last second and not one at its first.
pub data Stretch { game: GameId, from: Second, to: Second, most_home: Size, most_away: Size }

// Which games a question is about. Each part that's given narrows it, and both seasons are
// included.
pub data Scope {
  first_season: Int = Int.min_value(),
  last_season: Int = Int.max_value(),
  team: TeamId? = none,
  game: GameId? = none,
}

// Five runners and a goalie, or six runners when the goalie is pulled.
const players_in_box_lacrosse = 6

// A game's squads are its home team's and its away team's, and its crowds end at `crowds_end`.
type StoredGame { season: Int, squads: [Size; 2], crowds_end: Size }

// Game g's outings in the graph are 2g for the home team, and 2g + 1 for the away team.
pub type League {
  pub readonly max_players: Size,
  games: List<StoredGame>,
  graph: Graph,
  squads: Squads,
  crowds: List<Crowd>,
  shifts: Size,
}

// A stretch is flagged if either team has more than `max_players` on the floor.
pub fn League.new(max_players: Size = players_in_box_lacrosse) -> League {
  League { max_players, games: [], graph: Graph.new(), squads: Squads.new(), crowds: [], shifts: 0 }
}

// Adds a game, at any time and in any order of seasons, and returns its number.
pub fn League.add_game(edit self, game: Game) -> GameId fails Refusal {
  claim succeeds == sheets.is_acceptable(game)
  claim if fails { identical(self, old self) }

  @store(game, sheets.accept(game))
  @games.size - 1
}

fn League.store(edit self, game: Game, tidied: [Tidied; 2]) {
  proved require tidied[0].is_of(game.home.shifts), tidied[1].is_of(game.away.shifts)

  scored = game.home.goals + game.away.goals
  teams = [marks.arrange(tidied[0].turns, scored), marks.arrange(tidied[1].turns, scored)]
  var found = stretches.find(teams[0], teams[1], @max_players), own_squads: [Size; 2] = [0, 0]
  for side, team in [game.home.team, game.away.team] {
    var goals = List<Goal>()
    goals.reserve(scored.size)
    for placed in teams[side].goals {
      is_against = (placed.goal < game.home.goals.size) != (side == 0)
      goals.push(Goal { place: placed.place, is_against })
      if found.covers(scored[placed.goal]) {
        found.parts[side].push(FlaggedPart {
          place: placed.place,
          tally: tallies.one_goal(is_against),
        })
      }
    }

    @graph.add(teams[side], goals, found.parts[side])
    own_squads[side] = @squads.add(2 * @games.size + side, team, game.season, tidied[side].roster)
    @shifts += tidied[side].turns.size
  }

  @crowds.extend(found.crowds)
  @games.push(StoredGame { season: game.season, squads: own_squads, crowds_end: @crowds.size })
}

pub fn League.game_count(self) -> Size { @games.size }

pub fn League.shift_count(self) -> Size { @shifts }

// Estimates the memory that's in use, apart from the room that lists keep for growing.
pub fn League.size_in_bytes(self) -> Int {
  // These are the sizes of a StoredGame and a Crowd.
  @graph.size_in_bytes() + @squads.size_in_bytes() + 32 * @games.size + 24 * @crowds.size
}

// Returns the players that a goal at this second would belong to, or none if there's no such game.
// At the second of a change those are the outgoing players, and a second later the incoming ones.
pub simd fn League.on_floor(self, game: GameId, second: Second) -> OnFloor? {
  stored = try @games.get(game)
  (home_outing, away_outing) = (2 * game, 2 * game + 1)
  @graph.prefetch_second(home_outing, second)
  @graph.prefetch_second(away_outing, second)
  home_search = @graph.start_search(home_outing, second)
  away_search = @graph.start_search(away_outing, second)
  home_roster = @squads.all[stored.squads[0]].players
  away_roster = @squads.all[stored.squads[1]].players
  home_roster.prefetch(8)
  away_roster.prefetch(8)

  // All of that was done while the blocks were on their way.
  home_slots = @graph.finish_search(home_search)
  away_slots = @graph.finish_search(away_search)
  var home = vectors.chosen(home_roster, home_slots), away = vectors.chosen(away_roster, away_slots)
  if max(home_roster.size, away_roster.size) > marks.code_limit {
    for slot in @graph.large_slots(home_outing, second) { home.push(home_roster[slot]) }
    for slot in @graph.large_slots(away_outing, second) { away.push(away_roster[slot]) }
  }

  is_flagged = max(home.size, away.size) > @max_players
  OnFloor { home, away, is_flagged }
}

// Returns the stretches with too many players, by game and then by time. A scope's team chooses the
// games that it played in, whichever team had too many.
pub fn League.flagged(self, scope: Scope = Scope {}) -> List<Stretch> {
  var found = List<Stretch>()
  for id, game in @games {
    if not scope.has_season(game.season) or not (scope.game is none or scope.game == id) {
      continue
    }

    if not game.squads.any(squad => scope.has_squad(@squads.all[squad])) { continue }
    first = if id == 0 { 0 } else { @games[id - 1].crowds_end }
    for crowd in @crowds[first..game.crowds_end] {
      found.push(Stretch {
        game: id,
        from: crowd.from,
        to: crowd.to,
        most_home: crowd.peaks[0],
        most_away: crowd.peaks[1],
      })
    }
  }

  found
}

fn Scope.has_season(self, season: Int) -> Bool { @first_season <= season <= @last_season }

fn Scope.has_squad(self, squad: Squad) -> Bool {
  @has_season(squad.season) and (@team is none or @team == squad.team)
}

// Returns those of a squad's outings that are in the scope.
fn Scope.outings(self, squad: Squad) -> [Size] {
  if not @has_squad(squad) { return [] }
  game = @game else return squad.outings
  later = squad.outings[squad.outings.partition_point(outing => outing / 2 < game)..]
  later[..later.partition_point(outing => outing / 2 == game)]
}
