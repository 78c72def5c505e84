// Finds who shared the floor in box lacrosse, and how each lineup fared.
//
// Add games to a League as shift times, goals and penalties, and then ask it questions. It keeps
// them as a succinct interval graph, in a few bytes for each shift. The end of README.md explains
// the code's own words, such as outing and squad.

pub module

part storing, scopes, on_floor, flagged, groups, rankings, rules
part proofs/floor, proofs/groups, proofs/rankings, proofs/rules

import ./core/graph { Added, Graph }
import ./core/marks { Marks }
import ./core/sheets
import ./core/squads { Squad, Squads }
import ./core/strengths { Timeline, clock, limit_of, short_by, strength_of }
import ./core/stretches { Crowd }
import ./core/sums
import ./core/tally as tallies { measured }
import ./core/tidy { Slot, Tidied, Turn, are_playing, head_count }

pub type PlayerId = sheets.PlayerId
pub type TeamId = sheets.TeamId
pub type Second = sheets.Second
pub type Shift = sheets.Shift
pub type Penalty = sheets.Penalty
pub type Sheet = sheets.Sheet
pub type Game = sheets.Game
pub type Refusal = sheets.Refusal
pub type Strength = strengths.Strength
pub type Tally = tallies.Tally
pub type Shared = tallies.Shared
pub type Measure = tallies.Measure
pub type Count = tallies.Count

// Games are numbered from 0, in the order that they were added.
pub type GameId = Int

// Five runners and a goalie, or six runners when the goalie is pulled.
const players_in_box_lacrosse = 6

pub type League {
  pub readonly max_players: Size,
  games: List<StoredGame>,
  graph: Graph,
  squads: Squads,
  crowds: List<Crowd>,
  shifts: Size,
  pub readonly history: ProofOnly<List<Game>> = proof_only([]),  // Every game, as it was added.
  origins: ProofOnly<List<Origin>> = proof_only([]),
}
  claim @games.size == @history.size and @origins.size == outings_before(@games, @games.size)
  claim @graph.added.size == @origins.size and @squads.by_outing.size == @origins.size
  claim are_origins(@origins, @games)
  // Every answer counts a goal each time that it's listed.
  claim every game in @history {
    sheets.lists_goals_once(game.home) and sheets.lists_goals_once(game.away)
  }
  claim every id, game in @history {
    is_sheet(@squads.all, @games[id].squads[0], game.season, game.home)
      and is_sheet(@squads.all, @games[id].squads[1], game.season, game.away)
      and @games[id].season == game.season
      and @games[id].timeline.game == game
  }
  // At an outing's strength, each player's stored turns have just the seconds that their shifts
  // did. Each place has just its own seconds and goals, and just the flagged ones are noted as
  // flagged.
  claim every outing, origin in @origins {
    is_outing(
      @squads.all,
      @squads.by_outing[outing],
      @graph.added[outing],
      @history[origin.game],
      origin.number,
      @max_players,
    )
  }
  // A game's crowds have just the seconds at which a team had too many players.
  claim first_crowd(@games, @games.size) == @crowds.size
  claim every id, game in @history {
    first_crowd(@games, id) <= @games[id].crowds_end <= @crowds.size
      and are_crowds_in(game, @max_players, @crowds[first_crowd(@games, id)..@games[id].crowds_end])
  }

// Side 0 is the home team's.
pub spec fn sheet_of(game: Game, side: Int) -> Sheet { sheets.sheet_of(game, side) }

// The seconds that count toward one of a team's numbers: all of them, or one for each goal.
pub spec fn moments(game: Game, side: Int, max_players: Int, measure: Measure) -> [Int] {
  all = match measure.count {
    :seconds => range_list(0, 1 << 32)
    :goals_for => sheet_of(game, side).goals.map(second => Int(second))
    :goals_against => sheet_of(game, 1 - side).goals.map(second => Int(second))
  }

  if measure.is_flagged { all.filter(second => is_crowded(game, max_players, second)) } else { all }
}

// Says whether either team had too many players at this second.
pub spec fn is_crowded(game: Game, max_players: Int, second: Int) -> Bool {
  has_too_many(game.home, max_players, second) or has_too_many(game.away, max_players, second)
}

pub spec fn has_too_many(sheet: Sheet, max_players: Int, second: Int) -> Bool {
  head_count(sheet.shifts, second) > limit_of(sheet, max_players, second)
}

// A stretch is flagged if either team has more on the floor than `max_players`, less the number
// that it's short.
pub fn League.new(max_players: Size = players_in_box_lacrosse) -> League {
  claim result.history.size == 0 and result.max_players == max_players

  League { max_players, games: [], graph: Graph.new(), squads: Squads.new(), crowds: [], shifts: 0 }
}

// Adds a game, at any time and in any order of seasons, and returns its number.
pub fn League.add_game(edit self, game: Game) -> GameId fails Refusal {
  claim terminates
  claim succeeds == sheets.is_acceptable(game)
  claim if fails { identical(self, old self) }
  claim if fails Refusal(refusal) { refusal.is_true_of(game) }
  claim if succeeds {
    @history == old @history + [game] and result == old @history.size
  }

  claim @max_players == old @max_players

  @store(game, sheets.accept(game))
  @games.size - 1
}

pub fn League.game_count(self) -> Size {
  claim result == @history.size

  @games.size
}

pub fn League.shift_count(self) -> Size { @shifts }

// Estimates the memory that's in use, apart from the room that lists keep for growing.
pub fn League.size_in_bytes(self) -> Int {
  // These are the sizes of a StoredGame and a Crowd.
  records = @games.sum(game => 64 + game.timeline.size_in_bytes()) + 32 * @crowds.size
  @graph.size_in_bytes() + @squads.size_in_bytes() + records
}
