// Finds who shared the floor in box lacrosse, and how each lineup fared.
//
// Add games to a League as shift times and goals, and then ask it questions. It keeps them as a
// succinct interval graph, in a few bytes for each shift.

pub module

part groups, rankings

import ./core/graph { Graph }
import ./core/marks { Marks }
import ./core/notes { FlaggedPart, Goal }
import ./core/sheets
import ./core/squads { Squad, Squads }
import ./core/stretches { Crowd, Found }
import ./core/tally as tallies
import ./core/tidy { Slot, Tidied, are_playing, are_turns_of }
import ./core/vectors

pub type PlayerId = sheets.PlayerId
pub type TeamId = sheets.TeamId
pub type Second = sheets.Second
pub type Shift = sheets.Shift
pub type Sheet = sheets.Sheet
pub type Game = sheets.Game
pub type Refusal = sheets.Refusal
pub type Tally = tallies.Tally
pub type Shared = tallies.Shared

// Games are numbered from 0, in the order that they were added.
pub type GameId = Int

// Each team's players, in order of their ids.
pub data OnFloor { home: List<PlayerId>, away: List<PlayerId>, is_flagged: Bool }

// A time in which one team or both had too many players, with the most that each had. Like a shift,
// it has a goal at its last second and not one at its first.
pub data Stretch { game: GameId, from: Second, to: Second, most_home: Size, most_away: Size }

// Which games a question is about. Each part that's given narrows it, and both seasons are
// included.
pub data Scope {
  first_season: Int = Int.min_value(),
  last_season: Int = Int.max_value(),
  team: TeamId? = none,
  game: GameId? = none,
}

// Five runners and a goalie, or six runners when the goalie is pulled.
const players_in_box_lacrosse = 6

// A game's squads are its home team's and its away team's, and its crowds end at `crowds_end`.
type StoredGame { season: Int, squads: [Size; 2], crowds_end: Size }

// Game g's outings in the graph are 2g for the home team, and 2g + 1 for the away team.
pub type League {
  pub readonly max_players: Size,
  games: List<StoredGame>,
  graph: Graph,
  squads: Squads,
  crowds: List<Crowd>,
  shifts: Size,
  pub readonly history: ProofOnly<List<Game>> = proof_only([]),  // Every game, as it was added.
}
  claim @games.size == @history.size and @graph.added.size == 2 * @games.size
  // Each player's stored turns have just the seconds that their shifts did.
  claim every id, game in @history {
    is_sheet(@squads.all, @games[id].squads[0], @graph.added[2 * id].marks, game.home)
      and is_sheet(@squads.all, @games[id].squads[1], @graph.added[2 * id + 1].marks, game.away)
      and @games[id].season == game.season
      and @squads.all[@games[id].squads[0]].season == game.season
      and @squads.all[@games[id].squads[1]].season == game.season
  }

spec fn is_sheet(squads: [Squad], index: Size, team: Marks, sheet: Sheet) -> Bool {
  index < squads.size
    and squads[index].team == sheet.team
    and are_turns_of(squads[index].players, team.turns, sheet.shifts)
}

// A stretch is flagged if either team has more than `max_players` on the floor.
pub fn League.new(max_players: Size = players_in_box_lacrosse) -> League {
  claim result.history.size == 0 and result.max_players == max_players

  League { max_players, games: [], graph: Graph.new(), squads: Squads.new(), crowds: [], shifts: 0 }
}

// Adds a game, at any time and in any order of seasons, and returns its number.
pub fn League.add_game(edit self, game: Game) -> GameId fails Refusal {
  claim succeeds == sheets.is_acceptable(game)
  claim if fails { identical(self, old self) }
  claim if succeeds {
    @history == old @history + [game] and result == old @history.size
  }

  claim @max_players == old @max_players

  @store(game, sheets.accept(game))
  @games.size - 1
}

fn League.store(edit self, game: Game, tidied: [Tidied; 2]) {
  proved require tidied[0].is_of(game.home.shifts), tidied[1].is_of(game.away.shifts)
  claim @history == old @history + [game] and @max_players == old @max_players

  scored = game.home.goals + game.away.goals
  home = marks.arrange(tidied[0].turns, scored)
  away = marks.arrange(tidied[1].turns, scored)
  found = stretches.find(home, away, @max_players)
  add_outing(edit @graph, home, found, 0, scored, game.home.goals.size)
  add_outing(edit @graph, away, found, 1, scored, game.home.goals.size)
  own_squads = [
    @squads.add(2 * @games.size, game.home.team, game.season, tidied[0].roster),
    @squads.add(2 * @games.size + 1, game.away.team, game.season, tidied[1].roster),
  ]

  @shifts += tidied[0].turns.size + tidied[1].turns.size
  @crowds.extend(found.crowds)
  @games.push(StoredGame { season: game.season, squads: own_squads, crowds_end: @crowds.size })
  @history = proof_only(@history + [game])
}

// `scored` has the home team's goals first.
fn add_outing(
  edit graph: Graph,
  team: Marks,
  found: Found,
  side: Size,
  scored: [Second],
  home_goals: Size,
) {
  require side < 2
  proved require team.is_valid()
  claim graph.added.size == (old graph).added.size + 1
    and (old graph).added.is_prefix_of(graph.added)
  claim graph.added[graph.added.size - 1].marks == team

  var goals = List<Goal>(), parts = copy found.parts[side]
  goals.reserve(scored.size)
  for placed in team.goals {
    is_against = (placed.goal < home_goals) != (side == 0)
    goals.push(Goal { place: placed.place, is_against })
    if found.covers(scored[placed.goal]) {
      parts.push(FlaggedPart { place: placed.place, tally: tallies.one_goal(is_against) })
    }
  }

  graph.add(team, goals, parts)
}

pub fn League.game_count(self) -> Size { @games.size }

pub fn League.shift_count(self) -> Size { @shifts }

// Estimates the memory that's in use, apart from the room that lists keep for growing.
pub fn League.size_in_bytes(self) -> Int {
  // These are the sizes of a StoredGame and a Crowd.
  @graph.size_in_bytes() + @squads.size_in_bytes() + 32 * @games.size + 24 * @crowds.size
}

// Returns the players that a goal at this second would belong to, or none if there's no such game.
// At the second of a change those are the outgoing players, and a second later the incoming ones.
pub simd fn League.on_floor(self, game: GameId, second: Second) -> OnFloor? {
  claim (result is not none) == (0 <= game < @history.size)

  // These are just the players with a shift that began before this second, and hadn't ended.
  claim if result is some(now) {
    are_playing(now.home, @history[game].home.shifts, second)
      and are_playing(now.away, @history[game].away.shifts, second)
      and now.is_flagged == (now.home.size > @max_players or now.away.size > @max_players)
  }

  stored = try @games.get(game)
  (home_outing, away_outing) = (2 * game, 2 * game + 1)
  @graph.prefetch_second(home_outing, second)
  @graph.prefetch_second(away_outing, second)
  home_search = @graph.start_search(home_outing, second)
  away_search = @graph.start_search(away_outing, second)
  home_roster = @squads.all[stored.squads[0]].players
  away_roster = @squads.all[stored.squads[1]].players
  home_roster.prefetch(8)
  away_roster.prefetch(8)

  // All of that was done while the blocks were on their way.
  home_slots = @graph.finish_search(home_search)
  away_slots = @graph.finish_search(away_search)
  home = players_on(
    @graph,
    home_outing,
    second,
    home_roster,
    home_slots,
    proof_only(@history[game].home),
  )
  away = players_on(
    @graph,
    away_outing,
    second,
    away_roster,
    away_slots,
    proof_only(@history[game].away),
  )
  is_flagged = max(home.size, away.size) > @max_players
  OnFloor { home, away, is_flagged }
}

// Names the players in these slots, and then any in the slots that have no bit.
inline fn players_on(
  graph: Graph,
  outing: Size,
  second: Second,
  roster: [PlayerId],
  slots: u32,
  sheet: ProofOnly<Sheet>,
) -> List<PlayerId> {
  spec turns = graph.added[outing].marks.turns

  proved require outing < graph.added.size and are_turns_of(roster, turns, sheet.shifts)
  proved require every slot in 0..marks.code_limit {
    has_bit(slots, slot) == tidy.is_on(turns, slot, second)
  }

  claim are_playing(result, sheet.shifts, second)

  var players = vectors.chosen(roster, slots)
  if roster.size > marks.code_limit {
    large = graph.large_slots(outing, second)
    spec small = players
    for i, slot in large {
      invariant players == small + large[..i].map(done => roster.get(done) else 0)

      prove large.has(slot)
      players.push(roster[slot])
    }

    prove every slot in large {
      marks.code_limit <= slot < roster.size and tidy.is_on(turns, slot, second)
    }

    prove every player in small { player < roster[marks.code_limit] }
    prove every i, slot in large { players[small.size + i] == roster[slot] }
    prove tidy.is_rising(players)
    prove every slot in marks.code_limit..roster.size {
      not tidy.is_on(turns, slot, second) or players.has(roster[slot])
    }

    prove every player in small { players.has(player) }
    prove every player in players {
      small.has(player) or any slot in large { roster[slot] == player }
    }
  }

  prove every slot in 0..roster.size {
    not tidy.is_on(turns, slot, second) or players.has(roster[slot])
  }

  prove every player in players {
    any slot in 0..roster.size { roster[slot] == player and tidy.is_on(turns, slot, second) }
  }

  players
}

// Returns the stretches with too many players, by game and then by time. A scope's team chooses the
// games that it played in, whichever team had too many.
pub fn League.flagged(self, scope: Scope = Scope {}) -> List<Stretch> {
  var found = List<Stretch>()
  for id, game in @games {
    if not scope.has_season(game.season) or not (scope.game is none or scope.game == id) {
      continue
    }

    if not game.squads.any(squad => scope.has_squad(@squads.all[squad])) { continue }
    first = if id == 0 { 0 } else { @games[id - 1].crowds_end }
    for crowd in @crowds[first..game.crowds_end] {
      found.push(Stretch {
        game: id,
        from: crowd.from,
        to: crowd.to,
        most_home: crowd.peaks[0],
        most_away: crowd.peaks[1],
      })
    }
  }

  found
}

fn Scope.has_season(self, season: Int) -> Bool { @first_season <= season <= @last_season }

fn Scope.has_squad(self, squad: Squad) -> Bool {
  @has_season(squad.season) and (@team is none or @team == squad.team)
}

// Returns those of a squad's outings that are in the scope.
fn Scope.outings(self, squad: Squad) -> [Size] {
  if not @has_squad(squad) { return [] }
  game = @game else return squad.outings
  later = squad.outings[squad.outings.partition_point(outing => outing / 2 < game)..]
  later[..later.partition_point(outing => outing / 2 == game)]
}
