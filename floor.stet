// Finds who shared the floor in box lacrosse, and how each lineup fared.
//
// Add games to a League as shift times and goals, and then ask it questions. It keeps them as a
// succinct interval graph, in a few bytes for each shift.

pub module

import ./core/graph { Graph, Mark }
import ./core/order { Side, Slot }
import ./core/packed { Packed }
import ./core/sheets
import ./core/times { Times }

pub type PlayerId = sheets.PlayerId
pub type TeamId = sheets.TeamId
pub type Second = sheets.Second
pub type Shift = sheets.Shift
pub type Sheet = sheets.Sheet
pub type Game = sheets.Game
pub type Refusal = sheets.Refusal

// Games are numbered from 0, in the order that they were added.
pub type GameId = Int

// Each team's players, in order of their ids.
pub data OnFloor { home: List<PlayerId>, away: List<PlayerId> }

// The indexes start..end of one of a League's lists.
type Range { start: Size, end: Size }

// Where one game's part of each list is.
type StoredGame {
  season: Int,
  home: TeamId,
  away: TeamId,
  positions: Range,
  time_zero: Size,
  roster: Range,
  home_size: Size,
  goals: Range,
}

// Games lie end to end in each list, and in time: one begins when the last one's last player left.
pub type League {
  games: List<StoredGame>,
  graph: Graph,
  times: Times,             // The time of each position in the graph.
  rosters: Packed,          // The player in each slot.
  first_entrances: Packed,  // How far into the game each slot's first entrance is.
  // Twice how far into the game each goal's place is, plus 1 if the away team scored.
  goals: Packed,
}

pub fn League.new() -> League {
  League {
    games: [],
    graph: Graph.new(),
    times: Times.new(),
    rosters: Packed.new(),
    first_entrances: Packed.new(),
    goals: Packed.new(),
  }
}

// Adds a game, at any time and in any order of seasons, and returns its number.
pub fn League.add_game(edit self, game: Game) -> GameId fails Refusal {
  claim succeeds == sheets.is_acceptable(game)
  claim if fails { identical(self, old self) }

  sheets.validate(game)
  @store(game)
  @games.size - 1
}

fn League.store(edit self, game: Game) {
  timeline = order.timeline(game)
  time_zero = @times.last
  var marks = List<Mark>(), goals = List<Size>()
  for event in timeline.events {
    match event.action {
      :goal(side) => goals.push(2 * marks.size + Int(side))
      :exit(slot) | :entrance(slot) => {
        marks.push(Mark { slot, is_entrance: event.action is :entrance(_) })
        @times.push(time_zero + event.second)
      }
    }
  }

  @games.push(StoredGame {
    season: game.season,
    home: game.home.team,
    away: game.away.team,
    positions: Range { start: @graph.size(), end: @graph.size() + marks.size },
    time_zero,
    roster: Range { start: @rosters.size, end: @rosters.size + timeline.roster.size },
    home_size: timeline.home_size,
    goals: Range { start: @goals.size, end: @goals.size + goals.size },
  })

  @first_entrances.extend(@graph.extend(marks, timeline.roster.size))
  @rosters.extend(timeline.roster.map(player => Size(player)))
  @goals.extend(goals)
}

pub fn League.game_count(self) -> Size { @games.size }

pub fn League.shift_count(self) -> Size { @graph.size() / 2 }

// Returns the players that a goal at this second would belong to, or none if there's no such game.
// At the second of a change those are the outgoing players, and a second later the incoming ones.
pub fn League.on_floor(self, game: GameId, second: Second) -> OnFloor? {
  stored = try @games.get(game)
  positions = stored.positions
  place = @times.first_at_least(stored.time_zero + second, positions.start, positions.end)
  var slots = @graph.slots_at(place), home = List<PlayerId>(), away = List<PlayerId>()
  slots.sort()
  for slot in slots {
    edit players = if stored.side_of(slot) == :home { home } else { away }
    players.push(@player(stored, slot))
  }

  OnFloor { home, away }
}

fn League.player(self, game: StoredGame, slot: Slot) -> PlayerId {
  PlayerId(@rosters.get(game.roster.start + slot))
}

fn StoredGame.side_of(self, slot: Slot) -> Side {
  if slot < @home_size { :home } else { :away }
}
