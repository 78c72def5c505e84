// Finds who shared the floor in box lacrosse, and how each lineup fared.
//
// Add games to a League as shift times and goals, and then ask it questions. It keeps them as a
// succinct interval graph, in a few bytes for each shift.

pub module

part groups, rankings

import ./core/crowds { Crowd }
import ./core/graph { Graph, Mark }
import ./core/order { Side, Slot }
import ./core/packed { Packed }
import ./core/sheets
import ./core/tally as tallies
import ./core/tidy { Tidied }
import ./core/times { Times }

pub type PlayerId = sheets.PlayerId
pub type TeamId = sheets.TeamId
pub type Second = sheets.Second
pub type Shift = sheets.Shift
pub type Sheet = sheets.Sheet
pub type Game = sheets.Game
pub type Refusal = sheets.Refusal
pub type Tally = tallies.Tally

// Games are numbered from 0, in the order that they were added.
pub type GameId = Int

// Each team's players, in order of their ids.
pub data OnFloor { home: List<PlayerId>, away: List<PlayerId>, is_flagged: Bool }

// A time in which one team or both had too many players, with the most that each had. Like a shift,
// it has a goal at its last second and not one at its first.
pub data Stretch { game: GameId, from: Second, to: Second, most_home: Size, most_away: Size }

// Which games a question is about. Each part that's given narrows it, and both seasons are
// included.
pub data Scope {
  first_season: Int = Int.min_value(),
  last_season: Int = Int.max_value(),
  team: TeamId? = none,
  game: GameId? = none,
}

// Five runners and a goalie, or six runners when the goalie is pulled.
const players_in_box_lacrosse = 6

// The indexes start..end of one of a League's lists.
type Range { start: Size, end: Size }

// Where one game's part of each list is.
type StoredGame {
  season: Int,
  home: TeamId,
  away: TeamId,
  positions: Range,
  time_zero: Size,
  roster: Range,
  home_size: Size,
  goals: Range,
  crowds: Range,
}

type Appearance { game: u32, slot: Slot }
type Goal { place: Size, scorer: Side }

// Games lie end to end in each list, and in time: one begins when the last one's last player left.
pub type League {
  pub readonly max_players: Size,
  games: List<StoredGame>,
  graph: Graph,
  times: Times,             // The time of each position in the graph.
  rosters: Packed,          // The player in each slot.
  first_entrances: Packed,  // How far into the game each slot's first entrance is.
  // Twice how far into the game each goal's place is, plus 1 if the away team scored.
  goals: Packed,
  crowds: List<Crowd>,
  appearances: Map<PlayerId, List<Appearance>>,
}

// A stretch is flagged if either team has more than `max_players` on the floor.
pub fn League.new(max_players: Size = players_in_box_lacrosse) -> League {
  League {
    max_players,
    games: [],
    graph: Graph.new(),
    times: Times.new(),
    rosters: Packed.new(),
    first_entrances: Packed.new(),
    goals: Packed.new(),
    crowds: [],
    appearances: Map(),
  }
}

// Adds a game, at any time and in any order of seasons, and returns its number.
pub fn League.add_game(edit self, game: Game) -> GameId fails Refusal {
  tested claim succeeds == sheets.is_acceptable(game)
  claim if fails { identical(self, old self) }

  @store(game, sheets.accept(game))
  @games.size - 1
}

fn League.store(edit self, game: Game, tidied: [Tidied; 2]) {
  timeline = order.timeline(game, tidied)
  found = crowds.find(timeline, @max_players)
  time_zero = @times.last
  var marks = List<Mark>(), goals = List<Size>()
  for event in timeline.events {
    match event.action {
      :goal(side) => goals.push(2 * marks.size + Int(side))
      :exit(slot) | :entrance(slot) => {
        marks.push(Mark { slot, is_entrance: event.action is :entrance(_) })
        @times.push(time_zero + event.second)
      }
    }
  }

  for slot, player in timeline.roster {
    @appearances.get_or_insert(player, [])
      .push(Appearance { game: u32(@games.size), slot: Slot(slot) })
  }

  @games.push(StoredGame {
    season: game.season,
    home: game.home.team,
    away: game.away.team,
    positions: Range { start: @graph.size(), end: @graph.size() + marks.size },
    time_zero,
    roster: Range { start: @rosters.size, end: @rosters.size + timeline.roster.size },
    home_size: timeline.home_size,
    goals: Range { start: @goals.size, end: @goals.size + goals.size },
    crowds: Range { start: @crowds.size, end: @crowds.size + found.size },
  })

  @first_entrances.extend(@graph.extend(marks, timeline.roster.size))
  @rosters.extend(timeline.roster.map(player => Size(player)))
  @goals.extend(goals)
  @crowds.extend(found)
}

pub fn League.game_count(self) -> Size { @games.size }

pub fn League.shift_count(self) -> Size { @graph.size() / 2 }

// Estimates the memory that's in use, apart from the room that lists keep for growing.
pub fn League.size_in_bytes(self) -> Int {
  lists = @rosters.size_in_bytes() + @first_entrances.size_in_bytes() + @goals.size_in_bytes()

  // These are the sizes of a StoredGame, a Crowd, a Map's entry and an Appearance.
  records = 96 * @games.size + 32 * @crowds.size + 48 * @appearances.size + 8 * @rosters.size
  @graph.size_in_bytes() + @times.size_in_bytes() + lists + records
}

// Returns the players that a goal at this second would belong to, or none if there's no such game.
// At the second of a change those are the outgoing players, and a second later the incoming ones.
pub fn League.on_floor(self, game: GameId, second: Second) -> OnFloor? {
  stored = try @games.get(game)
  positions = stored.positions
  place = @times.first_at_least(stored.time_zero + second, positions.start, positions.end)
  var slots = @graph.slots_at(place), home = List<PlayerId>(), away = List<PlayerId>()
  slots.sort()
  for slot in slots {
    edit players = if order.side_of(slot, stored.home_size) == :home { home } else { away }
    players.push(@player(stored, slot))
  }

  is_flagged = @crowds_in(stored).any(crowd => crowd.span.covers(place - positions.start))
  OnFloor { home, away, is_flagged }
}

// Returns the stretches with too many players, by game and then by time. A scope's team chooses the
// games that it played in, whichever team had too many.
pub fn League.flagged(self, scope: Scope = Scope {}) -> List<Stretch> {
  var stretches = List<Stretch>()
  for id, game in @games {
    if not Side.all.any(side => scope.includes(id, game, side)) { continue }
    for crowd in @crowds_in(game) {
      span = crowd.span.moved_by(game.positions.start)
      stretches.push(Stretch {
        game: id,
        from: Second(@times.get(span.from) - game.time_zero),
        to: Second(@times.get(span.to) - game.time_zero),
        most_home: crowd.peaks[Int(Side.home)],
        most_away: crowd.peaks[Int(Side.away)],
      })
    }
  }

  stretches
}

fn League.crowds_in(self, game: StoredGame) -> [Crowd] {
  @crowds[game.crowds.start..game.crowds.end]
}

fn League.player(self, game: StoredGame, slot: Slot) -> PlayerId {
  PlayerId(@rosters.get(game.roster.start + slot))
}

fn League.goal(self, game: StoredGame, index: Size) -> Goal {
  code = @goals.get(index)
  Goal { place: game.positions.start + code / 2, scorer: if code % 2 == 0 { :home } else { :away } }
}

fn StoredGame.team(self, side: Side) -> TeamId {
  if side == :home { @home } else { @away }
}

fn Scope.includes(self, id: GameId, game: StoredGame, side: Side) -> Bool {
  @first_season <= game.season <= @last_season
    and (@game is none or @game == id)
    and (@team is none or @team == game.team(side))
}
