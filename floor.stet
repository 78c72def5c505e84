// Finds who shared the floor in box lacrosse, and how each lineup fared.
//
// Add games to a League as shift times, goals and penalties, and then ask it questions. It keeps
// them as a succinct interval graph, in a few bytes for each shift.

pub module

part groups, rankings, rules, proofs/floor, proofs/groups, proofs/rankings, proofs/rules

import ./core/graph { Added, Graph }
import ./core/marks { Marks }
import ./core/phases { Phase }
import ./core/sheets
import ./core/squads { Squad, Squads }
import ./core/strengths { Timeline, clock, limit_of, short_by, strength_of }
import ./core/stretches { Crowd }
import ./core/sums
import ./core/tally as tallies { measured }
import ./core/tidy { Slot, Tidied, Turn, are_playing, head_count }
import ./core/vectors

pub type PlayerId = sheets.PlayerId
pub type TeamId = sheets.TeamId
pub type Second = sheets.Second
pub type Shift = sheets.Shift
pub type Penalty = sheets.Penalty
pub type Sheet = sheets.Sheet
pub type Game = sheets.Game
pub type Refusal = sheets.Refusal
pub type Strength = strengths.Strength
pub type Tally = tallies.Tally
pub type Shared = tallies.Shared
pub type Measure = tallies.Measure
pub type Count = tallies.Count

// Games are numbered from 0, in the order that they were added.
pub type GameId = Int

// Each team's players, in order of their ids, and how many players short it is.
pub data OnFloor {
  home: List<PlayerId>,
  away: List<PlayerId>,
  is_flagged: Bool,
  home_short: Size = 0,
  away_short: Size = 0,
}

// Which teams were over their limit at some second of a stretch.
pub type TooMany = home | away | both

// A time in which one team or both had too many players, with the most that each had. Like a shift,
// it has a goal at its last second and not one at its first.
pub data Stretch {
  game: GameId,
  from: Second,
  to: Second,
  most_home: Size,
  most_away: Size,
  too_many: TooMany,
}

// Which games a question is about. Each part that's given narrows it, and both seasons are
// included. A strength is seen from the counted players' side, and leaves just its seconds and
// goals.
pub data Scope {
  first_season: Int = Int.min_value(),
  last_season: Int = Int.max_value(),
  team: TeamId? = none,
  game: GameId? = none,
  strength: Strength? = none,
}

// Five runners and a goalie, or six runners when the goalie is pulled.
const players_in_box_lacrosse = 6

// A game's squads are its home team's and its away team's, and its crowds end at `crowds_end`.
type StoredGame {
  season: Int,
  squads: [Size; 2],
  first_outing: Size,
  crowds_end: Size,
  timeline: Timeline,
}

// A game has two outings for each of the home team's strengths: that team's, and then the away
// team's.
inline fn StoredGame.home_outing(self, strength: Strength) -> Int {
  @first_outing + 2 * Int(strength)
}

// If nobody was ever short, it only has those at even strength.
inline fn StoredGame.outings_end(self) -> Int {
  @first_outing + if @timeline.spells.is_empty() { 2 } else { 6 }
}

pub type League {
  pub readonly max_players: Size,
  games: List<StoredGame>,
  graph: Graph,
  squads: Squads,
  crowds: List<Crowd>,
  shifts: Size,
  pub readonly history: ProofOnly<List<Game>> = proof_only([]),  // Every game, as it was added.
  origins: ProofOnly<List<Origin>> = proof_only([]),
}
  claim @games.size == @history.size and @origins.size == outings_before(@games, @games.size)
  claim @graph.added.size == @origins.size and @squads.by_outing.size == @origins.size
  claim are_origins(@origins, @games)
  // Every answer counts a goal each time that it's listed.
  claim every game in @history {
    sheets.lists_goals_once(game.home) and sheets.lists_goals_once(game.away)
  }
  claim every id, game in @history {
    is_sheet(@squads.all, @games[id].squads[0], game.season, game.home)
      and is_sheet(@squads.all, @games[id].squads[1], game.season, game.away)
      and @games[id].season == game.season
      and @games[id].timeline.game == game
  }
  // At an outing's strength, each player's stored turns have just the seconds that their shifts
  // did. Each place has just its own seconds and goals, and just the flagged ones are noted as
  // flagged.
  claim every outing, origin in @origins {
    is_outing(
      @squads.all,
      @squads.by_outing[outing],
      @graph.added[outing],
      @history[origin.game],
      origin.number,
      @max_players,
    )
  }
  // A game's crowds have just the seconds at which a team had too many players.
  claim first_crowd(@games, @games.size) == @crowds.size
  claim every id, game in @history {
    first_crowd(@games, id) <= @games[id].crowds_end <= @crowds.size
      and are_crowds_in(game, @max_players, @crowds[first_crowd(@games, id)..@games[id].crowds_end])
  }

// Side 0 is the home team's.
pub spec fn sheet_of(game: Game, side: Int) -> Sheet { sheets.sheet_of(game, side) }

// The seconds that count toward one of a team's numbers: all of them, or one for each goal.
pub spec fn moments(game: Game, side: Int, max_players: Int, measure: Measure) -> [Int] {
  all = match measure.count {
    :seconds => range_list(0, 1 << 32)
    :goals_for => sheet_of(game, side).goals.map(second => Int(second))
    :goals_against => sheet_of(game, 1 - side).goals.map(second => Int(second))
  }

  if measure.is_flagged { all.filter(second => is_crowded(game, max_players, second)) } else { all }
}

// Says whether either team had too many players at this second.
pub spec fn is_crowded(game: Game, max_players: Int, second: Int) -> Bool {
  has_too_many(game.home, max_players, second) or has_too_many(game.away, max_players, second)
}

pub spec fn has_too_many(sheet: Sheet, max_players: Int, second: Int) -> Bool {
  head_count(sheet.shifts, second) > limit_of(sheet, max_players, second)
}

pub spec fn ever_has_too_many(sheet: Sheet, max_players: Int, from: Int, to: Int) -> Bool {
  any second in from + 1..to + 1 { has_too_many(sheet, max_players, second) }
}

// A stretch is flagged if either team has more on the floor than `max_players`, less the number
// that it's short.
pub fn League.new(max_players: Size = players_in_box_lacrosse) -> League {
  claim result.history.size == 0 and result.max_players == max_players

  League { max_players, games: [], graph: Graph.new(), squads: Squads.new(), crowds: [], shifts: 0 }
}

// Adds a game, at any time and in any order of seasons, and returns its number.
pub fn League.add_game(edit self, game: Game) -> GameId fails Refusal {
  claim terminates
  claim succeeds == sheets.is_acceptable(game)
  claim if fails { identical(self, old self) }
  claim if fails Refusal(refusal) { refusal.is_true_of(game) }
  claim if succeeds {
    @history == old @history + [game] and result == old @history.size
  }

  claim @max_players == old @max_players

  @store(game, sheets.accept(game))
  @games.size - 1
}

fn League.store(edit self, game: Game, tidied: [Tidied; 2]) {
  proved require tidied[0].is_of(game.home.shifts), tidied[1].is_of(game.away.shifts)
  proved require sheets.lists_goals_once(game.home), sheets.lists_goals_once(game.away)
  claim @history == old @history + [game] and @max_players == old @max_players

  (first_outing, timeline) = (@graph.outing_count(), Timeline.of(game))
  whole = Phase.whole(game, tidied, timeline, @max_players)
  proof crowds_of_turns_are_in_game(game, tidied, @max_players, whole.found.crowds)
  own_squads =
    add_phases(edit @graph, edit @squads, whole, timeline, game, tidied, proof_only(@max_players))

  spec before = @crowds
  @shifts += tidied[0].turns.size + tidied[1].turns.size
  @crowds.extend(whole.found.crowds)
  @games.push(StoredGame {
    season: game.season,
    squads: own_squads,
    first_outing,
    crowds_end: @crowds.size,
    timeline,
  })

  @history = proof_only(@history + [game])
  @origins = proof_only(@origins + origins_of(@games.size - 1, @graph.added.size - first_outing))
  proof one_more_game(old @origins, old @games, @origins, @games)

  prove @crowds[before.size..@crowds.size] == whole.found.crowds
  prove every id in 0..@games.size - 1 {
    @crowds[first_crowd(@games, id)..@games[id].crowds_end]
      == before[first_crowd(old @games, id)..(old @games)[id].crowds_end]
  }
}

// Adds all of a game's outings, and returns a squad that has each team's roster.
inline fn add_phases(
  edit graph: Graph,
  edit all: Squads,
  whole: Phase,
  timeline: Timeline,
  game: Game,
  tidied: [Tidied; 2],
  max_players: ProofOnly<Size>,
) -> [Size; 2] {
  proved require timeline.game == game,
    is_whole(whole, game, tidied, max_players),
    graph.added.size == all.by_outing.size
  claim is_growth(old graph, old all, graph, all)
  claim graph.added.size == (old graph).added.size + if timeline.spells.size == 0 { 2 } else { 6 }
  claim are_outings(graph, all, (old graph).added.size, 0, game, max_players)
  claim is_sheet(all.all, result[0], game.season, game.home)
    and is_sheet(all.all, result[1], game.season, game.away)

  if timeline.spells.is_empty() {
    proof whole_is_even(whole, timeline, tidied, max_players)
    return add_phase(edit graph, edit all, whole, :even, game, tidied, max_players)
  }

  (home, away) = (timeline.split(tidied[0].turns), timeline.split(tidied[1].turns))
  var latest: [Size; 2] = [0, 0]
  for at, strength in Strength.all {
    invariant is_growth(old graph, old all, graph, all)
      and graph.added.size == (old graph).added.size + 2 * at
    invariant are_outings(graph, all, (old graph).added.size, 0, game, max_players)
    invariant at == 0
      or (is_sheet(all.all, latest[0], game.season, game.home)
        and is_sheet(all.all, latest[1], game.season, game.away))

    prove Int(strength) == at
    proof strengths.turns_keep_their_seconds(game, strength, tidied[0].turns)
    proof strengths.turns_keep_their_seconds(game, strength, tidied[1].turns)
    phase = whole.at(strength, home[Int(strength)], away[Int(strength)], timeline)
    proof part_is_phase(phase, whole, game, strength, tidied, max_players)
    latest = add_phase(edit graph, edit all, phase, strength, game, tidied, max_players)
  }

  latest
}

// Adds both teams' outings at one of the home team's strengths, and returns their squads.
fn add_phase(
  edit graph: Graph,
  edit all: Squads,
  phase: Phase,
  strength: Strength,
  game: Game,
  tidied: [Tidied; 2],
  max_players: ProofOnly<Size>,
) -> [Size; 2] {
  proved require is_phase(phase, game, strength, tidied, max_players),
    graph.added.size == all.by_outing.size
  claim is_growth(old graph, old all, graph, all) and graph.added.size == (old graph).added.size + 2
  claim are_outings(graph, all, (old graph).added.size, 2 * Int(strength), game, max_players)
  claim is_sheet(all.all, result[0], game.season, game.home)
    and is_sheet(all.all, result[1], game.season, game.away)

  first = graph.outing_count()
  phase.add_outing(0, edit graph)
  phase.add_outing(1, edit graph)
  proof phase_is_tallied(graph.added[first], phase, game, 0, strength, tidied, max_players)
  proof phase_is_tallied(graph.added[first + 1], phase, game, 1, strength, tidied, max_players)
  [
    all.add(first, game.home.team, strength, game.season, tidied[0].roster),
    all.add(first + 1, game.away.team, strength.opposite(), game.season, tidied[1].roster),
  ]
}

pub fn League.game_count(self) -> Size {
  claim result == @history.size

  @games.size
}

pub fn League.shift_count(self) -> Size { @shifts }

// Estimates the memory that's in use, apart from the room that lists keep for growing.
pub fn League.size_in_bytes(self) -> Int {
  // These are the sizes of a StoredGame and a Crowd.
  records = @games.sum(game => 64 + game.timeline.size_in_bytes()) + 32 * @crowds.size
  @graph.size_in_bytes() + @squads.size_in_bytes() + records
}

// Returns the players that a goal at this second would belong to, or none if there's no such game.
// At the second of a change those are the outgoing players, and a second later the incoming ones.
pub simd fn League.on_floor(self, game: GameId, second: Second) -> OnFloor? {
  claim terminates
  claim never panics
  claim (result is not none) == (0 <= game < @history.size)

  // These are just the players with a shift that began before this second, and hadn't ended.
  claim if result is some(now) {
    are_playing(now.home, @history[game].home.shifts, second)
      and are_playing(now.away, @history[game].away.shifts, second)
      and now.is_flagged == is_crowded(@history[game], @max_players, second)
  }

  claim if result is some(now) {
    now.home_short == short_by(@history[game].home, second)
      and now.away_short == short_by(@history[game].away, second)
  }

  claim if result is some(now) {
    now.is_flagged
      == (now.home.size > max(@max_players - now.home_short, 0)
        or now.away.size > max(@max_players - now.away_short, 0))
  }

  stored = try @games.get(game)
  reading = stored.timeline.at(second)
  (short, time) = (reading.short, reading.clocks[Int(reading.strength())])
  home_outing = stored.home_outing(reading.strength())
  away_outing = home_outing + 1
  proof second_is_in_outing(self, game, 0, second)
  proof second_is_in_outing(self, game, 1, second)
  @graph.prefetch_second(home_outing, time)
  @graph.prefetch_second(away_outing, time)
  home_search = @graph.start_search(home_outing, time)
  away_search = @graph.start_search(away_outing, time)
  home_roster = @squads.all[stored.squads[0]].players
  away_roster = @squads.all[stored.squads[1]].players
  home_roster.prefetch(8)
  away_roster.prefetch(8)

  // All of that was done while the blocks were on their way.
  home_slots = @graph.finish_search(home_search)
  away_slots = @graph.finish_search(away_search)
  home = players_on(
    @graph,
    home_outing,
    time,
    home_roster,
    home_slots,
    proof_only(@history[game].home),
    proof_only(second),
  )
  away = players_on(
    @graph,
    away_outing,
    time,
    away_roster,
    away_slots,
    proof_only(@history[game].away),
    proof_only(second),
  )
  is_flagged = home.size > strengths.limit(@max_players, short[0])
    or away.size > strengths.limit(@max_players, short[1])
  OnFloor { home, away, is_flagged, home_short: short[0], away_short: short[1] }
}

// Names the players in these slots, and then any in the slots that have no bit. `time` is the
// second by the outing's clock.
inline fn players_on(
  graph: Graph,
  outing: Size,
  time: Second,
  roster: [PlayerId],
  slots: u32,
  sheet: ProofOnly<Sheet>,
  second: ProofOnly<Second>,
) -> List<PlayerId> {
  spec turns = graph.added[outing].marks.turns

  proved require outing < graph.added.size
    and are_on_as_written(roster, turns, time, sheet.shifts, second)
  proved require every slot in 0..marks.code_limit {
    has_bit(slots, slot) == tidy.is_on(turns, slot, time)
  }

  claim never panics
  claim are_playing(result, sheet.shifts, second)
    and result.size == head_count(sheet.shifts, second)

  var players = vectors.chosen(roster, slots)
  if roster.size > marks.code_limit {
    large = graph.large_slots(outing, time)
    spec small = players
    for i, slot in large {
      invariant players == small + large[..i].map(done => roster.get(done) else 0)

      prove large.has(slot)
      players.push(roster[slot])
    }

    prove every slot in large {
      marks.code_limit <= slot < roster.size and tidy.is_on(turns, slot, time)
    }

    prove every player in small { player < roster[marks.code_limit] }
  }

  prove every slot in 0..roster.size {
    not tidy.is_on(turns, slot, time) or players.has(roster[slot])
  }

  prove are_playing(players, sheet.shifts, second)
  proof tidy.list_counts_heads(players.map(player => Int(player)), sheet.shifts, second)
  players
}

// Returns the stretches with too many players, by game and then by time. A scope's team chooses the
// games that it played in, whichever team had too many. Its strength makes no difference.
pub fn League.flagged(self, scope: Scope = Scope {}) -> List<Stretch> {
  claim terminates
  claim never panics

  // A second is in a stretch exactly when its game is in the scope and a team had too many players.
  claim every stretch in result { @is_stretch(stretch, scope) }
  claim every id, game in @history {
    every second: Second {
      if scope.has_game(id, game) and is_crowded(game, @max_players, second) {
        has_second(result, id, second)
      }
    }
  }

  // No second is in two stretches, and no two stretches touch.
  claim are_in_order(result)

  var found = List<Stretch>()
  for id, game in @games {
    if not scope.has_season(game.season) or not (scope.game is none or scope.game == id) {
      continue
    }

    if not scope.has_squad(@squads.all[game.squads[0]])
        and not scope.has_squad(@squads.all[game.squads[1]]) {
      continue
    }

    first = if id == 0 { 0 } else { @games[id - 1].crowds_end }
    add_stretches(
      edit found,
      id,
      @crowds[first..game.crowds_end],
      proof_only(@history[id]),
      proof_only(@max_players),
    )
  }

  found
}

inline fn add_stretches(
  edit found: List<Stretch>,
  id: GameId,
  crowds: [Crowd],
  game: ProofOnly<Game>,
  max_players: ProofOnly<Size>,
) {
  proved require are_crowds_in(game, max_players, crowds)
  proved require are_in_order(found) and every stretch in found { stretch.game < id }
  claim (old found).is_prefix_of(found) and are_in_order(found)
  claim every i in old found.size..found.size {
    found[i].game == id and is_stretch_in(game, max_players, found[i])
  }

  claim every second: Second {
    if is_crowded(game, max_players, second) { has_second(found, id, second) }
  }

  for at, crowd in crowds {
    invariant (old found).is_prefix_of(found) and found.size == old found.size + at
    invariant every i in old found.size..found.size {
      found[i] == stretch_of(id, crowds[i - old found.size])
    }

    found.push(stretch_of(id, crowd))
  }
}

fn stretch_of(game: GameId, crowd: Crowd) -> Stretch {
  Stretch {
    game,
    from: crowd.from,
    to: crowd.to,
    most_home: crowd.peaks[0],
    most_away: crowd.peaks[1],
    too_many: if not crowd.too_many[1] {
      :home
    } else if not crowd.too_many[0] {
      :away
    } else {
      :both
    },
  }
}

pub spec fn League.is_stretch(self, stretch: Stretch, scope: Scope) -> Bool {
  0 <= stretch.game < @history.size
    and scope.has_game(stretch.game, @history[stretch.game])
    and is_stretch_in(@history[stretch.game], @max_players, stretch)
}

// Each of its seconds had too many players, and it has the most that each team had, and which had
// too many.
pub spec fn is_stretch_in(game: Game, max_players: Int, stretch: Stretch) -> Bool {
  opaque

  stretch.from < stretch.to
    and (every second in stretch.from + 1..stretch.to + 1 { is_crowded(game, max_players, second) })
    and is_most(stretch.most_home, game.home, stretch.from, stretch.to)
    and is_most(stretch.most_away, game.away, stretch.from, stretch.to)
    and (stretch.too_many != :away)
      == ever_has_too_many(game.home, max_players, stretch.from, stretch.to)
    and (stretch.too_many != :home)
      == ever_has_too_many(game.away, max_players, stretch.from, stretch.to)
}

pub spec fn is_most(most: Int, sheet: Sheet, from: Int, to: Int) -> Bool {
  (every second in from + 1..to + 1 { head_count(sheet.shifts, second) <= most })
    and any second in from + 1..to + 1 { head_count(sheet.shifts, second) == most }
}

pub spec fn has_second(found: [Stretch], game: GameId, second: Int) -> Bool {
  any stretch in found { stretch.game == game and stretch.from < second <= stretch.to }
}

pub spec fn are_in_order(found: [Stretch]) -> Bool {
  every j in 0..found.size {
    every i in 0..j {
      found[i].game < found[j].game
        or (found[i].game == found[j].game and found[i].to < found[j].from)
    }
  }
}

pub spec fn Scope.has_game(self, id: Int, game: Game) -> Bool {
  @first_season <= game.season <= @last_season
    and (@game is none or @game == id)
    and (@team is none or @team == game.home.team or @team == game.away.team)
}

// Side 0 is the home team's.
pub spec fn Scope.has_sheet(self, id: Int, game: Game, side: Int) -> Bool {
  @first_season <= game.season <= @last_season
    and (@game is none or @game == id)
    and (@team is none or @team == sheet_of(game, side).team)
}

pub spec fn Scope.has_strength(self, game: Game, side: Int, second: Int) -> Bool {
  @strength is none or @strength == strength_of(game, side, second)
}

spec fn League.has_outing(self, scope: Scope, squad: Squad, outing: Int) -> Bool {
  scope.first_season <= squad.season <= scope.last_season
    and (scope.game is none or (@origins.get(outing) is some(origin) and scope.game == origin.game))
    and (scope.team is none or scope.team == squad.team)
    and (scope.strength is none or scope.strength == squad.strength)
}

fn Scope.has_season(self, season: Int) -> Bool { @first_season <= season <= @last_season }

fn Scope.has_squad(self, squad: Squad) -> Bool {
  @has_season(squad.season) and (@team is none or @team == squad.team)
}

// Returns those of a squad's outings that are in the scope.
fn League.outings(self, squad: Squad, scope: Scope) -> [Size] {
  claim if squads.are_rising(squad.outings) { @are_outings_of(result, squad, scope) }

  if not scope.has_squad(squad)
      or not (scope.strength is none or scope.strength == squad.strength) {
    return []
  }

  id = scope.game else return squad.outings
  game = @games.get(id) else return []
  later = squad.outings[squad.outings.partition_point(outing => outing < game.first_outing)..]
  later[..later.partition_point(outing => outing < game.outings_end())]
}
