// Stores an accepted game, as an outing for each team at each strength.

part of floor

import ./core/phases { Phase }

// Side 0 is the home team's, and side 1 is the away team's.
const sides = 2

type Side = Int where 0 <= it < sides

// A game has an outing for each side at each of the home team's strengths. This numbers them.
inline fn outing_number(strength: Strength, side: Side) -> Int { sides * Int(strength) + side }

// If nobody was ever short, a game only has the outings at even strength, which come first.
inline fn outings_for(timeline: Timeline) -> Int {
  if timeline.spells.is_empty() { sides } else { sides * Strength.all.size }
}

// A game's squads are its home team's and its away team's, and its crowds end at `crowds_end`.
type StoredGame {
  season: Int,
  squads: [Size; sides],
  first_outing: Size,
  crowds_end: Size,
  timeline: Timeline,
}

// Returns the graph's number for one of this game's outings.
inline fn StoredGame.outing(self, strength: Strength, side: Side) -> Int {
  @first_outing + outing_number(strength, side)
}

inline fn StoredGame.outings_end(self) -> Int { @first_outing + outings_for(@timeline) }

fn League.store(edit self, game: Game, tidied: [Tidied; 2]) {
  proved require tidied[0].is_of(game.home.shifts), tidied[1].is_of(game.away.shifts)
  proved require sheets.lists_goals_once(game.home), sheets.lists_goals_once(game.away)
  claim @history == old @history + [game] and @max_players == old @max_players

  (first_outing, timeline) = (@graph.outing_count(), Timeline.of(game))
  whole = Phase.whole(game, tidied, timeline, @max_players)
  proof crowds_of_turns_are_in_game(game, tidied, @max_players, whole.crowding.crowds)
  own_squads =
    add_phases(edit @graph, edit @squads, whole, timeline, game, tidied, proof_only(@max_players))

  spec before = @crowds
  @shifts += tidied[0].turns.size + tidied[1].turns.size
  @crowds.extend(whole.crowding.crowds)
  @games.push(StoredGame {
    season: game.season,
    squads: own_squads,
    first_outing,
    crowds_end: @crowds.size,
    timeline,
  })

  @history = proof_only(@history + [game])
  @origins = proof_only(@origins + origins_of(@games.size - 1, @graph.added.size - first_outing))
  proof one_more_game(old @origins, old @games, @origins, @games)

  prove @crowds[before.size..@crowds.size] == whole.crowding.crowds
  prove every id in 0..@games.size - 1 {
    @crowds[first_crowd(@games, id)..@games[id].crowds_end]
      == before[first_crowd(old @games, id)..(old @games)[id].crowds_end]
  }
}

// Adds all of a game's outings, and returns a squad that has each team's roster.
inline fn add_phases(
  edit graph: Graph,
  edit all: Squads,
  whole: Phase,
  timeline: Timeline,
  game: Game,
  tidied: [Tidied; 2],
  max_players: ProofOnly<Size>,
) -> [Size; sides] {
  proved require timeline.game == game,
    is_whole(whole, game, tidied, max_players),
    graph.added.size == all.by_outing.size
  claim is_growth(old graph, old all, graph, all)
  claim graph.added.size == (old graph).added.size + outings_for(timeline)
  claim are_outings(graph, all, (old graph).added.size, 0, game, max_players)
  claim is_sheet(all.all, result[0], game.season, game.home)
    and is_sheet(all.all, result[1], game.season, game.away)

  if timeline.spells.is_empty() {
    proof whole_is_even(whole, timeline, tidied, max_players)
    return add_phase(edit graph, edit all, whole, :even, game, tidied, max_players)
  }

  (home, away) = (timeline.split(tidied[0].turns), timeline.split(tidied[1].turns))
  var latest: [Size; sides] = [0, 0]
  for at, strength in Strength.all {
    invariant is_growth(old graph, old all, graph, all)
      and graph.added.size == (old graph).added.size + sides * at
    invariant are_outings(graph, all, (old graph).added.size, 0, game, max_players)
    invariant at == 0
      or (is_sheet(all.all, latest[0], game.season, game.home)
        and is_sheet(all.all, latest[1], game.season, game.away))

    prove Int(strength) == at
    proof strengths.turns_keep_their_seconds(game, strength, tidied[0].turns)
    proof strengths.turns_keep_their_seconds(game, strength, tidied[1].turns)
    phase = whole.at(strength, home[Int(strength)], away[Int(strength)], timeline)
    proof part_is_phase(phase, whole, game, strength, tidied, max_players)
    latest = add_phase(edit graph, edit all, phase, strength, game, tidied, max_players)
  }

  latest
}

// Adds both teams' outings at one of the home team's strengths, and returns their squads.
fn add_phase(
  edit graph: Graph,
  edit all: Squads,
  phase: Phase,
  strength: Strength,
  game: Game,
  tidied: [Tidied; 2],
  max_players: ProofOnly<Size>,
) -> [Size; sides] {
  proved require is_phase(phase, game, strength, tidied, max_players),
    graph.added.size == all.by_outing.size
  claim is_growth(old graph, old all, graph, all)
    and graph.added.size == (old graph).added.size + sides
  claim are_outings(
    graph,
    all,
    (old graph).added.size,
    outing_number(strength, 0),
    game,
    max_players,
  )
  claim is_sheet(all.all, result[0], game.season, game.home)
    and is_sheet(all.all, result[1], game.season, game.away)

  first = graph.outing_count()
  phase.add_outing(0, edit graph)
  phase.add_outing(1, edit graph)
  proof phase_is_tallied(graph.added[first], phase, game, 0, strength, tidied, max_players)
  proof phase_is_tallied(graph.added[first + 1], phase, game, 1, strength, tidied, max_players)
  [
    all.add(first, game.home.team, strength, game.season, tidied[0].roster),
    all.add(first + 1, game.away.team, strength.opposite(), game.season, tidied[1].roster),
  ]
}
