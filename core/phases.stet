// Gets a game ready for the graph, as one *phase* for each strength.
//
// A phase is all of a game's time at one of the home team's strengths, timed by that strength's
// clock. So it looks like a shorter game, and is stored and added up just as a whole one would be.

part proofs/phases

import ./graph { Added, Graph }
import ./marks { Marks }
import ./notes { FlaggedPart, Goal }
import ./sheets { Game, Second }
import ./strengths { Strength, Timeline }
import ./stretches { Crowding }
import ./sums
import ./tally as tallies { Count, Measure }
import ./tidy { Tidied, Turn }

// Each pair has the home team's and then the away team's.
pub data Phase { teams: [Marks; 2], goals: [List<Second>; 2], crowding: Crowding }

// The whole game by the game's own clock, which is its only phase if nobody was ever short.
pub fn Phase.whole(
  game: Game,
  tidied: [Tidied; 2],
  timeline: Timeline,
  max_players: Size,
) -> Phase {
  proved require tidied[0].is_of(game.home.shifts), tidied[1].is_of(game.away.shifts)
  claim result.is_valid()
    and result.goals[0] == game.home.goals
    and result.goals[1] == game.away.goals
  claim result.teams[0].turns == tidied[0].turns and result.teams[1].turns == tidied[1].turns
  claim stretches.are_crowds_of(
    result.crowding.crowds,
    tidied[0].turns,
    tidied[1].turns,
    timeline.game,
    max_players,
  )

  scored = game.home.goals + game.away.goals
  home = marks.arrange(tidied[0].turns, scored)
  away = marks.arrange(tidied[1].turns, scored)
  crowding = stretches.find(home, away, timeline, max_players)
  Phase { teams: [home, away], goals: [game.home.goals, game.away.goals], crowding }
}

// The part of a whole game that's at one strength, given the turns that are.
pub fn Phase.at(
  self,
  strength: Strength,
  home_turns: [Turn],
  away_turns: [Turn],
  timeline: Timeline,
) -> Phase {
  proved require tidy.are_apart(home_turns), tidy.are_apart(away_turns)
  claim result.is_valid()
    and result.teams[0].turns == home_turns
    and result.teams[1].turns == away_turns
  claim result.goals[0] == strengths.goals_on_clock(timeline.game, strength, @goals[0])
  claim result.goals[1] == strengths.goals_on_clock(timeline.game, strength, @goals[1])
  claim stretches.are_flagged_alike(
    result.crowding.crowds, @crowding.crowds, timeline.game, strength,
  )

  goals = [
    timeline.goals_at_strength(strength, @goals[0]),
    timeline.goals_at_strength(strength, @goals[1]),
  ]
  scored = goals[0] + goals[1]
  home = marks.arrange(home_turns, scored)
  away = marks.arrange(away_turns, scored)
  crowding = stretches.at_strength(home, away, @crowding.crowds, timeline, strength)
  Phase { teams: [home, away], goals, crowding }
}

// Adds one team's outing to the graph.
pub fn Phase.add_outing(self, side: Size, edit graph: Graph) {
  require side < 2
  proved require @is_valid()
  claim graph.added.size == (old graph).added.size + 1
    and (old graph).added.is_prefix_of(graph.added)
  claim graph.added[graph.added.size - 1].marks == @teams[side]
  claim is_tallied(graph.added[graph.added.size - 1], self, side)

  team = @teams[side]
  var goals = List<Goal>(), parts = copy @crowding.parts[side]
  goals.reserve(team.goals.size)
  for at, placed in team.goals {
    invariant every place in 0..team.codes.size {
      every measure: Measure {
        Added { marks: team, goals, flagged: parts }.at(measure, place)
          == Added { marks: team, goals: [], flagged: @crowding.parts[side] }.at(measure, place)
            + placed_at(team.goals[..at], self, side, measure, place)
      }
    }

    is_against = (placed.goal < @goals[0].size) != (side == 0)
    goals.push(Goal { place: placed.place, is_against })
    if @crowding.covers(@scored_at(placed.goal)) {
      parts.push(FlaggedPart { place: placed.place, tally: tallies.one_goal(is_against) })
    }
  }

  spec outing = Added { marks: team, goals, flagged: parts }
  prove every place in 0..team.codes.size {
    every measure: Measure {
      outing.at(measure, place) == moments_in(@moments(side, measure), team, place)
    }
  } by {
    place_is_tallied(self, side, measure, place)
  }

  graph.add(team, goals, parts)
}

// The home team's goals are numbered first.
inline fn Phase.scored_at(self, goal: Size) -> Second {
  claim result == (@goals[0] + @goals[1])[goal]

  if goal < @goals[0].size { @goals[0][goal] } else { @goals[1][goal - @goals[0].size] }
}
