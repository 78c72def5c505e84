// What a ranking owes some players, place by place. Every way of adding up a ranking is proved
// against this, and none of it is built.

import ./graph { Graph }
import ./marks { Marks }
import ./sheets { PlayerId }
import ./tally { Count, Measure, Tally, counted }
import ./tidy { is_rising }

// Asks about the time in which just these players were on, or else they and any others.
pub spec data Question { players: List<PlayerId>, is_exact: Bool, count: Count }

// Who each slot is, and who's left out of the ranking.
pub spec data Roster { players: List<PlayerId>, without: List<PlayerId> }

// To a ranking, a player who's left out is never on.
pub spec fn is_on(team: Marks, roster: Roster, player: PlayerId, place: Int) -> Bool {
  not roster.without.has(player) and any slot in 0..roster.players.size {
    roster.players[slot] == player and team.covers(slot, place)
  }
}

// Some players are only ever named in one way, which is in order of their ids.
pub spec fn Question.matches(self, team: Marks, roster: Roster, place: Int) -> Bool {
  opaque

  @players.size > 0
    and is_rising(@players)
    and (every player in @players { is_on(team, roster, player, place) })
    and (not @is_exact or every player in roster.players {
      @players.has(player) or not is_on(team, roster, player, place)
    })
}

// The same, of a lineup that's given by its ids.
pub spec fn Question.fits(self, lineup: [PlayerId]) -> Bool {
  opaque

  claim lineup.size > 0 or not result

  @players.size > 0
    and is_rising(@players)
    and if @is_exact {
      @players == lineup
    } else {
      every player in @players { lineup.has(player) }
    }
}

pub spec fn Question.share(self, lineup: [PlayerId], tally: Tally) -> Int {
  if @fits(lineup) { counted(tally, @count) } else { 0 }
}

// What a row for just these players should have, in a ranking of groups of a size, or of lineups
// if there's none.
pub spec fn Question.for_size(self, size: Size?) -> Question {
  wanted = size else return self
  Question {
    players: if @players.size == wanted { @players } else { [] },
    is_exact: false,
    count: @count,
  }
}

pub spec fn Question.places(self, team: Marks, roster: Roster) -> [Bool] {
  claim result.size == team.codes.size

  range_list(0, team.codes.size).map(place => @matches(team, roster, place))
}

pub spec fn in_outing(graph: Graph, number: Int, roster: Roster, question: Question) -> Int {
  opaque

  outing = graph.added.get(number) else return 0
  outing.unflagged(question.count, question.places(outing.marks, roster))
}

pub spec fn in_outings(graph: Graph, numbers: [Size], roster: Roster, question: Question) -> Int {
  numbers.sum(number => in_outing(graph, number, roster, question))
}

// These outings are in the graph, and each of their slots is in a roster of this size.
pub spec fn have_roster(graph: Graph, numbers: [Size], roster_size: Int) -> Bool {
  every number in numbers {
    number < graph.added.size
      and every turn in graph.added[number].marks.turns { turn.slot < roster_size }
  }
}

pub proof fn lineup_fits_its_place(lineup: [PlayerId], team: Marks, roster: Roster, place: Int) {
  require is_rising(lineup),
    every player: PlayerId { lineup.has(player) == is_on(team, roster, player, place) }
  claim every question: Question {
    question.fits(lineup) == question.matches(team, roster, place)
  } by {
    tidy.same_ids_are_equal(question.players, lineup)
  }
}

pub proof fn strangers_have_no_places(
  graph: Graph,
  number: Int,
  roster: Roster,
  question: Question,
) {
  require question.players.size == 0 or not tidy.is_choice(question.players, roster.players)
  claim in_outing(graph, number, roster, question) == 0

  if graph.added.get(number) is some(outing) {
    places = question.places(outing.marks, roster)
    prove every place in 0..places.size { not places[place] }

    prove every measure: Measure { outing.total(measure, places) == 0 }
  }
}
