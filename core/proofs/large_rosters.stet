// Why a bit for each slot names a place's lineup, and why each group is chosen once.

part of large_rosters

// What an outing's first `count` places owe.
spec fn owed_so_far(outing: graphs.Added, roster: Roster, question: Question, count: Int) -> Int {
  opaque

  claim count != 0 or result == 0

  places = question.places(outing.marks, roster)
  if 0 <= count <= places.size { outing.unflagged(question.count, places[..count]) } else { 0 }
}

proof fn place_is_owed(outing: graphs.Added, roster: Roster, place: Int, here: Shared) {
  require 0 <= place < outing.marks.size,
    every measure: Measure { measured(here, measure) == outing.at(measure, place) }
  claim every question: Question {
    owed_so_far(outing, roster, question, place + 1)
      == owed_so_far(outing, roster, question, place)
        + if question.matches(outing.marks, roster, place) {
          tally.counted(here.total, question.count) - tally.counted(here.flagged, question.count)
        } else {
          0
        }
  } by {
    graphs.one_more_place(
      outing,
      Measure { count: question.count, is_flagged: false },
      question.places(outing.marks, roster),
      place,
    )
  }
}

proof fn marks_give_credit(graph: Graph, number: Int, roster: Roster, question: Question) {
  spec outing = graph.added[number]

  require 0 <= number < graph.added.size, outing.is_sound()

  claim credit.in_outing(graph, number, roster, question)
    == owed_so_far(outing, roster, question, outing.marks.size)

  places = question.places(outing.marks, roster)
  graphs.padding_adds_nothing(outing, places[..outing.marks.size], places)
}

spec fn has_slot(words: [u64], slot: Int) -> Bool {
  0 <= slot < 64 * words.size and has_bit(words[slot / 64], slot % 64)
}

// These are the players who are on, among the first `count` slots.
spec fn are_named(players: [PlayerId], is_on: [u64], roster: [PlayerId], count: Int) -> Bool {
  is_rising(players) and every player: PlayerId {
    players.has(player) == any slot in 0..roster.size {
      slot < count and roster[slot] == player and has_slot(is_on, slot)
    }
  }
}

proof fn one_more_is_named(
  players: [PlayerId],
  is_on: [u64],
  roster: [PlayerId],
  count: Int,
  next: Int,
) {
  require is_rising(roster),
    are_named(players, is_on, roster, count),
    0 <= count <= next < roster.size
  require has_slot(is_on, next), every slot in count..next { not has_slot(is_on, slot) }
  claim are_named(players + [roster[next]], is_on, roster, next + 1)
}

// The tally, if the question is about `chosen` and `count` more players from `from`.
spec fn choice_share(
  question: Question,
  chosen: [PlayerId],
  from: [PlayerId],
  count: Int,
  whole: Tally,
) -> Int {
  opaque

  if question.players.size == chosen.size + count
      and chosen.is_prefix_of(question.players)
      and is_choice(question.players[chosen.size..], from) {
    tally.counted(whole, question.count)
  } else {
    0
  }
}

proof fn choices_are_groups(lineup: [PlayerId], size: Size, whole: Tally) {
  require size > 0
  claim every question: Question {
    choice_share(question, [], lineup, size, whole) == question.for_size(size).share(lineup, whole)
  }
}

proof fn too_few_are_left(chosen: [PlayerId], from: [PlayerId], count: Int, whole: Tally) {
  require is_rising(from), from.size < count
  claim every question: Question { choice_share(question, chosen, from, count, whole) == 0 } by {
    tidy.choice_is_no_longer(question.players[min(chosen.size, question.players.size)..], from)
  }
}

proof fn nobody_is_left_to_choose(chosen: [PlayerId], from: [PlayerId], whole: Tally) {
  require is_rising(chosen), chosen.size > 0
  claim every question: Question {
    if question.is_exact {
      choice_share(question, chosen, from, 0, whole) == question.share(chosen, whole)
    }
  }
}

proof fn first_is_chosen_or_not(chosen: [PlayerId], from: [PlayerId], count: Int, whole: Tally) {
  require is_rising(from), from.size > 0, count > 0
  claim every question: Question {
    choice_share(question, chosen, from, count, whole)
      == choice_share(question, chosen + [from[0]], from[1..], count - 1, whole)
        + choice_share(question, chosen, from[1..], count, whole)
  }
}
