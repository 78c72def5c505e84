// How what a League stores is tied to the sheets that it was given.

part of floor

spec fn first_crowd(games: [StoredGame], id: Int) -> Int {
  if 0 < id <= games.size { games[id - 1].crowds_end } else { 0 }
}

spec fn are_crowds_in(game: Game, max_players: Int, crowds: [Crowd]) -> Bool {
  opaque

  stretches.are_apart(crowds)
    and (every second: Second {
      stretches.is_flagged(crowds, second) == is_crowded(game, max_players, second)
    })
    and every crowd in crowds {
      is_most(crowd.peaks[0], game.home, crowd.from, crowd.to)
        and is_most(crowd.peaks[1], game.away, crowd.from, crowd.to)
        and crowd.too_many[0] == ever_has_too_many(game.home, max_players, crowd.from, crowd.to)
        and crowd.too_many[1] == ever_has_too_many(game.away, max_players, crowd.from, crowd.to)
    }
}

proof fn crowds_of_turns_are_in_game(
  game: Game,
  tidied: [Tidied; 2],
  max_players: Int,
  crowds: [Crowd],
) {
  require tidied[0].is_of(game.home.shifts), tidied[1].is_of(game.away.shifts)
  require stretches.are_crowds_of(crowds, tidied[0].turns, tidied[1].turns, game, max_players)
  claim are_crowds_in(game, max_players, crowds)

  tidy.turns_count_heads(tidied[0].roster, tidied[0].turns, game.home.shifts)
}

spec fn moments_in(seconds: [Int], team: Marks, place: Int) -> Int {
  seconds.count(second => marks.is_in_place(team.times, place, second))
}

spec fn is_tallied_at(
  outing: Added,
  game: Game,
  side: Int,
  max_players: Int,
  measure: Measure,
  place: Int,
) -> Bool {
  outing.at(measure, place)
    == moments_in(moments(game, side, max_players, measure), outing.marks, place)
}

spec fn is_tallied(outing: Added, game: Game, side: Int, max_players: Int) -> Bool {
  opaque

  every place in 0..outing.marks.codes.size {
    every measure: Measure {
      is_tallied_at(outing, game, side, max_players, measure, place)
    }
  }
}
