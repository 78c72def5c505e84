// How what a League stores is tied to the sheets that it was given.

part of floor

spec fn first_crowd(games: [StoredGame], id: Int) -> Int {
  if 0 < id <= games.size { games[id - 1].crowds_end } else { 0 }
}

spec fn are_crowds_in(game: Game, max_players: Int, crowds: [Crowd]) -> Bool {
  opaque

  stretches.are_apart(crowds)
    and (every second: Second {
      stretches.is_flagged(crowds, second) == is_crowded(game, max_players, second)
    })
    and every crowd in crowds {
      is_most(crowd.peaks[0], game.home, crowd.from, crowd.to)
        and is_most(crowd.peaks[1], game.away, crowd.from, crowd.to)
    }
}

proof fn crowds_of_turns_are_in_game(
  game: Game,
  tidied: [Tidied; 2],
  max_players: Int,
  crowds: [Crowd],
) {
  require tidied[0].is_of(game.home.shifts), tidied[1].is_of(game.away.shifts)
  require stretches.are_crowds_of(crowds, tidied[0].turns, tidied[1].turns, max_players)
  claim are_crowds_in(game, max_players, crowds)

  tidy.turns_count_heads(tidied[0].roster, tidied[0].turns, game.home.shifts)
  tidy.turns_count_heads(tidied[1].roster, tidied[1].turns, game.away.shifts)
  unfold are_crowds_in(game, max_players, crowds)
}
