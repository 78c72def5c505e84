import floor { OnFloor, Second }
import random
import ./model
import ./samples { game, league_of, shift }

test "the outgoing player is on the floor at the second of a change" {
  league = league_of([game([shift(7, 0, 30), shift(3, 30, 60)], [shift(20, 0, 60)])])
  expect league.on_floor(0, 0)?.home == []
  expect league.on_floor(0, 30)?.home == [7]
  expect league.on_floor(0, 31) == OnFloor { home: [3], away: [20], is_flagged: false }
  expect league.on_floor(0, 60)?.home == [3]
  expect league.on_floor(0, 61)?.home == []
}

test "a game that wasn't added has no answer" {
  expect league_of([game([])]).on_floor(each(-1, 1), 5) is none
}

test "the largest ids and seconds survive, and don't spill into the next game" {
  most = u32.max_value()
  league = league_of([game([shift(most, most - 1, most)]), game([shift(0, 0, most)])])
  expect league.on_floor(0, most - 1)?.home == []
  expect league.on_floor(0, most)?.home == [most]
  expect league.on_floor(1, each(1, most))?.home == [0]
}

test "every second of every game agrees with the sheets" (seed: u32) {
  var rng = random.new(seed)
  drawn = samples.random_league(lowest_limit: 1, highest_limit: 5, edit rng)
  for id, each_game in drawn.games {
    for second in 0..=samples.last_second + 1 {
      expect drawn.league.on_floor(id, Second(second))
        == model.on_floor(each_game, second, drawn.max_players)
    }
  }
}
