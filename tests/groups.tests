import floor { EmptyGroup, PlayerId, Scope, Shared }
import random
import ./model
import ./samples { game, league_of, shift, tally }

test "a player who leaves as another enters shares nothing with them, and gets the goal" {
  (outgoing, incoming) = each((PlayerId(1), PlayerId(2)), (PlayerId(2), PlayerId(1)))
  shifts = [shift(outgoing, 0, 30), shift(incoming, 30, 50)]
  league = league_of([game(shifts, scored: [29, 30], allowed: [30])])
  expect league.together([1, 2]) == Shared {}
  expect league.together([outgoing]).total == tally(30, 2, 1)
  expect league.together([incoming]).total == tally(20, 0, 0)
}

test "a player who leaves and enters in one second gets its goal once" {
  league = league_of([game([shift(1, 0, 30), shift(1, 30, 50)], scored: [30])])
  expect league.together([1]).total == tally(50, 1, 0)
}

test "nothing is counted twice for a repeated shift or a repeated name" {
  league = league_of([game([shift(1, 0, 30), shift(1, 10, 40), shift(2, 0, 60)], scored: [20])])
  expect league.together([1, 2, 1, 2]).total == tally(40, 1, 0)
}

test "opponents share nothing, until one is traded" {
  league = league_of([
    game([shift(1, 0, 30)], [shift(2, 0, 30)], scored: [5]),
    game([], [shift(1, 0, 30), shift(2, 10, 40)], scored: [15]),
  ])

  expect league.together([1, 2]).total == tally(20, 0, 1)
  expect league.together([1], Scope { team: 1 }).total == tally(30, 1, 0)
}

test "a group's flagged time counts, and is shown" {
  home = [shift(1, 0, 60), shift(2, 20, 25)]
  league = league_of([game(home, scored: [20, 25, 26])], max_players: 1)
  expect league.together([1]) == Shared { total: tally(60, 3, 0), flagged: tally(5, 1, 0) }
}

test "goals before the first entrance or after the last exit belong to nobody, in any game" {
  lonely = game([shift(1, 10, 20)], scored: [10, 21], allowed: [99])
  expect league_of([lonely, lonely]).together([1]).total == tally(20, 0, 0)
}

test "an unknown player shares nothing, and a group of nobody is refused" {
  league = league_of([game([shift(1, 0, 30)])])
  expect league.together([1, 99]) == Shared {}
  expect league.together([]) fails EmptyGroup {}
  expect "{EmptyGroup {}}" == "a group needs at least one player"
}

test "groups agree with the sheets" (seed: u32) {
  var rng = random.new(seed)
  drawn = samples.random_league(lowest_limit: 2, highest_limit: 5, edit rng)
  ticks = drawn.ticks()
  for _ in 0..20 {
    group = List.filled_by(rng.between(1, 4), _ => PlayerId(rng.below(10)))
    expect drawn.league.together(group, drawn.scope) == model.together(ticks, group)
  }
}

test "partners leave out opponents and the players who took over or were relieved" {
  home = [shift(1, 10, 30), shift(2, 0, 10), shift(3, 30, 40), shift(4, 29, 40), shift(5, 0, 40)]
  league = league_of([game(home, [shift(6, 0, 40)], scored: [30])])
  expect league.partners(1).map(partner => (Int(partner.player), partner.shared.total))
    == [(5, tally(20, 1, 0)), (4, tally(1, 1, 0))]
}

test "partners agree with the sheets" (seed: u32) {
  var rng = random.new(seed)
  drawn = samples.random_league(lowest_limit: 2, highest_limit: 5, edit rng)
  ticks = drawn.ticks()
  for player in 0..=10 {
    expect drawn.league.partners(PlayerId(player), drawn.scope)
      == model.partners(ticks, PlayerId(player))
  }
}
