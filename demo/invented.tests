import floor { League, Scope }

test "an invented season takes under four bytes a shift, and its best pair is found" {
  var league = League.new(), rng = random.new(1)
  for game in season(2026, edit rng) { _ = league.add_game(game) }
  expect league.size_in_bytes() < 4 * league.shift_count()

  best = league.rank_groups(2, min_seconds: 3 * 3600, scope: Scope { team: 1 })[0]
  expect best.players.map(number) == [4, 6]
}

test "with penalties, a team scores faster on the power play than it allows" {
  var league = League.new(), rng = random.new(1)
  for game in season_with_penalties(2026, edit rng) {
    expect game.home.penalties.size + game.away.penalties.size == 12
    _ = league.add_game(game)
  }

  goalie = league.together([player(1, 2026, 1)], Scope { strength: :power_play })
  expect goalie.total.goals_for > goalie.total.goals_against
  expect 10 * goalie.flagged.seconds < goalie.total.seconds
}
