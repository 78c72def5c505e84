fn ids(from: Int, to: Int) -> List<PlayerId> { List.filled_by(to - from, i => PlayerId(from + i)) }

test "squads share a pool until it would have over 32 players" {
  rosters = [ids(0, 20), ids(12, 32), ids(30, 33), ids(31, 70), ids(0, 2)]
  pools = gather(7, rosters.map(players => Member { players, outings: [] }))
  expect pools.map(pool => copy pool.players) == [ids(0, 32), ids(30, 33), ids(31, 70), ids(0, 2)]
  expect pools.map(pool => pool.is_too_large()) == [false, false, true, false]
  expect pools[0].bits_of(pools[0].members[1])[..3] == [12, 13, 14]

  expect pools[0].may_share(0b11) and not pools[0].may_share(0b111)
  expect pools[1].may_share(0b011) and pools[1].may_share(0b110) and not pools[1].may_share(0b101)
  expect pools[3].may_share(0b11)
}
