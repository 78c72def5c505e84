// Why a team's rows have what's due to each set of players, whichever pools they played in.

part of team_sums

spec fn PoolSums.is_from(self, pool: Pool, source: u32) -> Bool {
  (every row in @complete { is_from(row, pool, source) })
    and every row in @unmerged { is_from(row, pool, source) }
}

spec fn is_from(row: Row, pool: Pool, source: u32) -> Bool {
  row.source == source
    and row.team == pool.team
    and vectors.are_below(row.bits, pool.players.size)
    and row.players == vectors.picked(pool.players, row.bits, 32)
}

// A pool's own players are ranked at once, and all that's due to any others is left to be merged.
spec fn Job.has_found(self, pool: Pool, players: [PlayerId], found: PoolSums) -> Bool {
  are_ranked(found.complete, players, @least, count => @own_part(pool, players, count))
    and every count: Count {
      @left_over(found.unmerged, found.swept, players, count) == @shared_part(pool, players, count)
    }
}

spec fn Job.own_part(self, pool: Pool, players: [PlayerId], count: Count) -> Int {
  if pool.owns(players) { @due(pool.members, players, count) } else { 0 }
}

spec fn Job.shared_part(self, pool: Pool, players: [PlayerId], count: Count) -> Int {
  if pool.owns(players) { 0 } else { @due(pool.members, players, count) }
}

spec fn Job.left_over(
  self,
  unmerged: [Row],
  swept: Totals,
  players: [PlayerId],
  count: Count,
) -> Int {
  credited(unmerged, players, count) + large_rosters.held(swept, @question(players, count))
}

// One pool

spec fn named(entries: [Entry], ids: [PlayerId], players: [PlayerId], count: Count) -> Int {
  entries.sum(entry => if vectors.picked(ids, entry.players, 32) == players {
    counted(entry.tally, count)
  } else {
    0
  })
}

spec fn are_named(entries: [Entry], ids: [PlayerId]) -> Bool {
  is_rising(ids)
    and (every entry in entries {
      entry.players != 0 and vectors.are_below(entry.players, ids.size)
    })
    and every j in 0..entries.size {
      every i in 0..j {
        vectors.picked(ids, entries[i].players, 32) != vectors.picked(ids, entries[j].players, 32)
      }
    }
}

spec fn PoolSums.has_entries(
  self,
  entries: [Entry],
  pool: Pool,
  players: [PlayerId],
  least: Int,
) -> Bool {
  are_ranked(@complete, players, least, count => if pool.owns(players) {
    named(entries, pool.players, players, count)
  } else {
    0
  })
    and every count: Count {
      credited(@unmerged, players, count)
        == if pool.owns(players) { 0 } else { named(entries, pool.players, players, count) }
    }
}

// The bits of these players, among the first `count` ids.
spec fn bits_for(ids: [PlayerId], players: [PlayerId], count: Int) -> u32 {
  opaque

  require 0 <= count <= min(ids.size, 32)
  decreases count
  claim every k in 0..32 { has_bit(result, k) == (k < count and players.has(ids[k])) }

  if count == 0 { return 0 }
  earlier = bits_for(ids, players, count - 1)
  if players.has(ids[count - 1]) { vectors.with_bit(earlier, count - 1) } else { earlier }
}

proof fn other_bits_are_other_players(ids: [PlayerId], a: u32, b: u32) {
  require is_rising(ids), vectors.are_below(a, ids.size), vectors.are_below(b, ids.size)
  claim a == b or vectors.picked(ids, a, 32) != vectors.picked(ids, b, 32)

  prove every k in 0..min(ids.size, 32) {
    vectors.picked(ids, a, 32).has(ids[k]) == has_bit(a, k)
      and vectors.picked(ids, b, 32).has(ids[k]) == has_bit(b, k)
  }
}

proof fn ones_are_players(ids: [PlayerId], bits: u32, count: Int) {
  require vectors.are_below(bits, ids.size), 0 <= count <= 32
  decreases count
  claim vectors.picked(ids, bits, count).size == vectors.first_bits(bits, count).count_ones()

  if count > 0 {
    ones_are_players(ids, bits, count - 1)
    vectors.one_more_one(bits, count - 1)
  }
}

proof fn bits_are_a_choice(ids: [PlayerId], bits: u32) {
  spec players = vectors.picked(ids, bits, 32)

  require is_rising(ids), vectors.are_below(bits, ids.size)

  claim players.size == bits.count_ones()
    and (players.size == 0) == (bits == 0)
    and is_choice(players, ids)

  ones_are_players(ids, bits, 32)
  prove every player in players { ids.has(player) } by { prove players.has(player) }
}

proof fn entry_is_listed_once(entries: [Entry], at: Int, count: Count) {
  spec query = Query { players: entries[at].players, is_exact: true, count }

  require lineups.are_entries(entries), 0 <= at < entries.size

  claim lineups.listed(entries, query) == counted(entries[at].tally, count)
}

spec fn Job.is_listed(self, pool: Pool, entries: [Entry], query: Query) -> Bool {
  lineups.listed(entries, query)
    == pools.owed_by(pool.members, @graph, query.for_size(@size).by_ids(pool.players))
}

proof fn entries_are_due(job: Job, pool: Pool, entries: [Entry]) {
  require pool.has_its_members(), pool.players.size <= 32, lineups.are_entries(entries)
  require every query: Query {
    if query.is_exact { job.is_listed(pool, entries, query) }
  }

  claim are_named(entries, pool.players)
  claim every players: List<PlayerId> {
    every count: Count {
      named(entries, pool.players, players, count) == job.due(pool.members, players, count)
    }
  } by {
    players_have_their_entry(job, pool, entries, players, count)
  }

  bits_are_a_choice(pool.players, 0)
  prove every at, entry in entries {
    every count: Count {
      vectors.are_below(entry.players, pool.players.size) or counted(entry.tally, count) == 0
    }
  } by {
    query = Query { players: entry.players, is_exact: true, count }
    entry_is_listed_once(entries, at, count)
    pools.strangers_are_owed_nothing(pool, job.graph, query.for_size(job.size).by_ids(pool.players))
  }

  prove every j in 0..entries.size {
    every i in 0..j {
      vectors.picked(pool.players, entries[i].players, 32)
        != vectors.picked(pool.players, entries[j].players, 32)
    }
  } by {
    other_bits_are_other_players(pool.players, entries[i].players, entries[j].players)
  }
}

proof fn players_have_their_entry(
  job: Job,
  pool: Pool,
  entries: [Entry],
  players: [PlayerId],
  count: Count,
) {
  spec ids = pool.players

  require pool.has_its_members(),
    ids.size <= 32,
    every entry in entries {
      entry.players != 0 and vectors.are_below(entry.players, ids.size)
    }

  require every query: Query {
    if query.is_exact { job.is_listed(pool, entries, query) }
  }

  claim named(entries, ids, players, count) == job.due(pool.members, players, count)

  unfold job.due(pool.members, players, count)
  if players.size > 0 and is_choice(players, ids) {
    bits = bits_for(ids, players, ids.size)
    query = Query { players: bits, is_exact: true, count }
    vectors.chosen_are_picked(players, ids, bits)
    bits_are_a_choice(ids, bits)
    bits_are_a_choice(ids, 0)
    prove query.for_size(job.size).by_ids(ids) == job.question(players, count)
      and job.is_listed(pool, entries, query)
    prove every entry in entries {
      query.matches(entry.players) == (vectors.picked(ids, entry.players, 32) == players)
    } by {
      other_bits_are_other_players(ids, entry.players, bits)
      unfold query.matches(entry.players)
    }

    prove named(entries, ids, players, count) == lineups.listed(entries, query)
  } else {
    pools.strangers_are_owed_nothing(pool, job.graph, job.question(players, count))
    prove every entry in entries { vectors.picked(ids, entry.players, 32) != players } by {
      bits_are_a_choice(ids, entry.players)
    }
  }
}

// Several pools

spec fn TeamSums.are_in(self, sources: [Source]) -> Bool {
  are_in(@complete, sources) and are_in(@merger.rows, sources)
}

spec fn TeamSums.left_over(self, players: [PlayerId], count: Count, size: Size?) -> Int {
  credited(@merger.rows, players, count)
    + large_rosters.held(@swept, Question { players, is_exact: true, count }.for_size(size))
}

spec fn TeamSums.is_sum_of(self, before: TeamSums, found: PoolSums) -> Bool {
  @complete == before.complete + found.complete
    and (every players: List<PlayerId> {
      every count: Count {
        credited(@merger.rows, players, count)
          == credited(before.merger.rows, players, count) + credited(found.unmerged, players, count)
      }
    })
    and every question: Question {
      large_rosters.held(@swept, question)
        == large_rosters.held(before.swept, question) + large_rosters.held(found.swept, question)
    }
}

spec fn TeamSums.gives(self, rows: [Row], players: [PlayerId], size: Size?, least: Int) -> Bool {
  @complete.is_prefix_of(rows)
    and are_ranked(
      rows[@complete.size..],
      players,
      least,
      count => @left_over(players, count, size),
    )
}

spec fn Job.own_total(self, team: [Pool], players: [PlayerId], count: Count) -> Int {
  team.sum(pool => @own_part(pool, players, count))
}

spec fn Job.shared_total(self, team: [Pool], players: [PlayerId], count: Count) -> Int {
  team.sum(pool => @shared_part(pool, players, count))
}

spec fn Job.has_added_for(self, team: [Pool], sums: TeamSums, players: [PlayerId]) -> Bool {
  are_ranked(sums.complete, players, @least, count => @own_total(team, players, count))
    and every count: Count {
      sums.left_over(players, count, @size) == @shared_total(team, players, count)
    }
}

spec fn Job.has_added(self, team: [Pool], sums: TeamSums) -> Bool {
  opaque

  every players: List<PlayerId> { @has_added_for(team, sums, players) }
}

proof fn owner_has_all_due(job: Job, team: [Pool], owner: Int, players: [PlayerId]) {
  require pools.are_marked(team),
    (every pool in team { pool.has_its_members() }),
    0 <= owner < team.size,
    team[owner].owns(players)
  claim every i, pool in team {
    every count: Count { i == owner or job.due(pool.members, players, count) == 0 }
  } by {
    pools.strangers_are_owed_nothing(pool, job.graph, job.question(players, count))
  }
}

proof fn one_more_pool(
  job: Job,
  team: [Pool],
  at: Int,
  before: TeamSums,
  found: PoolSums,
  after: TeamSums,
) {
  require pools.are_marked(team),
    (every pool in team { pool.has_its_members() }),
    0 <= at < team.size,
    job.least > 0
  require job.has_added(team[..at], before), after.is_sum_of(before, found)
  require every players: List<PlayerId> { job.has_found(team[at], players, found) }
  claim job.has_added(team[..at + 1], after)

  prove team[..at + 1] == team[..at] + [team[at]]
  prove every players: List<PlayerId> { job.has_added_for(team[..at + 1], after, players) } by {
    prove job.has_added_for(team[..at], before, players) by {
      unfold job.has_added(team[..at], before)
    }

    prove job.has_found(team[at], players, found)
    if team[at].owns(players) {
      owner_has_all_due(job, team, at, players)
      prove every count: Count { job.own_total(team[..at], players, count) == 0 }
    }
  }

  unfold job.has_added(team[..at + 1], after)
}

proof fn all_pools_give_all_due(
  job: Job,
  team: [Pool],
  sums: TeamSums,
  rows: [Row],
  players: [PlayerId],
) {
  require pools.are_marked(team), (every pool in team { pool.has_its_members() }), job.least > 0
  require players.size <= 1 << 48
  require job.has_added(team, sums), sums.gives(rows, players, job.size, job.least)
  claim are_ranked(
    rows,
    players,
    job.least,
    count => job.due(pools.members_of(team), players, count),
  )

  prove job.has_added_for(team, sums, players) by { unfold job.has_added(team, sums) }
  prove rows == sums.complete + rows[sums.complete.size..]
  prove every count: Count {
    job.due(pools.members_of(team), players, count)
      == job.own_total(team, players, count) + job.shared_total(team, players, count)
  } by {
    pools.pools_owe_as_members(team, job.graph, job.question(players, count))
    unfold job.due(pools.members_of(team), players, count)
    prove every pool in team {
      job.own_part(pool, players, count) + job.shared_part(pool, players, count)
        == pools.owed_by(pool.members, job.graph, job.question(players, count))
    } by {
      unfold job.due(pool.members, players, count)
    }
  }

  if team.find_where(pool => pool.owns(players)) is some(owner) {
    owner_has_all_due(job, team, owner, players)
    prove every count: Count { job.shared_total(team, players, count) == 0 }
  } else {
    prove every count: Count { job.own_total(team, players, count) == 0 }
  }
}

proof fn rows_hold_totals(rows: [Row], totals: Totals) {
  require large_rosters.has_sound_keys(totals), rows.size == totals.size
  require every i, entry in totals.entry_list() {
    rows[i].players == entry.key and rows[i].tally == entry.value
  }

  claim every players: List<PlayerId> {
    every count: Count {
      credited(rows, players, count)
        == large_rosters.held(totals, Question { players, is_exact: true, count })
    }
  }
}

spec fn with_enough(rows: [Row], least: Int) -> [Row] {
  rows.filter(row => row.tally.seconds >= least)
}

proof fn enough_are_ranked(rows: [Row], least: Int) {
  require are_distinct(rows), least > 0
  decreases rows.size
  claim every players: List<PlayerId> {
    are_ranked(with_enough(rows, least), players, least, count => credited(rows, players, count))
  }

  if rows.last() is some(last) {
    earlier = rows[..rows.size - 1]
    enough_are_ranked(earlier, least)
    prove rows == earlier + [last]
    prove every count: Count { credited(earlier, last.players, count) == 0 }
  }
}
