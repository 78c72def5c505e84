// Adds up one team's pools, on several cores, into its rows of a ranking.

part proofs/team_sums

import parallel
import ./credit { Question }
import ./graph { Graph }
import ./large_rosters { Totals }
import ./lineups { Entry, Query, Table }
import ./merger { Merger }
import ./pools { Member, Pool }
import ./rows { Row, Rows, Source, are_distinct, are_in, are_ranked, credited }
import ./sheets { PlayerId, TeamId }
import ./tally { Count, counted }
import ./tidy { is_choice, is_rising }
import ./vectors

// A ranking that has been asked for.
pub spec data Job { graph: Graph, size: Size?, least: Int }

pub spec fn Job.question(self, players: [PlayerId], count: Count) -> Question {
  Question { players, is_exact: true, count }.for_size(@size)
}

pub spec fn Job.due(self, members: [Member], players: [PlayerId], count: Count) -> Int {
  opaque

  pools.owed_by(members, @graph, @question(players, count))
}

// This many pools are added up at a time, which bounds the memory that waits to be merged.
const pools_at_once = 16

// Returns a team's groups of a size, or its lineups if there's none, that have enough seconds.
pub fn of_team(graph: Graph, team: [Pool], size: Size?, min_seconds: Int) -> Rows {
  spec job = Job { graph, size, least: min_seconds }

  require team.size > 0
  proved require size != 0, min_seconds > 0, pools.are_marked(team)
  proved require every pool in team { pool.is_sound(graph) and pool.team == team[0].team }
  claim every row in result.rows { result.can_name(row) and row.team == team[0].team }
  claim every players: List<PlayerId> {
    are_ranked(
      result.rows,
      players,
      min_seconds,
      count => job.due(pools.members_of(team), players, count),
    )
  }

  var sources =
    team.map(pool => Source { team: pool.team, players: pool.players, is_one_row: false })
  var sums = TeamSums {}
  for wave_number in 0..team.size.ceil_div(pools_at_once) {
    invariant sums.are_in(sources)
      and job.has_added(team[..min(wave_number * pools_at_once, team.size)], sums)

    first = wave_number * pools_at_once
    wave = parallel.filled_by(min(pools_at_once, team.size - first), i => {
      of_pool(graph, team[first + i], u32(first + i), size, min_seconds)
    })

    for i, found in wave {
      invariant sums.are_in(sources) and job.has_added(team[..first + i], sums)

      spec before = sums
      prove every players: List<PlayerId> { job.has_found(team[first + i], players, found) }
      sums.add(sources, found)
      proof one_more_pool(job, team, first + i, before, found, sums)
    }
  }

  spec added = sums
  rows = sums.into_rows(team[0].team, edit sources, size, min_seconds)
  prove every players: List<PlayerId> {
    are_ranked(rows, players, min_seconds, count => job.due(pools.members_of(team), players, count))
  } by {
    all_pools_give_all_due(job, team, added, rows, players)
  }

  Rows { sources, rows }
}

// What some of a team's pools add up to.
type TeamSums { complete: List<Row> = [], merger: Merger = Merger.new(), swept: Totals = Totals() }
  claim large_rosters.has_sound_keys(@swept)

inline fn TeamSums.add(edit self, sources: [Source], found: PoolSums) {
  proved require @are_in(sources), are_in(found.complete, sources), are_in(found.unmerged, sources)
  claim @are_in(sources) and @is_sum_of(old self, found)

  @complete.extend(found.complete)
  @merger.add(sources, found.unmerged)
  large_rosters.add_all(edit @swept, found.swept)
}

// Adds the merged rows that have enough seconds to the complete ones.
inline fn TeamSums.into_rows(
  take self,
  team: TeamId,
  edit sources: List<Source>,
  size: Size?,
  min_seconds: Int,
) -> List<Row> {
  proved require @are_in(sources),
    size != 0,
    min_seconds > 0,
    every source in sources { source.team == team }
  claim every row in result { row.is_in(sources) and row.team == team }
  claim every players: List<PlayerId> { (old self).gives(result, players, size, min_seconds) }

  var rows = take @complete, merger = take @merger, swept = take @swept
  if size is some(players) { swept = large_rosters.groups(swept, players) }
  swept_rows = rows_of(swept, team, edit sources)
  proof rows_hold_totals(swept_rows, swept)
  merger.add(sources, swept_rows)
  prove every players: List<PlayerId> {
    every count: Count {
      credited(merger.rows, players, count) == (old self).left_over(players, count, size)
    }
  }

  spec complete = rows
  for row in merger.rows {
    if row.tally.seconds >= min_seconds { rows.push(row) }
  }

  prove rows[complete.size..] == with_enough(merger.rows, min_seconds)
  proof enough_are_ranked(merger.rows, min_seconds)
  rows
}

// Each of a large roster's rows gets a source of its own.
fn rows_of(totals: Totals, team: TeamId, edit sources: List<Source>) -> List<Row> {
  proved require large_rosters.has_sound_keys(totals)
  claim (old sources).is_prefix_of(sources) and are_in(result, sources)
  claim every i in old sources.size..sources.size { sources[i].team == team }
  claim result.size == totals.size and every i, entry in totals.entry_list() {
    result[i].players == entry.key and result[i].tally == entry.value
  }

  var rows = List<Row>()
  rows.reserve(totals.size)
  for players, tally in totals {
    rows.push(Row {
      source: u32(sources.size),
      bits: 0,
      tally,
      team: proof_only(team),
      players: proof_only(players),
    })

    sources.push(Source { team, players, is_one_row: true })
  }

  rows
}

// What one pool adds up to. `unmerged` has the players who may have met in another pool too.
type PoolSums { complete: List<Row> = [], unmerged: List<Row> = [], swept: Totals = Totals() }
  claim large_rosters.has_sound_keys(@swept)

fn of_pool(graph: Graph, pool: Pool, source: u32, size: Size?, min_seconds: Int) -> PoolSums {
  spec job = Job { graph, size, least: min_seconds }

  proved require pool.is_sound(graph), size != 0, min_seconds > 0
  claim result.is_from(pool, source)
  claim every players: List<PlayerId> { job.has_found(pool, players, result) }

  if pool.is_too_large() {
    swept = PoolSums { swept: large_rosters.lineups(graph, pool) }

    return swept
  }

  var entries = lineups_of(graph, pool).entries()
  if size is some(players) {
    entries = lineups.groups(entries, players, pool.players.size)
  }

  proof entries_are_due(job, pool, entries)
  sorted_out(entries, pool, source, min_seconds)
}

inline fn sorted_out(entries: [Entry], pool: Pool, source: u32, min_seconds: Int) -> PoolSums {
  proved require are_named(entries, pool.players), not pool.is_too_large(), min_seconds > 0
  claim result.is_from(pool, source) and result.swept.size == 0
  claim every players: List<PlayerId> { result.has_entries(entries, pool, players, min_seconds) }

  var found = PoolSums {}
  for at, entry in entries {
    invariant found.is_from(pool, source) and found.swept.size == 0
    invariant every players: List<PlayerId> {
      found.has_entries(entries[..at], pool, players, min_seconds)
    }

    spec own = vectors.picked(pool.players, entry.players, 32)
    row = Row {
      source,
      bits: entry.players,
      tally: entry.tally,
      team: proof_only(pool.team),
      players: proof_only(own),
    }

    prove every count: Count { named(entries[..at], pool.players, own, count) == 0 }
    prove entries[..at + 1] == entries[..at] + [entry]
    if pool.may_share(row.bits) {
      found.unmerged.push(row)
    } else if row.tally.seconds >= min_seconds {
      found.complete.push(row)
    }
  }

  found
}

fn lineups_of(graph: Graph, pool: Pool) -> Table {
  proved require pool.is_sound(graph), not pool.is_too_large()
  claim every query: Query {
    result.held(query) == pools.owed_by(pool.members, graph, query.by_ids(pool.players))
  }

  outings = pool.members.sum(member => Int(member.outings.size))
  var table = Table.new(min(128 + 16 * outings, 2000)), scratch = lineups.Scratch {}
  for member in pool.members {
    spec names = pool.names_of(member)
    (bits, kept) = (pool.bits_of(member), pool.kept_by(member))
    table.add_outings(graph, member.outings, bits, kept, edit scratch, proof_only(names))
  }

  table
}
