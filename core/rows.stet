// A ranking's rows before they're sorted. None has a list of its own, since most never leave here.

part proofs/rows

import parallel
import ./credit { Question }
import ./graph { Graph }
import ./large_rosters { Totals }
import ./lineups { Entry, Query, Table }
import ./merger { Merger }
import ./pools { Member, Pool }
import ./sheets { PlayerId, TeamId }
import ./tally { Count, Tally, counted }
import ./tidy { is_choice, is_rising }
import ./vectors

// A pool's players, or those of one row of a large roster.
pub data Source { team: TeamId, players: List<PlayerId> }

// `bits` chooses from a source's players, and is 0 for all of them.
pub data Row {
  source: u32,
  bits: u32,
  tally: Tally,
  team: ProofOnly<TeamId>,
  players: ProofOnly<List<PlayerId>>,
}

// Its source and its bits name its team and its players.
pub spec fn Row.is_in(self, sources: [Source]) -> Bool {
  source = sources.get(@source) else return false
  source.team == @team
    and is_rising(source.players)
    and vectors.are_below(@bits, source.players.size)
    and @players
      == if @bits == 0 { source.players } else { vectors.picked(source.players, @bits, 32) }
}

pub spec fn are_in(rows: [Row], sources: [Source]) -> Bool {
  every row in rows { row.is_in(sources) }
}

pub spec fn are_distinct(rows: [Row]) -> Bool {
  every j in 0..rows.size {
    every i in 0..j { rows[i].players != rows[j].players }
  }
}

// What the rows for just these players add up to.
pub spec fn credited(rows: [Row], players: [PlayerId], count: Count) -> Int {
  rows.sum(row => if row.players == players { counted(row.tally, count) } else { 0 })
}

// Players with at least this many seconds have one row, with what's due to them. Others have none.
pub spec fn are_ranked(
  rows: [Row],
  players: [PlayerId],
  least: Int,
  due: fn(Count) -> Int,
) -> Bool {
  rows.count(row => row.players == players) == Int(due(:seconds) >= least) and every count: Count {
    credited(rows, players, count) == if due(:seconds) >= least { due(count) } else { 0 }
  }
}

// A ranking that has been asked for.
pub spec data Job { graph: Graph, size: Size?, least: Int }

pub spec fn Job.question(self, players: [PlayerId], count: Count) -> Question {
  Question { players, is_exact: true, count }.for_size(@size)
}

pub spec fn Job.due(self, members: [Member], players: [PlayerId], count: Count) -> Int {
  opaque

  pools.owed_by(members, @graph, @question(players, count))
}

pub type Rows { sources: List<Source> = [], pub readonly rows: List<Row> = [] }

pub spec fn Rows.can_name(self, row: Row) -> Bool { row.is_in(@sources) }

pub inline fn Rows.team(self, row: Row) -> TeamId {
  claim if @can_name(row) { result == row.team }

  @sources[row.source].team
}

pub inline fn Rows.players(self, row: Row) -> List<PlayerId> {
  claim if @can_name(row) { result == row.players }

  players = @sources[row.source].players
  if row.bits == 0 { return players }
  chosen = vectors.chosen(players, row.bits)
  proof vectors.chosen_are_picked(chosen, players, row.bits)
  chosen
}

// The same, in a list that the caller already has.
pub inline fn load_players(sources: [Source], row: Row, edit ids: List<PlayerId>) {
  proved require row.is_in(sources)
  claim ids == row.players

  players = sources[row.source].players
  ids.clear()
  if row.bits == 0 { ids.extend(players) } else { vectors.add_chosen(players, row.bits, edit ids) }
}

pub spec fn rows_for(rows: [Row], team: TeamId, players: [PlayerId]) -> Int {
  rows.count(row => row.team == team and row.players == players)
}

pub spec fn Row.is_like(self, other: Row) -> Bool {
  @team == other.team and @players == other.players and @tally == other.tally
}

pub spec fn Rows.are_joined(self, parts: [Rows]) -> Bool {
  (every row in @rows {
    @can_name(row) and any part in parts {
      any own in part.rows { row.is_like(own) }
    }
  })
    and every team: TeamId {
      every players: List<PlayerId> {
        rows_for(@rows, team, players) == parts.sum(part => rows_for(part.rows, team, players))
      }
    }
}

pub fn join(take parts: List<Rows>) -> Rows {
  proved require every part in parts { are_in(part.rows, part.sources) }
  claim result.are_joined(old parts)

  if parts.size == 1 { return parts.remove(0) }

  var all = Rows {}
  all.rows.reserve_exact(parts.sum(part => Int(part.rows.size)))
  for at, part in take parts {
    invariant all.are_joined((old parts)[..at])

    all.append(part)
  }

  all
}

inline fn Rows.append(edit self, take part: Rows) {
  spec more = (old part).rows

  proved require are_in(@rows, @sources), are_in(part.rows, part.sources)
  claim are_in(@rows, @sources)
    and (old @rows).is_prefix_of(@rows)
    and @rows.size == old @rows.size + more.size
  claim every i in old @rows.size..@rows.size { @rows[i].is_like(more[i - old @rows.size]) }
  claim every team: TeamId {
    every players: List<PlayerId> {
      rows_for(@rows, team, players)
        == rows_for(old @rows, team, players) + rows_for(more, team, players)
    }
  }

  first = u32(@sources.size)
  @sources.append(take part.sources)
  spec sources = @sources
  for at, row in part.rows {
    invariant @sources == sources
      and are_in(@rows, sources)
      and (old @rows).is_prefix_of(@rows)
      and @rows.size == old @rows.size + at

    @rows.push(Row { ..row, source: first + row.source })
  }
}

// This many pools are added up at a time, which bounds the memory that waits to be merged.
const pools_at_once = 16

// Returns a team's groups of a size, or its lineups if there's none, that have enough seconds.
pub fn of_team(graph: Graph, team: [Pool], size: Size?, min_seconds: Int) -> Rows {
  spec job = Job { graph, size, least: min_seconds }

  require team.size > 0
  proved require size != 0, min_seconds > 0, pools.are_marked(team)
  proved require every pool in team { pool.is_sound(graph) and pool.team == team[0].team }
  claim every row in result.rows { result.can_name(row) and row.team == team[0].team }
  claim every players: List<PlayerId> {
    are_ranked(
      result.rows,
      players,
      min_seconds,
      count => job.due(pools.members_of(team), players, count),
    )
  }

  var sources = team.map(pool => Source { team: pool.team, players: pool.players })
  var sums = Sums {}
  for wave_number in 0..team.size.ceil_div(pools_at_once) {
    invariant sums.are_in(sources)
      and job.has_added(team[..min(wave_number * pools_at_once, team.size)], sums)

    first = wave_number * pools_at_once
    wave = parallel.filled_by(min(pools_at_once, team.size - first), i => {
      of_pool(graph, team[first + i], u32(first + i), size, min_seconds)
    })

    for i, found in wave {
      invariant sums.are_in(sources) and job.has_added(team[..first + i], sums)

      spec before = sums
      prove every players: List<PlayerId> { job.has_found(team[first + i], players, found) }
      sums.add(sources, found)
      proof one_more_pool(job, team, first + i, before, found, sums)
    }
  }

  spec added = sums
  rows = sums.into_rows(team[0].team, edit sources, size, min_seconds)
  prove every players: List<PlayerId> {
    are_ranked(rows, players, min_seconds, count => job.due(pools.members_of(team), players, count))
  } by {
    all_pools_give_all_due(job, team, added, rows, players)
  }

  Rows { sources, rows }
}

// What some of a team's pools add up to.
type Sums { complete: List<Row> = [], merger: Merger = Merger.new(), swept: Totals = Totals() }
  claim large_rosters.has_sound_keys(@swept)

inline fn Sums.add(edit self, sources: [Source], found: Found) {
  proved require @are_in(sources), are_in(found.complete, sources), are_in(found.unmerged, sources)
  claim @are_in(sources) and @is_sum_of(old self, found)

  @complete.extend(found.complete)
  @merger.add(sources, found.unmerged)
  large_rosters.add_all(edit @swept, found.swept)
}

// Adds the merged rows that have enough seconds to the complete ones.
inline fn Sums.into_rows(
  take self,
  team: TeamId,
  edit sources: List<Source>,
  size: Size?,
  min_seconds: Int,
) -> List<Row> {
  proved require @are_in(sources),
    size != 0,
    min_seconds > 0,
    every source in sources { source.team == team }
  claim every row in result { row.is_in(sources) and row.team == team }
  claim every players: List<PlayerId> { (old self).gives(result, players, size, min_seconds) }

  var rows = take @complete, merger = take @merger, swept = take @swept
  if size is some(players) { swept = large_rosters.groups(swept, players) }
  swept_rows = rows_of(swept, team, edit sources)
  proof rows_hold_totals(swept_rows, swept)
  merger.add(sources, swept_rows)
  prove every players: List<PlayerId> {
    every count: Count {
      credited(merger.rows, players, count) == (old self).left_over(players, count, size)
    }
  }

  spec complete = rows
  for row in merger.rows {
    if row.tally.seconds >= min_seconds { rows.push(row) }
  }

  prove rows[complete.size..] == with_enough(merger.rows, min_seconds)
  proof enough_are_ranked(merger.rows, min_seconds)
  rows
}

// Each of a large roster's rows gets a source of its own.
fn rows_of(totals: Totals, team: TeamId, edit sources: List<Source>) -> List<Row> {
  proved require large_rosters.has_sound_keys(totals)
  claim (old sources).is_prefix_of(sources) and are_in(result, sources)
  claim every i in old sources.size..sources.size { sources[i].team == team }
  claim result.size == totals.size and every i, entry in totals.entry_list() {
    result[i].players == entry.key and result[i].tally == entry.value
  }

  var rows = List<Row>()
  rows.reserve(totals.size)
  for players, tally in totals {
    rows.push(Row {
      source: u32(sources.size),
      bits: 0,
      tally,
      team: proof_only(team),
      players: proof_only(players),
    })

    sources.push(Source { team, players })
  }

  rows
}

// What one pool adds up to. `unmerged` has the players who may have met in another pool too.
type Found { complete: List<Row> = [], unmerged: List<Row> = [], swept: Totals = Totals() }
  claim large_rosters.has_sound_keys(@swept)

fn of_pool(graph: Graph, pool: Pool, source: u32, size: Size?, min_seconds: Int) -> Found {
  spec job = Job { graph, size, least: min_seconds }

  proved require pool.is_sound(graph), size != 0, min_seconds > 0
  claim result.is_from(pool, source)
  claim every players: List<PlayerId> { job.has_found(pool, players, result) }

  if pool.is_too_large() {
    swept = Found { swept: large_rosters.lineups(graph, pool) }

    return swept
  }

  var entries = lineups_of(graph, pool).entries()
  if size is some(players) {
    entries = lineups.groups(entries, players, pool.players.size)
  }

  proof entries_are_due(job, pool, entries)
  sorted_out(entries, pool, source, min_seconds)
}

inline fn sorted_out(entries: [Entry], pool: Pool, source: u32, min_seconds: Int) -> Found {
  proved require are_named(entries, pool.players), not pool.is_too_large(), min_seconds > 0
  claim result.is_from(pool, source) and result.swept.size == 0
  claim every players: List<PlayerId> { result.has_entries(entries, pool, players, min_seconds) }

  var found = Found {}
  for at, entry in entries {
    invariant found.is_from(pool, source) and found.swept.size == 0
    invariant every players: List<PlayerId> {
      found.has_entries(entries[..at], pool, players, min_seconds)
    }

    spec own = vectors.picked(pool.players, entry.players, 32)
    row = Row {
      source,
      bits: entry.players,
      tally: entry.tally,
      team: proof_only(pool.team),
      players: proof_only(own),
    }

    prove every count: Count { named(entries[..at], pool.players, own, count) == 0 }
    prove entries[..at + 1] == entries[..at] + [entry]
    if pool.may_share(row.bits) {
      found.unmerged.push(row)
    } else if row.tally.seconds >= min_seconds {
      found.complete.push(row)
    }
  }

  found
}

fn lineups_of(graph: Graph, pool: Pool) -> Table {
  proved require pool.is_sound(graph), not pool.is_too_large()
  claim every query: Query {
    result.held(query) == pools.owed_by(pool.members, graph, query.by_ids(pool.players))
  }

  outings = pool.members.sum(member => Int(member.outings.size))
  var table = Table.new(min(128 + 16 * outings, 2000)), scratch = lineups.Scratch {}
  for member in pool.members {
    spec names = pool.names_of(member)
    (bits, kept) = (pool.bits_of(member), pool.kept_by(member))
    table.add_outings(graph, member.outings, bits, kept, edit scratch, proof_only(names))
  }

  table
}
