// A ranking's rows before they're sorted. None has a list of its own, since most never leave here.

import parallel
import ./graph { Graph }
import ./large_rosters { Totals }
import ./lineups { Names, Query, Table }
import ./pools { Pool }
import ./sheets { PlayerId, TeamId }
import ./tally { Tally }
import ./vectors

// A pool's players, or those of one row of a large roster.
type Source { team: TeamId, players: List<PlayerId> }

// `bits` chooses from a source's players, and is 0 for all of them.
pub type Row { source: u32, bits: u32, pub readonly tally: Tally }

pub type Rows { sources: List<Source> = [], pub readonly rows: List<Row> = [] }

pub inline fn Rows.team(self, row: Row) -> TeamId { @sources[row.source].team }

pub inline fn Rows.players(self, row: Row) -> List<PlayerId> {
  players = @sources[row.source].players
  if row.bits == 0 { players } else { vectors.chosen(players, row.bits) }
}

pub fn Rows.has_lower_ids(self, a: Row, b: Row) -> Bool {
  if @team(a) != @team(b) { return @team(a) < @team(b) }
  if a.bits == 0 or b.bits == 0 { return @players(a) < @players(b) }

  // This gives the same answer without making the lists.
  var ours = a.bits, theirs = b.bits
  while ours != 0 and theirs != 0 {
    decreases ours

    our_next = @sources[a.source].players[ours.trailing_zeros()]
    their_next = @sources[b.source].players[theirs.trailing_zeros()]
    if our_next != their_next { return our_next < their_next }
    ours &= ours - 1
    theirs &= theirs - 1
  }

  theirs != 0
}

pub fn join(take parts: List<Rows>) -> Rows {
  if parts.size == 1 { return parts.remove(0) }

  var all = Rows {}
  all.rows.reserve_exact(parts.sum(part => Int(part.rows.size)))
  for edit part in parts {
    first = u32(all.sources.size)
    for row in part.rows.take() { all.rows.push(Row { ..row, source: first + row.source }) }
    all.sources.append(part.sources.take())
  }

  all
}

// This many pools are added up at a time, which bounds the memory that waits to be merged.
const pools_at_once = 16

// Returns a team's groups of a size, or its lineups if there's none, that have enough seconds.
pub fn of_team(graph: Graph, team: [Pool], size: Size?, min_seconds: Int) -> Rows {
  proved require size != 0, every pool in team { pool.is_sound(graph) }

  var all = Rows { sources: team.map(pool => Source { team: pool.team, players: pool.players }) }
  var merger = Merger {}, swept = Totals()
  for first in 0..team.size by pools_at_once {
    invariant large_rosters.has_sound_keys(swept)

    var wave = parallel.filled_by(min(pools_at_once, team.size - first), i => {
      of_pool(graph, team[first + i], u32(first + i), size, min_seconds)
    })

    for edit found in wave {
      invariant large_rosters.has_sound_keys(swept)

      all.rows.append(found.complete.take())
      merger.add(all, found.unmerged.take())
      large_rosters.add_all(edit swept, found.swept)
    }
  }

  if size is some(players) { swept = large_rosters.groups(swept, players) }
  swept_rows = swept.map((players, tally) => {
    all.sources.push(Source { team: team[0].team, players })
    Row { source: u32(all.sources.size - 1), bits: 0, tally }
  })

  merger.add(all, swept_rows)
  for row in merger.rows {
    if row.tally.seconds >= min_seconds { all.rows.push(row) }
  }

  all
}

// What one pool adds up to. `unmerged` has the players who may have met in another pool too.
type Found { complete: List<Row> = [], unmerged: List<Row> = [], swept: Totals = Totals() }
  claim large_rosters.has_sound_keys(@swept)

fn of_pool(graph: Graph, pool: Pool, source: u32, size: Size?, min_seconds: Int) -> Found {
  proved require pool.is_sound(graph)

  if pool.is_too_large() { return Found { swept: large_rosters.lineups(graph, pool) } }

  var entries = lineups_of(graph, pool).entries(), found = Found {}
  if size is some(players) {
    entries = lineups.groups(entries, players, pool.players.size)
  }

  for entry in entries {
    found.add(pool, Row { source, bits: entry.players, tally: entry.tally }, min_seconds)
  }

  found
}

fn lineups_of(graph: Graph, pool: Pool) -> Table {
  proved require pool.is_sound(graph), not pool.is_too_large()
  claim every query: Query {
    result.held(query) == pools.owed_by(pool.members, graph, query.by_ids(pool.players))
  }

  outings = pool.members.sum(member => Int(member.outings.size))
  var table = Table.new(min(128 + 16 * outings, 2000)), scratch = lineups.Scratch {}
  for at, member in pool.members {
    invariant every query: Query {
      table.held(query) == pools.owed_by(pool.members[..at], graph, query.by_ids(pool.players))
    }

    spec names = Names { by_slot: member.players, by_bit: pool.players }
    table.add_outings(graph, member.outings, pool.bits_of(member), edit scratch, proof_only(names))
  }

  table
}

inline fn Found.add(edit self, pool: Pool, row: Row, min_seconds: Int) {
  if pool.may_share(row.bits) {
    @unmerged.push(row)
  } else if row.tally.seconds >= min_seconds {
    @complete.push(row)
  }
}

// A hash table that adds together the rows that are about the same players. A bucket has a row's
// index plus 1, or 0 if it's empty.
type Merger { rows: List<Row> = [], hashes: List<u64> = [], buckets: List<u32> = [] }

fn Merger.add(edit self, all: Rows, rows: [Row]) {
  @make_room(rows.size)
  var ours = List<PlayerId>(), theirs = List<PlayerId>()
  for row in rows {
    all.load_players(row, edit ours)
    var hash = u64(0)
    for player in ours {
      hash = (hash.rotate_left(32) ^ (u64(player) + 1)) *% 0x9e37_79b9_7f4a_7c15
    }

    var bucket = @first_bucket(hash)
    while @buckets[bucket] != 0 {
      index = @buckets[bucket] - 1
      if @hashes[index] == hash {
        all.load_players(@rows[index], edit theirs)
        if theirs == ours { break }
      }

      bucket = (bucket + 1) & (@buckets.size - 1)
    }

    if @buckets[bucket] == 0 {
      @rows.push(row)
      @hashes.push(hash)
      @buckets[bucket] = u32(@rows.size)
    } else {
      @rows[@buckets[bucket] - 1].tally.add(row.tally)
    }
  }
}

inline fn Merger.first_bucket(self, hash: u64) -> Int { Int(hash.mul_high(u64(@buckets.size))) }

// Keeps the table at most half full.
fn Merger.make_room(edit self, more: Size) {
  needed = 2 * (@rows.size + more)
  if needed <= @buckets.size { return }

  @buckets = List.filled(2 << needed.bit_width(), u32(0))
  for index, hash in @hashes {
    var bucket = @first_bucket(hash)
    while @buckets[bucket] != 0 { bucket = (bucket + 1) & (@buckets.size - 1) }
    @buckets[bucket] = u32(index + 1)
  }
}

inline fn Rows.load_players(self, row: Row, edit ids: List<PlayerId>) {
  players = @sources[row.source].players
  ids.clear()
  if row.bits == 0 { ids.extend(players) }
  vectors.each_bit(row.bits, bit => ids.push(players[bit]))
}
