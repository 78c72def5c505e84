// A ranking's rows before they're sorted. None has a list of its own, since most are dropped.

import ./sheets { PlayerId, TeamId }
import ./tally { Count, Tally, counted }
import ./tidy { is_rising }
import ./vectors

// A pool's players, from whom each of its rows chooses some. A large roster has too many for that,
// so each of its rows has a source with just its own.
pub data Source { team: TeamId, players: List<PlayerId>, is_one_row: Bool }

// `bits` chooses from a pool's players, as a lineup's do. It isn't read if the source is one row.
pub data Row {
  source: u32,
  bits: u32,
  tally: Tally,
  team: ProofOnly<TeamId>,
  players: ProofOnly<List<PlayerId>>,
}

// Its source and its bits name its team and its players.
pub spec fn Row.is_in(self, sources: [Source]) -> Bool {
  source = sources.get(@source) else return false
  source.team == @team
    and is_rising(source.players)
    and vectors.are_below(@bits, source.players.size)
    and @players
      == if source.is_one_row { source.players } else { vectors.picked(source.players, @bits, 32) }
}

pub spec fn are_in(rows: [Row], sources: [Source]) -> Bool {
  every row in rows { row.is_in(sources) }
}

pub spec fn are_distinct(rows: [Row]) -> Bool {
  every j in 0..rows.size {
    every i in 0..j { rows[i].players != rows[j].players }
  }
}

// What the rows for just these players add up to.
pub spec fn credited(rows: [Row], players: [PlayerId], count: Count) -> Int {
  rows.sum(row => if row.players == players { counted(row.tally, count) } else { 0 })
}

// Players with at least this many seconds have one row, with what's due to them. Others have none.
pub spec fn are_ranked(
  rows: [Row],
  players: [PlayerId],
  least: Int,
  due: fn(Count) -> Int,
) -> Bool {
  rows.count(row => row.players == players) == Int(due(:seconds) >= least) and every count: Count {
    credited(rows, players, count) == if due(:seconds) >= least { due(count) } else { 0 }
  }
}

pub data Rows { sources: List<Source> = [], rows: List<Row> = [] }

pub spec fn Rows.can_name(self, row: Row) -> Bool { row.is_in(@sources) }

pub inline fn Rows.team(self, row: Row) -> TeamId {
  claim if @can_name(row) { result == row.team }

  @sources[row.source].team
}

pub inline fn Rows.players(self, row: Row) -> List<PlayerId> {
  claim if @can_name(row) { result == row.players }

  Source { players, is_one_row, .. } = @sources[row.source]
  if is_one_row { return players }
  chosen = vectors.chosen(players, row.bits)
  proof vectors.chosen_are_picked(chosen, players, row.bits)
  chosen
}

// The same, in a list that the caller already has.
pub inline fn load_players(sources: [Source], row: Row, edit ids: List<PlayerId>) {
  proved require row.is_in(sources)
  claim ids == row.players

  Source { players, is_one_row, .. } = sources[row.source]
  ids.clear()
  if is_one_row { ids.extend(players) } else { vectors.add_chosen(players, row.bits, edit ids) }
}

pub spec fn rows_for(rows: [Row], team: TeamId, players: [PlayerId]) -> Int {
  rows.count(row => row.team == team and row.players == players)
}

pub spec fn Row.is_like(self, other: Row) -> Bool {
  @team == other.team and @players == other.players and @tally == other.tally
}

pub spec fn Rows.are_joined(self, parts: [Rows]) -> Bool {
  (every row in @rows {
    @can_name(row) and any part in parts {
      any own in part.rows { row.is_like(own) }
    }
  })
    and every team: TeamId {
      every players: List<PlayerId> {
        rows_for(@rows, team, players) == parts.sum(part => rows_for(part.rows, team, players))
      }
    }
}

pub fn join(take parts: List<Rows>) -> Rows {
  proved require every part in parts { are_in(part.rows, part.sources) }
  claim result.are_joined(old parts)

  if parts.size == 1 { return parts.remove(0) }

  var all = Rows {}
  all.rows.reserve_exact(parts.sum(part => Int(part.rows.size)))
  for at, part in take parts {
    invariant all.are_joined((old parts)[..at])

    all.append(part)
  }

  all
}

inline fn Rows.append(edit self, take part: Rows) {
  spec more = (old part).rows

  proved require are_in(@rows, @sources), are_in(part.rows, part.sources)
  claim are_in(@rows, @sources)
    and (old @rows).is_prefix_of(@rows)
    and @rows.size == old @rows.size + more.size
  claim every i in old @rows.size..@rows.size { @rows[i].is_like(more[i - old @rows.size]) }
  claim every team: TeamId {
    every players: List<PlayerId> {
      rows_for(@rows, team, players)
        == rows_for(old @rows, team, players) + rows_for(more, team, players)
    }
  }

  first = u32(@sources.size)
  @sources.append(take part.sources)
  spec sources = @sources
  for at, row in part.rows {
    invariant @sources == sources
      and are_in(@rows, sources)
      and (old @rows).is_prefix_of(@rows)
      and @rows.size == old @rows.size + at

    @rows.push(Row { ..row, source: first + row.source })
  }
}

pub proof fn only_row_has_all_credit(rows: [Row], at: Int) {
  spec players = rows[at].players

  require 0 <= at < rows.size

  claim rows.count(row => row.players == players) >= 1
  claim if rows.count(row => row.players == players) == 1 {
    every count: Count {
      counted(rows[at].tally, count) == credited(rows, players, count)
    }
  }

  count_range(rows[..at], row => row.players == players)
  count_range(rows[at + 1..], row => row.players == players)
}
