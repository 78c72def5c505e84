// Ranks every lineup, by one pass over each outing's entrances and exits.

part of floor

import parallel
import ./core/lineups { Entry }
import ./core/pools { Member, Pool }
import ./core/standings
import ./core/vectors

// Some players of one team, in order of their ids, and how they fared outside flagged stretches.
pub data Lineup { team: TeamId, players: List<PlayerId>, tally: Tally }

// Ranks each exact set of players that a team had on the floor for at least `min_seconds`, best
// first. The best has the most goals for less goals against, for each second played. Ties go to the
// one with more seconds, and then to the lower ids.
pub fn League.rank_lineups(self, min_seconds: Int, scope: Scope = Scope {}) -> List<Lineup> {
  @rank(none, min_seconds, scope)
}

pub type GroupSize = Size where it >= 1

// Ranks every pair, trio or other group of `size` teammates in the same way, whoever was on the
// floor with them.
pub fn League.rank_groups(
  self,
  size: GroupSize,
  min_seconds: Int,
  scope: Scope = Scope {},
) -> List<Lineup> {
  @rank(size, min_seconds, scope)
}

// Ranks groups of a size, or whole lineups if there's none. Pools are added up on several cores.
fn League.rank(self, size: GroupSize?, min_seconds: Int, scope: Scope) -> List<Lineup> {
  var by_team = Map<TeamId, List<Member>>()
  for squad in @squads.all {
    outings = scope.outings(squad)
    if outings.is_empty() { continue }
    by_team.get_or_insert(squad.team, []).push(Member { players: squad.players, outings })
  }

  // A lineup whose seconds were all flagged has no row.
  least = max(min_seconds, 1)
  teams = by_team.map((team, members) => pools.gather(team, members))
  ranked(parallel.map(teams, team => team_rows(@graph, team, size, least)))
}

fn ranked(take batches: List<List<Lineup>>) -> List<Lineup> {
  var rows = List<Lineup>()
  rows.reserve_exact(batches.sum(batch => Int(batch.size)))
  for batch in take batches { rows.append(batch) }
  order = standings.order(
    rows,
    row => row.tally,
    (a, b) => { (a.team, a.players[..]) < (b.team, b.players[..]) },
  )

  order.map(index => {
    edit row = rows[Int(index)]
    Lineup { team: row.team, players: row.players.take(), tally: row.tally }
  })
}

// A key is a team's id, and then its players' ids in order.
type Totals = Map<List<u32>, Tally>

// What one pool adds up to. `unmerged` has the players who may have met in another pool too.
type PoolRows { complete: List<Lineup> = [], unmerged: List<Entry> = [], swept: Totals = Totals() }

fn team_rows(graph: Graph, team: [Pool], size: GroupSize?, min_seconds: Int) -> List<Lineup> {
  var found = parallel.map(team, pool => pool_rows(graph, pool, size, min_seconds))
  var rows = List<Lineup>(), totals = Totals(), swept = Totals(), key = List<u32>()
  for i, pool in team {
    rows.append(found[i].complete.take())
    for lineup, tally in found[i].swept { swept.get_or_insert(lineup, Tally {}).add(tally) }
    for entry in found[i].unmerged {
      key.clear()
      key.push(pool.team)
      vectors.each_bit(entry.players, bit => key.push(pool.players[bit]))
      totals.get_or_insert(key, Tally {}).add(entry.tally)
    }
  }

  for lineup, tally in swept {
    each_subset(lineup, size else lineup.size - 1, subset => {
      totals.get_or_insert(subset, Tally {}).add(tally)
    })
  }

  for ids, tally in totals {
    if tally.seconds >= min_seconds { rows.push(Lineup { team: ids[0], players: ids[1..], tally }) }
  }

  rows
}

fn pool_rows(graph: Graph, pool: Pool, size: GroupSize?, min_seconds: Int) -> PoolRows {
  var rows = PoolRows {}
  if pool.is_too_large() {
    sweep_pool(graph, pool, edit rows.swept)
    return rows
  }

  outings = pool.members.sum(member => Int(member.outings.size))
  var table = lineups.Table.new(min(32 * outings, 2000)), scratch = lineups.Scratch {}
  for member in pool.members {
    table.add_outings(graph, member.outings, pool.bits_of(member), edit scratch)
  }

  if size is some(players) { table = table.groups(players) }
  for entry in table.entries() {
    if pool.may_share(entry.players) {
      rows.unmerged.push(entry)
    } else if entry.tally.seconds >= min_seconds {
      players = chosen_players(pool.players, entry.players)
      rows.complete.push(Lineup { team: pool.team, players, tally: entry.tally })
    }
  }

  rows
}

// Visits the key of each choice of `size` of a key's players.
fn each_subset(key: [u32], size: GroupSize, visit: fn([u32])) {
  if size >= key.size { return }

  // These are indexes into the key, in order. The first is the team's, and never moves.
  var chosen = List.filled_by(size + 1, i => i), subset = copy key[..size + 1]
  spare = key.size - chosen.size
  loop {
    visit(subset)

    // The last index that has room moves on by one, and those after it close up behind it.
    var moved = size
    while moved > 0 and chosen[moved] == moved + spare { moved -= 1 }
    if moved == 0 { return }
    next = chosen[moved] + 1
    for i in moved..=size {
      chosen[i] = next + i - moved
      subset[i] = key[chosen[i]]
    }
  }
}

fn sweep_pool(graph: Graph, pool: Pool, edit totals: Totals) {
  var key = List.filled(pool.players.size + 1, pool.team)
  for outing in pool.members[0].outings {
    sweep.each_stint(graph, outing, pool.players.size, (is_on, tally) => {
      var size = 1
      for index, word in is_on {
        vectors.each_bit(word, bit => {
          key[size] = pool.players[64 * index + bit]
          size += 1
        })
      }

      if size > 1 { totals.get_or_insert(key[..size], Tally {}).add(tally) }
    })
  }
}
