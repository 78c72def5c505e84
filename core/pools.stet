// Gathers a team's squads into pools of at most 32 players, so that a ranking can add up several
// seasons in one table of lineups.

import ./lineups { max_players }
import ./sheets { PlayerId, TeamId }

// A squad's players, and those of its outings that are wanted.
pub data Member { players: [PlayerId], outings: [Size] }

// The players are in order of their ids. A squad with too many to pool is alone in its own.
pub data Pool {
  team: TeamId,
  players: List<PlayerId>,
  members: List<Member>,
  // These have a bit for each player who's also in an earlier or a later pool of the team's.
  earlier: u32 = 0,
  later: u32 = 0,
}

pub fn Pool.is_too_large(self) -> Bool { @players.size > max_players }

// If this is false, these players never all played for the team outside this pool.
pub fn Pool.may_share(self, players: u32) -> Bool {
  ((players & ~@earlier) == 0) | ((players & ~@later) == 0)
}

// Returns the index in the pool of each of a member's players.
pub fn Pool.bits_of(self, member: Member) -> [u8; max_players] {
  var bits = [u8(0); max_players], bit = 0
  for slot, player in member.players {
    while @players[bit] < player { bit += 1 }
    bits[slot] = u8(bit)
  }

  bits
}

pub fn gather(team: TeamId, members: [Member]) -> List<Pool> {
  var pools = List<Pool>()
  for member in members {
    if edit pools.last() is some(pool) and union(pool.players, member.players) is some(both) {
      pool.players = both
      pool.members.push(member)
    } else {
      pools.push(Pool { team, players: member.players, members: [member] })
    }
  }

  if pools.size > 1 {
    var seen = Set<PlayerId>()
    for edit pool in pools { pool.earlier = note_players(pool.players, edit seen) }
    seen.clear()
    for edit pool in reverse pools { pool.later = note_players(pool.players, edit seen) }
  }

  pools
}

// Merges two lists that are in order, or returns none if that would be too many players.
fn union(a: [PlayerId], b: [PlayerId]) -> List<PlayerId>? {
  if max(a.size, b.size) > max_players { return none }
  var both = List<PlayerId>(), i = 0, j = 0
  both.reserve(a.size + b.size)
  while i < a.size and j < b.size {
    decreases a.size + b.size - i - j

    both.push(min(a[i], b[j]))
    (i, j) = (i + Int(a[i] <= b[j]), j + Int(b[j] <= a[i]))
  }

  both.extend(a[i..])
  both.extend(b[j..])
  if both.size <= max_players { both } else { none }
}

// Adds players to `seen`, and returns a bit for each of the first 32 who was there already.
fn note_players(players: [PlayerId], edit seen: Set<PlayerId>) -> u32 {
  var known = u32(0)
  for bit, player in players {
    if not seen.add(player) and bit < max_players { known |= u32(1) << bit }
  }

  known
}
