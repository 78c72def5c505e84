// Gathers a team's squads into pools of at most 32 players, so that a ranking can add up several
// seasons in one table of lineups.

part proofs/pools

import ./credit { Question, Roster }
import ./graph { Graph }
import ./lineups { Names, lineup_bits }
import ./sheets { PlayerId, TeamId }
import ./tidy { is_choice, is_rising }
import ./vectors

// A squad's players, and those of its outings that are wanted. Anyone in `without`, which is
// sorted, keeps their slot but is in no lineup.
pub data Member { players: [PlayerId], outings: [Size], without: [PlayerId] = [] }

pub fn Member.leaves_out(self, player: PlayerId) -> Bool {
  claim if @without.is_sorted() { result == @without.has(player) }

  tidy.index_of(@without, player) is not none
}

// The players are in order of their ids. A squad with too many to pool is alone in its own.
pub data Pool {
  team: TeamId,
  players: List<PlayerId>,
  members: List<Member>,
  // These have a bit for each player who's also in an earlier or a later pool of the team's.
  earlier: u32 = 0,
  later: u32 = 0,
}

pub fn Pool.is_too_large(self) -> Bool { @players.size > lineup_bits }

// One of these players is in no earlier pool, and one is in no later pool.
pub spec fn Pool.owns(self, players: [PlayerId]) -> Bool {
  opaque

  @players.size <= lineup_bits
    and has_unmarked(@players, @earlier, players)
    and has_unmarked(@players, @later, players)
}

// If this is false, these players never all played for the team outside this pool.
pub fn Pool.may_share(self, players: u32) -> Bool {
  claim if is_rising(@players)
      and vectors.are_below(players, @players.size)
      and not @is_too_large() {
    result != @owns(vectors.picked(@players, players, 32))
  }

  proof unmarked_bits_are_owned(self, players)
  ((players & ~@earlier) == 0) | ((players & ~@later) == 0)
}

// Returns the index in the pool of each of a member's players.
pub fn Pool.bits_of(self, member: Member) -> [u8; lineup_bits] {
  proved require @has_member(member), not @is_too_large()
  claim never panics
  claim @names_of(member).agree_with(result)

  proof tidy.choice_is_no_longer(member.players, @players)
  var bits = [u8(0); lineup_bits], bit = 0
  for slot, player in member.players {
    invariant 0 <= bit
      and slot <= lineup_bits
      and if slot == 0 { bit == 0 } else { bit == bits[slot - 1] }
    invariant every done in 0..slot {
      bits[done] < @players.size and @players[bits[done]] == member.players[done]
    }

    while @players[bit] < player { bit += 1 }

    bits[slot] = u8(bit)
  }

  bits
}

// Returns a bit for each of the pool's players who isn't left out of a member's lineups.
pub fn Pool.kept_by(self, member: Member) -> u32 {
  proved require member.without.is_sorted(), not @is_too_large()
  claim @names_of(member).are_kept(result)

  var kept = u32(0)
  for bit, player in @players {
    if not member.leaves_out(player) { kept = vectors.with_bit(kept, bit) }
  }

  kept
}

pub spec fn Pool.names_of(self, member: Member) -> Names {
  Names { by_slot: member.players, by_bit: @players, without: member.without }
}

pub spec fn Member.roster(self) -> Roster { Roster { players: @players, without: @without } }

pub spec fn Pool.has_member(self, member: Member) -> Bool {
  is_rising(@players)
    and is_rising(member.players)
    and every player in member.players { @players.has(player) }
}

pub spec fn Member.is_sound(self, graph: Graph) -> Bool {
  is_rising(@players)
    and @without.is_sorted()
    and credit.have_roster(graph, @outings, @players.size)
}

pub spec fn Pool.is_sound(self, graph: Graph) -> Bool {
  @has_its_members() and every member in @members { member.is_sound(graph) }
}

pub spec fn Pool.has_its_members(self) -> Bool {
  @members.size > 0
    and is_rising(@players)
    and (every member in @members { @has_member(member) })
    and (@players.size <= lineup_bits or (@members.size == 1 and @members[0].players == @players))
}

pub spec fn owed_by(members: [Member], graph: Graph, question: Question) -> Int {
  members.sum(member => credit.in_outings(graph, member.outings, member.roster(), question))
}

pub spec fn owed_by_all(pools: [Pool], graph: Graph, question: Question) -> Int {
  pools.sum(pool => owed_by(pool.members, graph, question))
}

pub spec fn members_of(pools: [Pool]) -> [Member] {
  decreases pools.size
  claim every pool in pools {
    every member in pool.members { result.has(member) }
  }

  last = pools.last() else return []
  members_of(pools[..pools.size - 1]) + last.members
}

pub fn gather(team: TeamId, members: [Member]) -> List<Pool> {
  proved require every member in members { is_rising(member.players) }
  claim every pool in result { pool.team == team and pool.has_its_members() }
  claim members_of(result) == members
  claim are_marked(result)

  var pools = in_pools(team, members)
  if pools.size > 1 { mark(edit pools) }
  pools
}

// A player who's in two pools has a bit in each.
pub spec fn are_marked(pools: [Pool]) -> Bool {
  every j in 0..pools.size {
    every i in 0..j {
      has_marks(pools[j].players, pools[j].earlier, pools[i].players)
        and has_marks(pools[i].players, pools[i].later, pools[j].players)
    }
  }
}

inline fn mark(edit pools: [Pool]) {
  claim differ_in_marks(old pools, pools) and are_marked(pools)

  var seen = Set<PlayerId>()
  for at in 0..pools.size {
    invariant every i in 0..at {
      every player in (old pools)[i].players { seen.has(player) }
    }

    invariant every j in 0..at {
      every i in 0..j {
        has_marks((old pools)[j].players, pools[j].earlier, (old pools)[i].players)
      }
    }

    pools[at].earlier = note_players(pools[at].players, edit seen)
  }

  seen.clear()
  spec halfway = pools
  for at in reverse 0..pools.size {
    invariant differ_in_marks(old pools, pools)
      and every i, pool in halfway { pools[i].earlier == pool.earlier }
    invariant every j in at..pools.size {
      every player in (old pools)[j].players { seen.has(player) }
    }

    invariant every j in at..pools.size {
      every i in at..j {
        has_marks((old pools)[i].players, pools[i].later, (old pools)[j].players)
      }
    }

    pools[at].later = note_players(pools[at].players, edit seen)
  }
}

inline fn in_pools(team: TeamId, members: [Member]) -> List<Pool> {
  proved require every member in members { is_rising(member.players) }
  claim every pool in result { pool.team == team and pool.has_its_members() }
  claim members_of(result) == members

  var pools = List<Pool>()
  for member in members {
    if edit pools.last() is some(pool) and union(pool.players, member.players) is some(both) {
      pool.players = both
      pool.members.push(member)
    } else {
      pools.push(Pool { team, players: member.players, members: [member] })
    }
  }

  pools
}

// Merges two lists that are in order, or returns none if that would be too many players.
fn union(a: [PlayerId], b: [PlayerId]) -> List<PlayerId>? {
  proved require is_rising(a), is_rising(b)
  claim if result is some(both) {
    both.size <= lineup_bits
      and is_rising(both)
      and (every player in a { both.has(player) })
      and every player in b { both.has(player) }
  }

  if max(a.size, b.size) > lineup_bits { return none }
  var both = List<PlayerId>(), i = 0, j = 0
  both.reserve(a.size + b.size)
  while i < a.size and j < b.size {
    decreases a.size + b.size - i - j

    both.push(min(a[i], b[j]))
    (i, j) = (i + Int(a[i] <= b[j]), j + Int(b[j] <= a[i]))
  }

  both.extend(a[i..])
  both.extend(b[j..])
  if both.size <= lineup_bits { both } else { none }
}

// Adds players to `seen`, and returns a bit for each of the first 32 who was there already.
fn note_players(players: [PlayerId], edit seen: Set<PlayerId>) -> u32 {
  claim every player: PlayerId {
    seen.has(player) == ((old seen).has(player) or players.has(player))
  }

  claim every k in 0..min(players.size, lineup_bits) {
    has_bit(result, k) or not (old seen).has(players[k])
  }

  var known = u32(0)
  for bit, player in players {
    invariant every other: PlayerId {
      seen.has(other) == ((old seen).has(other) or players[..bit].has(other))
    }

    invariant every k in 0..min(bit, lineup_bits) {
      has_bit(known, k) or not (old seen).has(players[k])
    }

    if not seen.add(player) and bit < lineup_bits { known = vectors.with_bit(known, bit) }
  }

  known
}
