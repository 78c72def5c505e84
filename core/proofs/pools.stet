// Why pools lose no member, and why players whom one pool owns are owed nothing by the others.

part of pools

pub proof fn pools_owe_as_members(all: [Pool], graph: Graph, question: Question) {
  decreases all.size
  claim owed_by_all(all, graph, question) == owed_by(members_of(all), graph, question)

  if all.last() is some(last) { pools_owe_as_members(all[..all.size - 1], graph, question) }
}

spec fn differ_in_marks(before: [Pool], after: [Pool]) -> Bool {
  after.size == before.size and every i, pool in before {
    after[i].team == pool.team
      and after[i].players == pool.players
      and after[i].members == pool.members
  }
}

spec fn has_marks(own: [PlayerId], marked: u32, others: [PlayerId]) -> Bool {
  every k in 0..min(own.size, lineup_bits) { has_bit(marked, k) or not others.has(own[k]) }
}

spec fn has_unmarked(own: [PlayerId], marked: u32, players: [PlayerId]) -> Bool {
  any k in 0..min(own.size, lineup_bits) { players.has(own[k]) and not has_bit(marked, k) }
}

proof fn some_bit_is_unmarked(bits: u32, marked: u32) {
  claim ((bits & ~marked) == 0)
    == every k in 0..32 { has_bit(marked, k) or not has_bit(bits, k) } by bits
}

proof fn unmarked_bits_are_owned(pool: Pool, bits: u32) {
  spec players = vectors.picked(pool.players, bits, 32)

  claim if is_rising(pool.players)
      and vectors.are_below(bits, pool.players.size)
      and pool.players.size <= lineup_bits {
    pool.owns(players) == ((bits & ~pool.earlier) != 0 and (bits & ~pool.later) != 0)
  } by {
    some_bit_is_unmarked(bits, pool.earlier)
    prove every k, player in pool.players { players.has(player) == has_bit(bits, k) }
  }
}

pub proof fn strangers_are_owed_nothing(pool: Pool, graph: Graph, question: Question) {
  require pool.has_its_members()
  claim if question.players.size == 0 or not is_choice(question.players, pool.players) {
    owed_by(pool.members, graph, question) == 0
  } by {
    prove every member in pool.members {
      credit.in_outings(graph, member.outings, member.roster(), question) == 0
    } by {
      prove every number in member.outings {
        credit.in_outing(graph, number, member.roster(), question) == 0
      } by {
        credit.strangers_have_no_places(graph, number, member.roster(), question)
      }
    }
  }
}
