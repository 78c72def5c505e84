// Adds up lineups and groups by their players' ids, for rosters that are too long for a table of
// bits.

part proofs/large_rosters

import masks
import ./credit { Question, Roster }
import ./graph as graphs { Graph, Outing, is_chosen }
import ./marks { Marks }
import ./pools { Pool }
import ./sheets { PlayerId }
import ./sweep { Step, Walk }
import ./tally { Measure, Shared, Tally, measured }
import ./tidy { Slot, is_choice, is_rising }
import ./vectors

// A key has players' ids in order.
pub type Totals = Map<List<PlayerId>, Tally>

pub spec fn held(totals: Totals, question: Question) -> Int {
  totals.entry_list().sum(entry => question.share(entry.key, entry.value))
}

pub spec fn has_sound_keys(totals: Totals) -> Bool {
  every key, _ in totals { key.size > 0 and is_rising(key) }
}

pub inline fn add(edit totals: Totals, key: [PlayerId], tally: Tally) {
  proved require has_sound_keys(totals), key.size > 0, is_rising(key)
  claim has_sound_keys(totals)
  claim every question: Question {
    held(totals, question) == held(old totals, question) + question.share(key, tally)
  }

  totals.get_or_insert(key, Tally {}).add(tally)
}

pub fn add_all(edit totals: Totals, more: Totals) {
  proved require has_sound_keys(totals), has_sound_keys(more)
  claim has_sound_keys(totals)
  claim every question: Question {
    held(totals, question) == held(old totals, question) + held(more, question)
  }

  spec var done = 0
  for lineup, tally in more {
    invariant 0 <= done <= more.size and _rest.entry_list() == more.entry_list()[done..]
    invariant every question: Question {
      held(totals, question)
        == held(old totals, question)
          + more.entry_list()[..done].sum(entry => question.share(entry.key, entry.value))
    }

    add(edit totals, lineup, tally)
    spec done += 1
  }
}

// Adds up each lineup's seconds and goals outside flagged stretches.
pub fn lineups(graph: Graph, pool: Pool) -> Totals {
  spec outings = pool.members[0].outings
  spec roster = pool.members[0].roster()

  proved require pool.is_sound(graph), pool.is_too_large()
  claim has_sound_keys(result)
  claim every question: Question {
    held(result, question) == pools.owed_by(pool.members, graph, question)
  }

  is_kept = pool.players.map(player => not pool.members[0].leaves_out(player))
  var totals = Totals()
  for at, number in pool.members[0].outings {
    invariant every question: Question {
      held(totals, question) == credit.in_outings(graph, outings[..at], roster, question)
    }

    outing = graph.outing(number)
    add_outing(edit totals, outing, pool.players, is_kept, proof_only(roster))
    prove every question: Question {
      credit.in_outing(graph, number, roster, question)
        == owed_so_far(outing.added, roster, question, outing.added.marks.size)
    } by {
      marks_give_credit(graph, number, roster, question)
    }
  }

  totals
}

inline fn add_outing(
  edit totals: Totals,
  outing: Outing,
  players: [PlayerId],
  is_kept: [Bool],
  roster: ProofOnly<Roster>,
) {
  spec team = outing.added.marks

  proved require has_sound_keys(totals),
    is_rising(players),
    every turn in team.turns { turn.slot < players.size }
  proved require roster.players == players,
    is_kept.size == players.size,
    every slot, player in players { is_kept[slot] != roster.without.has(player) }
  claim has_sound_keys(totals)
  claim every question: Question {
    held(totals, question)
      == held(old totals, question) + owed_so_far(outing.added, roster, question, team.size)
  }

  var is_on = List.filled(players.size.ceil_div(64), u64(0))
  var key = List.filled(players.size, PlayerId(0))
  proof marks.nobody_covers_the_ends(team)
  var walk = Walk.new(outing)
  for place in 0..walk.size() {
    invariant walk.outing.added == outing.added and walk.position == place
    invariant has_sound_keys(totals) and every other: Int {
      has_slot(is_on, other) == (is_chosen(is_kept, other) and team.covers(other, place - 1))
    }

    invariant every question: Question {
      held(totals, question)
        == held(old totals, question) + owed_so_far(outing.added, roster, question, place)
    }

    Step { slot, here, .. } = walk.step()
    if is_kept[slot] { flip(edit is_on, slot) }
    proof marks.mark_moves_one_player(team, place)
    prove every other: Int {
      has_slot(is_on, other) == (is_chosen(is_kept, other) and team.covers(other, place))
    }

    proof place_is_owed(outing.added, roster, place, here)
    if here.total != here.flagged {
      size = name_players(is_on, players, edit key)
      proof credit.lineup_fits_its_place(key[..size], team, roster, place)
      prove size > 0 or every question: Question { not question.fits(key[..size]) }
      if size > 0 {
        add(edit totals, key[..size], here.total.since(here.flagged))
      }
    }
  }
}

inline fn flip(edit words: [u64], slot: Slot) {
  claim words.size == old words.size
  claim every other: Int {
    has_slot(words, other) == (has_slot(old words, other) != (other == slot))
  }

  words[slot >> 6] ^= u64(1) << (slot & 63)
}

// Puts the players who are on at the start of the key, and counts them.
inline fn name_players(is_on: [u64], roster: [PlayerId], edit key: [PlayerId]) -> Size {
  proved require is_rising(roster)
  claim key.size == old key.size and result <= key.size
  claim is_rising(key[..result])
  claim every player: PlayerId {
    key[..result].has(player)
      == any slot in 0..roster.size { roster[slot] == player and has_slot(is_on, slot) }
  }

  var size = 0
  for index, word in is_on {
    var rest = word
    spec var done = 0
    while rest != 0 {
      invariant vectors.is_rest_of(rest, word, done)
        and are_named(key[..size], is_on, roster, 64 * index + done)
      decreases rest

      bit = masks.first_set_bit(rest)
      player = roster[64 * index + bit]
      prove every slot in 64 * index + done..64 * index + bit { not has_slot(is_on, slot) }

      proof one_more_is_named(key[..size], is_on, roster, 64 * index + done, 64 * index + bit)
      key[size] = player
      size += 1
      rest = masks.clear_first_set_bit(rest)
      spec done = bit + 1
    }
  }

  size
}

// Returns what each choice of `size` players adds up to, over the lineups that it's part of.
pub fn groups(by_lineup: Totals, size: Size) -> Totals {
  proved require has_sound_keys(by_lineup), size > 0
  claim has_sound_keys(result)
  claim every question: Question {
    if question.is_exact {
      held(result, question) == held(by_lineup, question.for_size(size))
    }
  }

  var totals = Totals(), chosen = List<PlayerId>()
  spec var done = 0
  for lineup, tally in by_lineup {
    invariant has_sound_keys(totals) and chosen.size == 0
    invariant 0 <= done <= by_lineup.size and _rest.entry_list() == by_lineup.entry_list()[done..]
    invariant every question: Question {
      if question.is_exact {
        held(totals, question) == by_lineup.entry_list()[..done]
          .sum(entry => question.for_size(size).share(entry.key, entry.value))
      }
    }

    if size <= lineup.size { add_choices(edit totals, edit chosen, lineup, size, tally) }
    proof if size > lineup.size { too_few_are_left([], lineup, size, tally) }
    proof choices_are_groups(lineup, size, tally)
    spec done += 1
  }

  totals
}

// Adds the tally to `chosen` with each choice of `count` more players from `from`.
fn add_choices(
  edit totals: Totals,
  edit chosen: List<PlayerId>,
  from: [PlayerId],
  count: Size,
  tally: Tally,
) {
  require count <= from.size
  proved require has_sound_keys(totals), is_rising(chosen + from), chosen.size + count > 0
  decreases count
  claim has_sound_keys(totals) and chosen == old chosen
  claim every question: Question {
    if question.is_exact {
      held(totals, question)
        == held(old totals, question) + choice_share(question, chosen, from, count, tally)
    }
  }

  spec first = chosen
  spare = from.size - count
  for taken in 0..count {
    invariant has_sound_keys(totals) and chosen == first + from[..taken]
    invariant every question: Question {
      if question.is_exact {
        held(totals, question) + choice_share(question, chosen, from[taken..], count - taken, tally)
          == held(old totals, question) + choice_share(question, first, from, count, tally)
      }
    }

    (rest, left) = (from[taken..], count - taken)
    spec before = totals
    for skipped in 1..spare + 1 {
      invariant has_sound_keys(totals) and chosen == first + from[..taken]
      invariant every question: Question {
        if question.is_exact {
          held(totals, question) + choice_share(question, chosen, rest[skipped..], left, tally)
            == held(before, question) + choice_share(question, chosen, rest[1..], left, tally)
        }
      }

      proof first_is_chosen_or_not(chosen, rest[skipped..], left, tally)
      chosen.push(rest[skipped])

      // allow(deep-input): each call takes a player and skips one, so n levels need 2^n groups.
      add_choices(edit totals, edit chosen, rest[skipped + 1..], left - 1, tally)
      chosen.truncate(chosen.size - 1)
    }

    proof too_few_are_left(chosen, rest[spare + 1..], left, tally)
    proof first_is_chosen_or_not(chosen, rest, left, tally)
    chosen.push(rest[0])
  }

  proof nobody_is_left_to_choose(chosen, from[count..], tally)
  add(edit totals, chosen, tally)
  chosen.truncate(chosen.size - count)
}
