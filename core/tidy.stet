// Tidies one team's shifts in a single pass, and numbers its players.

part proofs/tidy

import ./sheets { PlayerId, Second, Shift }

// A player's index in one team's roster for one game.
pub type Slot = u32

pub data Turn { slot: Slot, enter: Second, exit: Second }

// The roster has everyone on the sheet, in order of their ids. No turn is empty, and one player's
// turns are in order and don't overlap.
pub data Tidied { roster: List<PlayerId>, turns: List<Turn> }

pub spec fn is_rising(ids: [PlayerId]) -> Bool {
  every j in 0..ids.size {
    every i in 0..j { ids[i] < ids[j] }
  }
}

pub spec fn is_choice(some_ids: [PlayerId], ids: [PlayerId]) -> Bool {
  is_rising(some_ids) and every id in some_ids { ids.has(id) }
}

// The roster has each player on the sheet once, in order, and nobody else.
pub spec fn is_roster_of(roster: [PlayerId], shifts: [Shift]) -> Bool {
  is_rising(roster)
    and (every shift in shifts { roster.has(shift.player) })
    and (every id in roster {
      any shift in shifts { shift.player == id }
    })
}

// A shift has its last second and not its first, so a goal at a change is the outgoing player's.
pub spec fn plays(shifts: [Shift], player: Int, second: Int) -> Bool {
  any shift in shifts {
    shift.player == player and shift.enter < second <= shift.exit
  }
}

pub spec fn is_on(turns: [Turn], slot: Int, second: Int) -> Bool {
  any turn in turns { turn.slot == slot and turn.enter < second <= turn.exit }
}

pub spec fn count_on(turns: [Turn], second: Int) -> Int {
  turns.count(turn => turn.enter < second <= turn.exit)
}

// No turn is empty, and each of a player's turns ends before their next begins.
pub spec fn are_apart(turns: [Turn]) -> Bool {
  (every turn in turns { turn.enter < turn.exit }) and every j in 0..turns.size {
    every i in 0..j {
      turns[i].slot != turns[j].slot or turns[i].exit <= turns[j].enter
    }
  }
}

// Each player has a turn at just the seconds at which the sheet has a shift for them, and only one.
pub spec fn are_turns_of(roster: [PlayerId], turns: [Turn], shifts: [Shift]) -> Bool {
  is_roster_of(roster, shifts)
    and are_apart(turns)
    and (every turn in turns { turn.slot < roster.size })
    and every slot in 0..roster.size {
      every second: Second {
        is_on(turns, slot, second) == plays(shifts, roster[slot], second)
      }
    }
}

pub spec fn Tidied.is_of(self, shifts: [Shift]) -> Bool { are_turns_of(@roster, @turns, shifts) }

// These are the players that a goal at this second belongs to, each once and in order.
pub spec fn are_playing(players: [PlayerId], shifts: [Shift], second: Second) -> Bool {
  is_rising(players)
    and every player: PlayerId { players.has(player) == plays(shifts, player, second) }
}

// Counts each player once, however many shifts the sheet has for them at this second.
pub spec fn head_count(shifts: [Shift], second: Int) -> Int {
  range_list(0, 1 << 32).count(player => plays(shifts, player, second))
}

// Searches some ids that are in order, and may be repeated.
pub inline fn index_of(ids: [PlayerId], player: PlayerId) -> Size? {
  claim if result is some(index) { index < ids.size and ids[index] == player }
  claim if ids.is_sorted() { (result is not none) == ids.has(player) }

  index = ids.partition_point(id => id < player)
  if ids.get(index) == player { index } else { none }
}

pub fn Tidied.has(self, player: PlayerId) -> Bool {
  claim if is_rising(@roster) { result == @roster.has(player) }

  index_of(@roster, player) is not none
}

// Drops the shifts of no seconds, and joins those of one player that overlap. Otherwise a shift
// that was written down twice would count as two players.
pub fn tidy(shifts: [Shift]) -> Tidied {
  claim result.is_of(shifts)

  if tidy_in_order(shifts) is some(tidied) { return tidied }

  var sorted = shifts.list()
  sorted.sort_by_int(shift => shift.enter)
  tidy_in_order(sorted) else never
}

// Returns none if it finds a player's shifts out of order. Most sheets have them in order, whether
// they're written by time or by player.
fn tidy_in_order(shifts: [Shift]) -> Tidied? {
  claim if result is some(tidied) { tidied.is_of(shifts) }
  claim if every j in 0..shifts.size {
    every i in 0..j { shifts[i].enter <= shifts[j].enter }
  } {
    result is not none
  }

  var seen = Seen {}, turns = List.filled(shifts.size, Turn { slot: 0, enter: 0, exit: 0 })
  var count = 0
  for at, shift in shifts {
    invariant every i in 0..at {
      any player in seen.players { player.id == shifts[i].player }
    }

    invariant every i in 0..count {
      turns[i].slot < seen.players.size
        and turns[i].exit <= seen.players[turns[i].slot].exit
        and i <= seen.players[turns[i].slot].latest_turn
    }

    invariant every slot, player in seen.players {
      player.exit == 0
        or (player.latest_turn < count
          and turns[player.latest_turn].slot == slot
          and turns[player.latest_turn].exit == player.exit)
    }

    invariant every i in 0..count {
      any k in 0..at { turns[i].enter == shifts[k].enter }
    }

    invariant every slot, player in seen.players {
      every second: Second {
        is_on(turns[..count], slot, second) == plays(shifts[..at], player.id, second)
      }
    }

    arrival = seen.arrival_of(shift.player)
    edit player = seen.players[arrival]
    if shift.exit <= shift.enter { continue }
    if shift.enter >= player.exit {
      turns[count] = Turn { slot: arrival, enter: shift.enter, exit: shift.exit }
      player.latest_turn = count
      player.exit = shift.exit
      count += 1
    } else {
      edit latest = turns[player.latest_turn]
      if shift.enter < latest.enter { return none }
      latest.exit = max(latest.exit, shift.exit)
      player.exit = latest.exit
    }
  }

  turns.truncate(count)
  number_by_ids(seen.players, turns, proof_only(shifts))
}

// Until now a turn's slot was its player's arrival. This makes it their index in the roster.
inline fn number_by_ids(
  players: [Player],
  take turns: List<Turn>,
  shifts: ProofOnly<List<Shift>>,
) -> Tidied {
  proved require every j in 0..players.size {
    every i in 0..j { players[i].id != players[j].id }
  }

  proved require every shift in shifts {
    any player in players { player.id == shift.player }
  }

  proved require every player in players {
    any shift in shifts { player.id == shift.player }
  }

  proved require are_apart(turns), every turn in turns { turn.slot < players.size }
  proved require every arrival, player in players {
    every second: Second {
      is_on(turns, arrival, second) == plays(shifts, player.id, second)
    }
  }

  claim result.is_of(shifts)

  roster = players.map(player => player.id).sorted()
  slots = players.map(player => Slot(roster.partition_point(id => id < player.id)))
  prove is_roster_of(roster, shifts)
  prove every i, player in players { slots[i] < roster.size and roster[slots[i]] == player.id }
  spec before = turns
  for edit turn in turns { turn.slot = slots[turn.slot] }
  prove turns.size == before.size
    and every i, turn in before { turns[i] == Turn { ..turn, slot: slots[turn.slot] } }
  prove every arrival in 0..players.size {
    every second: Second {
      is_on(turns, slots[arrival], second) == is_on(before, arrival, second)
    }
  }

  Tidied { roster, turns }
}

type Player { id: PlayerId, exit: Second = 0, latest_turn: Size = 0 }

const guess_bits = 9

// Searching this many players in order is quicker than a Map.
const searched_players = 32

// A sheet's players, in the order that they first appear on it.
type Seen {
  players: List<Player> = [],
  guesses: [u32; 1 << guess_bits] = [0; 1 << guess_bits],  // The last arrival with each hash.
  late_arrivals: Map<PlayerId, u32> = Map(),
}

// Nobody has arrived twice, and the Map has just those who came too late to be searched for.
spec fn Seen.is_valid(self) -> Bool {
  (every j in 0..@players.size {
    every i in 0..j { @players[i].id != @players[j].id }
  })
    and (every i in searched_players..@players.size { @late_arrivals.get(@players[i].id) == i })
    and (every id, arrival in @late_arrivals {
      arrival < @players.size and @players[arrival].id == id
    })
}

inline fn Seen.arrival_of(edit self, id: PlayerId) -> u32 {
  proved require @is_valid()
  claim @is_valid()
  claim result < @players.size and @players[result].id == id
  claim @players == old @players
    or (result == old @players.size and @players == old @players + [Player { id }])

  hash = (id *% 0x9e37_79b1) >> (32 - guess_bits)
  guess = @guesses[hash]
  if @players.get(guess) is some(player) and player.id == id { return guess }

  @guesses[hash] = @find_or_add(id)
  @guesses[hash]
}

fn Seen.find_or_add(edit self, id: PlayerId) -> u32 {
  proved require @is_valid()
  claim @is_valid()
  claim result < @players.size and @players[result].id == id
  claim @players == old @players
    or (result == old @players.size and @players == old @players + [Player { id }])

  early = @players.first_items(searched_players)
  if early.find_where(player => player.id == id) is some(arrival) { return u32(arrival) }

  next = u32(@players.size)
  arrival = if next < searched_players { next } else { @late_arrivals.get_or_insert(id, next) }
  if arrival == next { @players.push(Player { id }) }
  arrival
}
