// Puts everything that happened in a game into one order. Ties are settled here and nowhere else:
// the queries only compare positions in this order.

import ./sheets { Game, PlayerId, Second }
import ./tidy { Tidied }

pub type Side = home | away

// A player's place in one game's roster.
pub type Slot = u32

pub type Action = goal(Side) | exit(Slot) | entrance(Slot)
pub data Event { second: Second, action: Action }

// The roster has the home team's players and then the away team's, each in order of their ids.
pub data Timeline { roster: List<PlayerId>, home_size: Size, events: List<Event> }

pub fn side_of(slot: Slot, home_size: Size) -> Side {
  if slot < home_size { :home } else { :away }
}

pub fn timeline(game: Game, tidied: [Tidied; 2]) -> Timeline {
  var roster = List<PlayerId>(), events = List<Event>()
  add_sheet(game.home.goals, tidied[0], :home, edit roster, edit events)
  home_size = roster.size
  add_sheet(game.away.goals, tidied[1], :away, edit roster, edit events)
  events.sort_by_int(sort_key)
  Timeline { roster, home_size, events }
}

fn add_sheet(
  goals: [Second],
  sheet: Tidied,
  side: Side,
  edit roster: List<PlayerId>,
  edit events: List<Event>,
) {
  for second in goals { events.push(Event { second, action: :goal(side) }) }
  for turn in sheet.turns {
    slot = Slot(roster.size) + turn.slot
    events.push(Event { second: turn.enter, action: :entrance(slot) })
    events.push(Event { second: turn.exit, action: :exit(slot) })
  }

  roster.extend(sheet.roster)
}

// Within a second, goals come first, then exits, and then entrances.
fn sort_key(event: Event) -> Int {
  turn = match event.action {
    :goal(_) => 0
    :exit(_) => 1
    :entrance(_) => 2
  }

  3 * Int(event.second) + turn
}

spec fn precedes(a: Event, b: Event) -> Bool { sort_key(a) < sort_key(b) }

// Two shifts overlap in the order exactly when there's a whole second that both players spent on
// the floor. So a player who leaves as another enters never plays with them.
pub proof fn overlap_means_shared_time(
  a: sheets.Shift,
  b: sheets.Shift,
  slot_a: Slot,
  slot_b: Slot,
) {
  require a.enter < a.exit, b.enter < b.exit

  spec a_enters = Event { second: a.enter, action: :entrance(slot_a) }
  spec a_leaves = Event { second: a.exit, action: :exit(slot_a) }
  spec b_enters = Event { second: b.enter, action: :entrance(slot_b) }
  spec b_leaves = Event { second: b.exit, action: :exit(slot_b) }

  claim if min(a.exit, b.exit) > max(a.enter, b.enter) {
    precedes(a_enters, b_leaves) and precedes(b_enters, a_leaves)
  } else {
    precedes(a_leaves, b_enters) or precedes(b_leaves, a_enters)
  }
}

// A goal at the second of a change is inside the outgoing shift and before the incoming one. Any
// other goal is ordered by its second.
pub proof fn goal_goes_to_outgoing(scored: Second, side: Side, changed: Second, slot: Slot) {
  spec goal = Event { second: scored, action: :goal(side) }
  spec exit = Event { second: changed, action: :exit(slot) }
  spec entrance = Event { second: changed, action: :entrance(slot) }

  claim if scored <= changed {
    precedes(goal, exit) and precedes(goal, entrance)
  } else {
    precedes(exit, goal) and precedes(entrance, goal)
  }
}
