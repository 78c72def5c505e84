// What a chosen group of teammates did together. It reads just the outings of the squads that they
// were in.

part of floor

import ./core/covers
import ./core/sweep

pub data Partner { player: PlayerId, shared: Shared }
pub data EmptyGroup {}

EmptyGroup is Shown {
  fn text(self) -> Text { "a group needs at least one player" }
}

pub spec fn all_play(group: [PlayerId], sheet: Sheet, second: Int) -> Bool {
  every player in group { tidy.plays(sheet.shifts, player, second) }
}

// One of a group's numbers, found by going through each sheet in the scope a second at a time.
pub spec fn League.shared_by(self, group: [PlayerId], scope: Scope, measure: Measure) -> Int {
  range_list(0, 2 * @history.size).sum(sheet => @shared_on_sheet(sheet, group, scope, measure))
}

// Game g's sheets are 2g for the home team, and 2g + 1 for the away team.
pub spec fn League.shared_on_sheet(
  self,
  outing: Int,
  group: [PlayerId],
  scope: Scope,
  measure: Measure,
) -> Int {
  opaque

  sheet = outing  // It's a sheet's number, but importers may write the old label.
  if not (0 <= sheet < 2 * @history.size) { return 0 }
  (game, side) = (@history[sheet / 2], sheet % 2)
  if not scope.has_sheet(sheet / 2, game, side) { return 0 }
  moments(game, side, @max_players, measure).count(
    second => scope.has_strength(game, side, second)
      and all_play(group, sheet_of(game, side), second)
  )
}

// Adds up the time in which all of these players were on the floor for one team, whoever else was.
pub fn League.together(self, group: [PlayerId], scope: Scope = Scope {}) -> Shared
    fails EmptyGroup {
  claim fails == group.is_empty()
  claim if succeeds {
    every measure: Measure {
      measured(result, measure) == @shared_by(group, scope, measure)
    }
  }

  rarest = group.min_by(player => @squads.with_player(player).size) else fail EmptyGroup {}
  wanted = @squads_in_scope(rarest, scope)
  parts = @map_squads(wanted, scope, index => @squad_together(index, scope, group))
  var shared = Shared {}
  for at, part in parts {
    invariant every measure: Measure {
      measured(shared, measure) == @shared_in_squads(wanted[..at], group, scope, measure)
    }

    prove every measure: Measure {
      measured(part, measure) == @shared_in_squad(wanted[at], group, scope, measure)
    }

    shared.add(part)
  }

  prove every measure: Measure {
    @shared_in_squads(wanted, group, scope, measure) == @shared_by(group, scope, measure)
  } by {
    squads_have_all_shared(self, wanted, rarest, group, scope, measure)
  }

  shared
}

fn League.squad_together(self, index: Size, scope: Scope, group: [PlayerId]) -> Shared {
  require index < @squads.all.size, group.size > 0
  claim every measure: Measure {
    measured(result, measure) == @shared_in_squad(index, group, scope, measure)
  }

  squad = @squads.all[index]
  outings = @outings(squad, scope)
  slots = squad.slots_of(group) else {
    prove every measure: Measure { @shared_in_squad(index, group, scope, measure) == 0 } by {
      strangers_share_nothing(self, index, group, scope, measure)
    }

    return Shared {}
  }

  prove every measure: Measure {
    @graph.shared_in(outings, slots, measure) == @shared_in_squad(index, group, scope, measure)
  } by {
    slots_share_as_players(self, index, outings, slots, group, scope, measure)
  }

  if squad.players.size <= covers.largest_roster {
    covers.together(@graph, outings, slots)
  } else {
    sweep.together(@graph, outings, squad.players.size, slots)
  }
}

pub spec fn League.is_partner(self, partner: Partner, player: PlayerId, scope: Scope) -> Bool {
  partner.player != player and partner.shared.total.seconds > 0 and every measure: Measure {
    measured(partner.shared, measure) == @shared_by([player, partner.player], scope, measure)
  }
}

pub spec fn are_most_shared_first(partners: [Partner]) -> Bool {
  every j in 0..partners.size {
    every i in 0..j {
      partners[i].shared.total.seconds > partners[j].shared.total.seconds
        or (partners[i].shared.total.seconds == partners[j].shared.total.seconds
          and partners[i].player < partners[j].player)
    }
  }
}

// Returns every teammate who shared a second with this player, with the most seconds first and ties
// in order of their ids.
pub fn League.partners(self, player: PlayerId, scope: Scope = Scope {}) -> List<Partner> {
  claim every partner in result { @is_partner(partner, player, scope) }
  claim every other: PlayerId {
    if other != player
        and @shared_by([player, other], scope, Measure { count: :seconds, is_flagged: false }) > 0 {
      any partner in result { partner.player == other }
    }
  }

  claim are_most_shared_first(result)

  by_player = @shared_with(player, scope)
  prove kept_for(by_player, player, Measure { count: :seconds, is_flagged: false }) == 0
  most_shared_first(by_player)
}

inline fn League.shared_with(self, player: PlayerId, scope: Scope) -> Map<PlayerId, Shared> {
  claim every other: PlayerId {
    every measure: Measure {
      kept_for(result, other, measure)
        == if other == player { 0 } else { @shared_by([player, other], scope, measure) }
    }
  }

  wanted = @squads_in_scope(player, scope)
  parts = @map_squads(wanted, scope, index => @squad_partners(index, scope, player))
  var by_player = Map<PlayerId, Shared>()
  for at, part in parts {
    invariant every other: PlayerId {
      every measure: Measure {
        kept_for(by_player, other, measure)
          == if other == player {
            0
          } else {
            @shared_in_squads(wanted[..at], [player, other], scope, measure)
          }
      }
    }

    prove @are_partners_in(part, wanted[at], player, scope)
    add_partners(edit by_player, part)
  }

  prove every other: PlayerId {
    every measure: Measure {
      @shared_in_squads(wanted, [player, other], scope, measure)
        == @shared_by([player, other], scope, measure)
    }
  } by {
    squads_have_all_shared(self, wanted, player, [player, other], scope, measure)
  }

  by_player
}

inline fn add_partners(edit by_player: Map<PlayerId, Shared>, partners: [Partner]) {
  claim every other: PlayerId {
    every measure: Measure {
      kept_for(by_player, other, measure)
        == kept_for(old by_player, other, measure) + listed_for(partners, other, measure)
    }
  }

  for at, partner in partners {
    invariant every other: PlayerId {
      every measure: Measure {
        kept_for(by_player, other, measure)
          == kept_for(old by_player, other, measure) + listed_for(partners[..at], other, measure)
      }
    }

    by_player.get_or_insert(partner.player, Shared {}).add(partner.shared)
  }
}

inline fn most_shared_first(by_player: Map<PlayerId, Shared>) -> List<Partner> {
  claim every partner in result {
    partner.shared.total.seconds > 0 and by_player.get(partner.player) == partner.shared
  }

  claim every player, shared in by_player {
    shared.total.seconds == 0 or result.has(Partner { player, shared })
  }

  claim are_most_shared_first(result)

  var partners = by_player.map((player, shared) => Partner { player, shared })
  partners.retain(partner => partner.shared.total.seconds > 0)
  partners.sort_by(partner => (-partner.shared.total.seconds, partner.player))
  partners
}

fn League.squad_partners(self, index: Size, scope: Scope, player: PlayerId) -> List<Partner> {
  claim @are_partners_in(result, index, player, scope)

  squad = @squads.all[index]
  outings = @outings(squad, scope)
  own = squad.slot_of(player) else return []

  totals = if squad.players.size <= covers.largest_roster {
    covers.partners(@graph, outings, squad.players.size, own)
  } else {
    sweep.partners(@graph, outings, squad.players.size, own)
  }

  var partners = List<Partner>()
  partners.reserve(totals.size)
  for slot, shared in totals {
    invariant are_listed(partners, squad.players, totals, own, slot)

    if slot != own and shared != Shared {} {
      partners.push(Partner { player: squad.players[slot], shared })
    }
  }

  proof slots_are_partners(self, index, outings, own, totals, partners, scope)
  partners
}

// Fewer outings than this take less time than it does to share them out.
const outings_worth_threads = 48

// Asks about each of some squads.
inline fn League.map_squads<T: Owned>(
  self,
  wanted: [Size],
  scope: Scope,
  ask: pure fn(Size) -> T,
) -> List<T> {
  if wanted.sum(index => Int(@outings(@squads.all[index], scope).size)) < outings_worth_threads {
    return wanted.map(index => ask(index))
  }

  parallel.map(wanted, index => ask(index))
}

// Returns the indexes of a player's squads that have outings in the scope.
inline fn League.squads_in_scope(self, player: PlayerId, scope: Scope) -> List<Size> {
  claim @are_squads_of(result, player, scope)

  @squads.with_player(player).filter(index => not @outings(@squads.all[index], scope).is_empty())
}
