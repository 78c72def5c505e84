// What a chosen group of teammates did together. It reads just the outings of the squads that they
// were in.

part of floor

import ./core/covers
import ./core/sweep

pub data Partner { player: PlayerId, shared: Shared }
pub data EmptyGroup {}

EmptyGroup is Shown {
  fn text(self) -> Text { "a group needs at least one player" }
}

// Adds up the time in which all of these players were on the floor for one team, whoever else was.
pub fn League.together(self, group: [PlayerId], scope: Scope = Scope {}) -> Shared
    fails EmptyGroup {
  rarest = group.min_by(player => @squads.with_player(player).size) else fail EmptyGroup {}
  parts = @map_squads(rarest, scope, (squad, outings) => @squad_together(squad, outings, group))
  var shared = Shared {}
  for part in parts { shared.add(part) }
  shared
}

fn League.squad_together(self, squad: Squad, outings: [Size], group: [PlayerId]) -> Shared {
  proved require group.size > 0

  var slots = List<Slot>()
  for player in group { slots.push(squad.slot_of(player) else return Shared {}) }
  if squad.players.size <= covers.largest_roster {
    covers.together(@graph, outings, slots)
  } else {
    sweep.together(@graph, outings, squad.players.size, slots)
  }
}

// Returns every teammate who shared a second with this player, with the most seconds first and ties
// in order of their ids.
pub fn League.partners(self, player: PlayerId, scope: Scope = Scope {}) -> List<Partner> {
  parts = @map_squads(player, scope, (squad, outings) => @squad_partners(squad, outings, player))
  var by_player = Map<PlayerId, Shared>()
  for part in parts {
    for partner in part {
      by_player.get_or_insert(partner.player, Shared {}).add(partner.shared)
    }
  }

  var partners = by_player.map((teammate, shared) => Partner { player: teammate, shared })
  partners.sort_by(partner => (-partner.shared.total.seconds, partner.player))
  partners
}

fn League.squad_partners(self, squad: Squad, outings: [Size], player: PlayerId) -> List<Partner> {
  own = squad.slot_of(player) else panic("a player is in each of their squads")
  totals = if squad.players.size <= covers.largest_roster {
    covers.partners(@graph, outings, squad.players.size, own)
  } else {
    sweep.partners(@graph, outings, squad.players.size, own)
  }

  var partners = List<Partner>()
  partners.reserve(totals.size)
  for slot, shared in totals {
    if slot != own and shared.total.seconds > 0 {
      partners.push(Partner { player: squad.players[slot], shared })
    }
  }

  partners
}

// Fewer outings than this take less time than it does to share them out.
const outings_worth_threads = 48

// Asks about each of a player's squads that has outings in the scope.
inline fn League.map_squads<T: Owned>(
  self,
  player: PlayerId,
  scope: Scope,
  ask: pure fn(Squad, [Size]) -> T,
) -> List<T> {
  wanted =
    @squads.with_player(player).filter(index => not scope.outings(@squads.all[index]).is_empty())
  if wanted.sum(index => Int(scope.outings(@squads.all[index]).size)) < outings_worth_threads {
    return wanted.map(index => ask(@squads.all[index], scope.outings(@squads.all[index])))
  }

  parallel.map(wanted, index => ask(@squads.all[index], scope.outings(@squads.all[index])))
}
