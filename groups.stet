// What a chosen group of teammates did together. It reads just the outings of the squads that they
// were in.

part of floor

import ./core/covers
import ./core/sweep

pub data Partner { player: PlayerId, shared: Shared }
pub data EmptyGroup {}

EmptyGroup is Shown {
  fn text(self) -> Text { "a group needs at least one player" }
}

// Adds up the time in which all of these players were on the floor for one team, whoever else was.
pub fn League.together(self, group: [PlayerId], scope: Scope = Scope {}) -> Shared
    fails EmptyGroup {
  rarest = group.min_by(player => @squads.with_player(player).size) else fail EmptyGroup {}
  var shared = Shared {}, slots = List<Slot>()
  for index in @squads.with_player(rarest) {
    squad = @squads.all[index]
    outings = scope.outings(squad)
    if outings.is_empty() { continue }

    slots.clear()
    for player in group { slots.push(squad.slot_of(player) else break) }
    if slots.size == group.size { shared.add(covers.together(@graph, outings, slots)) }
  }

  shared
}

// Returns every teammate who shared a second with this player, with the most seconds first and ties
// in order of their ids.
pub fn League.partners(self, player: PlayerId, scope: Scope = Scope {}) -> List<Partner> {
  var by_player = Map<PlayerId, Shared>()
  for index in @squads.with_player(player) {
    squad = @squads.all[index]
    outings = scope.outings(squad)
    if outings.is_empty() { continue }

    own = squad.slot_of(player) else panic("a player is in each of their squads")
    totals = if squad.players.size <= covers.most_partners {
      covers.partners(@graph, outings, squad.players.size, own)
    } else {
      sweep.partners(@graph, outings, squad.players.size, own)
    }

    for slot, shared in totals {
      if slot != own and shared.total.seconds > 0 {
        by_player.get_or_insert(squad.players[slot], Shared {}).add(shared)
      }
    }
  }

  var partners = by_player.map((teammate, shared) => Partner { player: teammate, shared })
  partners.sort_by(partner => (-partner.shared.total.seconds, partner.player))
  partners
}
