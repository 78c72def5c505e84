// Keeps each roster once for all the games in a row that a team played with it, at each
// strength. A question about some players then finds their slots once for a squad, and not for
// every game.

import ./sheets { PlayerId, TeamId }
import ./strengths { Strength }
import ./tidy { Slot, is_rising }

// A player's index in `players` is their slot in each of the outings. Both lists are in order.
pub data Squad {
  team: TeamId,
  strength: Strength,
  season: Int,
  players: List<PlayerId>,
  outings: List<Size> = [],
}

pub fn Squad.slot_of(self, player: PlayerId) -> Slot? {
  claim if result is some(slot) { slot < @players.size and @players[slot] == player }
  claim if is_rising(@players) { (result is not none) == @players.has(player) }

  Slot(try tidy.index_of(@players, player))
}

pub spec fn are_slots_of(slots: [Slot], group: [PlayerId], roster: [PlayerId]) -> Bool {
  slots.size == group.size
    and every i, slot in slots { slot < roster.size and roster[slot] == group[i] }
}

// Returns none unless all of these players are in the squad.
pub inline fn Squad.slots_of(self, group: [PlayerId]) -> List<Slot>? {
  claim if result is some(slots) { are_slots_of(slots, group, @players) }
  claim if is_rising(@players) and result is none {
    any player in group { not @players.has(player) }
  }

  var slots = List<Slot>()
  for player in group { slots.push(try @slot_of(player)) }

  slots
}

pub type Squads {
  pub readonly all: List<Squad> = [],
  latest: Map<(TeamId, Strength), Size> = Map(),
  by_player: Map<PlayerId, List<Size>> = Map(),
  pub readonly by_outing: ProofOnly<List<Size>> = proof_only([]),  // Each outing's squad.
}
  // Each outing is in one squad, once.
  claim every outing, index in @by_outing {
    index < @all.size and any own in @all[index].outings { own == outing }
  }
  claim every index, squad in @all {
    is_rising(squad.players)
      and are_rising(squad.outings)
      and every outing in squad.outings { @by_outing.get(outing) == index }
  }
  // A player is listed with just the squads that they're in, once each.
  claim are_listed(@by_player, @all, @all.size, [])
  claim every key, index in @latest {
    index < @all.size and @all[index].team == key.0 and @all[index].strength == key.1
  }

pub spec fn are_rising(numbers: [Size]) -> Bool {
  every j in 0..numbers.size {
    every i in 0..j { numbers[i] < numbers[j] }
  }
}

// The first `count` squads are listed, and so are these players of the next.
spec fn are_listed(
  by_player: Map<PlayerId, List<Size>>,
  all: [Squad],
  count: Int,
  next: [PlayerId],
) -> Bool {
  count <= all.size
    and (every player, indexes in by_player {
      are_rising(indexes) and every index in indexes {
        if index < count {
          all[index].players.has(player)
        } else {
          index == count and next.has(player)
        }
      }
    })
    and (every index in 0..count {
      every player in all[index].players {
        by_player.get(player) is some(indexes) and indexes.has(index)
      }
    })
    and every player in next {
      by_player.get(player) is some(indexes) and indexes.has(count)
    }
}

pub fn Squads.new() -> Squads {
  claim result.by_outing.size == 0

  Squads {}
}

// Records who played in an outing, and returns their squad's index.
pub fn Squads.add(
  edit self,
  outing: Size,
  team: TeamId,
  strength: Strength,
  season: Int,
  roster: [PlayerId],
) -> Size {
  proved require outing == @by_outing.size, is_rising(roster)
  claim @by_outing == old @by_outing + [result]
  claim result < @all.size
    and @all[result].players == roster
    and @all[result].team == team
    and @all[result].strength == strength
    and @all[result].season == season
  claim @all.size >= old @all.size
  claim every index, squad in old @all {
    @all[index].players == squad.players
      and @all[index].team == squad.team
      and @all[index].strength == squad.strength
      and @all[index].season == squad.season
  }

  if @latest.get((team, strength)) is some(index)
      and @all[index].season == season
      and @all[index].players == roster {
    @all[index].outings.push(outing)
    @by_outing = proof_only(@by_outing + [index])
    return index
  }

  list_players(edit @by_player, @all, roster)
  @by_outing = proof_only(@by_outing + [@all.size])
  @latest[(team, strength)] = @all.size
  @all.push(Squad { team, strength, season, players: roster, outings: [outing] })
  @all.size - 1
}

inline fn list_players(
  edit by_player: Map<PlayerId, List<Size>>,
  all: [Squad],
  roster: [PlayerId],
) {
  proved require are_listed(by_player, all, all.size, []), is_rising(roster)
  claim are_listed(by_player, all, all.size, roster)

  for at, player in roster {
    invariant are_listed(by_player, all, all.size, roster[..at])

    prove not roster[..at].has(player) and roster[..at + 1] == roster[..at] + [player]
    by_player.get_or_insert(player, []).push(all.size)
  }
}

// Returns the indexes of the squads that a player was in.
pub fn Squads.with_player(self, player: PlayerId) -> [Size] {
  claim are_rising(result)
    and every index in result { index < @all.size and @all[index].players.has(player) }
  claim every index, squad in @all { result.has(index) or not squad.players.has(player) }

  if @by_player.get(player) is some(indexes) { indexes } else { [] }
}

// A Squad takes 64 bytes, and a Map's entry about 48.
pub fn Squads.size_in_bytes(self) -> Int {
  lists = @all.sum(squad => (4 + 8) * squad.players.size + 8 * squad.outings.size)
  lists + 64 * @all.size + 48 * (@latest.size + @by_player.size)
}
