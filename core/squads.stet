// Keeps each roster once for all the games in a row that a team played with it. A question about
// some players then finds their slots once for a squad, and not for every game.

import ./sheets { PlayerId, TeamId }
import ./tidy { Slot, is_rising }

// A player's index in `players` is their slot in each of the outings. Both lists are in order.
pub data Squad { team: TeamId, season: Int, players: List<PlayerId>, outings: List<Size> = [] }

pub fn Squad.slot_of(self, player: PlayerId) -> Slot? {
  claim if result is some(slot) { slot < @players.size and @players[slot] == player }
  claim if is_rising(@players) { (result is not none) == @players.has(player) }

  slot = @players.partition_point(id => id < player)
  if @players.get(slot) == player { Slot(slot) } else { none }
}

pub type Squads {
  pub readonly all: List<Squad> = [],
  latest: Map<TeamId, Size> = Map(),
  by_player: Map<PlayerId, List<Size>> = Map(),
}
  claim every team, index in @latest { index < @all.size and @all[index].team == team }

pub fn Squads.new() -> Squads { Squads {} }

// Records who played in an outing, and returns their squad's index.
pub fn Squads.add(edit self, outing: Size, team: TeamId, season: Int, roster: [PlayerId]) -> Size {
  claim result < @all.size
    and @all[result].players == roster
    and @all[result].team == team
    and @all[result].season == season
  claim @all.size >= old @all.size
  claim every index, squad in old @all {
    @all[index].players == squad.players
      and @all[index].team == squad.team
      and @all[index].season == squad.season
  }

  if @latest.get(team) is some(index)
      and @all[index].season == season
      and @all[index].players == roster {
    @all[index].outings.push(outing)
    return index
  }

  for player in roster { @by_player.get_or_insert(player, []).push(@all.size) }
  @latest[team] = @all.size
  @all.push(Squad { team, season, players: roster, outings: [outing] })
  @all.size - 1
}

// Returns the indexes of the squads that a player was in.
pub fn Squads.with_player(self, player: PlayerId) -> [Size] {
  if @by_player.get(player) is some(indexes) { indexes } else { [] }
}

// A Squad takes 64 bytes, and a Map's entry about 48.
pub fn Squads.size_in_bytes(self) -> Int {
  lists = @all.sum(squad => (4 + 8) * squad.players.size + 8 * squad.outings.size)
  lists + 64 * @all.size + 48 * (@latest.size + @by_player.size)
}
