// Narrows a question to some seasons, a team, a game or a strength.

part of floor

// Which games a question is about. Each part that's given narrows it, and both seasons are
// included. A strength is seen from the counted players' side, and leaves just its seconds and
// goals.
pub data Scope {
  first_season: Int = Int.min_value(),
  last_season: Int = Int.max_value(),
  team: TeamId? = none,
  game: GameId? = none,
  strength: Strength? = none,
}

pub spec fn Scope.has_game(self, id: Int, game: Game) -> Bool {
  @first_season <= game.season <= @last_season
    and (@game is none or @game == id)
    and (@team is none or @team == game.home.team or @team == game.away.team)
}

// Side 0 is the home team's.
pub spec fn Scope.has_sheet(self, id: Int, game: Game, side: Int) -> Bool {
  @first_season <= game.season <= @last_season
    and (@game is none or @game == id)
    and (@team is none or @team == sheet_of(game, side).team)
}

pub spec fn Scope.has_strength(self, game: Game, side: Int, second: Int) -> Bool {
  @strength is none or @strength == strength_of(game, side, second)
}

spec fn League.has_outing(self, scope: Scope, squad: Squad, outing: Int) -> Bool {
  scope.first_season <= squad.season <= scope.last_season
    and (scope.game is none or (@origins.get(outing) is some(origin) and scope.game == origin.game))
    and (scope.team is none or scope.team == squad.team)
    and (scope.strength is none or scope.strength == squad.strength)
}

// Says whether some play may be in the scope, going by just the facts that are given. A squad has
// no one game, for instance, and a game has no one strength.
inline fn Scope.admits(
  self,
  season: Int,
  game: GameId? = none,
  team: TeamId? = none,
  strength: Strength? = none,
) -> Bool {
  @first_season <= season <= @last_season
    and (@game is none or game is none or @game == game)
    and (@team is none or team is none or @team == team)
    and (@strength is none or strength is none or @strength == strength)
}

// Returns those of a squad's outings that are in the scope.
fn League.outings(self, squad: Squad, scope: Scope) -> [Size] {
  claim if squads.are_rising(squad.outings) { @are_outings_of(result, squad, scope) }

  if not scope.admits(squad.season, team: squad.team, strength: squad.strength) { return [] }
  id = scope.game else return squad.outings
  game = @games.get(id) else return []
  later = squad.outings[squad.outings.partition_point(outing => outing < game.first_outing)..]
  later[..later.partition_point(outing => outing < game.outings_end())]
}
