// Why what the rankings owe some players, place by place, is what the sheets say.

part of floor

proof fn squad_has_roster(league: League, index: Size, outings: [Size], scope: Scope) {
  require index < league.squads.all.size, are_outings_of(outings, league.squads.all[index], scope)
  claim credit.have_roster(league.graph, outings, league.squads.all[index].players.size)

  prove every outing in outings {
    outing < league.graph.added.size and every turn in league.graph.added[outing].marks.turns {
      turn.slot < league.squads.all[index].players.size
    }
  } by {
    prove outings.has(outing)
    outing_is_sheet(league, outing)
  }
}
