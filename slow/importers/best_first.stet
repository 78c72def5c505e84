// Builds a claim of its own on one of the package's.

import floor { League, Lineup }

fn best(league: League) -> List<Lineup> {
  claim floor.is_best_first(result)

  league.rank_lineups(0)
}

fn main() { Console.print("{best(League.new()).size}") }
