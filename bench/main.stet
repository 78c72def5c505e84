// Times each call on many invented seasons: 50, or as many as the argument says.

import floor { League, PlayerId, Scope, Second, TeamId }
import random
import ../demo/invented

const first_year = 1977

// The largest count takes about 5 GB.
type SeasonCount = Int where 1 <= it <= 10_000

fn main() -> u8 {
  seasons = SeasonCount.of((Env.args().first() else "50").to_int() else -1) else {
    Log.line("give a number of seasons from 1 to 10,000")
    return 2
  }

  var league = League.new(), rng = random.new(1), adding = 0s
  for year in first_year..first_year + seasons {
    games = invented.season(year, edit rng)
    start = Clock.monotonic()
    for game in games { _ = league.add_game(game) }
    adding += Clock.monotonic() - start
  }

  bits = 8.0 * F64(league.size_in_bytes()) / F64(league.shift_count())
  Console.print("{league.shift_count().with_commas()} shifts in {league.game_count()} games")
  Console.print("{league.size_in_bytes().with_commas()} bytes, {bits.to_fixed(1)} bits a shift")
  Console.print("{"adding them all".pad_end(28)}{adding}")

  time("on_floor", 1_000_000, () => {
    second = Second(rng.between(1, invented.game_seconds))
    seen = league.on_floor(rng.below(league.game_count()), second) else panic("the game was added")
    seen.home.size
  })

  for size in [2, 5] {
    time("together, {size} players' careers", 5000, () => {
      league.together(random_line(size, seasons, edit rng)).total.seconds
    })
  }

  time("partners, a career", 500, () => league.partners(random_line(1, seasons, edit rng)[0]).size)
  time("flagged", 10, () => league.flagged().size)
  time("rank_lineups, one season", 10, () => {
    league.rank_lineups(600, Scope { last_season: first_year }).size
  })

  time("rank_lineups, all", 3, () => league.rank_lineups(600).size)
  time("rank_lineups, no minimum", 3, () => league.rank_lineups(0).size)
  time("rank_groups of 3, all", 3, () => league.rank_groups(3, 600).size)
  0
}

fn random_line(size: Size, seasons: Int, edit rng: random.Rng) -> List<PlayerId> {
  team = TeamId(rng.between(1, invented.team_count))
  year = first_year + rng.below(seasons)
  List.filled_by(size, spot => invented.player(team, year, 2 + spot))
}

// Prints the mean time of a call. The sum of its answers shows whether two builds agree.
fn time(name: Str, calls: Int, call: fn() -> Int fails floor.EmptyGroup) {
  start = Clock.monotonic()
  var sum = 0
  for _ in 0..calls { sum += call() }
  micros = F64((Clock.monotonic() - start).micros()) / F64(calls)
  Console.print("{name.pad_end(28)}{micros.to_fixed(2).pad_start(10)} us  (sum {sum})")
}
