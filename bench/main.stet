// Times a statistician who adds 50 seasons, and then asks every kind of question about them. An
// argument can choose another shape of league, from shapes.stet.

import floor { League, Lineup, PlayerId, Scope, Second, Shared, Strength, Tally, TeamId }
import random
import ../demo/invented
import ./shapes { Shape }

const first_year = 1977
const ten_minutes = 600

fn main() -> u8 {
  shape = Shape.from_name(Env.args().first()?.utf8_lossy() else "usual") else {
    Log.line("the shapes are {Shape.all.map(known => known.name).join(", ")}")
    return 2
  }

  var league = League.new(), rng = random.new(1), adding = 0s
  for year in first_year..first_year + shape.seasons {
    games = shape.season(year, edit rng)
    start = Clock.monotonic()
    for game in games { _ = league.add_game(game) }
    adding += Clock.monotonic() - start
  }

  bits = 8.0 * F64(league.size_in_bytes()) / F64(league.shift_count())
  Console.print("{league.shift_count().with_commas()} shifts in {league.game_count()} games")
  Console.print("{league.size_in_bytes().with_commas()} bytes, {bits.to_fixed(1)} bits a shift")
  print_time("add_game", adding, "")
  print_time("in all", adding + ask(league, shape, edit rng), "")
  0
}

fn ask(league: League, shape: Shape, edit rng: random.Rng) -> Duration {
  var spent = time("on_floor", 10_000 * shape.seasons, (_, edit digest) => {
    second = Second(rng.between(1, invented.game_seconds * shape.ticks))
    seen = league.on_floor(rng.below(league.game_count()), second) else panic("the game was added")
    digest.add(ids(seen.home) + 3 * ids(seen.away) + Int(seen.is_flagged))
  })

  spent += time("together", 80 * shape.seasons, (i, edit digest) => {
    year = first_year + rng.below(shape.seasons)
    group = teammates(rng.between(2, 5), year, edit rng)
    digest.add_shared(league.together(group, if i % 2 == 0 { Scope {} } else { season(year) }))
  })

  spent += time("partners", 10 * shape.seasons, (_, edit digest) => {
    player = teammates(1, first_year + rng.below(shape.seasons), edit rng)[0]
    for partner in league.partners(player) {
      digest.add(partner.player)
      digest.add_shared(partner.shared)
    }
  })

  spent += time("flagged", shape.seasons, (i, edit digest) => {
    for stretch in league.flagged(season(first_year + i)) {
      for n in [stretch.game, stretch.from, stretch.to, stretch.most_home, stretch.most_away] {
        digest.add(n)
      }
    }
  })

  spent += time("rankings of each season", shape.seasons, (i, edit digest) => {
    rank(league, season(first_year + i), edit digest)
  })

  spent += time("rankings of each team", invented.team_count, (i, edit digest) => {
    rank(league, Scope { team: TeamId(i + 1) }, edit digest)
  })

  spent += time(
    "rankings of the league",
    1,
    (_, edit digest) => rank(league, Scope {}, edit digest),
  )

  goalies = invented.goalies(first_year, first_year + shape.seasons - 1)
  spent += time("rankings without goalies", 1, (_, edit digest) => {
    rank(league, Scope {}, edit digest, goalies)
  })

  if not shape.by_strength { return spent }
  spent + time("rankings by strength", Strength.all.size, (i, edit digest) => {
    rank(league, Scope { strength: Strength.all[i] }, edit digest)
  })
}

fn season(year: Int) -> Scope { Scope { first_season: year, last_season: year } }

fn teammates(size: Size, year: Int, edit rng: random.Rng) -> List<PlayerId> {
  team = TeamId(rng.between(1, invented.team_count))
  rng.sample(List.filled_by(16, i => i + 1), size)
    .map(number => invented.player(team, year, number))
}

fn rank(league: League, scope: Scope, edit digest: Digest, without: [PlayerId] = []) {
  digest.add_rows(league.rank_lineups(ten_minutes, scope, without))
  for size in [2, 3] {
    digest.add_rows(league.rank_groups(size, ten_minutes, scope, without))
  }
}

// A hash of the answers, which shows whether two builds agree.
type Digest { hash: u64 = 0 }

fn Digest.add(edit self, n: Int) { @hash = (@hash.rotate_left(5) ^ u64(n)) *% 0x100_0000_01b3 }

fn Digest.add_tally(edit self, tally: Tally) {
  for n in [tally.seconds, tally.goals_for, tally.goals_against] { @add(n) }
}

fn Digest.add_shared(edit self, shared: Shared) {
  @add_tally(shared.total)
  @add_tally(shared.flagged)
}

fn Digest.add_rows(edit self, rows: [Lineup]) {
  for row in rows {
    @add(ids(row.players) + row.team)
    @add_tally(row.tally)
  }
}

// A sum that depends on the players' order.
fn ids(players: [PlayerId]) -> Int {
  var sum = 0
  for i, player in players { sum += (i + 1) * Int(player) }
  sum
}

fn time(name: Str, calls: Int, call: fn(Int, edit Digest) fails floor.EmptyGroup) -> Duration {
  start = Clock.monotonic()
  var digest = Digest {}
  for i in 0..calls { call(i, edit digest) }
  spent = Clock.monotonic() - start
  print_time(name, spent, "  {digest.hash.hex(16)}")
  spent
}

fn print_time(name: Str, spent: Duration, remark: Str) {
  millis = F64(spent.micros()) / 1000.0
  Console.print("{name.pad_end(24)}{millis.to_fixed(2).pad_start(9)} ms{remark}")
}
