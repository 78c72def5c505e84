// Loads fifty seasons, 4.6 million shifts, and compares answers with sums taken from the sheets as
// they went in. The other tests' leagues are too small to show a mistake in a large offset, and
// only this one runs on real threads.

import floor { Game, GameId, League, PlayerId, Scope, Second, Sheet, Strength, Tally }
import parallel
import random
import ../demo/invented
import ./plain/ledger { Totals }

data Mismatch { what: Text }

Mismatch is Shown {
  fn text(self) -> Text { "the League is wrong about {@what}" }
}

fn confirm(is_right: Bool, what: Str) {
  if not is_right { fail Mismatch { what } }
}

fn playing(sheet: Sheet, second: Second) -> List<PlayerId> {
  shifts = sheet.shifts.filter(shift => shift.enter < second <= shift.exit)
  Set.of(shifts.map(shift => shift.player)).keys().sorted()
}

fn confirm_on_floor(league: League, id: GameId, game: Game, second: Second) {
  seen = league.on_floor(id, second)
  confirm(seen?.home == playing(game.home, second), "the home team in game {id}")
  confirm(seen?.away == playing(game.away, second), "the away team in game {id}")
}

// A goalie plays every second, so their record is their team's.
fn credit_goalie(game: Game, ours: Sheet, theirs: Sheet, edit goalies: Map<PlayerId, Tally>) {
  edit tally = goalies.get_or_insert(invented.player(ours.team, game.season, 1), Tally {})
  tally.seconds += invented.game_seconds
  tally.goals_for += ours.goals.size
  tally.goals_against += theirs.goals.size
}

// Compares whole rankings, so a row that's missing, repeated or out of order is caught.
fn confirm_rankings(
  league: League,
  scope: Scope,
  all: Totals,
  name: Str,
  without: [PlayerId] = [],
) {
  lineups = ledger.without(all, without)
  for least in [0, 600] {
    confirm(
      league.rank_lineups(least, scope, without) == ledger.ranked(lineups, least),
      "{name}'s lineups",
    )
  }

  for size in 1..=4 {
    groups = ledger.groups(lineups, size)
    for least in [0, 600] {
      confirm(
        league.rank_groups(size, least, scope, without) == ledger.ranked(groups, least),
        "{name}'s groups of {size}",
      )
    }
  }
}

// Several callers ask one League at the same time.
fn confirm_pairs(league: League, scope: Scope, lineups: Totals, edit rng: random.Rng) {
  pairs = ledger.groups(lineups, 2)
  ranking = ledger.ranked(pairs, 0)
  answers = parallel.filled_by(3, _ => league.rank_groups(2, min_seconds: 0, scope: scope))
  confirm(answers.all(answer => answer == ranking), "pairs, when several callers ask at once")
  for pair in rng.sample(pairs.keys(), 200) {
    confirm(league.together(pair.players, scope) == pairs[pair], "the pair {pair.players}")
  }

  for single in rng.sample(ledger.groups(lineups, 1).keys(), 40) {
    player = single.players[0]
    confirm(league.partners(player, scope) == ledger.partners(pairs, player), "{player}'s partners")
  }
}

fn confirm_careers(league: League, goalies: Map<PlayerId, Tally>) {
  var ranked = Map<PlayerId, Tally>()
  for row in league.rank_groups(1, min_seconds: 0) { ranked[row.players[0]] = row.tally }
  for goalie, expected in goalies {
    shared = league.together([goalie])
    confirm(shared.total == expected, "goalie {goalie}'s career")

    var rebuilt = copy ranked[goalie]
    rebuilt.add(shared.flagged)
    confirm(rebuilt == expected, "goalie {goalie}'s ranked and flagged time")
  }
}

// These calls work in different ways, and here each one is spread over several cores.
fn confirm_together_matches_rankings(league: League, edit rng: random.Rng) {
  for size in 2..=4 {
    for row in rng.sample(league.rank_groups(size, min_seconds: 600), 100) {
      shared = league.together(row.players)
      var rebuilt = copy row.tally
      rebuilt.add(shared.flagged)
      confirm(rebuilt == shared.total, "the ranked and flagged time of {row.players}")
    }
  }
}

fn confirm_together_matches_partners(league: League, edit rng: random.Rng) {
  for row in rng.sample(league.rank_groups(1, min_seconds: 0), 20) {
    for partner in league.partners(row.players[0]) {
      pair = [row.players[0], partner.player]
      confirm(partner.shared == league.together(pair), "the partners {pair.list()}")
    }
  }
}

fn confirm_every_second_is_ranked_or_flagged(league: League) {
  flagged = league.flagged().sum(stretch => Int(stretch.to - stretch.from))
  unflagged = league.game_count() * invented.game_seconds - flagged
  confirm(flagged > 0, "whether anything is flagged")
  confirm(
    league.rank_lineups(min_seconds: 0).sum(row => Int(row.tally.seconds)) == 2 * unflagged,
    "all lineups' time",
  )
}

// A League, and what the sheets added up to as they went into it.
data Loaded {
  league: League,
  lineups: Totals = Totals(),
  last_season: Totals = Totals(),
  goalies: Map<PlayerId, Tally> = Map(),
}

// It also checks who was on at one change in each game, while it still has the sheets.
fn load_without_penalties(edit rng: random.Rng) -> Loaded {
  var loaded = Loaded { league: League.new() }
  for year in 1977..=2026 {
    for game in invented.season(year, edit rng) {
      id = loaded.league.add_game(game)
      ledger.add_game(edit loaded.lineups, game, invented.game_seconds)
      if year == 2026 {
        ledger.add_game(edit loaded.last_season, game, invented.game_seconds)
      }

      credit_goalie(game, game.home, game.away, edit loaded.goalies)
      credit_goalie(game, game.away, game.home, edit loaded.goalies)

      change = game.home.shifts[rng.below(game.home.shifts.size)].exit
      confirm_on_floor(loaded.league, id, game, change)
    }
  }

  loaded
}

fn confirm_rankings_in_each_scope(loaded: Loaded) {
  Loaded { league, lineups, last_season, goalies } = loaded
  confirm_rankings(league, Scope {}, lineups, "the league")
  confirm_rankings(league, Scope {}, lineups, "the league without goalies", goalies.keys())
  confirm_rankings(league, Scope { first_season: 2026 }, last_season, "the last season")

  // With one team, it's that team's pools that are shared among the cores.
  var one_team = copy lineups
  one_team.retain((lineup, _) => lineup.team == 3)
  confirm_rankings(league, Scope { team: 3 }, one_team, "one team")
}

fn confirm_seasons_without_penalties() {
  var rng = random.new(2)
  loaded = load_without_penalties(edit rng)
  league = loaded.league
  confirm(league.size_in_bytes() < 4 * league.shift_count(), "the size of a shift")
  confirm_rankings_in_each_scope(loaded)
  confirm_pairs(league, Scope {}, loaded.lineups, edit rng)
  confirm_careers(league, loaded.goalies)
  confirm_together_matches_rankings(league, edit rng)
  confirm_together_matches_partners(league, edit rng)
  confirm_every_second_is_ranked_or_flagged(league)
}

// Fifty more seasons, with a dozen penalties in each game.
fn confirm_seasons_with_penalties() {
  scopes = [Scope {}].list() + Strength.all.map(strength => Scope { strength })
  var league = League.new(), rng = random.new(3), lineups = scopes.map(_ => Totals())
  for year in 1977..=2026 {
    for game in invented.season_with_penalties(year, edit rng) {
      id = league.add_game(game)
      for i, scope in scopes {
        ledger.add_game(edit lineups[i], game, invented.game_seconds, scope.strength)
      }

      end = game.home.penalties[rng.below(game.home.penalties.size)].end
      for second in [end, end + 1] { confirm_on_floor(league, id, game, second) }
    }
  }

  confirm(
    league.size_in_bytes() < 11 * league.shift_count() / 2,
    "the size of a shift with penalties",
  )
  for i, scope in scopes {
    name = scope.strength?.name else "every strength"
    confirm_rankings(league, scope, lineups[i], name)
    confirm_rankings(
      league,
      scope,
      lineups[i],
      "{name} without goalies",
      invented.goalies(1977, 2026),
    )
    confirm_pairs(league, scope, lineups[i], edit rng)
  }
}

fn main() {
  confirm_seasons_without_penalties()
  confirm_seasons_with_penalties()
}
