// The plain version. It goes through the sheets a second at a time, and calls nothing of the
// package's.

import floor {
  Game, Lineup, OnFloor, Partner, PlayerId, Scope, Second, Shared, Sheet, Strength, Stretch, Tally,
  TeamId, TooMany,
}

// Who played the second that ends as the clock reaches `second`.
fn players(sheet: Sheet, second: Int) -> List<PlayerId> {
  playing = sheet.shifts.filter(shift => shift.enter < second and second <= shift.exit)
  Set.of(playing.map(shift => shift.player)).keys().sorted()
}

fn short(sheet: Sheet, second: Int) -> Size {
  serving = sheet.penalties.filter(penalty => penalty.start < second and second <= penalty.end)
  min(Set.of(serving.map(penalty => penalty.player)).size, 2)
}

fn strength(ours: Sheet, theirs: Sheet, second: Int) -> Strength {
  if short(ours, second) < short(theirs, second) { return :power_play }
  if short(ours, second) > short(theirs, second) { :short_handed } else { :even }
}

fn is_over(sheet: Sheet, second: Int, max_players: Int) -> Bool {
  players(sheet, second).size > max(max_players - short(sheet, second), 0)
}

pub fn on_floor(game: Game, second: Int, max_players: Int) -> OnFloor {
  home = players(game.home, second)
  away = players(game.away, second)
  (home_short, away_short) = (short(game.home, second), short(game.away, second))
  is_flagged = is_over(game.home, second, max_players) or is_over(game.away, second, max_players)
  OnFloor { home, away, is_flagged, home_short, away_short }
}

fn length(game: Game) -> Int {
  Int((game.home.shifts + game.away.shifts).map(shift => shift.exit).max() else 0)
}

fn is_wanted(scope: Scope, id: Int, game: Game, sheet: Sheet) -> Bool {
  if scope.game is some(only) and only != id { return false }
  if scope.team is some(only) and only != sheet.team { return false }
  game.season >= scope.first_season and game.season <= scope.last_season
}

pub fn flagged(games: [Game], max_players: Int, scope: Scope) -> List<Stretch> {
  var stretches = List<Stretch>()
  for id, game in games {
    if not is_wanted(scope, id, game, game.home) and not is_wanted(scope, id, game, game.away) {
      continue
    }

    for second in 1..=length(game) {
      now = on_floor(game, second, max_players)
      if not now.is_flagged { continue }
      too_many: TooMany = match (
        is_over(game.home, second, max_players),
        is_over(game.away, second, max_players),
      ) {
        (true, true) => :both
        (true, false) => :home
        else => :away
      }

      if not on_floor(game, second - 1, max_players).is_flagged {
        stretches.push(Stretch {
          game: id,
          from: Second(second - 1),
          to: 0,
          most_home: 0,
          most_away: 0,
          too_many,
        })
      }

      edit stretch = stretches[stretches.size - 1]
      stretch.to = Second(second)
      stretch.most_home = max(stretch.most_home, now.home.size)
      stretch.most_away = max(stretch.most_away, now.away.size)
      if stretch.too_many != too_many { stretch.too_many = :both }
    }
  }

  stretches
}

// One second of one team's game.
pub data Tick {
  team: TeamId,
  players: List<PlayerId>,
  is_flagged: Bool,
  scored: Size,
  allowed: Size,
}

pub fn ticks(games: [Game], max_players: Int, scope: Scope) -> List<Tick> {
  var all = List<Tick>()
  for id, game in games {
    for (ours, theirs) in [(game.home, game.away), (game.away, game.home)] {
      if not is_wanted(scope, id, game, ours) { continue }
      for second in 1..=length(game) {
        if scope.strength is some(only) and only != strength(ours, theirs, second) { continue }
        all.push(Tick {
          team: ours.team,
          players: players(ours, second),
          is_flagged: on_floor(game, second, max_players).is_flagged,
          scored: ours.goals.count(goal => goal == second),
          allowed: theirs.goals.count(goal => goal == second),
        })
      }
    }
  }

  all
}

fn total(some_ticks: [Tick]) -> Tally {
  Tally {
    seconds: some_ticks.size,
    goals_for: some_ticks.sum(tick => Int(tick.scored)),
    goals_against: some_ticks.sum(tick => Int(tick.allowed)),
  }
}

pub fn together(all: [Tick], group: [PlayerId]) -> Shared {
  shared = all.filter(tick => group.all(player => tick.players.has(player)))
  Shared { total: total(shared), flagged: total(shared.filter(tick => tick.is_flagged)) }
}

pub fn partners(all: [Tick], player: PlayerId) -> List<Partner> {
  seen_with = Set.of(all.filter(tick => tick.players.has(player)).flat_map(tick => tick.players))
  others = seen_with.keys().filter(other => other != player).sorted()
  found = others.map(other => Partner { player: other, shared: together(all, [player, other]) })
  found.sorted_by(partner => -partner.shared.total.seconds)
}

// A lineup is whoever else was on. Which seconds were flagged doesn't change.
pub fn without(all: [Tick], named: [PlayerId]) -> List<Tick> {
  all.map(tick => Tick { ..tick, players: tick.players.filter(player => not named.has(player)) })
}

pub fn rank_lineups(all: [Tick], min_seconds: Int) -> List<Lineup> {
  ranked(all.filter(tick => not tick.players.is_empty()), min_seconds)
}

pub fn rank_groups(all: [Tick], size: Int, min_seconds: Int) -> List<Lineup> {
  var by_group = List<Tick>()
  for tick in all {
    var subsets: List<List<PlayerId>> = [[]]
    for player in tick.players { subsets += subsets.map(subset => subset + [player]) }
    for subset in subsets {
      if subset.size == size { by_group.push(Tick { ..tick, players: subset }) }
    }
  }

  ranked(by_group, min_seconds)
}

fn ranked(all: [Tick], min_seconds: Int) -> List<Lineup> {
  by_lineup = all.filter(tick => not tick.is_flagged).group_by(tick => (tick.team, tick.players))
  lineups = by_lineup.map((key, own) => Lineup { team: key.0, players: key.1, tally: total(own) })
  lineups.filter(lineup => lineup.tally.seconds >= min_seconds).sorted_by(lineup => {
    // These numbers are small enough that equal fractions, and only those, give equal floats.
    rate = F64(lineup.tally.goals_against - lineup.tally.goals_for) / F64(lineup.tally.seconds)
    (rate, -lineup.tally.seconds, lineup.team, copy lineup.players)
  })
}
