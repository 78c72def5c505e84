// Loads three invented seasons, and asks what a team's statistician would.

import floor { League, Lineup, PlayerId, Scope, Strength, Tally }
import random
import ./invented

const team = 1

fn main() {
  var league = League.new(), rng = random.new(1)
  for year in 2024..=2026 {
    for game in invented.season_with_penalties(year, edit rng) { _ = league.add_game(game) }
  }

  Console.print(
    "{league.shift_count().with_commas()} shifts from {league.game_count()} games take "
      + "{(league.size_in_bytes() / 1000).with_commas()} KB."
  )

  ours = Scope { team }
  Console.print("\nTeam {team}'s best pairs at even strength, with five hours or more:")
  even = Scope { ..ours, strength: :even }
  print_rows(league.rank_groups(2, min_seconds: 5 * 3600, scope: even).first_items(3))

  Console.print("\nIts best penalty killers, with an hour or more:")
  killing = Scope { ..ours, strength: :short_handed }
  print_rows(league.rank_groups(2, min_seconds: 3600, scope: killing).first_items(3))

  Console.print("\nIts best whole lineups, with half an hour or more:")
  print_rows(league.rank_lineups(min_seconds: 1800, scope: ours).first_items(3))

  Console.print(
    "\nThe league's best units of runners, without their goalies, with an hour or more:"
  )
  units = league.rank_lineups(min_seconds: 3600, without: invented.goalies(2024, 2026))
  for unit in units.first_items(3) {
    Console.print(
      "  team {unit.team.text().pad_end(3)}{numbers(unit.players).pad_end(20)}{summary(unit.tally)}"
    )
  }

  pair = [invented.player(team, 2025, 4), invented.player(team, 2025, 6)]
  season = Scope { first_season: 2025, last_season: 2025 }
  shared = league.together(pair, season)
  Console.print("\n{numbers(pair)} in 2025: {summary(shared.total)}")
  for strength in Strength.all {
    part = league.together(pair, Scope { ..season, strength })
    Console.print("  {strength.name.replace("_", " ").pad_end(13)}{summary(part.total)}")
  }

  Console.print("Of it, flagged:{summary(shared.flagged)}")

  Console.print("\n{numbers(pair[..1])} played most with:")
  for partner in league.partners(pair[0]).first_items(3) {
    Console.print("  {numbers([partner.player]).pad_end(4)}{summary(partner.shared.total)}")
  }

  stretches = league.flagged(ours)
  Console.print("\n{stretches.size} stretches of its games had too many players. The first:")
  for stretch in stretches.first_items(1) {
    seen = league.on_floor(stretch.game, stretch.to) else panic("a stretch is in a game")
    Console.print(
      "  game {stretch.game}, {clock(stretch.from)} to {clock(stretch.to)}, too many: {stretch.too_many.name}"
    )
    Console.print("  home, {seen.home_short} short: {numbers(seen.home)}")
    Console.print("  away, {seen.away_short} short: {numbers(seen.away)}")
  }
}

fn print_rows(rows: [Lineup]) {
  for row in rows {
    Console.print("  {numbers(row.players).pad_end(24)}{summary(row.tally)}")
  }
}

fn numbers(players: [PlayerId]) -> Text {
  players.map(invented.number).sorted().map(number => "#{number}").join(" ")
}

fn summary(tally: Tally) -> Text {
  "{clock(tally.seconds).pad_start(8)} played, {tally.goals_for} for, {tally.goals_against} against"
}

fn clock(seconds: Int) -> Text { "{seconds / 60}:{(seconds % 60).zero_pad(2)}" }
