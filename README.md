# floor: who shared the floor
This is a Stet package for box lacrosse statisticians who want to know which players work well together. You give it shift times, goals and penalties for many seasons. It tells you who was on the floor at any second, how long a group played together, and how each lineup fared, at even strength, on the power play or short-handed. A league with penalties and changing rosters can expect a shift to take about 7 to 9 bytes of memory.

## Adding games and ranking lineups
A game is a season and two sheets, one for each team. A sheet lists that team's shifts, the seconds at which it scored, and any penalties that it served. Players and teams are your own u32 ids. Times are whole seconds since the game began, counting up through every period.

To try it, make a program with `stet new app tool`, and delete the samples in its src/ and test/. In app, run `stet add PATH/TO/THIS/FOLDER league/floor`, and save this as src/main.stet. Then `stet run` prints what the comments show.

```stet
import league/floor { Game, League, Penalty, Scope, Sheet, Shift }

fn main() {
  home = Sheet {
    team: 1,
    shifts: [
      Shift { player: 4, enter: 0, exit: 60 },
      Shift { player: 6, enter: 0, exit: 30 },
      Shift { player: 9, enter: 30, exit: 60 },  // 9 replaces 6, just as their team scores.
    ],
    goals: [30],
  }

  away = Sheet {
    team: 2,
    shifts: [Shift { player: 21, enter: 0, exit: 60 }],
    goals: [45],
    penalties: [Penalty { player: 22, start: 10, end: 30 }],
  }

  var league = League.new()
  game = league.add_game(Game { season: 2026, home, away })

  if league.on_floor(game, 30) is some(now) { Console.print("{now.home}") }  // [4, 6]
  Console.print("{league.together([4, 6]).total.goals_for}")  // 1
  Console.print("{league.together([6, 9]).total.seconds}")    // 0

  power_play = league.together([4, 6], Scope { strength: :power_play }).total
  Console.print("{power_play.goals_for} in {power_play.seconds} s")  // 1 in 20 s

  best = league.rank_lineups(min_seconds: 30)[0]
  Console.print("{best.players} in {best.tally.seconds} s")  // [4, 6] in 30 s

  others = league.rank_lineups(min_seconds: 60, without: [6, 9])[0]
  Console.print("{others.players} in {others.tally.seconds} s")  // [4] in 60 s
}
```

Three rules decide those answers:
- A player who leaves at the second another enters never plays with them.
- A goal at that second belongs to the outgoing player, and `on_floor` names that player too. Ask about the next second for the incoming one.
- A stretch in which a team has too many players is *flagged*. It and its goals are left out of both teams' rankings.

A lineup is whoever one team had on the floor, including its goalie, and an empty floor isn't one. The best has the most goals for less goals against, for each second played. Rows with the same rate go by most seconds, then by team id, and then by their players' ids. A row needs `min_seconds` unflagged seconds, and always at least one.

### A longer demo
demo/main.stet asks every question of three invented seasons with penalties, and ranks their units without the goalies. In this folder, build it with `stet build demo/main.stet -o tmp/demo`, and run `tmp/demo`.

The demo prints the numbers that players wore, and not their ids. So a ranking can list the same numbers twice: different players wore them, since a number passes to someone new when a career ends.

## Calls
| Call | What it does |
|-|-|
| `League.new(max_players)` | Starts a league. A team may have six on the floor unless you say otherwise: five runners and a goalie, or six runners with the goalie pulled. Pass 5 if you don't record goalies. |
| `add_game(game)` | Stores a game and returns its number, counting from 0, or fails with a `Refusal` that names the mistake. |
| `on_floor(game, second)` | Names both teams' players, and says how many short each is and whether that second is flagged. It returns none if there's no such game. |
| `together(players, scope)` | Adds up a group's shared seconds and its goals for and against, and says how much of that was flagged. It refuses a group of no players. |
| `partners(player, scope)` | Does the same for that player with each teammate, and puts the most seconds first. |
| `flagged(scope)` | Lists the stretches in which a team had too many players, and says whether it was `:home`, `:away` or `:both`. |
| `rank_lineups(min_seconds, scope, without)` | Ranks each exact lineup, best first. |
| `rank_groups(size, min_seconds, scope, without)` | Ranks every pair, trio or larger group in the same way, whoever else was on. |
| `game_count()`, `shift_count()`, `size_in_bytes()` | These say how much is stored. Shifts are counted after those that overlap are joined. |

A scope is optional, and narrows a question, as in `Scope { team: 1, first_season: 2024 }`, `Scope { game: 17 }` or `Scope { strength: :even }`. One that matches no game isn't refused, so a mistyped game number gives zeros and empty lists. For `flagged`, a scope's team chooses the games that it played in, whichever team had too many.

### Penalties
A sheet may list its penalties, each with the player who served it and its start and end as served. Leave out any that don't make a team short. The package never ends or delays one, and a penalty changes no shift.

- A team is short by the number of its players who are serving a penalty, but never by more than two.
- It's at `:even` strength if both teams are equally short, on the `:power_play` if it's less short, and `:short_handed` if it's more so. A game with no penalties is all at even strength.
- A penalty covers the second at which it ends, and not the one at which it starts. So a goal at either has the strength that held just before.
- A team's limit is `max_players` less the number that it's short, and never below zero. So six players on a penalty kill are flagged.
- A scope's strength is seen from the counted players' side. `together`, `partners` and the rankings then count only its seconds and goals, flagged or not, and `min_seconds` applies to those. `flagged` ignores it.

### Leaving out the goalies
A unit of runners has a row for each goalie behind it. To compare the units themselves, give either ranking some players to leave out. They may be anyone. You can add these lines to the end of the example's `main`.

```stet
goalies: List<floor.PlayerId> = [1, 2, 31]
units = league.rank_lineups(min_seconds: 3000, without: goalies)
trios = league.rank_groups(3, min_seconds: 600, scope: Scope { strength: :even }, without: goalies)
```

- A lineup is then whoever else the team had on the floor. Lineups that differ only in those players are one row, and `min_seconds` and the order go by that row. A lineup with nobody else has no row.
- A group's size counts only the other players, and a group with none of those named keeps its row.
- They're left out for every team and game, and for that question alone. The names may be in any order, repeated, or of people who never played.
- They still count toward their team's limit, and their penalties still make it short.

NOTES.md has the smaller rules.

## Mistakes on the sheets
**No flags doesn't mean that the sheets are clean.** They can't settle what really happened, so a shift counts as it's written.

**Refused.** `add_game` fails with a `Refusal`, and stores nothing of the game.

| Mistake | Refusal |
|-|-|
| A shift ends before it starts | `:exit_before_entrance(shift)` |
| A penalty ends before it starts | `:end_before_start(penalty)` |
| A goal is at second 0 | `:goal_before_play(team)` |
| One sheet has two goals at the same second. The two sheets may each have one | `:repeated_goal(team, second)` |
| A player is on both sheets, for a shift or a penalty | `:on_both_teams(player)` |

**Flagged.** There's just one: a team has more players on the floor than its limit, which is lower while it's short. `flagged` lists those stretches, and both teams' rankings leave them out. `together` and `partners` count them, and say how much was flagged.

**Unnoticed.** Every other mistake passes with no warning, unless it happens to put a team over its limit. Check your sheets for these:
- A player who's on the floor during their own penalty. They get those seconds and goals, and are ranked as killing it.
- A mistyped time. A goalie's exit typed as 36000 for 3600 credits ten hours, and makes a lineup of one with 32,400 seconds.
- A game that's added twice. It counts as two games, and can't be taken out. To undo it, build the League again.
- A wrong player, team or season, a line that's missing, or one goal that's written at two different seconds.
- A goal at a second when a team has nobody recorded. It counts for none of that team's players.

A repeated shift or penalty passes unnoticed too, but counts once, as do one player's that overlap. One of no seconds is dropped.

## What's proved, and what's tested
The claims are on the calls that you make, and compare each answer with the sheets that you gave `add_game`, read a second at a time. So they cover the joining of repeated shifts and penalties, the strengths, the packing and the sums, for any roster, times and scope.

This is what's proved, for every call that returns:

| Call | What's proved | Where |
|-|-|-|
| `add_game` | It refuses a game exactly when a shift or a penalty ends before it starts, a goal is at second 0, one sheet has two goals at the same second, or a player is on both sheets. The mistake that a `Refusal` names is really on the sheets. A refused game changes nothing, and an accepted one gets the next number, which is what `game_count` was. | floor.stet |
| `on_floor` | It names just the players with a shift that began before that second and ended no earlier, once each and in order. It says how many short each team is, and it's flagged exactly when a team was over its limit. It's none only if there's no such game. | on_floor.stet |
| `flagged` | The stretches have every second of the scope's games at which either team was over its limit, and no other. A scope's team only chooses the games, and its strength is ignored. Stretches are in order, never touch, give the most that each team had, and name just the teams that were over. | flagged.stet |
| `together` | Its seconds, goals for and goals against are just those for which the whole group was on, at the scope's strength if it names one, and so is their flagged part. It fails only for an empty group. | groups.stet |
| `partners` | Each teammate who shared a second is there once, with the numbers that `together` gives the pair, by most seconds and then by id. Nobody else is. | groups.stet |
| `rank_lineups`, `rank_groups` | Lineups and groups are made of the players who aren't in `without`. Each has one row if it has `min_seconds` unflagged seconds and at least one, and otherwise has none. A row has all of its unflagged seconds and goals at the scope's strength, and no others. Rows go by most net goals for each second, then by most seconds, and then by their team's and players' ids. | rankings.stet |

Those claims share their definitions of who's playing, who's short and what's too many. To catch a slip in one, rules.stet also proves these rules, each in its own terms:
- **Changes.** In `together`, players who only relieve each other share nothing. A player is credited with at least the goals during a shift and at the second they leave. They get none if the only goals came as they entered or while they were off.
- **No goal counts twice.** No sheet in a League has two goals at one second, so a second of a game gives a team's players at most one goal for and one against, in any answer.
- **Too many players.** A second is flagged exactly when a team has someone on the floor, and its players plus the number that it's short come to more than `max_players`. No row of a ranking has more than `max_players`, and a short-handed row has fewer.
- **Penalties.** A team is one short if one of its players was serving just before that second, and two short if more were. So a goal at the second a penalty starts or ends has the strength that held just before.
- **Strengths add up.** A group's seconds and goals at the three strengths add up exactly to those with no strength named. So do their flagged parts, and its rows in either ranking when `min_seconds` is 0.
- **Leaving players out.** No row is empty or has a player who was left out, and no two rows have the same team and players. In `rank_groups`, a group with none of those players keeps the same row. The rules above hold whoever is left out.

A program's own claims can build on any of these, as slow/importers/every_claim.stet shows.

**Where the proofs stop.**
- `add_game`, `on_floor` and `flagged` are proved to end. `together`, `partners` and the rankings use threads, and have no such claim, though `stet review --guards` finds no loop in them that may not end.
- Only `on_floor` and `flagged` are proved never to panic. `stet add` reports about 170 guards: indexes, sums and conversions that are checked at run time, and would panic sooner than give a wrong answer. Some are real limits, such as a total of 2^56 seconds or 2^32 lineups. In the other calls, it's only tested that the rest never fail.

**What's only tested.**
- The wording of a `Refusal` is tested, and so is which mistake it names when a game has several.
- `shift_count` and `size_in_bytes` are tested, and test/sizes.stet measures the table of sizes again.

The tests also compare every query with plain versions that go through the sheets a second at a time, on messy random games and on 50 invented seasons.

## Limits
- A League lives in memory, and isn't saved. A game can't be changed or taken out once it's added.
- A program that says `must not panic` can't be released if it calls `add_game`, which keeps some guards. It can say `must only panic explicitly`.
- A program that imports the package proves again the claims that it depends on, so its first `stet prove` or `stet release` takes a minute or two.
- `rank_groups` panics if its `size` is below 1.
- `rank_groups` adds up every group before it applies `min_seconds`. A lineup of six has at most 20 groups of one size, but a high `max_players` allows millions: groups of 8 from one lineup of 30 take about 900 MB.
- `flagged` and the rankings look through the whole league to find a scope, even of one game. Ranking each of 4,500 games by itself takes 0.1 to 0.2 s, and each of 18,000 takes 1 to 2 s.

## Size
These are `size_in_bytes()` over `shift_count()`, for ten invented seasons of each shape in bench/shapes.stet.

| Rosters | Penalties a game | Shape | Shifts a game | Bytes a shift |
|-|-:|-|-:|-:|
| Each team alternates two goalies | 12 | `two_goalies` | 1,001 | 6.4 |
| It also draws 15 runners afresh for each game | 12 | `new_runners` | 1,001 | 6.5 |
| It draws 18, whose shifts are longer and uneven | 12 | `uneven` | 599 | 8.9 |
| The same all season | 12 | `penalties` | 1,001 | 5.0 |
| The same all season | 0 | `usual` | 1,022 | 3.6 |
| The same all season, timed in tenths of a second | 0 | `tenths` | 1,022 | 4.5 |
| Three call-ups in each game | 0 | `call_ups` | 1,022 | 4.1 |
| 46 players on a sheet | 0 | `crowded` | 1,022 | 6.3 |

Your own league will differ. Others have measured 6.8 with two goalies, and 9.1 with runners who changed too.

- A roster that differs at all from the team's last one is stored again, for each strength. So a second goalie costs about as much as a whole new team.
- The fewer shifts a game has, the more each one takes. A team's half of a game takes at least 170 bytes or so, however few it has, and about that for each strength that it played at.

## Speed
These times are for 50 invented seasons, which are 4,500 games and about 4.6 million shifts, on four cores with AVX-512. Their rosters last a season, which is the best case for both time and size.

| What's measured | With no penalties | With 12 a game |
|-|-:|-:|
| `add_game`, for all the games | 50 ms | 170 ms |
| `on_floor` | 0.2 µs | 0.3 µs |
| `together` | 8 µs | 10 µs |
| `partners` | 27 µs | 45 µs |
| `flagged`, for one season | 6 µs | 6 µs |
| `rank_lineups`, or `rank_groups` of pairs or trios | 5 ms | 7 ms |
| `size_in_bytes()` | 16.5 MB | 22.5 MB |

- The rankings, and `together` and `partners` over many games, use every core. Set `STET_CORES=1` to stop that. The answers are the same.
- Leaving the goalies out takes about a quarter off a ranking's time, since there are fewer rows. The three strengths' rankings together take about as long as one with no strength named.
- Any game that's acceptable works, but the fastest has at most 32 players on a sheet, and each player's shifts in order.
- `on_floor` mostly waits for memory, so it can take half or twice as long on a shared machine.

## For maintainers
floor.stet has the League, and the other files at the top are parts of it. storing.stet stores a game, scopes.stet has `Scope`, and on_floor.stet, flagged.stet, groups.stet and rankings.stet answer the questions. rules.stet proves the rules above. The private modules that do the work are in core/, and the longer proofs are in proofs/ and core/proofs/.

### How it's stored
No overlap between shifts is stored. Each team's half of a game is stored by itself, in blocks of 64 entrances and exits (core/graph.stet).
- **One bit string** has a 1 for each entrance and a 0 for each exit, in order. Subtracting a player's entrances from their exits gives a bit for each place that they were on for, and a group's time is where all of its players have one.
- **Packed links** lead from each exit back to its entrance, which names the player. Each takes five bits, and the few that don't fit, such as a goalie's, are kept in a list beside the blocks.
- **Times are gaps,** in bit planes. A goal is stored only as a place in the order.
- **Each strength has its own clock,** which only runs while it holds (core/strengths.stet). A game with penalties is stored as three shorter ones, one on each clock (core/phases.stet), so a scope's strength just chooses which to read. A shift is stored once for each strength that it had time at.

### The code's words
These come in the order that a game meets them on its way into a League, and then into a ranking.

| Word | What it means | Where |
|-|-|-|
| Slot | A player's index in their team's roster for a game. | core/tidy.stet |
| Turn | A shift once it's been tidied. It names a slot, and doesn't overlap that player's other turns. | core/tidy.stet |
| Spell | A time all through which the teams are short by the same numbers, and at least one is short. A game's spells set its three clocks. | core/strengths.stet |
| Crowd | A flagged stretch, as it's stored. | core/stretches.stet |
| Phase | All of a game's time at one of the home team's strengths, by that strength's clock. | core/phases.stet |
| Outing | One team's half of a phase. A game has two, or six if anyone was short. | core/graph.stet |
| Mark | An entrance or an exit in an outing. Each turn makes two. | core/marks.stet |
| Place | The time from one mark to the next. Nobody comes or goes in it, so every total is a sum over places. | core/marks.stet |
| Squad | A team's roster at one strength, with its outings for as long as the roster and the season stay the same. It says which player each slot is. | core/squads.stet |
| Pool | Some of a team's squads that have at most 32 players between them, so that a lineup fits in a u32. A larger squad is a pool by itself. Pools only last for one ranking. | core/pools.stet |

So `add_game` tidies shifts into turns, finds the spells and the crowds, cuts the game into phases, and stores each outing's marks under its squad. `together` and `partners` add up places in a player's squads. A ranking adds up each pool, and then merges the rows that several of a team's pools have.

### Checking a change
Run `stet prove --thorough`, then `stet test --thorough --scripts`, and then slow/importers.py.

- **tests/** has the tests of the public calls, which `stet test` runs along with each .tests file in core/ and demo/. They have worked examples, and they compare each query with the plain version in model.tests, on random games and on rosters of up to 300. extremes.tests tries the largest ids, times and counts. Their shared helpers are in samples.tests.
- **test/** has whole programs, which only run with `--scripts`. many_seasons.stet loads 50 seasons on real threads, with and without penalties, and compares every row of the rankings with a second plain version, plain/ledger.stet. sizes.stet checks this page's sizes.
- **slow/** has what takes too long for every test run. importers.py proves and releases new programs that make each call and use each claim, including the example above, and takes about a quarter of an hour. A proof can pass here and still fail there, so run it after any change to the package, even one by `stet prove --prune`.

Keep the two plain versions apart from each other, and keep them and the claims' spec functions apart from the code that they check. Otherwise one slip would change both.

### The benchmark
The times above are from bench/main.stet, which `stet build bench/main.stet -o tmp/bench` builds. It adds the 50 seasons, asks some 500,000 questions, and prints a hash of each kind of answer, which shows whether two builds agree. That takes about 0.25 s and peaks at 37 MB, or 0.36 s and 31 MB on one core.

`tmp/bench penalties` does the same with a dozen penalties in each game, and also ranks the league at each strength. It takes about 0.5 s, and peaks at 47 MB. bench/shapes.stet has other leagues to time.
