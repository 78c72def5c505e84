# floor: who shared the floor
A Stet package for box lacrosse statisticians. Give it shift times and goals for many seasons, and it says who was on the floor at any second, how long a group played together, and how each lineup fared. It keeps a shift in under six bytes, and never lists an overlap.

Add it to a program with `stet add PATH/TO/THIS/FOLDER league/floor`, and then:

```stet
import league/floor { Game, League, Sheet, Shift }

fn main() {
  home = Sheet {
    team: 1,
    shifts: [
      Shift { player: 4, enter: 0, exit: 60 },
      Shift { player: 6, enter: 0, exit: 30 },
      Shift { player: 9, enter: 30, exit: 60 },  // 9 replaces 6, just as their team scores.
    ],
    goals: [30],
  }

  away = Sheet { team: 2, shifts: [Shift { player: 21, enter: 0, exit: 60 }], goals: [45] }

  var league = League.new()
  game = league.add_game(Game { season: 2026, home, away })

  if league.on_floor(game, 30) is some(now) { Console.print("{now.home}") }  // [4, 6]
  Console.print("{league.together([4, 6]).total.goals_for}")  // 1
  Console.print("{league.together([6, 9]).total.seconds}")    // 0

  best = league.rank_lineups(min_seconds: 30)[0]
  Console.print("{best.players} in {best.tally.seconds} s")  // [4, 6] in 30 s
}
```

demo/main.stet asks every question of three invented seasons. Build it with `stet build demo/main.stet -o tmp/demo`, and run `tmp/demo`.

## Calls
Players and teams are your own u32 ids. Times are whole seconds since the game began, counting up through every period.

| Call | What it does | On 50 seasons |
|-|-|-:|
| `League.new(max_players)` | Starts a league. A team may have 6 on the floor unless you say otherwise, so pass 5 if you don't record goalies. | |
| `add_game(game)` | Stores a game and returns its number, or fails with a `Refusal` that names the mistake. | 0.7 s for all |
| `on_floor(game, second)` | Both teams' players, and whether that second is flagged. | 2 µs |
| `together(players, scope)` | A group's shared seconds and goals for and against, and how much of that was flagged. | 0.4 ms |
| `partners(player, scope)` | The same for that player with each teammate, most seconds first. | 4 ms |
| `flagged(scope)` | The stretches in which a team had too many players. | 0.4 ms |
| `rank_lineups(min_seconds, scope)` | Each exact lineup, best first by net goals for each second played. | 0.25 s |
| `rank_groups(size, min_seconds, scope)` | The same for every pair, trio or larger group, whoever else was on. | 0.4 s |

A scope is optional, and narrows a question, as in `Scope { team: 1, first_season: 2024 }` or `Scope { game: 17 }`. The times are from bench/main.stet on one core, with 4.6 million shifts in 4,500 games, which take 26 MB. A League lives in memory, and isn't saved.

- A player who leaves at the second another enters never plays with them.
- A goal at that second belongs to the outgoing player, and `on_floor` names that player too. Ask about the next second for the incoming one.
- A flagged stretch and its goals are left out of both teams' rankings.

NOTES.md has the smaller rules, and the questions that the spec left open.

## How it's stored
- **One bit string** has a 1 for each entrance and a 0 for each exit, in order. Counting its ones says how many players are on, and which shift an entrance starts.
- **Packed links** lead from each entrance to its exit, and to the same player's next entrance. A group's time is found by following its players' links and comparing positions.
- **Times are gaps,** in bit planes, so any time is a few bit counts away. A goal is stored only as a place in the order.

## What's proved, and what's tested
Proved, for every input:
- A game is refused exactly when a shift ends before it starts, a goal is at second 0, or a player is on both teams. A refused game changes nothing.
- The key that events are sorted by makes two shifts overlap exactly when they share a second, and puts a goal before any change in its own second. Sorting and storing by that key are only tested.
- The comparison that rankings use puts players who outscored their opponents above those who didn't, and never puts those who were outscored above those who weren't. The rest of the order is only tested.

Everything else is only tested, including the packing, the flags and every query's answer. Each query is compared with a plain version that goes through messy random games a second at a time (tests/model.tests), and test/many_seasons.stet checks totals over 50 seasons. Indexes and sums that the compiler can't prove safe are checked at run time.
