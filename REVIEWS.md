# Reviews

## 2027-01-08, at 02b5c55
One bug, which stops users from shipping. I found no wrong answer and no panic.

### Bug: a program that uses the package can't be released
**Input.** The README's first example, in a new program:
1. Run `stet new app tool`. In app, delete test/ and the files in src/.
2. Run `stet add PATH/TO/THIS/FOLDER league/floor`.
3. Save the example as src/main.stet. It has no claim and no `must` line.
4. Run `stet release`.

**Right answer.** A release in out/. SPEC.md asks for "a package that other programs import", and a release is how a Stet program is shipped.

**What it did.** After about a minute it exits with 1, and builds nothing:
```
release: FAILED: 5 claims aren't proved (deps/league.floor/core/blocks.stet:104, deps/league.floor/core/large_rosters.stet:39, deps/league.floor/core/proofs/marks.stet:285 and 2 more).
```
The other two are core/proofs/phases.stet:91 and core/proofs/small_groups.stet:365.

- It's the same with `--fresh`, with `--thorough`, and with this project's proofs/found copied into the program's.
- A program that only makes a League and calls `add_game` fails too, on 3 claims. One that adds the package but doesn't import it is released.
- In the failing program, `stet build` works and prints the README's answers, and `stet prove deps` proves all 631 claims. The release still fails after that.
- Inside this project, `stet release demo/main.stet` passes.
- It's older than the last two tickets: 60717eb and 13b6e46 fail in the same way.

### What I tried
- **Random leagues,** through a program that imports the package, against a model that I wrote in Python. All 3.5 million answers matched, from 16,000 leagues. They had ties, repeated and shuffled shifts, penalties, refusals, teams playing themselves, the largest ids and times, limits from 0 to 2^56, and rosters on each side of 32, 64, 248 and 256. Questions had every kind of scope, minimums at a row's exact seconds, and from nobody to everybody left out. I ran plain and development builds, one core and four, and a build without AVX-512.
- **Large input:** a sheet of 2 million shifts, sheets of 32,767 and 32,768, 300,000 players on at once, 300,000 penalties with 1.2 million goals, and 100,000 each of tied lineups, teams, and goalies behind one unit. None took over 3 s. Loading 4,500 games with ever-changing rosters and ranking them ten ways took 3 to 9 s.
- The README's examples, the demo, the benchmark, each refusal's wording, adding to a copy of a League, and 2,000 rankings asked in parallel.

### For the owner to decide
None of these breaks a written rule, but each could hurt a user.
1. **Should a repeated game or goal be refused?** A repeated shift counts once. But the same game added twice turns a player's 100 seconds and 1 goal into 200 and 2, and `goals: [50, 50]` counts two goals. Nothing warns of either, and a game can't be removed or corrected without building the League again.
2. **Should a player be flagged for being on the floor during their own penalty?** With players 1 to 5 on from 0 to 100, and 1 serving from 20 to 80, nothing is flagged. Player 1 is ranked as killing that penalty for 60 seconds.
3. **Does `rank_groups` need a limit on its memory?** With `max_players` at 30, groups of 9 from one lineup of 30 took 1.9 GB, though the minimum left no row. The README names this gap, and a limit of six never meets it.
4. **Is "five bytes with penalties" the size to advertise?** It needs rosters that last a season. The demo's kind of season takes 6.4 bytes a shift if each team just alternates two goalies. With 18 runners drawn afresh for each game, and uneven shifts, it was 9.1.

## 2027-01-08, at b5bcf2e
A second look, where the first didn't go. I found no new bug, no wrong answer and no panic. The bug above is still open, and reaches further than it says.

### More on that bug: an importer's `stet prove` fails too
**Input.** The program above, with `stet prove` in place of `stet release`. Or put this in its src/main.stet, and run `stet prove best`:
```stet
import league/floor { League, Lineup }

fn best(league: League) -> List<Lineup> {
  claim floor.is_best_first(result)

  league.rank_lineups(0)
}

fn main() { Console.print("{best(League.new()).size}") }
```

**Right answer.** Both pass. The first has no claim of its own, and the second only repeats one of `rank_lineups`'s. The second does pass in a subfolder of this project, with `import floor`.

**What it did.** Both exit with 3. The first names the same five claims as the release, also with `--thorough` and after `stet prove deps`. The second says:
```
prove: NOT READY: 3 claims aren't proved (deps/league.floor/core/blocks.stet:104, deps/league.floor/core/large_rosters.stet:39, deps/league.floor/core/proofs/small_groups.stet:365).
```
A caller's claim about `add_game` fails likewise, though one about `on_floor` passes. So using the package fails a user's CI if that runs `stet prove`, and the README only warns of `stet release`. A web page's release fails on the same five claims.

### What I tried
- **Long histories:** 7,300 random leagues of up to 400 games, against a plain model of my own. They had rosters that drift or come back, seasons out of order, mixed units of time, and questions and refusals between games. All 370,000 rankings, groups and partner lists matched. So did `on_floor` and `flagged` on both sides of every change, and `shift_count` after every game.
- **Other builds.** Of those leagues, 2,000 ran with `--min --no-avx512`, 300 as JavaScript and 1,000 as Wasm. Node 22's experimental WASI crashed on the Wasm run, but the same file and leagues passed with `--no-turbo-fast-api-calls`, so I put that down to Node. None ran as a release, and the toolchain here can't build for ARM, Mac or Windows.
- **Other callers:** a page with a League as its state, Python on four threads, and a program that reads games and writes rankings as JSON. A server on four cores took 400 requests from eight callers, who added games and ranked them at once. Ten were stopped while ranking, at the CPU limit. No game was lost, and the answers agreed.
- **Size and time:** 500 seasons (45 million shifts), times in milliseconds, new player ids in every game, a shift for each second, and a limit that flags everything. No ranking took over a second. At 500 seasons `size_in_bytes` gave 225 MB, and loading peaked at about 240.
- **The tickets' promise to older programs.** The benchmark from before penalties builds unchanged, and gives the same answers in the same 0.3 s, with 4% more memory.

### For the owner to decide
These follow the four above, and break no written rule either.

5. **Should a scope that names no stored game be refused?** With one game, `Scope { game: 99 }` gives 0 seconds, no rows and no flagged stretches, so a mistyped number looks like a clean sheet. `on_floor` returns none for it.
6. **Should a shift that runs long past everyone else's be flagged?** In an hour's game, a goalie's exit typed as 36000 for 3600 is accepted with no flag. They're credited with ten hours, and are ranked as a lineup of one with 32,400 seconds.
7. **Should a wrapper for Python be able to use the package's types?** An `export fn` that takes or returns a `Game`, `Scope`, `Shared` or `Lineup` is refused by `stet build --lib python`, as `not-exportable`. A wrapper that copies rows into a record of its own works.
