# Reviews

## 2027-01-08, at 02b5c55
One bug, which stops users from shipping. I found no wrong answer and no panic.

### Bug: a program that uses the package can't be released
**Input.** The README's first example, in a new program:
1. Run `stet new app tool`. In app, delete test/ and the files in src/.
2. Run `stet add PATH/TO/THIS/FOLDER league/floor`.
3. Save the example as src/main.stet. It has no claim and no `must` line.
4. Run `stet release`.

**Right answer.** A release in out/. SPEC.md asks for "a package that other programs import", and a release is how a Stet program is shipped.

**What it did.** After about a minute it exits with 1, and builds nothing:
```
release: FAILED: 5 claims aren't proved (deps/league.floor/core/blocks.stet:104, deps/league.floor/core/large_rosters.stet:39, deps/league.floor/core/proofs/marks.stet:285 and 2 more).
```
The other two are core/proofs/phases.stet:91 and core/proofs/small_groups.stet:365.

- It's the same with `--fresh`, with `--thorough`, and with this project's proofs/found copied into the program's.
- A program that only makes a League and calls `add_game` fails too, on 3 claims. One that adds the package but doesn't import it is released.
- In the failing program, `stet build` works and prints the README's answers, and `stet prove deps` proves all 631 claims. The release still fails after that.
- Inside this project, `stet release demo/main.stet` passes.
- It's older than the last two tickets: 60717eb and 13b6e46 fail in the same way.

### What I tried
- **Random leagues,** through a program that imports the package, against a model that I wrote in Python. All 3.5 million answers matched, from 16,000 leagues. They had ties, repeated and shuffled shifts, penalties, refusals, teams playing themselves, the largest ids and times, limits from 0 to 2^56, and rosters on each side of 32, 64, 248 and 256. Questions had every kind of scope, minimums at a row's exact seconds, and from nobody to everybody left out. I ran plain and development builds, one core and four, and a build without AVX-512.
- **Large input:** a sheet of 2 million shifts, sheets of 32,767 and 32,768, 300,000 players on at once, 300,000 penalties with 1.2 million goals, and 100,000 each of tied lineups, teams, and goalies behind one unit. None took over 3 s. Loading 4,500 games with ever-changing rosters and ranking them ten ways took 3 to 9 s.
- The README's examples, the demo, the benchmark, each refusal's wording, adding to a copy of a League, and 2,000 rankings asked in parallel.

### For the owner to decide
None of these breaks a written rule, but each could hurt a user.
1. **Should a repeated game or goal be refused?** A repeated shift counts once. But the same game added twice turns a player's 100 seconds and 1 goal into 200 and 2, and `goals: [50, 50]` counts two goals. Nothing warns of either, and a game can't be removed or corrected without building the League again.
2. **Should a player be flagged for being on the floor during their own penalty?** With players 1 to 5 on from 0 to 100, and 1 serving from 20 to 80, nothing is flagged. Player 1 is ranked as killing that penalty for 60 seconds.
3. **Does `rank_groups` need a limit on its memory?** With `max_players` at 30, groups of 9 from one lineup of 30 took 1.9 GB, though the minimum left no row. The README names this gap, and a limit of six never meets it.
4. **Is "five bytes with penalties" the size to advertise?** It needs rosters that last a season. The demo's kind of season takes 6.4 bytes a shift if each team just alternates two goalies. With 18 runners drawn afresh for each game, and uneven shifts, it was 9.1.
