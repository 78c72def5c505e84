#!/usr/bin/env python3
"""Proves and releases new programs that import the package, as a user would.

An importer proves the package's claims again, with fewer allowances than this project has and
without its proofs/found. So `stet prove` can pass here and still fail there.

Each program takes a minute or two. Name some of them to try just those.
"""

import os
import re
import subprocess
import sys
import tempfile
from dataclasses import dataclass
from pathlib import Path

PACKAGE = Path(__file__).resolve().parent.parent
README = (PACKAGE / "README.md").read_text()

PAGE = """\
import league/floor { Game, League, Sheet, Shift }

var league = League.new()

fn add_game() {
  home = Sheet { team: 1, shifts: [Shift { player: 1, enter: 0, exit: 100 }], goals: [50] }
  away = Sheet { team: 2, shifts: [] }
  _ = @league.add_game(Game { season: 2026, home, away }) catch _ { panic("the game is sound") }
}

view Page() {
  <main>
    <p>"{@league.rank_lineups(0).size} lineups, {@league.partners(1).size} partners"</p>
    <button on.click={add_game()}>"Add a game"</button>
  </main>
}
"""


@dataclass
class Program:
    source: str
    prints: str | None = None
    prove_first: str | None = None  # A function to prove by name.
    is_page: bool = False


class Failure(Exception):
    pass


def written(name):
    source = (PACKAGE / "slow" / "importers" / f"{name}.stet").read_text()
    return source.replace("import floor", "import league/floor")


def calls_alone():
    """Makes a program for each row of the README's table, which has no other call on its league."""
    table = README.split("## Calls")[1].split("\n## ")[0]
    head, body = written("every_call").split("  var league = League.new()\n")
    found = {}
    for call in re.findall(r"^\| `(\w+)\(", table, re.MULTILINE):
        lines = [line for line in body.splitlines() if f"league.{call}(" in line]
        if not lines:
            sys.exit(f"every_call.stet doesn't call {call}")
        found[call] = Program(f"{head}  var league = League.new()\n{lines[0]}\n}}\n")
    return found


def programs():
    return {
        "readme": Program(
            re.search(r"```stet\n(.*?)```", README, re.DOTALL)[1],
            prints="[4, 6]\n1\n0\n1 in 20 s\n[4, 6] in 30 s\n[4] in 60 s\n",
        ),
        "only_adds": Program(written("only_adds"), prints="0\n"),
        "every_call": Program(written("every_call")),
        "best_first": Program(written("best_first"), prints="0\n", prove_first="best"),
        "every_claim": Program(written("every_claim"), prints="true 0\ntrue\n1\n1 2\n"),
        "page": Program(PAGE, is_page=True),
        **calls_alone(),
    }


def release(program, folder):
    app = folder / "app"

    # A cache that has seen another program could supply a proof that a new user wouldn't find.
    env = {**os.environ, "STET_CACHE": str(folder / "cache")}

    def run(*command, cwd=app):
        done = subprocess.run(command, cwd=cwd, env=env, capture_output=True, text=True)
        if done.returncode != 0:
            words = " ".join(map(str, command))
            raise Failure(f"`{words}` exited with {done.returncode}\n{done.stdout}{done.stderr}")
        return done.stdout

    run("stet", "new", "app", "web" if program.is_page else "tool", cwd=folder)
    main_file = app / ("site/src/app.stet" if program.is_page else "src/main.stet")
    for sample in [*main_file.parent.iterdir(), *app.glob("test/*")]:
        sample.unlink()
    main_file.write_text(program.source)
    run("stet", "add", PACKAGE, "league/floor")

    if program.prove_first:
        run("stet", "prove", program.prove_first)
    run("stet", "prove")
    run("stet", "release")
    if program.is_page:
        return

    run("stet", "build")
    released, built = run(app / "out" / "main"), run(app / "tmp" / "main")
    if released != built:
        raise Failure(f"its release prints {released!r}, but its build prints {built!r}")
    if program.prints is not None and released != program.prints:
        raise Failure(f"it prints {released!r}, and not {program.prints!r}")


def main():
    known = programs()
    names = sys.argv[1:] or list(known)
    if not all(name in known for name in names):
        sys.exit(f"the programs are {', '.join(known)}")

    failed = []
    for name in names:
        with tempfile.TemporaryDirectory() as folder:
            try:
                release(known[name], Path(folder))
                print(f"{name}: passed", flush=True)
            except Failure as failure:
                print(f"{name}: FAILED: {failure}", flush=True)
                failed.append(name)

    if failed:
        sys.exit(f"failed: {', '.join(failed)}")


main()
