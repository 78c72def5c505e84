#!/usr/bin/env python3
"""Proves and releases new programs that import the package, as a user would.

An importer proves the package's claims again, with fewer allowances than this project has and
without its proofs/found. So `stet prove` can pass here and still fail there.

Each program takes a minute or two. Name some of them to try just those.
"""

import os
import re
import shutil
import subprocess
import sys
import tempfile
from dataclasses import dataclass
from pathlib import Path

PACKAGE = Path(__file__).resolve().parent.parent
README = (PACKAGE / "README.md").read_text()


@dataclass
class Program:
    source: str
    prints: str | None = None
    prove_first: str | None = None  # A function to prove by name.


class Failure(Exception):
    pass


def written(name):
    source = (PACKAGE / "slow" / "importers" / f"{name}.stet").read_text()
    return source.replace("import floor", "import league/floor")


def programs():
    return {
        "readme": Program(
            re.search(r"```stet\n(.*?)```", README, re.DOTALL)[1],
            prints="[4, 6]\n1\n0\n1 in 20 s\n[4, 6] in 30 s\n[4] in 60 s\n",
        ),
        "only_adds": Program(written("only_adds"), prints="0\n"),
        "every_call": Program(written("every_call")),
        "best_first": Program(written("best_first"), prints="0\n", prove_first="best"),
    }


def release(program, folder):
    app = folder / "app"

    # A cache that has seen another program could supply a proof that a new user wouldn't find.
    env = {**os.environ, "STET_CACHE": str(folder / "cache")}

    def run(*command, cwd=app):
        done = subprocess.run(command, cwd=cwd, env=env, capture_output=True, text=True)
        if done.returncode != 0:
            words = " ".join(map(str, command))
            raise Failure(f"`{words}` exited with {done.returncode}\n{done.stdout}{done.stderr}")
        return done.stdout

    run("stet", "new", "app", "tool", cwd=folder)
    shutil.rmtree(app / "test")
    shutil.rmtree(app / "src")
    (app / "src").mkdir()
    (app / "src" / "main.stet").write_text(program.source)
    run("stet", "add", PACKAGE, "league/floor")

    if program.prove_first:
        run("stet", "prove", program.prove_first)
    run("stet", "prove")
    run("stet", "release")
    run("stet", "build")

    released, built = run(app / "out" / "main"), run(app / "tmp" / "main")
    if released != built:
        raise Failure(f"its release prints {released!r}, but its build prints {built!r}")
    if program.prints is not None and released != program.prints:
        raise Failure(f"it prints {released!r}, and not {program.prints!r}")


def main():
    known = programs()
    names = sys.argv[1:] or list(known)
    if not all(name in known for name in names):
        sys.exit(f"the programs are {', '.join(known)}")

    failed = []
    for name in names:
        with tempfile.TemporaryDirectory() as folder:
            try:
                release(known[name], Path(folder))
                print(f"{name}: passed", flush=True)
            except Failure as failure:
                print(f"{name}: FAILED: {failure}", flush=True)
                failed.append(name)

    if failed:
        sys.exit(f"failed: {', '.join(failed)}")


main()
