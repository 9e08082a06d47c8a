#!/usr/bin/env python3
"""Releases programs that add this package and say `must not panic`.

Such a program proves the package's guards again for itself, so the package's own proofs don't show
that it can be released. Run slow/strict_callers.py from the package's folder. It takes minutes.
"""

import re
import subprocess
import sys
import tempfile
from pathlib import Path

PACKAGE = Path(__file__).resolve().parent.parent

CUBIC_EXAMPLE = """import acme/gridmotion/cube { Cell, Kind, Motion, Pattern, Tile }

fn main() {
  turn = Motion.turn(:z)
  Console.print("{turn.describe()}")  // rotation by 90 degrees about the line through (0, 0, 0) along (0, 0, 1)

  arrow = Pattern([(Cell(5, 5, 5), Tile(Kind.pointing(1)))])
  Console.print("{arrow.moved(turn).canonical(:turns) == arrow.canonical(:turns)}")  // true
}
"""


def examples():
    """Each example's name, its source, and the lines that its comments say it prints."""
    shown = re.findall(r"```stet\n(.*?)```", (PACKAGE / "README.md").read_text(), re.S)
    assert len(shown) == 3
    for number, source in enumerate([*shown, CUBIC_EXAMPLE], 1):
        yield f"example {number}", source, re.findall(r"Console\.print.*  // (.*)", source)


def run(folder, *command):
    return subprocess.run(
        command, cwd=folder, text=True, stdout=subprocess.PIPE, stderr=subprocess.STDOUT
    )


def problem_with(folder, source, expected):
    (folder / "src/main.stet").write_text("must not panic\n\n" + source)
    release = run(folder, "stet", "release", "-o", "out/caller")
    if release.returncode != 0:
        return release.stdout
    printed = run(folder, "out/caller")
    if printed.returncode != 0 or printed.stdout.splitlines() != expected:
        return f"It printed:\n{printed.stdout}"
    return None


def main():
    failures = 0
    with tempfile.TemporaryDirectory() as name:
        folder = Path(name)
        for step in (["new", ".", "tool", "empty"], ["add", PACKAGE, "acme/gridmotion"]):
            done = run(folder, "stet", *step)
            if done.returncode != 0:
                sys.exit(done.stdout)
        for title, source, expected in examples():
            problem = problem_with(folder, source, expected)
            print(f"{title}: FAILED\n{problem}" if problem else f"{title}: released", flush=True)
            failures += problem is not None
    sys.exit(f"{failures} failed" if failures else 0)


if __name__ == "__main__":
    main()
