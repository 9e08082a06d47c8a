#!/usr/bin/env python3
"""Releases programs that add this package and say `must not panic`.

Such a program proves the package's guards again for itself, so the package's own proofs don't show
that it can be released. Run slow/strict_callers.py from the package's folder. It takes minutes,
unless you give it a word, and then it only tries the programs that have that word in their titles.
"""

import re
import subprocess
import sys
import tempfile
from pathlib import Path

PACKAGE = Path(__file__).resolve().parent.parent

CUBIC_EXAMPLE = """import acme/gridmotion/cube { Cell, Kind, Motion, Pattern, Tile }

fn main() {
  turn = Motion.turn(:z)
  Console.print("{turn.describe()}")  // rotation by 90 degrees about the line through (0, 0, 0) along (0, 0, 1)

  arrow = Pattern([(Cell(5, 5, 5), Tile(Kind.pointing(1)))])
  Console.print("{arrow.moved(turn).canonical(:turns) == arrow.canonical(:turns)}")  // true
}
"""


# A value of each type that a call takes. `G` stands for the grid's module.
SAMPLES = {
    "Allowed": "G.Allowed.turns",
    "Axis": "G.Axis.x",
    "Cuboid": "G.Cuboid.between(<Cell>, <Cell>)",
    "Denominator": "2",
    "Description": "<Motion>.describe()",
    "Direction": "G.Direction.plus_x",
    "Face": "G.Face { cell: <Cell>, side: :plus_x }",
    "Fraction": "gridmotion.Fraction(1, 3)",
    "Int": "3",
    "Kind": "G.Kind.pointing(1)",
    "Motion": "G.Motion.flip(:x)",
    "Orientation": "G.Orientation.flip(:x)",
    "Pattern": "G.Pattern(<[(Cell, Tile)]>)",
    "Point": "<Cell>.center()",
    "Rect": "G.Rect.between(<Cell>, <Cell>)",
    "Shape": "G.Shape(<[Cell]>)",
    "Str": '"turns"',
    "Tile": "G.Tile(<Kind>)",
    "[(Cell, Tile)]": "[(<Cell>, <Tile>)]",
    "[Cell]": "[<Cell>]",
    "[Orientation]": "[<Orientation>]",
}
CELLS = {"cube": "G.Cell(1, 2, 3)", "square": "G.Cell(1, 2)"}

# What a program can do besides calling a function. Each is its declarations, and a line of main.
OTHER_USES = {
    "printing": ("", '_ = "{<Description>} {<Point>} {G.Allowed.only(<[Orientation]>)}"'),
    "ordering": ("", "_ = (<Shape> < <Shape>, <Pattern> < <Pattern>, <Tile> < <Tile>)"),
    "keys": ("", "_ = Set.of([(<Shape>, <Pattern>, <Motion>, <Allowed>)])"),
    "JSON": (
        "data G_Json is json.Json { allowed: G.Allowed, motion: G.Motion }",
        "_ = json.decode<G_Json>(json.encode(G_Json { allowed: :turns, motion: <Motion> }))",
    ),
}
SQUARE_USES = {
    "an option": (
        'data Options { allowed: G.Allowed = :turns }\nOptions is cli.Cli { allowed as "--allowed" }',
        '_ = cli.parse<Options>("caller", ["--allowed", "shifts"])',
    ),
    "a column": (
        "data Part is csv.Csv { allowed: G.Allowed }",
        "var out = csv.Writer.for_programs(',')\n"
        "  out.write_header<Part>()\n"
        "  out.write_record(Part { allowed: :turns })\n"
        "  _ = csv.decode<Part>(out.take_text(), ',')",
    ),
}


def calls(module):
    """Each of a module's public functions, and a line that calls it."""
    files = [PACKAGE / f"{module}.stet", *sorted((PACKAGE / module).glob("*.stet"))]
    source = "".join(file.read_text() for file in files)
    heads = re.findall(r"^pub (?:inline fn|fn|table) (\w+)\.(\w+)\((.*?)\)(?: ->| \{)", source, re.M)
    assert len(heads) == len(re.findall(r"^pub (inline fn|fn|table \w+\.)", source, re.M))
    for owner, name, parameters in heads:
        receiver = f"<{owner}>" if parameters.startswith("self") else f"G.{owner}"
        arguments = ", ".join(f"<{each}>" for each in re.findall(r": (\[.*?\]|\w+)", parameters))
        yield f"{owner}.{name}", ("", f"_ = ({receiver}).{name}({arguments})")


def written_out(text, module):
    samples = {**SAMPLES, "Cell": CELLS.get(module)}
    while True:
        filled = re.sub(r"(?<!\w)<([\w\[][^<>]*)>", lambda found: samples[found[1]], text)
        if filled == text:
            return text.replace("G_", module.title()).replace("G.", f"{module}.")
        text = filled


def program(uses):
    declarations = "".join(declared + "\n\n" for declared, _ in uses if declared)
    source = declarations + "fn main() {\n" + "".join(f"  {line}\n" for _, line in uses) + "}\n"
    modules = ["cli", "csv", "json", *(f"acme/gridmotion{m}" for m in ("", "/cube", "/square"))]
    used = [module for module in modules if module.split("/")[-1] + "." in source]
    return "".join(f"import {module}\n" for module in used) + "\n" + source


def uses_of_everything():
    """A program for each use by itself, since what's proved depends on what's used, and one for all."""
    uses = {}
    for module, others in [
        ("gridmotion", {}),
        ("cube", OTHER_USES),
        ("square", OTHER_USES | SQUARE_USES),
    ]:
        for name, parts in [*calls(module), *others.items()]:
            uses[f"{module}, {name}"] = [written_out(part, module) for part in parts]
    for title, use in uses.items():
        yield title, program([use]), []
    yield "all of those", program(uses.values()), []


def examples():
    """Each example's name, its source, and the lines that its comments say it prints."""
    shown = re.findall(r"```stet\n(.*?)```", (PACKAGE / "README.md").read_text(), re.S)
    assert len(shown) == 4
    for number, source in enumerate([*shown, CUBIC_EXAMPLE], 1):
        yield f"example {number}", source, re.findall(r"Console\.print.*  // (.*)", source)


def run(folder, *command):
    return subprocess.run(
        command, cwd=folder, text=True, stdout=subprocess.PIPE, stderr=subprocess.STDOUT
    )


def problem_with(folder, source, expected):
    (folder / "src/main.stet").write_text("must not panic\n\n" + source)
    release = run(folder, "stet", "release", "-o", "out/caller")
    if release.returncode != 0:
        return release.stdout
    printed = run(folder, "out/caller")
    if printed.returncode != 0 or printed.stdout.splitlines() != expected:
        return f"It printed:\n{printed.stdout}"
    return None


def main():
    failures = 0
    with tempfile.TemporaryDirectory() as name:
        folder = Path(name)
        for step in (["new", ".", "tool", "empty"], ["add", PACKAGE, "acme/gridmotion"]):
            done = run(folder, "stet", *step)
            if done.returncode != 0:
                sys.exit(done.stdout)
        for title, source, expected in [*examples(), *uses_of_everything()]:
            if not all(word in title for word in sys.argv[1:]):
                continue
            problem = problem_with(folder, source, expected)
            print(f"{title}: FAILED\n{problem}" if problem else f"{title}: released", flush=True)
            failures += problem is not None
    sys.exit(f"{failures} failed" if failures else 0)


if __name__ == "__main__":
    main()
