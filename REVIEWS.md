# Reviews

## 2027-01-07, at 182293b
One bug, in what older programs can do. I saw no wrong geometric answer and no panic.

### Bug: programs that read a square `Allowed` from a command line or a CSV file no longer build
**Input.** Add the package as `acme/gridmotion`, and run this with `--allowed turns_and_flips`.

```stet
import cli
import acme/gridmotion/square { Allowed, Cell, Shape }

data Options { allowed: Allowed = :turns }
Options is cli.Cli { allowed as "--allowed" }

fn main() -> u8 {
  options = cli.read<Options>("p") catch e { return cli.report(e) }
  ell = Shape([Cell(0, 0), Cell(0, 1), Cell(0, 2), Cell(1, 0)])
  Console.print("{ell.orientations(options.allowed).size}")
  0
}
```

**The right answer** is 8, which it prints at 7cb4d11, before there were lists. TICKET.md says that programs that pass the present choices to these calls "need no change".

**What it did.** It's refused at build time: "--allowed: a choice's cases can't hold values".

These also ran at 7cb4d11, and don't build now:
- A list of parts. With `data Part { name: Text, allowed: Allowed }` and `Part is csv.Csv`, `csv.decode<Part>("name,allowed\nell,turns\n", ',')` gave a part with `:turns`. Now it's "This format has no case that holds a value".
- `Int(Allowed.turns)` gave 1. Now it's "Can't convert an `Allowed` to `Int`".
- `for allowed in Allowed.all`, and a `match` on the three choices. The author knew of these two, and README.md mentions the first.

`stet check --fix` mends `Allowed.all`, but not the option, the column or the conversion, and neither README.md nor NOTES.md warns of those three.

### For the owner to decide
1. **A lone quarter turn, or both flips without the half turn, can't be listed.** `Allowed.only` fails with `NotClosed`, though the ticket names no such refusal. So someone whose part may be turned one way only can't ask for `orientations` or `motion_onto`. It's NOTES.md's open question, and its reasoning about canonical forms is sound.
2. **A tile may say to draw it in a way that wasn't listed.** Take one unturned `Kind.pointing(1)` tile, with only the flip of x listed. In the pattern's second orientation, the tile's `orientation()` is the half turn, which that choice doesn't permit. A true arrow looks the same either way, but a side-view character that's given this kind is drawn on its head. `Kind(1)` gives the flip.
3. **A search can be slower than README.md says.** Take a block of 100 by 100 by 100 plain tiles, with five markers that have 1, 2, 4, 8 and 16 symmetric copies. `motion_onto` a turned or mirrored copy took 3 to 5 times as long as turning the pattern, where README.md says one and a half. With one more tile changed, finding no motion took up to 20 times the bare shape's search, where it says 4. Each was under half a second.

### What I tried
- **Answers, against a separate model with unlimited integers.** 6,000 random lists, half on each grid, of which 392 were rightly refused. For the rest, nearly symmetric patterns with many ties, some at 2^62 and at both ends of Int: forms by README.md's order, orientations, symmetries, `motion_onto`, refusals, and forms as keys. All agreed.
- **Printed descriptions.** I read back the text of 16,856 motions, in every orientation and with the largest shifts, and carried it out in exact fractions. All agreed.
- **Callers, through `stet add`.** README.md's three examples, and small programs run before and after the last ticket. Choices as keys, in logs, and saved as JSON or bytes are unchanged. A saved list that's cut short, malformed or not closed is refused. TOML wasn't tried, since that package wouldn't load here.
- **Size.** slow/million.stet agrees with README.md. A million different kinds take 0.2 seconds to make into a pattern and 10 for its form. A million repeats in a list or a pattern take milliseconds.
- **What's called proved.** In a scratch copy, I made both `symmetries` calls leave out a turn or a flip whose shift doesn't fit, in place of refusing. All 376 claims were still proved, and tests failed. So the code is right, but that refusal is only tested.
