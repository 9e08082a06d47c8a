# Reviews

## 2027-01-07, at 182293b
One bug, in what older programs can do. I saw no wrong geometric answer and no panic.

### Bug: programs that read a square `Allowed` from a command line or a CSV file no longer build
**Input.** Add the package as `acme/gridmotion`, and run this with `--allowed turns_and_flips`.

```stet
import cli
import acme/gridmotion/square { Allowed, Cell, Shape }

data Options { allowed: Allowed = :turns }
Options is cli.Cli { allowed as "--allowed" }

fn main() -> u8 {
  options = cli.read<Options>("p") catch e { return cli.report(e) }
  ell = Shape([Cell(0, 0), Cell(0, 1), Cell(0, 2), Cell(1, 0)])
  Console.print("{ell.orientations(options.allowed).size}")
  0
}
```

**The right answer** is 8, which it prints at 7cb4d11, before there were lists. TICKET.md says that programs that pass the present choices to these calls "need no change".

**What it did.** It's refused at build time: "--allowed: a choice's cases can't hold values".

These also ran at 7cb4d11, and don't build now:
- A list of parts. With `data Part { name: Text, allowed: Allowed }` and `Part is csv.Csv`, `csv.decode<Part>("name,allowed\nell,turns\n", ',')` gave a part with `:turns`. Now it's "This format has no case that holds a value".
- `Int(Allowed.turns)` gave 1. Now it's "Can't convert an `Allowed` to `Int`".
- `for allowed in Allowed.all`, and a `match` on the three choices. The author knew of these two, and README.md mentions the first.

`stet check --fix` mends `Allowed.all`, but not the option, the column or the conversion, and neither README.md nor NOTES.md warns of those three.

### For the owner to decide
1. **A lone quarter turn, or both flips without the half turn, can't be listed.** `Allowed.only` fails with `NotClosed`, though the ticket names no such refusal. So someone whose part may be turned one way only can't ask for `orientations` or `motion_onto`. It's NOTES.md's open question, and its reasoning about canonical forms is sound.
2. **A tile may say to draw it in a way that wasn't listed.** Take one unturned `Kind.pointing(1)` tile, with only the flip of x listed. In the pattern's second orientation, the tile's `orientation()` is the half turn, which that choice doesn't permit. A true arrow looks the same either way, but a side-view character that's given this kind is drawn on its head. `Kind(1)` gives the flip.
3. **A search can be slower than README.md says.** Take a block of 100 by 100 by 100 plain tiles, with five markers that have 1, 2, 4, 8 and 16 symmetric copies. `motion_onto` a turned or mirrored copy took 3 to 5 times as long as turning the pattern, where README.md says one and a half. With one more tile changed, finding no motion took up to 20 times the bare shape's search, where it says 4. Each was under half a second.

### What I tried
- **Answers, against a separate model with unlimited integers.** 6,000 random lists, half on each grid, of which 392 were rightly refused. For the rest, nearly symmetric patterns with many ties, some at 2^62 and at both ends of Int: forms by README.md's order, orientations, symmetries, `motion_onto`, refusals, and forms as keys. All agreed.
- **Printed descriptions.** I read back the text of 16,856 motions, in every orientation and with the largest shifts, and carried it out in exact fractions. All agreed.
- **Callers, through `stet add`.** README.md's three examples, and small programs run before and after the last ticket. Choices as keys, in logs, and saved as JSON or bytes are unchanged. A saved list that's cut short, malformed or not closed is refused. TOML wasn't tried, since that package wouldn't load here.
- **Size.** slow/million.stet agrees with README.md. A million different kinds take 0.2 seconds to make into a pattern and 10 for its form. A million repeats in a list or a pattern take milliseconds.
- **What's called proved.** In a scratch copy, I made both `symmetries` calls leave out a turn or a flip whose shift doesn't fit, in place of refusing. All 376 claims were still proved, and tests failed. So the code is right, but that refusal is only tested.

## 2027-01-07, a second look, at bc752ad
No new bug: I saw no wrong answer and no panic. The code hasn't changed since the review above, so its bug and its three questions stand.

### For the owner to decide
1. **A caller that says `must not panic` can't be released if it prints a description or moves a pattern.** README.md says "Nothing in the package overflows or panics". But add the package with `stet add`, put that line above any of README.md's three examples, and `stet release` refuses it. These show it in one line of `main`:
   - Printing `Motion.turn().describe()` gives "`describe` may panic", at cube/description.stet:131. The example with a grain is refused at the same place, though it asks for no description.
   - `Pattern([(Cell(0, 0), Tile(Kind.plain(1)))]).moved(Motion.turn())` gives "3 claims aren't proved", at cube/cuboid.stet:64 and cube/tile_lemmas.stet:43 and 61.

   It was the same at 7cb4d11 for descriptions and patterns. A caller of just a shape's `canonical` and `symmetries` is released, and so are the first and third examples under `must only panic explicitly`. The package's own release passes, and so does `stet prove deps` in the caller. I don't count it as a bug, since nothing panics and the limit may be the toolchain's.
2. **A list that someone writes in a settings file is refused if a named choice allows the same.** With `data Settings is json.Json { allowed: Allowed }`, `{"allowed":{"listed":[]}}` fails with "must be a list that `Allowed.only` keeps as listed". So does a list of the three turns, while a list of just the half turn is read. `Allowed.only` takes all three lists, and NOTES.md says that a list is refused exactly when it lacks a combination. The package never writes such a file itself.
3. **Flat stone isn't stone in space.** Make the ticket's L of square `Kind.plain(1)` tiles, and its mirror image. After `solid()`, no cubic turn joins them, though one joins their bare shapes. No motion carries it onto the same L of cubic `Kind.plain(1)` either, and the two together fail with `TilesClash`. So a block game that takes in flat stamps gets two forms for one build. NOTES.md says that it's deliberate, but README.md doesn't mention `solid()`.
4. **The square `Allowed.orientations()` got slower,** though the ticket says that the present choices keep their speed. For `:turns` it takes 48 ns and 547 instructions, where at 7cb4d11 it took 13 and 124. The calls on shapes and patterns that I counted are within 2%.
5. **Shapes, tiles and patterns can't be saved as JSON or printed, and a pattern can't be a `const`.** Each is refused at build time, and README.md doesn't say so. Rebuilding a pattern from its readers works, but `Kind(number, symmetries)` takes about 20 microseconds for cubic stone, so a loader shouldn't call it for each cell.

### What I tried
- **What's only tested, against a separate exact model,** on the cubic grid, with half of the cases drawn from out to the ends of Int. That was 6,000 fractions as text and as floats, the symmetries and orientations of 24,000 tiles, and their order in fours. I also checked 6,000 calls each of `about` and `placing`, with their refusals. All agreed.
- **Taking a pattern apart and rebuilding it** from its cells, numbers, symmetries and orientations. All 4,193 came back equal, with a form that's among their orientations and is its own form.
- **Other targets.** JavaScript and Wasm builds of those cases printed the same 8.7 MB as the native one.
- **Callers, before and after the last ticket.** Choices inside lists, optionals, Maps and Sets are saved as the same JSON and bytes. A saved motion with the largest shifts reads back, and a record with an impossible orientation or box is refused. Tasks can work on one pattern's orientations at once.
- **Time and peak memory for a million cells,** as a block, a dented block, a line, a sheet, a V, a cloud and cells 2^32 apart. A pattern took at most 5 times its bare shape's time (making one from sorted cells, in 88 ms) and about 3 times its memory. The slowest call was `orientations` of the dented block, at 10 seconds and 1.4 GB.
- **The demo,** whose pictures are right.
