# gridmotion
gridmotion is a Stet package for turning, flipping and shifting things on a square or a cubic grid. It's meant for tile editors, block games and packing tools, where errors creep in as the moves pile up.

It collapses any sequence of moves into one exact `Motion`, which you can apply, undo or describe in words. It can also tell you whether two pieces are the same piece, how many ways a piece can lie, and which motion takes one onto another.

## Getting started
Add the package to your program with `stet add PATH_TO_THIS_FOLDER acme/gridmotion`, where `acme` is a scope of your choice. This program then prints what its comments say.

```stet
import acme/gridmotion/square { Cell, Motion, Shape }

fn main() {
  // A quarter turn and then a shift make one motion.
  motion = Motion.turn().then(Motion.shift(1, 0))
  Console.print("{Cell(2, 0).moved(motion)}")  // Cell { x: 1, y: 2 }
  Console.print("{motion.describe()}")  // rotation by 1 quarter about (1/2, 1/2)

  // An S and its mirror image are the same piece only if flips are allowed.
  s = Shape([Cell(0, 0), Cell(1, 0), Cell(1, 1), Cell(2, 1)])
  z = s.moved(Motion.flip(:x))
  Console.print("{s.canonical(:turns) == z.canonical(:turns)}")  // false
  Console.print("{s.canonical(:turns_and_flips) == z.canonical(:turns_and_flips)}")  // true
  Console.print("{s.orientations(:turns_and_flips).size}")  // 4
}
```

A *shape* is a set of cells, and a [*pattern*](#patterns) is a shape with a tile in each cell. A piece's *canonical form* stands for all the ways that you allow it to lie, so you can compare forms or use them as keys. An *orientation* is a turn or a flip without any shift.

For a longer tour of both grids, run `stet run demo/main.stet`.

## What's proved, and what's only tested
These things are proved on both grids, for every input:
- A composed motion does the same as its parts in order, and its inverse puts everything back.
- A motion does what its description says.
- Two pieces have the same canonical form exactly when an allowed motion carries one onto the other.
- A piece's list of orientations misses none, repeats none, and has none that you didn't allow.
- Nothing in the package overflows or panics.

Printing, saving, reading and converting to floats are only tested, and speed is only measured. [The proofs in full](#the-proofs-in-full), below, has the exact lists and says where the proofs stop.

## Motions
`gridmotion/square` and `gridmotion/cube` have the same calls. On the cubic grid, a turn also names its axis, as in `Motion.turn(:z, 2)`, and a box is a `Cuboid` in place of a `Rect`.

| Call | What it gives |
|-|-|
| `Motion.turn(quarters)`, `.flip(axis)`, `.shift(x, y)`, `.identity()` | A basic motion. Turns and flips are about the center of cell (0, 0). |
| `a.then(b)`, `a.inverse()` | One motion that does `a` and then `b`, or that undoes `a` |
| `motion.about(point)` | The same motion about another point, such as `cell.center()` or `box.center()` |
| `Orientation.turn().placing(box, corner)` | The motion that turns a box, and leaves its low corner on that cell |
| `thing.moved(motion)` | A moved cell, direction, face, box, shape, tile or pattern |
| `motion.describe()` | An identity, shift, rotation, reflection or glide, with its exact center or mirror. In space, it may also be a screw, an inversion or a rotoreflection. |

A positive quarter turn takes +x to +y, which is counterclockwise if y goes up, and clockwise if it goes down. In space, turns follow the right-hand rule. `flip(:x)` negates x. A box includes both of its corners. A cell's center has the cell's coordinates, so its corners are at halves.

`about` adds to any pivot that a motion already has, so `Motion.turn().about(a).about(b)` turns about a + b. It fails with `OffGrid` if cells wouldn't land on cells.

Coordinates and shifts may be any Int, and a call whose answer doesn't fit fails with `OutOfRange`. If you write out an impossible value yourself, such as a box whose corners are in the wrong order, that's a panic in your own code.

## Shapes
| Call | What it gives |
|-|-|
| `Shape(cells)` | A set of cells. Read it by `cells()` and `bounds()`, which on the cubic grid are fields. |
| `shape.oriented(orientation)` | The shape turned that way, with its low corner at the origin |
| `shape.canonical(allowed)` | Its canonical form |
| `shape.orientations(allowed)` | Each different way that it can lie, at the origin, starting with the way it lies now |
| `shape.symmetries(allowed)` | The motions that carry it onto itself where it stands, starting with the identity |
| `shape.motion_onto(target, allowed)` | A motion that carries it onto the target, or none. It's a plain shift if that will do. |

`Shape` fails with `NoCells` if you give it none, and with `OutOfRange` if its cells are further apart than an Int can count. Those failures and `OffGrid` are in the module `gridmotion`.

## Choosing the allowed motions
`allowed` is `:shifts`, `:turns` or `:turns_and_flips`, and each includes shifts. The cubic grid adds `:upright_turns(axis)` and `:upright_turns_and_flips(axis)`, for things that have to stay the right way up.

For any other choice, list the orientations yourself. A part that's cut from wood has a grain, for example, and may only be half turned.

```stet
import acme/gridmotion/square { Allowed, Cell, Orientation, Shape }

fn main() {
  grain = Allowed.only([Orientation.turn(2)])
  ell = Shape([Cell(0, 0), Cell(0, 1), Cell(0, 2), Cell(1, 0)])
  Console.print("{ell.orientations(grain).size}")  // 2

  across = ell.oriented(Orientation.turn())
  Console.print("{ell.motion_onto(across, grain) is none}")  // true
}
```

`Allowed.only` allows those orientations and the identity, each with any shift. It checks the list on every call, so make a choice once and reuse it. You can read any choice by `permits(orientation)` and `orientations()`.

**The list has to hold all of its own combinations,** and nothing is added for you. So both flips need the half turn, and a quarter turn needs the other two turns. Otherwise two pieces could each match a third and not each other, and no canonical form could say so. Such a list fails with the grid's own `NotClosed`, which names a `first` and a `next` that you listed, where `first.then(next)` is missing.

A list that allows what a named choice does gives that very choice, so `Allowed.only([]) == :shifts`. Any other list gives the case `:listed(_)`.

## Patterns
A pattern might be an editor's stamp, or a build in a block game. When it moves, its arrows, pipes and stairs turn with it.

```stet
import acme/gridmotion/square { Cell, Kind, Orientation, Pattern, Tile }

fn main() {
  (stone, arrow) = (Kind.plain(1), Kind.pointing(2))

  // A stone, and beside it an arrow that points to +y.
  stamp = Pattern([(Cell(5, 5), Tile(stone)), (Cell(6, 5), Tile(arrow, Orientation.turn()))])

  // Turn it in place. The arrow is now at (5, 6), and points to -x.
  turned = stamp.moved(Orientation.turn().placing(stamp.bounds(), stamp.bounds().low))
  Console.print("{turned.tile_at(Cell(5, 6)) == Tile(arrow, Orientation.turn(2))}")  // true
  Console.print("{turned.canonical(:turns) == stamp.canonical(:turns)}")  // true
}
```

| Call | What it gives |
|-|-|
| `Kind(number, symmetries)` | A kind of tile, with a number of your choice. Give any orientations that leave it looking the same, and the identity and all their combinations are added. Read it by `number()` and `symmetries()`. |
| `Kind.plain(number)`, `.pointing(number)`, `.straight(number)` | A kind like stone, an arrow that points to +x, or a pipe that runs along x |
| `Tile(kind, orientation)` | A kind in an orientation, or unturned if you give none. Read it by `kind()` and `orientation()`. |
| `Pattern(entries)` | A set of `(cell, tile)` pairs. Read it by `entries()`, which are in order of cell, `tile_at(cell)`, `bounds()` and `shape()`. |

A pattern has the same five calls as a shape, but a motion only counts if every tile lands as an equal tile. Tiles are equal when they look the same. Kinds, tiles and patterns can all be keys.

`Pattern` fails where `Shape` would. Otherwise, if a cell is given different tiles, it fails with the grid's own `TilesClash`, which names the least such cell.

A tile's `orientation()` is one to draw it in. It may not be the one that you gave, or even one that you allowed: a `pointing` tile that's mirrored in x gives back a half turn. So a sprite that has a top and a bottom needs a kind without that symmetry, such as `Kind(number)`.

## From the square grid into space
`solid()` takes a square value into space, as the layer z = 0. Turning a flat piece over is a flip on the square grid, but in space it's a turn.

A square kind keeps just its flat symmetries there. So flat stone has a top and a bottom, and isn't cubic stone: `square.Kind.plain(1).solid()` has 8 symmetries, where `cube.Kind.plain(1)` has 48. An L of flat stone can't be turned over onto its mirror image, though its bare shape can. If you want cubic stone, rebuild the pattern with cubic kinds.

## Saving and printing
Cells, orientations, motions, boxes and choices can be printed, and can be fields in JSON or bytes. An impossible value is refused as it's read.

### Shapes, tiles and patterns
These can't be printed or saved as they are, and nor can kinds. Keep what their readers give, and rebuild an equal value from that:
- A shape is rebuilt by `Shape(shape.cells())`.
- A kind is rebuilt by `Kind(kind.number(), kind.symmetries())`.
- A tile is rebuilt by `Tile(tile.kind(), tile.orientation())`.
- A pattern is rebuilt by `Pattern(pattern.entries())`.

Make each kind once, and not for each cell, since `Kind` works out its combinations on every call. This program has a fixed list of kinds, so it saves just their numbers.

```stet
import json { Json }
import acme/gridmotion/square { Cell, Kind, Orientation, Pattern, Tile }

data SavedTile is Json { cell: Cell, number: Int, orientation: Orientation }
data UnknownKind { number: Int }

fn main() {
  kinds = [Kind.plain(0), Kind(1, [Orientation.turn(2)])]
  stamp = Pattern([(Cell(5, 5), Tile(kinds[0])), (Cell(6, 5), Tile(kinds[1], Orientation.turn()))])

  text = json.encode(stamp.entries().map(((cell, tile)) => {
    SavedTile { cell, number: tile.kind().number(), orientation: tile.orientation() }
  }))

  rebuilt = Pattern(json.decode<List<SavedTile>>(text).map(saved => {
    kind = kinds.get(saved.number) else fail UnknownKind { number: saved.number }
    (saved.cell, Tile(kind, saved.orientation))
  }))

  Console.print("{rebuilt == stamp}")  // true
}
```

### Choices
A list in a file gives just what `Allowed.only` gives. So `{"listed":[]}` is read as `:shifts`, and is then saved as `"shifts"`. A list that lacks one of its combinations is refused, and the error says so.

A named square choice can also be a command line's option, as in `--allowed turns`, or a CSV file's column. A listed one is refused there, and `write_record` fails on it. Stet's `--help` and shell completions don't show the three names or the default, so put those in the field's comment. Anywhere else that has room for just a word, keep `allowed.name`, and read it by `Allowed.from_name`, which gives none for `listed`.

## Which variant is the canonical form
A piece's form is its least variant at the origin, by `<`. Lists compare as words do in a dictionary.
- **Shapes** go by their size along x, then y, then z, and then by their sorted cells.
- **Patterns** go by their bare shapes, then by the sorted list of the different tiles that they use, and then by their tiles in order of cell.
- **Tiles** go by their kind's number, then its symmetries, and then their `orientation()`, which is the first that looks the same. Of two sets of symmetries, the greater has the last orientation that isn't in both.
- **Orientations** have the unflipped ones first. Then they go by where they take +x, and then +y, in the order +x, -x, +y, -y, +z, -z.

## Speed
A motion takes constant time. A call on a shape or a pattern turns it at most once for each allowed orientation, so up to 48 times. That's the only limit on a search. A bare block matches at the first try, where tiles that are nearly symmetric can take many.

The rest are measurements, and not promises. A 12-cell flat piece's form took about 2 microseconds. For a million cells, turning a pattern took 0.1 to 0.3 seconds, and its form about 5. With nearly symmetric tiles, `motion_onto` took 3 to 5 times as long as one turn. slow/million.stet prints such timings.

Your program may say `must not panic`. Its first release then proves the package's calls again, which can take a minute or two.

## The proofs in full
Claims about one call are on its function. Laws that compare calls are in cube/laws/ and square/laws/, in a file for each subject.

**Motions**
- `turn`, `flip` and `shift` go the way that this page says. `about` and `placing` give the exact motion, and `center` the exact point.
- A composed motion moves cells, directions, faces, boxes, shapes and patterns as its parts do in order. A motion's inverse puts each of those back, and the two cancel out.
- Composing, inverting and moving a cell give the exact answer, and fail only if it doesn't fit.
- Faces that touch still touch after a motion, and a moved box holds just the cells that it held.

**Descriptions**
- Carrying out a description puts every cell exactly where the motion does, and leaves no choice of where.
- No shift or slide is by nothing, and a slide runs along its axis or mirror. In space, angles are at most 180 degrees, and a rotation's or a screw's axis is given by its point nearest the origin.
- A description is a reflection, glide, inversion or rotoreflection exactly when the motion makes a mirror image.

**Choices**
- A named choice permits just the orientations that its name says, and `Allowed.only` just the listed ones and the identity. A choice's `orientations()` has each of those once, with the identity first.
- A list is refused exactly when two of its orientations, or one done twice, make one that's neither listed nor the identity. The failure names such a pair.
- Lists that differ only in order, in repeats or in listing the identity give the very same choice, or are both refused. A list of a named choice's orientations gives that choice.

**Kinds and tiles**
- A kind has its number, the identity, the given symmetries and all their combinations, and no others. The ready-made kinds have just those that keep them plain, pointing or straight. Kinds are equal exactly when their numbers and symmetries are.
- Tiles are equal exactly when they look the same, and no answer depends on how one was written. A tile's `orientation()` looks the same, and is the identity or unflipped where that will do.
- A moved tile looks as it would in its old orientation followed by the motion's.

**Shapes and patterns**
- A piece has just the cells and tiles that it was given, and the smallest box around them, and its readers give those back. It's refused exactly as this page says. Patterns are equal exactly when they have equal tiles in the same places.
- `moved` and `oriented` take each cell and tile where they should.
- Two pieces have the same form exactly when an allowed motion carries one onto the other. The form is the least variant at the origin by `<`, and a pattern's form has its bare shape's form.
- `orientations` gives each allowed way to lie once, and nothing else. The first is the way that the piece lies now.
- `symmetries` gives each allowed symmetry whose shift fits in an Int once, and nothing else. The identity is first. It fails only if a symmetry's shift doesn't fit.
- `motion_onto` gives an allowed motion that works, and gives none only if there is none. If a plain shift will do, it gives that, or fails if the shift doesn't fit. Otherwise it fails only if none of the motions that work fits.

### Where the proofs stop
The laws of composing and inverting speak only of answers that are given. If a motion or a step on the way doesn't fit in an Int, that call is refused.

The proofs take the meaning of a motion and of a description on trust, from the textbook formulas in cube/terms/ and square/terms/. So the tests check the answers in other ways: with sines and cosines, by brute-force search, and against the published counts of polyominoes and polycubes.

These things are only tested:
- `symmetries` fails, and doesn't just give a shorter list, when a symmetry's shift doesn't fit. That can happen from about 2^62 cells out.
- A program that says `must not panic` is released. slow/strict_callers.py tries this page's examples and every call.
- Descriptions, points, fractions, listed choices and failures print correctly.
- Motions and choices read back as they were saved, and a pattern is rebuilt from its readers. A list in a file gives what it gives in a program, and a square choice is found by its name.
- The pair that `NotClosed` names doesn't depend on the list's order or repeats.
- `Fraction.reduced` is in lowest terms, though it's proved to keep its value. `to_float` gives the nearest float, and the even one in a tie.
- `<` on tiles, and on patterns of one shape, is the order that this page gives. That includes which of several unflipped or flipped orientations a tile gives back.
- A square `Direction` has the right `axis` and `is_positive`.

Nothing promises the order of a piece's symmetries and orientations after the first, or which motion `motion_onto` picks when several turns or flips would do.

## Upgrading
Choices that earlier versions saved open as they were. But if your program keeps a history of its types in saved/, Stet stops when you upgrade from a version that had no `SavedAllowed`, and says that a choice "is now read through a conversion". Confirm that once, by `stet accept` with all the words that it offers that end in `:same` or `SavedAllowed`, and none that ends in `:lost`. If it then asks for more of those, add them to the same command.

A square program from before there were lists needs a change if it does one of these:

| It had | Write |
|-|-|
| `Int(allowed)` | `Allowed.all().find(allowed)`, which gives the same number, or none for a listed choice. `Allowed.all().get(number)` goes back. |
| A `match` on just the three names | One more arm, `:listed(_) => …` |
| `for allowed in Allowed.all` | `for allowed in Allowed.all()`, which gives the three named choices |
