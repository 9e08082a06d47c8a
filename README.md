# gridmotion
Exact quarter turns, flips and whole-cell shifts of square and cubic grids, for tile editors, block games and packing tools. Any sequence of moves collapses into one `Motion`, which acts on cells, directions, faces, boxes and shapes, and can say what it amounts to. Shapes have canonical forms, symmetries and distinct orientations. So do [patterns](#patterns), whose cells hold tiles that turn with them.

Add it to your program with `stet add PATH_TO_THIS_FOLDER acme/gridmotion`, where `acme` is a scope of your choice. Your program may say `must not panic`, whichever calls it makes. Its first release then proves those calls again, which can take a minute or two.

```stet
import acme/gridmotion/square { Cell, Motion, Shape }

fn main() {
  motion = Motion.turn().then(Motion.shift(1, 0))
  Console.print("{Cell(2, 0).moved(motion)}")  // Cell { x: 1, y: 2 }
  Console.print("{motion.describe()}")  // rotation by 1 quarter about (1/2, 1/2)

  s = Shape([Cell(0, 0), Cell(1, 0), Cell(1, 1), Cell(2, 1)])
  z = s.moved(Motion.flip(:x))
  Console.print("{s.canonical(:turns) == z.canonical(:turns)}")  // false
  Console.print("{s.canonical(:turns_and_flips) == z.canonical(:turns_and_flips)}")  // true
  Console.print("{s.orientations(:turns_and_flips).size}")  // 4
}
```
demo/main.stet is a longer tour, of both grids. Build it with `stet build demo/main.stet -o tmp/demo`.

## The calls
`gridmotion/square` and `gridmotion/cube` have the same calls. On the cubic grid, a turn also names its axis, as in `Motion.turn(:z, 2)`, and a box is a `Cuboid` in place of a `Rect`.

| Call | What it gives |
|-|-|
| `Motion.turn(quarters)`, `.flip(axis)`, `.shift(x, y)`, `.identity()` | A basic motion. Turns and flips are about the center of cell (0, 0). |
| `a.then(b)`, `a.inverse()` | One motion that does `a` and then `b`, or that undoes `a` |
| `motion.about(point)` | The same motion with that point, such as `cell.center()` or `box.center()`, in place of the origin |
| `Orientation.turn().placing(box, corner)` | The motion that turns a box, and leaves its low corner on that cell |
| `thing.moved(motion)` | A moved `Cell`, `Direction`, `Face`, box or `Shape` |
| `motion.describe()` | An identity, shift, rotation, reflection or glide, with its exact center or mirror, to match on or print. In space, it may also be a screw, an inversion or a rotoreflection. |
| `Shape(cells)` | A set of one or more cells. Read it by `cells()` and `bounds()`, which on the cubic grid are fields. |
| `shape.canonical(allowed)` | One shape that stands for all its allowed variants, to compare or to use as a key |
| `shape.orientations(allowed)` | Each different way that it can lie, with its low corner at the origin |
| `shape.symmetries(allowed)` | The motions that carry it onto itself, where it stands |
| `shape.motion_onto(target, allowed)` | A motion that carries it onto the target, or none |

`allowed` is `:shifts`, `:turns` or `:turns_and_flips`, and each includes shifts. The cubic grid adds `:upright_turns(axis)` and `:upright_turns_and_flips(axis)`, for things that have to stay the right way up. For any other choice, [list the ways](#listing-the-ways-that-a-piece-may-turn) with `Allowed.only`.

- A positive quarter turn takes +x to +y, which is counterclockwise if y goes up, and clockwise if it goes down. In space, turns follow the right-hand rule.
- `flip(:x)` negates x. A box includes both of its corners. A cell's center has the cell's coordinates, so its corners are at halves.
- `about` adds to a pivot that a motion already has, and doesn't replace it. So `Motion.turn().about(a).about(b)` turns about a + b.
- Coordinates and shifts are any Int. A call whose answer doesn't fit fails with `OutOfRange`, as does a shape whose cells are further apart than an Int can count. `about` fails with `OffGrid` if cells wouldn't land on cells, and `Shape([])` with `NoCells`. All three are in `gridmotion`.
- A motion takes constant time. The calls on a shape sort its cells at most once for each allowed orientation. A 12-cell flat piece's form takes about 2 microseconds, and a million cells in all 48 orientations about 5 seconds.

## Listing the ways that a piece may turn
A part that's cut from wood or cloth has a grain, and may only be half turned.

```stet
import acme/gridmotion/square { Allowed, Cell, Orientation, Shape }

fn main() {
  grain = Allowed.only([Orientation.turn(2)])
  ell = Shape([Cell(0, 0), Cell(0, 1), Cell(0, 2), Cell(1, 0)])
  Console.print("{ell.orientations(grain).size}")  // 2

  (along, across) = (ell.oriented(Orientation.turn(2)), ell.oriented(Orientation.turn()))
  Console.print("{ell.canonical(grain) == along.canonical(grain)}")  // true
  Console.print("{ell.motion_onto(across, grain) is none}")  // true
}
```

`Allowed.only(orientations)` allows those orientations and the identity, each with any shift. It serves wherever the named choices do, on both grids, for shapes and for patterns. A stamp in a side-view game would take `Allowed.only([Orientation.flip(:x)])`. Like any choice, it has `permits(orientation)`, and `orientations()`, which starts with the identity.

- **The list has to hold all of its own combinations,** or it fails with `NotClosed`. So both flips need the half turn, and a quarter turn needs the other two turns. Without those, two pieces could each match a third and not each other, and no canonical form could say so. Nothing is added for you. The failure is in the grid's own module, and names a `first` and a `next` that you listed, where `first.then(next)` is missing.
- Order and repeats make no difference. A list that allows what a named choice does gives that very choice, so `Allowed.only([]) == :shifts`. Any other is the case `:listed(_)`.
- The list is checked on each call of `only`, so make a choice once and reuse it.

### Reading and saving a choice
On either grid, a choice can be a field in JSON or bytes. A list in a file gives just what `Allowed.only` gives, so `{"listed":[]}` is read as `:shifts`, and is then saved as `"shifts"`. A list that lacks one of its combinations is refused, and the error says so.

Choices that earlier versions saved open as they were. But if your program keeps a history of its types in saved/, Stet stops when you upgrade, and says that a choice "is now read through a conversion". Confirm that once, by `stet accept` with all the words that it offers that end in `:same` or `SavedAllowed`, and none that ends in `:lost`. If it then asks for more of those, add them to the same command.

A named square choice can be a command line's option, as in `--allowed turns`, or a CSV file's column. A listed one can't: `listed` is refused there, and `write_record` fails on it. Stet's `--help` and shell completions don't show the three names or the default, so put those in the field's comment. Anywhere else that has room for just a word, keep `allowed.name` as text, and read it by `Allowed.from_name`, which gives none for `listed`.

A square program from before there were lists needs a change if it does one of these:

| It had | Write |
|-|-|
| `Int(allowed)` | `Allowed.all().find(allowed)`, which gives the same number, or none for a listed choice. `Allowed.all().get(number)` goes back. |
| A `match` on just the three names | One more arm, `:listed(_) => …` |
| `for allowed in Allowed.all` | `for allowed in Allowed.all()`, which gives the three named choices |

## Patterns
A pattern is a shape with a tile in each cell, such as an editor's stamp or a build in a block game. When it moves, its arrows, pipes and stairs turn with it.

```stet
import acme/gridmotion/square { Cell, Kind, Motion, Orientation, Pattern, Tile }

fn main() {
  (stone, arrow) = (Kind.plain(1), Kind.pointing(2))

  // A stone, and beside it an arrow that points to +y.
  stamp = Pattern([(Cell(5, 5), Tile(stone)), (Cell(6, 5), Tile(arrow, Orientation.turn()))])

  // Turn it in place. The arrow is now at (5, 6), and points to -x.
  turned = stamp.moved(Orientation.turn().placing(stamp.bounds(), stamp.bounds().low))
  Console.print("{turned.tile_at(Cell(5, 6)) == Tile(arrow, Orientation.turn(2))}")  // true

  // No turn makes its mirror image, so the two are the same only if flips are permitted.
  mirrored = stamp.moved(Motion.flip(:x))
  Console.print("{stamp.canonical(:turns) == mirrored.canonical(:turns)}")  // false
  Console.print("{stamp.canonical(:turns_and_flips) == mirrored.canonical(:turns_and_flips)}")  // true
}
```

| Call, on either grid | What it gives |
|-|-|
| `Kind(number, symmetries)` | A kind of tile, with a number of your choice. List any orientations that leave it looking the same, or none, and the identity and all their combinations are added. Read it by `number()` and `symmetries()`. |
| `Kind.plain(number)`, `.pointing(number)`, `.straight(number)` | A kind like stone, an arrow that points to +x, or a pipe that runs along x |
| `Tile(kind, orientation)` | A kind in an orientation, or unturned if you give none. Read it by `kind()` and `orientation()`. |
| `Pattern(entries)` | One or more `(cell, tile)` pairs, in any order. Read it by `entries()`, which are in order of cell, `tile_at(cell)`, `bounds()` and `shape()`. |
| `tile.moved(motion)`, `pattern.moved(motion)` | A moved tile or pattern |
| `pattern.oriented(orientation)` | The pattern turned that way, with its low corner at the origin |
| `pattern.canonical`, `.orientations`, `.symmetries`, `.motion_onto` | The same as for a shape, except that every tile has to land as an equal tile |

- Kinds are equal when their numbers and completed symmetries are, tiles when they look the same, and patterns when they have equal tiles in the same places. All three can be keys.
- A tile's `orientation()` is one to draw it in, and may not be the one that you gave. It's the first that looks the same, in the order below. So it's the identity if that will do, and otherwise unflipped if any will do.
- `Pattern` fails with `NoCells` or `OutOfRange` where `Shape` would. Otherwise it fails with `TilesClash` if a cell is given different tiles. That failure is in the grid's own module, and its `cell` is the least such cell.
- `canonical`, `orientations`, `symmetries` and `motion_onto` turn a pattern at most once for each allowed orientation, so up to 48 times. That's the only limit on a search, and its bare shape's time is no guide. A bare block matches at the first try, where tiles that are nearly symmetric can take many.
- For a sense of scale, here's what we measured for a million cells, which isn't a promise. Turning a pattern took 0.1 to 0.3 seconds, and its form about 5. In a block with a few dozen nearly symmetric markers, `motion_onto` took 3 to 5 times as long as one turn, whether or not it found a motion. That's about 20 times the bare shape's search. slow/million.stet prints the timings.

### The order that breaks ties
A pattern's canonical form is its least variant at the origin, by `<`.
- **Patterns** go by their bare shapes, so a form's bare shape is the bare shape's form. Then they go by the sorted list of the different tiles that they use, and then by their tiles in order of cell. Lists compare as words do in a dictionary.
- **Tiles** go by their kind's number, then its symmetries, and then their `orientation()`. Of two sets of symmetries, the greater has the last orientation that isn't in both.
- **Orientations** have the unflipped ones first. Then they go by where they take +x, and then +y, in the order +x, -x, +y, -y, +z, -z.

## What's proved
These hold on both grids, for every input.

**Motions**
- `turn`, `flip` and `shift` go the way that this page says. `about` and `placing` give the exact motion, and `center` the exact point.
- A composed motion moves cells, directions, faces, boxes and shapes as its parts do in order. A motion's inverse puts each of those back, and the two cancel out.
- Composing, inverting and moving a cell give the exact answer, and fail only if it doesn't fit.
- Faces that touch still touch after a motion, and a moved box holds just the cells that it held.

**Descriptions**
- Carrying out a description puts every cell exactly where the motion does, however far away it is, and leaves no choice of where.
- It's in its plainest form. No shift or slide is by nothing, and a slide runs along its axis or mirror. In space, angles are at most 180 degrees, and a rotation's or a screw's axis is given by its point nearest the origin.
- It's a reflection, glide, inversion or rotoreflection exactly when the motion makes a mirror image.

**Shapes**
- A shape has just the cells that it was given, and the smallest box around them. `moved` and `oriented` take each cell where they should.
- Each named choice of `allowed` permits just the orientations that its name says. Every choice lists those that it permits once each, with the identity first.
- Two shapes have the same canonical form exactly when an allowed motion carries one onto the other. Unless flips are permitted, that motion isn't a flip. The form is the least variant at the origin, by size and then by cells.
- `orientations` gives each allowed way to lie, once, and nothing else. The first is the way that the shape lies now.
- `symmetries` gives each allowed symmetry whose shift fits in an Int, once, and nothing else. The identity is first. It fails only if a symmetry's shift doesn't fit. That it always fails then is only tested.
- `motion_onto` gives a motion that works, and gives none only if there is none. If a plain shift will do, it gives that, or fails if the shift doesn't fit. Otherwise it fails only if none of the motions that work fits.

**Kinds, tiles and patterns**
- A kind has its number, the identity, the listed symmetries and all their combinations, and no others. The ready-made kinds have just those that keep them plain, pointing or straight. Kinds are equal exactly when their numbers and symmetries are.
- Tiles are equal exactly when they look the same. Equal tiles are the very same value, so no answer depends on how one was written. The orientation that a tile gives back looks the same, and is the identity or unflipped where that will do.
- A moved tile looks as it would in its old orientation followed by the motion's.
- A pattern has just the tiles that it was given, and `entries` and `tile_at` read them back. It's refused exactly when it has no cells, its cells are too far apart, or a cell is given different tiles. A clash names the least such cell. Patterns are equal exactly when they have equal tiles in the same places.
- `moved` and `oriented` take each cell and tile where they should. A composed motion moves a pattern as its parts do in order, and the inverse puts it back.
- Two patterns have the same canonical form exactly when an allowed motion carries one onto the other, tiles and all. The form is the least variant at the origin by `<`, and its bare shape is the bare shape's form.
- What's said above of a shape's `orientations`, `symmetries` and `motion_onto` holds for a pattern's, counting only the motions that land every tile as an equal one.

**Listed orientations**
- `Allowed.only` permits just the listed orientations and the identity. All that's said above of shapes and patterns holds for such a choice, so no form, list or motion turns a piece in any other way.
- A list is refused exactly when two of its orientations, or one done twice, make one that's neither listed nor the identity. The failure names such a pair.
- Lists that differ only in order, in repeats or in listing the identity give the very same choice, or are both refused. A list of a named choice's orientations gives that choice, and so all of its answers.

Nothing in the package overflows or panics.

### Where the proofs stop
- The laws of composing and inverting speak of answers that are given. If a motion, or a step on the way, doesn't fit in an Int, that call is refused.
- What a motion or a description means is defined by textbook formulas, in cube/vector.stet and the two geometry.stet files, and the proofs take those on trust. The tests check the answers in other ways: with sines and cosines, by brute-force search, and against the published counts of polyominoes and polycubes.
- The proofs cover a description as a value, and not its text.
- They cover how a tile looks, by its kind's symmetries. Its `orientation()` may be one that you didn't allow: a `pointing` tile that's mirrored in x gives back a half turn. So a sprite that has a top and a bottom needs a kind without that symmetry, such as `Kind(number)`.
- They say nothing of time or memory, and no test checks the speeds above.

## What's only tested
- That `symmetries` fails, and doesn't just give a shorter list, when a symmetry's shift doesn't fit. That can happen from about 2^62 cells out.
- That a program which says `must not panic` is released. slow/strict_callers.py tries this page's examples, each call by itself, and all of them together.
- How descriptions, points, fractions, listed choices and failures print.
- That the pair which `NotClosed` names doesn't depend on the list's order or repeats.
- That an `Allowed` reads back as it was saved, that a list in a file gives what it gives in a program, and that a square choice is found by its name, in an option or a column too.
- That `Fraction.reduced` is in lowest terms, and that `to_float` gives the nearest float, or the even one in a tie. That the reduced fraction has the same value is proved.
- That `<` on tiles, and on patterns of one shape, is the order that this page gives, and so which of several unflipped or flipped orientations a tile gives back.
- A square `Direction`'s `axis` and `is_positive`.

Neither checked nor promised are the order of a shape's or a pattern's symmetries and orientations after the first, and which motion `motion_onto` picks when several turns or flips would do.

## What's checked at run time
A value that you write out yourself is checked against its type's rule. Breaking one, as with a box whose corners are in the wrong order, or an orientation that uses an axis twice, is a panic in your own code.
