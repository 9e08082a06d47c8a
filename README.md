# gridmotion
Exact quarter turns, flips and whole-cell shifts of square and cubic grids, for tile editors, block games and packing tools. Any sequence of moves collapses into one `Motion`, which acts on cells, directions, faces, boxes and shapes, and can say what it amounts to. Shapes have canonical forms, symmetries and distinct orientations.

Add it to your program with `stet add PATH_TO_THIS_FOLDER acme/gridmotion`, where `acme` is a scope of your choice.

```stet
import acme/gridmotion/square { Cell, Motion, Shape }

fn main() {
  motion = Motion.turn().then(Motion.shift(1, 0))
  Console.print("{Cell(2, 0).moved(motion)}")  // Cell { x: 1, y: 2 }
  Console.print("{motion.describe()}")  // rotation by 1 quarter about (1/2, 1/2)

  s = Shape([Cell(0, 0), Cell(1, 0), Cell(1, 1), Cell(2, 1)])
  z = s.moved(Motion.flip(:x))
  Console.print("{s.canonical(:turns) == z.canonical(:turns)}")  // false
  Console.print("{s.canonical(:turns_and_flips) == z.canonical(:turns_and_flips)}")  // true
  Console.print("{s.orientations(:turns_and_flips).size}")  // 4
}
```
demo/main.stet is a longer tour, of both grids. Build it with `stet build demo/main.stet -o tmp/demo`.

## The calls
`gridmotion/square` and `gridmotion/cube` have the same calls. On the cubic grid, a turn also names its axis, as in `Motion.turn(:z, 2)`, and a box is a `Cuboid` in place of a `Rect`.

| Call | What it gives |
|-|-|
| `Motion.turn(quarters)`, `.flip(axis)`, `.shift(x, y)`, `.identity()` | A basic motion. Turns and flips are about the center of cell (0, 0). |
| `a.then(b)`, `a.inverse()` | One motion that does `a` and then `b`, or that undoes `a` |
| `motion.about(point)` | The same motion about another pivot, such as `cell.center()` or `box.center()` |
| `Orientation.turn().placing(box, corner)` | The motion that turns a box, and leaves its low corner on that cell |
| `thing.moved(motion)` | A moved `Cell`, `Direction`, `Face`, box or `Shape` |
| `motion.describe()` | An identity, shift, rotation, reflection or glide, with its exact center or mirror, to match on or print. In space, it may also be a screw, an inversion or a rotoreflection. |
| `Shape(cells)` | A set of one or more cells. Read it by `cells()` and `bounds()`, which on the cubic grid are fields. |
| `shape.canonical(allowed)` | One shape that stands for all its allowed variants, to compare or to use as a key |
| `shape.orientations(allowed)` | Each different way that it can lie, with its low corner at the origin |
| `shape.symmetries(allowed)` | The motions that carry it onto itself, where it stands |
| `shape.motion_onto(target, allowed)` | A motion that carries it onto the target, or none |

`allowed` is `:shifts`, `:turns` or `:turns_and_flips`, and each includes shifts. The cubic grid adds `:upright_turns(axis)` and `:upright_turns_and_flips(axis)`, for things that have to stay the right way up.

- A positive quarter turn takes +x to +y, which is counterclockwise if y goes up, and clockwise if it goes down. In space, turns follow the right-hand rule.
- `flip(:x)` negates x. A box includes both of its corners. A cell's center has the cell's coordinates, so its corners are at halves.
- Coordinates and shifts are any Int. A call whose answer doesn't fit fails with `OutOfRange`, as does a shape whose cells are further apart than an Int can count. `about` fails with `OffGrid` if cells wouldn't land on cells, and `Shape([])` with `NoCells`. All three are in `gridmotion`.
- A motion takes constant time. The calls on a shape sort its cells at most once for each allowed orientation. A 12-cell flat piece's form takes about 2 microseconds, and a million cells in all 48 orientations about 5 seconds.

## What's proved
These hold on both grids, for every input.
- A composed motion moves cells, directions, faces, boxes and shapes as its parts do in order, and a motion and its inverse cancel out. That's whenever the motions and the steps fit in an Int.
- Composing, inverting and moving a cell give the exact answer, and fail only if it doesn't fit.
- Faces that touch still touch after a motion, and a moved box holds just the cells that it held.
- Two shapes have the same canonical form exactly when an allowed motion carries one onto the other. Unless flips are permitted, that motion isn't a flip.
- The lists of symmetries and orientations have every allowed one, once, and nothing else. `motion_onto` gives a motion that works, and gives none only if there is none. It and `symmetries` fail only if one of the motions that they're after has a shift that doesn't fit.
- Nothing overflows or panics, apart from two checks in the square grid's `describe`, which tests show aren't reached. Writing out a record that breaks its own rule, such as a box with its corners in the wrong order, is a panic in your own code.

## What's only tested
- Descriptions. Each is carried out with ordinary geometry and compared with its motion, for every orientation.
- That `turn` and `flip` go the way that this page says, and which orientations each `allowed` case covers. They're compared with textbook formulas, a brute-force search, and the published counts of polyominoes and polycubes.
- The order of lists, the centers of cells and boxes, and how things print.
