import gridmotion { NoCells, OutOfRange }
import gridmotion/square { Cell, Kind, Motion, Orientation, Pattern, Rect, Shape, Tile, TilesClash }

fn arrow(quarters: Int) -> Tile { Tile(Kind.pointing(1), Orientation.turn(quarters)) }
fn pipe(quarters: Int) -> Tile { Tile(Kind.straight(1), Orientation.turn(quarters)) }

expect Pattern([]) fails NoCells {}

test "a pattern keeps its entries in order, and knows its bounds and its shape" {
  pattern = Pattern([(Cell(4, -1), arrow(0)), (Cell(2, 3), pipe(1))])
  expect pattern.entries() == [(Cell(2, 3), pipe(1)), (Cell(4, -1), arrow(0))]
  expect pattern.bounds() == Rect { low: Cell(2, -1), high: Cell(4, 3) }
  expect pattern.shape() == Shape([Cell(2, 3), Cell(4, -1)])
}

test "a pattern is rebuilt from what its readers give" {
  stamp = Pattern([
    (Cell(5, 5), Tile(Kind.plain(1))),
    (Cell(6, 5), Tile(Kind.pointing(2), Orientation.flip(:x))),
  ])

  rebuilt = Pattern(stamp.entries().map(((cell, tile)) => {
    kind = Kind(tile.kind().number(), tile.kind().symmetries())
    (cell, Tile(kind, tile.orientation()))
  }))

  expect rebuilt == stamp
}

test "a cell may be given twice only with equal tiles" {
  cell = Cell(3, 4)
  pattern = Pattern([(cell, pipe(0)), (cell, pipe(2))])
  expect pattern.entries() == [(cell, pipe(0))]
  expect pattern.tile_at(cell)?.orientation() == Orientation.identity()
  expect Pattern([(cell, pipe(0)), (cell, pipe(1))]) fails TilesClash { cell: Cell { x: 3, y: 4 } }
}

test "an arrow turns with its pattern" {
  moved = Pattern([(Cell(2, 0), arrow(0))]).moved(Motion.turn().then(Motion.shift(1, 0)))
  flipped = Tile(Kind.pointing(1), Orientation.flip(:y).then(Orientation.turn()))
  expect moved.tile_at(Cell(1, 2)) == flipped and moved.tile_at(Cell(2, 0)) is none
  expect moved.tile_at(Cell(1, 2))?.orientation() == Orientation.turn()
  expect flipped.orientation() == Orientation.turn()
}

test "a pattern is oriented the way that it's asked, and not the way back" {
  pattern = Pattern([(Cell(7, 7), arrow(0)), (Cell(8, 7), pipe(0))])
  expect pattern.oriented(Orientation.turn()).entries()
    == [(Cell(0, 0), arrow(1)), (Cell(0, 1), pipe(1))]
}

// Four arrows that chase each other.
fn chase() -> Pattern {
  Pattern([
    (Cell(0, 0), arrow(0)),
    (Cell(1, 0), arrow(1)),
    (Cell(1, 1), arrow(2)),
    (Cell(0, 1), arrow(3)),
  ])
}

fn domino(left: Int, right: Int) -> Pattern {
  Pattern([(Cell(0, 0), Tile(Kind.plain(left))), (Cell(1, 0), Tile(Kind.plain(right)))])
}

test "a chase is the same as its mirror image only if flips are permitted" {
  expect chase().orientations(:turns).size == 1
  expect chase().orientations(:turns_and_flips).size == 2

  mirrored = chase().moved(Motion.flip(:x))
  expect chase().canonical(:turns_and_flips) == mirrored.canonical(:turns_and_flips)
  expect chase().canonical(:turns) != mirrored.canonical(:turns)
}

test "a domino shares a form with its reverse only if it may turn" {
  expect domino(1, 2).canonical(:shifts) != domino(2, 1).canonical(:shifts)
  expect domino(1, 2).canonical(:turns) == domino(2, 1).canonical(:turns)
  expect domino(2, 1).canonical(:turns).entries()
    == [(Cell(0, 0), Tile(Kind.plain(1))), (Cell(0, 1), Tile(Kind.plain(2)))]
}

test "a chase has half of its bare shape's symmetries" {
  expect chase().symmetries(:turns_and_flips).size == 4
  expect chase().shape().symmetries(:turns_and_flips).size == 8
}

test "it takes a half turn to reverse a domino" {
  expect domino(1, 2).motion_onto(domino(2, 1), :shifts) is none
  expect domino(1, 2).motion_onto(domino(2, 1), :turns) is some(motion)
    and "{motion.describe()}" == "rotation by 2 quarters about (1/2, 0)"
}

test "a far pattern's symmetries are refused only if one of its own doesn't fit" {
  far = Cell(4_611_686_018_427_387_904, 0)
  outward = Pattern([(far, arrow(0))])
  expect outward.symmetries(:turns_and_flips) == [Motion.identity(), Motion.flip(:y)]
  expect outward.shape().symmetries(:turns_and_flips) fails OutOfRange {}
  expect Pattern([(far, arrow(1))]).symmetries(:turns_and_flips) fails OutOfRange {}
}
