import gridmotion { NoCells }
import gridmotion/square { Cell, Kind, Motion, Orientation, Pattern, Rect, Shape, Tile, TilesClash }

fn arrow(quarters: Int) -> Tile { Tile(Kind.pointing(1), Orientation.turn(quarters)) }
fn pipe(quarters: Int) -> Tile { Tile(Kind.straight(1), Orientation.turn(quarters)) }

expect Pattern([]) fails NoCells {}

test "a pattern keeps its entries in order, and knows its bounds and its shape" {
  pattern = Pattern([(Cell(4, -1), arrow(0)), (Cell(2, 3), pipe(1))])
  expect pattern.entries() == [(Cell(2, 3), pipe(1)), (Cell(4, -1), arrow(0))]
  expect pattern.bounds() == Rect { low: Cell(2, -1), high: Cell(4, 3) }
  expect pattern.shape() == Shape([Cell(2, 3), Cell(4, -1)])
}

test "a cell may be given twice only with equal tiles" {
  cell = Cell(3, 4)
  pattern = Pattern([(cell, pipe(0)), (cell, pipe(2))])
  expect pattern.entries() == [(cell, pipe(0))]
  expect pattern.tile_at(cell)?.orientation() == Orientation.identity()
  expect Pattern([(cell, pipe(0)), (cell, pipe(1))]) fails TilesClash { cell: Cell { x: 3, y: 4 } }
}

test "an arrow turns with its pattern" {
  moved = Pattern([(Cell(2, 0), arrow(0))]).moved(Motion.turn().then(Motion.shift(1, 0)))
  flipped = Tile(Kind.pointing(1), Orientation.flip(:y).then(Orientation.turn()))
  expect moved.tile_at(Cell(1, 2)) == flipped and moved.tile_at(Cell(2, 0)) is none
  expect moved.tile_at(Cell(1, 2))?.orientation() == Orientation.turn()
  expect flipped.orientation() == Orientation.turn()
}

test "a pattern is oriented the way that it's asked, and not the way back" {
  pattern = Pattern([(Cell(7, 7), arrow(0)), (Cell(8, 7), pipe(0))])
  expect pattern.oriented(Orientation.turn()).entries()
    == [(Cell(0, 0), arrow(1)), (Cell(0, 1), pipe(1))]
}
