import gridmotion { OffGrid, OutOfRange }
import gridmotion/cube { Cell, Cuboid, Motion, Orientation }
import ./inputs { SmallCell, SmallMotion }

test "a motion about a cell is a shift there and back" (small: SmallMotion, at: SmallCell) {
  there = Motion.shift(at.x, at.y, at.z)
  expect small.motion().about(at.cell().center())
    == there.inverse().then(small.motion()).then(there)
}

test "a cube turns onto itself about its center" (
  orientation: Orientation,
  at: SmallCell,
  side: u8,
) {
  box = Cuboid.between(at.cell(), at.cell().moved(Motion.shift(side, side, side)))
  expect box.moved(Motion { orientation }.about(box.center())) == box
}

test "a quarter turn about the middle of a domino is refused" {
  middle = Cuboid.between(Cell(0, 0, 0), Cell(1, 0, 0)).center()
  expect "{middle}" == "(1/2, 0, 0)"
  expect Motion.turn(:z).about(middle) fails OffGrid {}
  expect Motion.turn(:x).about(middle) == Motion.turn(:x)
  expect Cell(0, 0, 0).moved(Motion.turn(:z, 2).about(middle)) == Cell(1, 0, 0)
}

expect Motion.flip(:x).about(Cell(Int.max_value(), 0, 0).center()) fails OutOfRange {}

test "a second pivot adds to the first" {
  twice = Motion.turn(:z).about(Cell(5, 5, 0).center()).about(Cell(1, 0, 0).center())
  expect twice == Motion.turn(:z).about(Cell(6, 5, 0).center())
}
