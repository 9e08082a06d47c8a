import gridmotion { NoCells, OutOfRange }
import gridmotion/cube { Cell, Cuboid, Motion, Shape }
import ./inputs { SmallMotion, TinyShape }

test "a shape ignores the order of its cells, and repeats" {
  shape = Shape([Cell(2, 0, 7), Cell(1, 5, 7), Cell(2, 0, 7)])
  expect shape == Shape([Cell(1, 5, 7), Cell(2, 0, 7)])
  expect shape.cells == [Cell(1, 5, 7), Cell(2, 0, 7)]
  expect shape.bounds == Cuboid { low: Cell(1, 0, 7), high: Cell(2, 5, 7) }
}

expect Shape([]) fails NoCells {}

test "a shape moves as its cells do" (tiny: TinyShape, small: SmallMotion) {
  motion = small.motion()
  expect tiny.shape().moved(motion) == Shape(tiny.cells().map(cell => cell.moved(motion)))
}

test "a shape may be as wide as an Int can count, and no wider" {
  widest = Shape([Cell(Int.min_value(), 0, 0), Cell(-1, 0, 0)])
  expect widest.moved(Motion.turn(:z)).cells == [Cell(0, Int.min_value(), 0), Cell(0, -1, 0)]
  expect widest.moved(Motion.flip(:x)) fails OutOfRange {}
  expect Shape([Cell(Int.min_value(), 0, 0), Cell(0, 0, 0)]) fails OutOfRange {}
}
