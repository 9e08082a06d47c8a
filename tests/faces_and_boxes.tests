import gridmotion { OutOfRange }
import gridmotion/cube { Cell, Cuboid, Direction, Face, Motion, Orientation }
import ./inputs { SmallCell, SmallMotion }

test "a face moves with its cell" {
  top = Face { cell: Cell(1, 2, 3), side: :plus_z }
  expect top.moved(Motion.turn(:x)) == Face { cell: Cell(1, -3, 2), side: :minus_y }
  expect top.opposite() == Face { cell: Cell(1, 2, 4), side: :minus_z }
}

test "faces that touch still touch" (small: SmallMotion, at: SmallCell, side: Direction) {
  face = Face { cell: at.cell(), side }
  expect face.opposite().moved(small.motion()) == face.moved(small.motion()).opposite()
}

expect Cell(0, Int.min_value(), 0).neighbor(:minus_y) fails OutOfRange {}

test "a box's corners are put back in order" {
  box = Cuboid.between(Cell(3, 0, 5), Cell(1, 1, 5))
  expect box == Cuboid { low: Cell(1, 0, 5), high: Cell(3, 1, 5) }
  expect box.moved(Motion.turn(:z)) == Cuboid { low: Cell(-1, 1, 5), high: Cell(0, 3, 5) }
  expect box.has(Cell(1, 0, 5)) and box.has(Cell(3, 1, 5)) and not box.has(Cell(4, 1, 5))
}

test "a box is placed by its low corner" (
  turn: Orientation,
  a: SmallCell,
  b: SmallCell,
  at: SmallCell,
) {
  box = Cuboid.between(a.cell(), b.cell())
  motion = turn.placing(box, at.cell())
  expect motion.orientation == turn and box.moved(motion).low == at.cell()
}
