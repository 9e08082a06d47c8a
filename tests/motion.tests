import gridmotion { OutOfRange }
import gridmotion/cube { Axis, Cell, Direction, Motion }
import ./inputs { SmallCell, SmallMotion }

type Step = turn(Axis) | flip(Axis) | shift(i32, i32, i32)

fn Step.motion(self) -> Motion {
  match self {
    :turn(axis) => Motion.turn(axis)
    :flip(axis) => Motion.flip(axis)
    :shift(x, y, z) => Motion.shift(x, y, z)
  }
}

// Each step as a textbook gives it.
fn Step.by_hand(self, cell: Cell) -> Cell {
  Cell { x, y, z } = cell
  match self {
    :turn(:x) => Cell(x, -z, y)
    :turn(:y) => Cell(z, y, -x)
    :turn(:z) => Cell(-y, x, z)
    :flip(:x) => Cell(-x, y, z)
    :flip(:y) => Cell(x, -y, z)
    :flip(:z) => Cell(x, y, -z)
    :shift(dx, dy, dz) => Cell(x + dx, y + dy, z + dz)
  }
}

test "any sequence collapses into one motion" (steps: List<Step>, start: SmallCell) {
  var motion = Motion.identity(), cell = start.cell()
  for step in steps {
    motion = motion.then(step.motion())
    cell = step.by_hand(cell)
  }

  expect start.cell().moved(motion) == cell
  expect cell.moved(motion.inverse()) == start.cell()
  expect motion.is_flipped() == (steps.count(step => step is :flip(_)) % 2 == 1)
}

test "a direction turns, and ignores shifts" {
  expect Direction.minus_x.moved(Motion.turn(:z).then(Motion.shift(5, 6, 7))) == :minus_y
  expect Direction.plus_y.moved(Motion.flip(:x)) == :plus_y
}

test "an answer that doesn't fit is refused" {
  (lowest, highest) = (Int.min_value(), Int.max_value())
  expect Cell(highest, 0, 0).moved(Motion.shift(1, 0, 0)) fails OutOfRange {}
  expect Cell(0, lowest, 0).moved(Motion.flip(:y)) fails OutOfRange {}
  expect Motion.shift(0, 0, highest).then(Motion.shift(0, 0, 1)) fails OutOfRange {}
  expect Motion.shift(lowest, 0, 0).inverse() fails OutOfRange {}
}

test "an answer that fits is given, even if a step on the way wouldn't" {
  mirror = Motion.flip(:x).then(Motion.shift(-1, 0, 0))
  expect Cell(Int.min_value(), 0, 0).moved(mirror) == Cell(Int.max_value(), 0, 0)

  far_mirror = Motion.flip(:x).then(Motion.shift(Int.min_value(), 0, 0))
  expect far_mirror.inverse() == far_mirror
}
