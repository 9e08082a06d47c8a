import gridmotion { OffGrid, OutOfRange }
import gridmotion/square {
  Axis, Cell, Direction, Face, Motion, Orientation, Rect, all_orientations,
}

type Step = turn | turn_back | flip(Axis) | shift(i32, i32)

test "any sequence collapses into one motion" (steps: List<Step>, x: i32, y: i32) {
  var motion = Motion.identity(), cell = Cell(x, y)
  for step in steps {
    (next, by_hand) = match step {
      :turn => (Motion.turn(), Cell(-cell.y, cell.x))
      :turn_back => (Motion.turn(-1), Cell(cell.y, -cell.x))
      :flip(:x) => (Motion.flip(:x), Cell(-cell.x, cell.y))
      :flip(:y) => (Motion.flip(:y), Cell(cell.x, -cell.y))
      :shift(dx, dy) => (Motion.shift(dx, dy), Cell(cell.x + dx, cell.y + dy))
    }

    motion = motion.then(next)
    cell = by_hand
  }

  expect Cell(x, y).moved(motion) == cell
  expect cell.moved(motion.inverse()) == Cell(x, y)
  expect motion.is_flipped() == (steps.count(step => step is :flip(_)) % 2 == 1)
}

test "there are 8 orientations, and half of them are flipped" {
  expect Set.of(all_orientations).size == 8 and all_orientations.size == 8
  expect all_orientations.count(each => each.is_flipped()) == 4
  expect all_orientations[0] == Orientation.identity()
  expect Orientation.flip(:x).then(Orientation.turn()) == Orientation { x: :minus_y, y: :minus_x }
  expect Orientation.turn().inverse() == Orientation.turn(3)
}

test "a door stays on the same wall of its room" {
  room = Rect.between(Cell(13, 21), Cell(10, 20))
  door = Face { cell: Cell(13, 20), side: :plus_x }
  motion = Orientation.turn().placing(room, room.low)
  expect room.moved(motion) == Rect { low: Cell(10, 20), high: Cell(11, 23) }
  expect door.moved(motion) == Face { cell: Cell(11, 23), side: :plus_y }
  expect door.moved(motion).opposite() == Face { cell: Cell(11, 24), side: :minus_y }
  expect room.has(door.cell) and not room.has(door.opposite().cell)
}

test "a pivot may be a center or a corner, and for a half turn or a flip, an edge" {
  corner = Rect.between(Cell(0, 0), Cell(1, 1)).center()
  edge = Rect.between(Cell(0, 0), Cell(1, 0)).center()
  expect Cell(6, 5).moved(Motion.turn().about(Cell(5, 5).center())) == Cell(5, 6)
  expect Cell(0, 0).moved(Motion.turn().about(corner)) == Cell(1, 0)
  expect Cell(0, 3).moved(Motion.turn(2).about(edge)) == Cell(1, -3)
  expect Cell(0, 3).moved(Motion.flip(:x).about(edge)) == Cell(1, 3)
  expect Motion.turn().about(edge) fails OffGrid {}
}

expect Cell(0, Int.min_value()).moved(Motion.turn()) fails OutOfRange {}

test "a direction's axis and sign say which way it steps" {
  direction = each(Direction.all)
  step = if direction.is_positive { 1 } else { -1 }
  expect Cell(0, 0).neighbor(direction)
    == if direction.axis == :x { Cell(step, 0) } else { Cell(0, step) }
}
