import gridmotion { NoCells }
import gridmotion/square {
  Allowed, Cell, Direction, Motion, Offset, Orientation, Rect, Shape, all_orientations,
}
import ./inputs { SquareChoice }

fn drawn(rows: [Str]) -> Shape {
  var cells = List<Cell>()
  for y, row in rows {
    for x, mark in row.bytes {
      if mark == '#' { cells.push(Cell(x, y)) }
    }
  }

  Shape(cells)
}

expect Shape([]) fails NoCells {}

test "a shape keeps its cells in order, and knows its bounds" {
  shape = Shape([Cell(4, -1), Cell(2, 3), Cell(4, -1)])
  expect shape.cells() == [Cell(2, 3), Cell(4, -1)]
  expect shape.bounds() == Rect { low: Cell(2, -1), high: Cell(4, 3) }
  expect shape.oriented(Orientation.turn()).cells() == [Cell(0, 0), Cell(4, 2)]
}

test "a shape is oriented the way that it's asked, and not the way back" {
  corner = Shape([Cell(0, 0), Cell(1, 0), Cell(0, 1)])
  expect corner.oriented(Orientation.turn()).cells() == [Cell(0, 0), Cell(1, 0), Cell(1, 1)]
  expect corner.oriented(Orientation.turn(-1)).cells() == [Cell(0, 0), Cell(0, 1), Cell(1, 1)]
}

test "an oriented shape is the moved one, put back at the origin" {
  // An L has no symmetry, so each orientation gives another answer.
  ell = drawn(["###", "#.."]).moved(Motion.shift(7, -3))
  orientation = each(all_orientations)
  turned = ell.cells().map(cell => cell.moved(Motion { orientation }))
  low = Shape(turned).bounds().low
  expect ell.oriented(orientation) == Shape(turned.map(c => Cell(c.x - low.x, c.y - low.y)))
}

test "S and Z are the same only if flips are permitted" {
  (s, z) = (drawn([".##", "##."]), drawn(["##.", ".##"]))
  expect s.canonical(:turns) != z.canonical(:turns) and s.motion_onto(z, :turns) is none
  expect s.canonical(:turns_and_flips) == z.canonical(:turns_and_flips)

  // In space, a half turn does it.
  expect s.solid().canonical(:turns) == z.solid().canonical(:turns)
}

test "the five tetrominoes lie in 19 ways" {
  pieces = [
    drawn(["####"]),
    drawn(["##", "##"]),
    drawn(["###", ".#."]),
    drawn([".##", "##."]),
    drawn(["###", "#.."]),
  ]
  expect pieces.map(piece => piece.orientations(:turns).size) == [2, 1, 4, 2, 4]
  expect pieces.map(piece => piece.orientations(:turns_and_flips).size) == [2, 1, 4, 4, 8]
}

test "a symmetry is about the shape's own middle" {
  tee = drawn(["###", ".#."]).moved(Motion.shift(10, 20))
  expect "{tee.symmetries(:turns_and_flips).map(motion => motion.describe())}"
    == "[identity, reflection in x = 11]"
}

test "a moved shape is matched, and the motion is found" (
  cells: List<(i8, i8)>,
  orientation: Orientation,
  dx: i32,
  dy: i32,
  choice: SquareChoice,
) {
  allowed = each(Allowed.shifts, Allowed.turns, Allowed.turns_and_flips, choice.allowed())
  shape = Shape(cells.map(((x, y)) => Cell(x, y)) + [Cell(0, 0)])
  moved = shape.moved(Motion { orientation, offset: Offset { x: dx, y: dy } })
  is_same = shape.canonical(allowed) == moved.canonical(allowed)
  if shape.motion_onto(moved, allowed) is some(motion) {
    expect is_same
      and allowed.orientations().has(motion.orientation)
      and shape.moved(motion) == moved
  } else {
    expect not is_same and not allowed.permits(orientation)
  }
}

test "a far piece's turn is found, whichever way it went" {
  domino = drawn(["##"]).moved(Motion.shift(5_000_000_000_000_000_000, 0))
  turn = Motion.turn(each(1, -1))
  expect domino.motion_onto(domino.moved(turn), :turns) == turn
}

fn count_polyominoes(largest: Int, allowed: Allowed) -> List<Int> {
  var shapes = Set.of([drawn(["#"])]), counts: List<Int> = [1]
  for _ in 1..largest {
    var grown = Set<Shape>()
    for shape in shapes {
      cells = shape.cells()
      for cell in cells {
        for direction in Direction.all {
          next = cell.neighbor(direction)
          if not cells.has(next) { grown.add(Shape(cells + [next]).canonical(allowed)) }
        }
      }
    }

    counts.push(grown.size)
    shapes = grown
  }

  counts
}

// The published counts, which are sequences A001168, A000988 and A000105 in the OEIS.
expect count_polyominoes(8, :shifts) == [1, 2, 6, 19, 63, 216, 760, 2725]
expect count_polyominoes(8, :turns) == [1, 1, 2, 7, 18, 60, 196, 704]
expect count_polyominoes(8, :turns_and_flips) == [1, 1, 2, 5, 12, 35, 108, 369]
