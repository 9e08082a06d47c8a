import gridmotion/cube { Allowed, Cell, Direction, Motion, Shape, all_orientations }
import ./inputs { Choice, SmallMotion, TinyShape }
import ./shape_model { motions_between }

test "forms match exactly when a search finds a motion" (
  a: TinyShape,
  b: TinyShape,
  choice: Choice,
) {
  allowed = choice.allowed()
  is_same = a.shape().canonical(allowed) == b.shape().canonical(allowed)
  expect is_same == not motions_between(a.cells(), b.cells(), choice).is_empty()
}

test "a moved shape keeps its form exactly when a search finds a way back" (
  tiny: TinyShape,
  small: SmallMotion,
  choice: Choice,
) {
  allowed = choice.allowed()
  moved = tiny.shape().moved(small.motion())
  is_same = moved.canonical(allowed) == tiny.shape().canonical(allowed)
  expect is_same == not motions_between(moved.cells, tiny.cells(), choice).is_empty()
}

test "mirror images are the same only if flips are permitted" {
  left = Shape([Cell(0, 0, 0), Cell(1, 0, 0), Cell(1, 1, 0), Cell(1, 1, 1)])
  right = left.moved(Motion.flip(:x))
  expect left.canonical(:turns) != right.canonical(:turns)
  expect left.canonical(:upright_turns(:z)) != right.canonical(:upright_turns(:z))
  expect left.canonical(:turns_and_flips) == right.canonical(:turns_and_flips)
  expect left.canonical(:upright_turns_and_flips(:z))
    == right.canonical(:upright_turns_and_flips(:z))
}

test "a form is the least in size along x, then y, then z, and only then in its cells" {
  tee = Shape([Cell(0, 0, 0), Cell(1, 0, 0), Cell(2, 0, 0), Cell(1, 1, 0)])
  expect tee.canonical(:turns).cells == [Cell(0, 0, 0), Cell(0, 0, 1), Cell(0, 0, 2), Cell(0, 1, 1)]

  // As it lies, it has a lesser list of cells than its form does, but it's wider.
  wide = Shape([Cell(0, 0, 0), Cell(0, 1, 0), Cell(3, 0, 0)])
  expect wide.canonical(:upright_turns_and_flips(:z)).cells
    == [Cell(0, 0, 0), Cell(0, 3, 0), Cell(1, 0, 0)]
}

test "the widest shape has a form" {
  widest = Shape([Cell(Int.min_value(), 5, 5), Cell(-1, 5, 5)])
  expect widest.canonical(:turns_and_flips).cells == [Cell(0, 0, 0), Cell(0, 0, Int.max_value())]
}

fn count_polycubes(largest: Int, allowed: Allowed) -> List<Int> {
  var shapes = Set.of([Shape([Cell(0, 0, 0)])]), counts: List<Int> = [1]
  for _ in 1..largest {
    var grown = Set<Shape>()
    for shape in shapes {
      for cell in shape.cells {
        for direction in Direction.all {
          next = cell.neighbor(direction)
          if not shape.cells.has(next) { grown.add(Shape(shape.cells + [next]).canonical(allowed)) }
        }
      }
    }

    counts.push(grown.size)
    shapes = grown
  }

  counts
}

// The published counts, which are sequences A001931, A000162 and A038119 in the OEIS.
expect count_polycubes(5, :shifts) == [1, 3, 15, 86, 534]
expect count_polycubes(6, :turns) == [1, 1, 2, 8, 29, 166]
expect count_polycubes(6, :turns_and_flips) == [1, 1, 2, 7, 23, 112]
