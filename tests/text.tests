// What's printed has to say the same as the value, since people work from it.
import gridmotion { Fraction, NoCells, OffGrid, OutOfRange }
import gridmotion/cube {
  Cell, Description, Heading, Line, Motion, Offset, Plane, Point, TilesClash,
}
import gridmotion/square

// Reads the left side of an equation, such as "-x + z", as the multiples of x, y and z.
fn coefficients(sum: Str) -> List<Int> {
  var found: List<Int> = [0, 0, 0]
  for term in sum.replace(" - ", " + -").split_text(" + ") {
    name = term.trim_prefix("-")
    at = ["x", "y", "z"].find(name) else panic("{term} isn't a term")
    found[at] += if name == term { 1 } else { -1 }
  }

  found
}

test "every plane prints as its own equation" {
  (x, y, z) = (each(-1..=1), each(-1..=1), each(-1..=1))
  if (x, y, z) == (0, 0, 0) { return }

  printed = "{Plane { normal: Heading { x, y, z }, level: Fraction(-7, 2) }}"
  expect printed.cut_text(" = ") is (sum, some("-7/2")) and coefficients(sum) == [x, y, z]
}

test "the two mirrors between y and z print differently" {
  expect "{Motion.flip(:z).then(Motion.turn(:x)).describe()}" == "reflection in y - z = 0"
  expect "{Motion.flip(:y).then(Motion.turn(:x)).describe()}" == "reflection in y + z = 0"
}

test "a fraction prints its exact value, in lowest terms" (whole: Int) {
  for rest in 0..12 {
    twelfths = i128(whole) * 12 + rest
    (numerator, denominator) = Fraction { twelfths }.reduced()
    expect denominator > 0 and numerator * 12 == twelfths * denominator
    expect [2, 3].all(prime => numerator % prime != 0 or denominator % prime != 0)
    expect "{Fraction { twelfths }}"
      == if rest == 0 { "{whole}" } else { "{numerator}/{denominator}" }
  }
}

// No two numbers are alike, so one that's swapped, negated or rounded shows.
test "each part of a description in space is printed in its place" {
  point = Point { x: Fraction(-1, 2), y: Fraction(Int.max_value(), 3), z: Fraction(-5, 4) }
  slide = Point { x: Fraction(7), y: Fraction(-8), z: Fraction(9, 2) }
  axis = Line { through: point, heading: Heading { x: 0, y: 1, z: -1 } }
  mirror = Plane { normal: Heading { x: -1, y: 1, z: -1 }, level: Fraction(Int.min_value(), 3) }

  at = "(-1/2, 9223372036854775807/3, -5/4)"
  line = "the line through {at} along (0, 1, -1)"
  plane = "-x + y - z = -9223372036854775808/3"
  expect "{Description.shift(Offset { x: -1, y: 2, z: -3 })}" == "shift by (-1, 2, -3)"
  expect "{Description.rotation(axis, 180)}" == "rotation by 180 degrees about {line}"
  expect "{Description.screw(axis, 90, slide)}"
    == "screw by 90 degrees about {line}, sliding by (7, -8, 9/2)"
  expect "{Description.reflection(mirror)}" == "reflection in {plane}"
  expect "{Description.glide(mirror, slide)}" == "glide in {plane}, sliding by (7, -8, 9/2)"
  expect "{Description.inversion(point)}" == "inversion through {at}"
  expect "{Description.rotoreflection(axis, 60)}" == "rotoreflection by 60 degrees about {line}"

  diagonal = Line { ..axis, heading: Heading { x: -1, y: 1, z: 1 } }
  expect "{diagonal}" == "the line through {at} along (-1, 1, 1)"
}

test "each part of a flat description is printed in its place" {
  point = square.Point { x: Fraction(-1, 2), y: Fraction(Int.max_value(), 2) }
  at = "(-1/2, 9223372036854775807/2)"
  expect "{square.Description.shift(square.Offset { x: -1, y: 2 })}" == "shift by (-1, 2)"
  expect "{square.Description.rotation(point, 2)}" == "rotation by 2 quarters about {at}"

  (slope, sum) = each(
    (square.Slope.vertical, "x"),
    (square.Slope.horizontal, "y"),
    (square.Slope.diagonal, "x - y"),
    (square.Slope.antidiagonal, "x + y"),
  )

  mirror = square.Line { slope, level: Fraction(-7, 2) }
  expect "{square.Description.reflection(mirror)}" == "reflection in {sum} = -7/2"
  expect "{square.Description.glide(mirror, point)}" == "glide in {sum} = -7/2, sliding by {at}"
}

test "each failure says what went wrong" {
  expect "{OutOfRange {}}" == "a coordinate or a shift doesn't fit in 64 bits"
  expect "{OffGrid {}}" == "a motion about that point wouldn't take cells to cells"
  expect "{NoCells {}}" == "a shape needs at least one cell"
  expect "{TilesClash { cell: Cell(3, -4, 5) }}" == "cell (3, -4, 5) was given different tiles"
  expect "{square.TilesClash { cell: square.Cell(3, 4) }}"
    == "cell (3, 4) was given different tiles"
}
