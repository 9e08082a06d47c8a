import gridmotion { Fraction }
import gridmotion/cube {
  Cell, Description, Heading, Line, Motion, Offset, Orientation, Plane, Point, all_orientations,
}

// Ordinary geometry in floats, which carries out a description with sines and cosines.
data Real { x: F64, y: F64, z: F64 }

fn Real.plus(self, b: Real) -> Real { Real { x: @x + b.x, y: @y + b.y, z: @z + b.z } }
fn Real.times(self, n: F64) -> Real { Real { x: @x * n, y: @y * n, z: @z * n } }
fn Real.minus(self, b: Real) -> Real { @plus(b.times(-1.0)) }
fn Real.dot(self, b: Real) -> F64 { @x * b.x + @y * b.y + @z * b.z }
fn Real.length(self) -> F64 { @dot(self).sqrt() }

fn Real.cross(self, b: Real) -> Real {
  Real { x: @y * b.z - @z * b.y, y: @z * b.x - @x * b.z, z: @x * b.y - @y * b.x }
}

fn real(p: Point) -> Real {
  Real { x: p.x.to_float(), y: p.y.to_float(), z: p.z.to_float() }
}

fn arrow(h: Heading) -> Real { Real { x: F64(h.x), y: F64(h.y), z: F64(h.z) } }

// Rodrigues' formula.
fn rotated(p: Real, axis: Line, degrees: Int) -> Real {
  unit = arrow(axis.heading).times(1.0 / arrow(axis.heading).length())
  (v, angle) = (p.minus(real(axis.through)), F64(degrees).to_radians())
  along = unit.times(unit.dot(v) * (1.0 - angle.cos()))
  real(axis.through).plus(v.times(angle.cos())).plus(unit.cross(v).times(angle.sin())).plus(along)
}

fn reflected(p: Real, normal: Real, level: F64) -> Real {
  p.minus(normal.times(2.0 * (normal.dot(p) - level) / normal.dot(normal)))
}

fn carried_out(description: Description, p: Real) -> Real {
  match description {
    :identity => p
    :shift(by) => p.plus(real(Cell(by.x, by.y, by.z).center()))
    :rotation(axis, degrees) => rotated(p, axis, degrees)
    :screw(axis, degrees, slide) => rotated(p, axis, degrees).plus(real(slide))
    :reflection(mirror) => reflected(p, arrow(mirror.normal), mirror.level.to_float())
    :glide(mirror, slide) =>
      reflected(p, arrow(mirror.normal), mirror.level.to_float()).plus(real(slide))
    :inversion(center) => real(center).times(2.0).minus(p)
    :rotoreflection(axis, degrees) => {
      normal = arrow(axis.heading)
      reflected(rotated(p, axis, degrees), normal, normal.dot(real(axis.through)))
    }
  }
}

// Whether it's the right kind. A glide by nothing would move cells correctly, for example.
fn is_proper(description: Description) -> Bool {
  match description {
    :identity | :reflection(_) | :inversion(_) => true
    :shift(by) => by != Offset {}
    :rotation(axis, degrees) => degrees is 90 | 120 | 180 and is_nearest_the_origin(axis)
    :screw(axis, degrees, slide) => degrees is 90 | 120 | 180
      and is_nearest_the_origin(axis)
      and real(slide).length() > 0.0
      and real(slide).cross(arrow(axis.heading)).length() == 0.0
    :glide(mirror, slide) =>
      real(slide).length() > 0.0 and real(slide).dot(arrow(mirror.normal)) == 0.0
    :rotoreflection(_, degrees) => degrees is 60 | 90
  }
}

// Whether the least step along the line, either way, leads further from the origin.
fn is_nearest_the_origin(axis: Line) -> Bool {
  (point, step) = (real(axis.through), arrow(axis.heading).times(0.01))
  point.plus(step).length() > point.length() and point.minus(step).length() > point.length()
}

// Four cells that aren't in one plane settle a motion.
const probes = [Cell(0, 0, 0), Cell(1, 0, 0), Cell(0, 1, 0), Cell(0, 0, 1)]

test "every motion with a small offset does what its description says" {
  for orientation in all_orientations {
    for n in 0..343 {
      motion = Motion {
        orientation,
        offset: Offset { x: n % 7 - 3, y: n / 7 % 7 - 3, z: n / 49 - 3 },
      }

      expect is_proper(motion.describe())
      for cell in probes {
        described = carried_out(motion.describe(), real(cell.center()))
        expect described.minus(real(cell.moved(motion).center())).length() < 1e-9
      }
    }
  }
}

test "the largest offsets are described too" {
  ends = [Int.min_value(), Int.max_value()]
  motion = Motion {
    orientation: each(all_orientations),
    offset: Offset { x: each(ends), y: each(ends), z: each(ends) },
  }

  origin = real(Cell(0, 0, 0).center())
  expected = real(Cell(0, 0, 0).moved(motion).center())
  expect carried_out(motion.describe(), origin).minus(expected).length() < expected.length() * 1e-14
}

test "a far center is exact" {
  far = Motion.flip(:x).then(Motion.shift(Int.max_value(), 0, 0))
  expect "{far.describe()}" == "reflection in x = 9223372036854775807/2"
}

test "a far slide is exact" {
  far = Motion.turn(:x).then(Motion.turn(:z)).then(Motion.shift(1_000_000_000_000_000_000, 0, 0))
  third = Fraction(1_000_000_000_000_000_000, 3)
  expect far.describe() is :screw(_, 120, slide) and slide == Point { x: third, y: third, z: third }
}

// A description's place and its slide, as six numbers of twelfths.
fn measures(motion: Motion) -> List<i128> {
  zero = Cell(0, 0, 0).center()
  (place, slide) = match motion.describe() {
    :identity => (zero, zero)
    :shift(by) => (zero, Cell(by.x, by.y, by.z).center())
    :rotation(axis, _) | :rotoreflection(axis, _) => (axis.through, zero)
    :screw(axis, _, slide) => (axis.through, slide)
    :reflection(mirror) => (Point { ..zero, x: mirror.level }, zero)
    :glide(mirror, slide) => (Point { ..zero, x: mirror.level }, slide)
    :inversion(center) => (center, zero)
  }

  [place.x, place.y, place.z, slide.x, slide.y, slide.z].map(each => each.twelfths)
}

// Those numbers are linear in the offset. So the small offsets, which floats can check, settle what
// they have to be for any other, to the last twelfth.
fn is_scaled_up_exactly(x: Int, y: Int, z: Int) -> Bool {
  all_orientations.all(orientation => {
    by_x = measures(Motion { orientation, offset: Offset { x: 1 } })
    by_y = measures(Motion { orientation, offset: Offset { y: 1 } })
    by_z = measures(Motion { orientation, offset: Offset { z: 1 } })
    measures(Motion { orientation, offset: Offset { x, y, z } })
      == List.filled_by(6, i => by_x[i] * x + by_y[i] * y + by_z[i] * z)
  })
}

test "any description is the near ones, scaled up exactly" (x: Int, y: Int, z: Int) {
  expect is_scaled_up_exactly(x, y, z)
}

test "the furthest descriptions are scaled up exactly too" {
  far = [Int.min_value(), -1_000_000_000_000_000_000, 0, Int.max_value()]
  expect is_scaled_up_exactly(each(far), each(far), each(far))
}

test "a half turn's axis is given by its point nearest the origin, whatever the slide" {
  screw = Motion.turn(:z, 2).then(Motion.shift(0, 0, 4))
  expect screw.describe() is :screw(axis, 180, _) and axis.through == Cell(0, 0, 0).center()
}

test "a rotoreflection by 60 degrees is described about the point that stays still" {
  motion = Motion {
    orientation: Orientation { x: :minus_y, y: :minus_z, z: :minus_x },
    offset: Offset { x: 1 },
  }

  expect Cell(1, 2, 3).moved(motion) == Cell(-2, -1, -2)
  expect "{motion.describe()}"
    == "rotoreflection by 60 degrees about the line through (1/2, -1/2, 1/2) along (-1, -1, -1)"
}

test "each kind is put in words" {
  corner = Motion.turn(:x).then(Motion.turn(:z))
  cases = [
    (Motion.turn(:x, 4), "identity"),
    (Motion.shift(1, -2, 0), "shift by (1, -2, 0)"),
    (
      Motion.turn(:z, -1).then(Motion.shift(0, 1, 0)),
      "rotation by 90 degrees about the line through (1/2, 1/2, 0) along (0, 0, -1)",
    ),
    (
      corner.then(Motion.shift(1, 0, 0)),
      "screw by 120 degrees about the line through (1/3, 0, -1/3) along (1, 1, 1), sliding by (1/3, 1/3, 1/3)",
    ),
    (Motion.flip(:y).then(Motion.shift(0, 3, 0)), "reflection in y = 3/2"),
    (
      Motion.flip(:y).then(Motion.turn(:z)).then(Motion.shift(1, 0, 0)),
      "glide in x - y = 1/2, sliding by (1/2, 1/2, 0)",
    ),
    (Motion.turn(:z, 2).then(Motion.flip(:z)), "inversion through (0, 0, 0)"),
    (
      Motion.turn(:z).then(Motion.flip(:z)),
      "rotoreflection by 90 degrees about the line through (0, 0, 0) along (0, 0, 1)",
    ),
  ]

  for (motion, words) in cases { expect "{motion.describe()}" == words }
}
