part of cube

// An exact position or displacement. Cell (x, y, z) has its center at point (x, y, z), and its
// faces half a step from there.
pub data Point { x: Fraction, y: Fraction, z: Fraction }

Point is Shown {
  fn text(self) -> Text { "({@x}, {@y}, {@z})" }
}

pub fn Cell.center(self) -> Point {
  claim result.twelfths() == @exact().times(12)

  Cuboid.between(self, self).center()
}

pub fn Cuboid.center(self) -> Point {
  claim result.twelfths().times(2) == @low.exact().plus(@high.exact()).times(12)

  Point { x: midway(@low.x, @high.x), y: midway(@low.y, @high.y), z: midway(@low.z, @high.z) }
}

fn midway(a: Int, b: Int) -> Fraction { Fraction { twelfths: (i128(a) + b) * 6 } }

// The same motion, with another point in place of the center of cell (0, 0, 0). So a turn is about
// an axis through that point, and a flip is across a plane through it.
pub fn Motion.about(self, pivot: Point) -> Motion fails OffGrid | OutOfRange {
  // The pivot stays where it is, apart from the motion's own shift. That takes this many twelfths.
  spec needed = @offset.exact()
    .times(12)
    .plus(pivot.twelfths())
    .plus(@orientation.image(pivot.twelfths()).negated())
  spec is_whole = needed.x % 12 == 0 and needed.y % 12 == 0 and needed.z % 12 == 0
  claim (fails OffGrid {}) == not is_whole
  claim succeeds
    == (is_whole and Vector { x: needed.x / 12, y: needed.y / 12, z: needed.z / 12 }.fits())
  claim if succeeds {
    result.orientation == @orientation and result.offset.exact().times(12) == needed
  }

  x = @orientation.drift(:x, pivot)
  y = @orientation.drift(:y, pivot)
  z = @orientation.drift(:z, pivot)
  if x % 12 != 0 or y % 12 != 0 or z % 12 != 0 { fail OffGrid {} }

  offset = Offset {
    x: narrow(@offset.x - x / 12),
    y: narrow(@offset.y - y / 12),
    z: narrow(@offset.z - z / 12),
  }

  Motion { orientation: @orientation, offset }
}

// How many twelfths a point is carried along an axis, when it's turned about the origin.
fn Orientation.drift(self, axis: Axis, point: Point) -> i128 {
  source = @source(axis)
  turned = point.along(source.axis).twelfths
  (if source.is_positive { turned } else { -turned }) - point.along(axis).twelfths
}

fn Point.along(self, axis: Axis) -> Fraction {
  match axis {
    :x => @x
    :y => @y
    :z => @z
  }
}
