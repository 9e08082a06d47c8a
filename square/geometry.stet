// Flat geometry for the claims. It doesn't go through `solid`, so it checks those methods too. None
// of it is compiled, and its numbers have no limit.
part of square

pub spec data Vector { x: Int, y: Int }

pub spec fn Vector.plus(self, other: Vector) -> Vector {
  Vector { x: @x + other.x, y: @y + other.y }
}

pub spec fn Vector.times(self, n: Int) -> Vector { Vector { x: @x * n, y: @y * n } }
pub spec fn Vector.minus(self, other: Vector) -> Vector { @plus(other.times(-1)) }

// Whether each coordinate fits in an Int.
pub spec fn Vector.fits(self) -> Bool { -(1 << 63) <= @x < 1 << 63 and -(1 << 63) <= @y < 1 << 63 }

// Quarter turns from +x toward +y.
pub spec fn Vector.turned(self, quarters: Int) -> Vector {
  match quarters.floor_mod(4) {
    0 => self
    1 => Vector { x: -@y, y: @x }
    2 => Vector { x: -@x, y: -@y }
    else => Vector { x: @y, y: -@x }
  }
}

pub spec fn Vector.flipped(self, axis: Axis) -> Vector {
  match axis {
    :x => Vector { ..self, x: -@x }
    :y => Vector { ..self, y: -@y }
  }
}

// The vector that goes a distance in this direction.
pub spec fn Direction.times(self, distance: Int) -> Vector {
  match self {
    :plus_x => Vector { x: distance, y: 0 }
    :minus_x => Vector { x: -distance, y: 0 }
    :plus_y => Vector { x: 0, y: distance }
    :minus_y => Vector { x: 0, y: -distance }
  }
}

// What an orientation means: each coordinate is measured along the direction that its axis goes to.
pub spec fn Orientation.image(self, v: Vector) -> Vector { @x.times(v.x).plus(@y.times(v.y)) }

// What a motion means: where it takes the center of a cell.
pub spec fn Motion.image(self, v: Vector) -> Vector { @orientation.image(v).plus(@offset.exact()) }

pub spec fn Cell.exact(self) -> Vector { Vector { x: @x, y: @y } }
pub spec fn Offset.exact(self) -> Vector { Vector { x: @x, y: @y } }
pub spec fn Point.twelfths(self) -> Vector { Vector { x: @x.twelfths, y: @y.twelfths } }

// Whether doing what it says takes one point to the other. Points are in twelfths of a cell.
pub spec fn Description.takes(self, from: Vector, to: Vector) -> Bool {
  match self {
    :identity => to == from
    :shift(offset) => to == from.plus(offset.exact().times(12))
    :rotation(center, quarters) =>
      to == from.minus(center.twelfths()).turned(quarters).plus(center.twelfths())
    :reflection(mirror) => to == mirror.reflect(from)
    :glide(mirror, slide) => to == mirror.reflect(from).plus(slide.twelfths())
  }
}

// Whether it's in its plainest form. A glide by nothing would move cells correctly, for example.
pub spec fn Description.is_proper(self) -> Bool {
  match self {
    :identity | :reflection(_) => true
    :shift(offset) => offset != Offset {}
    :rotation(_, quarters) => 1 <= quarters <= 3
    :glide(mirror, slide) =>
      slide.twelfths() != Vector { x: 0, y: 0 } and mirror.slope.measure(slide.twelfths()) == 0
  }
}

// The value of the slope's formula.
pub spec fn Slope.measure(self, v: Vector) -> Int {
  match self {
    :vertical => v.x
    :horizontal => v.y
    :diagonal => v.x - v.y
    :antidiagonal => v.x + v.y
  }
}

pub spec fn Line.reflect(self, v: Vector) -> Vector {
  level = @level.twelfths
  match @slope {
    :vertical => Vector { x: 2 * level - v.x, y: v.y }
    :horizontal => Vector { x: v.x, y: 2 * level - v.y }
    :diagonal => Vector { x: v.y + level, y: v.x - level }
    :antidiagonal => Vector { x: level - v.y, y: level - v.x }
  }
}
