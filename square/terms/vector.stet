// Flat vectors, apart from the cubic ones. No term is compiled, so their numbers have no limit.
part of square

pub spec data Vector { x: Int, y: Int }

pub spec fn Vector.plus(self, other: Vector) -> Vector {
  Vector { x: @x + other.x, y: @y + other.y }
}

pub spec fn Vector.times(self, n: Int) -> Vector { Vector { x: @x * n, y: @y * n } }
pub spec fn Vector.minus(self, other: Vector) -> Vector { @plus(other.times(-1)) }

// Whether each coordinate fits in an Int.
pub spec fn Vector.fits(self) -> Bool { -(1 << 63) <= @x < 1 << 63 and -(1 << 63) <= @y < 1 << 63 }

// Quarter turns from +x toward +y.
pub spec fn Vector.turned(self, quarters: Int) -> Vector {
  match quarters.floor_mod(4) {
    0 => self
    1 => Vector { x: -@y, y: @x }
    2 => Vector { x: -@x, y: -@y }
    else => Vector { x: @y, y: -@x }
  }
}

pub spec fn Vector.flipped(self, axis: Axis) -> Vector {
  match axis {
    :x => Vector { ..self, x: -@x }
    :y => Vector { ..self, y: -@y }
  }
}

// The vector that goes a distance in this direction.
pub spec fn Direction.times(self, distance: Int) -> Vector {
  match self {
    :plus_x => Vector { x: distance, y: 0 }
    :minus_x => Vector { x: -distance, y: 0 }
    :plus_y => Vector { x: 0, y: distance }
    :minus_y => Vector { x: 0, y: -distance }
  }
}
