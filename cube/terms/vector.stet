// Vectors, which the other terms are built on. No term is compiled, so their numbers have no limit.
part of cube

pub spec data Vector { x: Int, y: Int, z: Int }

pub spec fn Vector.plus(self, other: Vector) -> Vector {
  Vector { x: @x + other.x, y: @y + other.y, z: @z + other.z }
}

pub spec fn Vector.times(self, n: Int) -> Vector { Vector { x: @x * n, y: @y * n, z: @z * n } }
pub spec fn Vector.negated(self) -> Vector { Vector { x: -@x, y: -@y, z: -@z } }

pub spec fn Vector.minus(self, other: Vector) -> Vector { @plus(other.negated()) }

pub spec fn Vector.magnitudes(self) -> Vector {
  Vector { x: max(@x, -@x), y: max(@y, -@y), z: max(@z, -@z) }
}

pub spec fn Vector.along(self, axis: Axis) -> Int {
  match axis {
    :x => @x
    :y => @y
    :z => @z
  }
}

spec fn Vector.toward(self, side: Direction) -> Int {
  if side.is_positive { @along(side.axis) } else { -@along(side.axis) }
}

// Whether each coordinate fits in an Int.
pub spec fn Vector.fits(self) -> Bool {
  -(1 << 63) <= @x < 1 << 63 and -(1 << 63) <= @y < 1 << 63 and -(1 << 63) <= @z < 1 << 63
}

pub spec fn Vector.is_zero(self) -> Bool { @x == 0 and @y == 0 and @z == 0 }
pub spec fn Vector.dot(self, other: Vector) -> Int { @x * other.x + @y * other.y + @z * other.z }

pub spec fn Vector.cross(self, other: Vector) -> Vector {
  Vector {
    x: @y * other.z - @z * other.y,
    y: @z * other.x - @x * other.z,
    z: @x * other.y - @y * other.x,
  }
}

// Quarter turns by the right-hand rule, as a textbook gives them.
pub spec fn Vector.turned(self, axis: Axis, quarters: Int) -> Vector {
  (cos, sin) = match quarters.floor_mod(4) {
    0 => (1, 0)
    1 => (0, 1)
    2 => (-1, 0)
    else => (0, -1)
  }

  match axis {
    :x => Vector { x: @x, y: @y * cos - @z * sin, z: @y * sin + @z * cos }
    :y => Vector { x: @z * sin + @x * cos, y: @y, z: @z * cos - @x * sin }
    :z => Vector { x: @x * cos - @y * sin, y: @x * sin + @y * cos, z: @z }
  }
}

pub spec fn Vector.flipped(self, axis: Axis) -> Vector {
  match axis {
    :x => Vector { ..self, x: -@x }
    :y => Vector { ..self, y: -@y }
    :z => Vector { ..self, z: -@z }
  }
}

// The vector that goes a distance in this direction.
pub spec fn Direction.times(self, distance: Int) -> Vector {
  match self {
    :plus_x => Vector { x: distance, y: 0, z: 0 }
    :minus_x => Vector { x: -distance, y: 0, z: 0 }
    :plus_y => Vector { x: 0, y: distance, z: 0 }
    :minus_y => Vector { x: 0, y: -distance, z: 0 }
    :plus_z => Vector { x: 0, y: 0, z: distance }
    :minus_z => Vector { x: 0, y: 0, z: -distance }
  }
}
