// The geometry that the claims are written in. None of it is compiled, and its numbers have no
// limit.
part of cube

pub spec data Vector { x: Int, y: Int, z: Int }

pub spec fn Vector.plus(self, other: Vector) -> Vector {
  Vector { x: @x + other.x, y: @y + other.y, z: @z + other.z }
}

pub spec fn Vector.times(self, n: Int) -> Vector { Vector { x: @x * n, y: @y * n, z: @z * n } }
pub spec fn Vector.negated(self) -> Vector { Vector { x: -@x, y: -@y, z: -@z } }

pub spec fn Vector.minus(self, other: Vector) -> Vector { @plus(other.negated()) }

pub spec fn Vector.magnitudes(self) -> Vector {
  Vector { x: max(@x, -@x), y: max(@y, -@y), z: max(@z, -@z) }
}

pub spec fn Vector.along(self, axis: Axis) -> Int {
  match axis {
    :x => @x
    :y => @y
    :z => @z
  }
}

// Whether each coordinate fits in an Int.
pub spec fn Vector.fits(self) -> Bool {
  -(1 << 63) <= @x < 1 << 63 and -(1 << 63) <= @y < 1 << 63 and -(1 << 63) <= @z < 1 << 63
}

pub spec fn Vector.is_zero(self) -> Bool { @x == 0 and @y == 0 and @z == 0 }
pub spec fn Vector.dot(self, other: Vector) -> Int { @x * other.x + @y * other.y + @z * other.z }

pub spec fn Vector.cross(self, other: Vector) -> Vector {
  Vector {
    x: @y * other.z - @z * other.y,
    y: @z * other.x - @x * other.z,
    z: @x * other.y - @y * other.x,
  }
}

// Quarter turns by the right-hand rule, as a textbook gives them.
pub spec fn Vector.turned(self, axis: Axis, quarters: Int) -> Vector {
  (cos, sin) = match quarters.floor_mod(4) {
    0 => (1, 0)
    1 => (0, 1)
    2 => (-1, 0)
    else => (0, -1)
  }

  match axis {
    :x => Vector { x: @x, y: @y * cos - @z * sin, z: @y * sin + @z * cos }
    :y => Vector { x: @z * sin + @x * cos, y: @y, z: @z * cos - @x * sin }
    :z => Vector { x: @x * cos - @y * sin, y: @x * sin + @y * cos, z: @z }
  }
}

pub spec fn Vector.flipped(self, axis: Axis) -> Vector {
  match axis {
    :x => Vector { ..self, x: -@x }
    :y => Vector { ..self, y: -@y }
    :z => Vector { ..self, z: -@z }
  }
}

// The vector that goes a distance in this direction.
pub spec fn Direction.times(self, distance: Int) -> Vector {
  match self {
    :plus_x => Vector { x: distance, y: 0, z: 0 }
    :minus_x => Vector { x: -distance, y: 0, z: 0 }
    :plus_y => Vector { x: 0, y: distance, z: 0 }
    :minus_y => Vector { x: 0, y: -distance, z: 0 }
    :plus_z => Vector { x: 0, y: 0, z: distance }
    :minus_z => Vector { x: 0, y: 0, z: -distance }
  }
}

// What an orientation means: each coordinate is measured along the direction that its axis goes to.
pub spec fn Orientation.image(self, v: Vector) -> Vector {
  @x.times(v.x).plus(@y.times(v.y)).plus(@z.times(v.z))
}

// A turn keeps a right hand right.
spec fn Orientation.is_turn(self) -> Bool { @x.times(1).cross(@y.times(1)) == @z.times(1) }

// What a motion means: where it takes the center of a cell.
pub spec fn Motion.image(self, v: Vector) -> Vector { @orientation.image(v).plus(@offset.exact()) }

pub spec fn Cell.exact(self) -> Vector { Vector { x: @x, y: @y, z: @z } }
pub spec fn Offset.exact(self) -> Vector { Vector { x: @x, y: @y, z: @z } }

// The low corner that a box has once it's turned.
pub spec fn Cuboid.low_after(self, orientation: Orientation) -> Vector {
  (a, b) = (orientation.image(@low.exact()), orientation.image(@high.exact()))
  Vector { x: min(a.x, b.x), y: min(a.y, b.y), z: min(a.z, b.z) }
}

pub spec fn Point.twelfths(self) -> Vector {
  Vector { x: @x.twelfths, y: @y.twelfths, z: @z.twelfths }
}

// How far it is from a box's low corner to its high one.
pub spec fn Cuboid.span(self) -> Vector { @high.exact().minus(@low.exact()) }

spec fn Cell.is_in(self, box: Cuboid) -> Bool {
  box.low.x <= @x <= box.high.x and box.low.y <= @y <= box.high.y and box.low.z <= @z <= box.high.z
}

// Whether a cell is level with one side of the box.
pub spec fn Cuboid.is_touched(self, side: Direction, cell: Cell) -> Bool {
  corner = if side.is_positive { @high } else { @low }
  cell.exact().along(side.axis) == corner.exact().along(side.axis)
}

// Whether this is the smallest box that has all the cells.
pub spec fn Cuboid.is_tight_around(self, cells: [Cell]) -> Bool {
  (every cell in cells { @has(cell) }) and every side: Direction {
    any cell in cells { @is_touched(side, cell) }
  }
}

pub spec fn is_ascending(cells: [Cell]) -> Bool {
  every j in 0..cells.size {
    every i in 0..j { cells[i] < cells[j] }
  }
}

// A motion whose shift has no limit, so that it can join any two places.
pub spec data Move { orientation: Orientation, shift: Vector }

pub spec fn Motion.exact(self) -> Move {
  Move { orientation: @orientation, shift: @offset.exact() }
}

pub spec fn Move.image(self, v: Vector) -> Vector { @orientation.image(v).plus(@shift) }

pub spec fn Move.placing(orientation: Orientation, box: Cuboid, low: Vector) -> Move {
  Move { orientation, shift: low.minus(box.low_after(orientation)) }
}

pub spec fn Move.takes(self, from: Cell, to: Cell) -> Bool {
  opaque
  @image(from.exact()) == to.exact()
}

// Whether every cell lands on a target, and every target is landed on.
pub spec fn Move.carries(self, cells: [Cell], targets: [Cell]) -> Bool {
  (every cell in cells {
    any target in targets { @takes(cell, target) }
  })
    and every target in targets {
      any cell in cells { @takes(cell, target) }
    }
}

pub spec fn Move.takes_box(self, from: Cuboid, to: Cuboid) -> Bool {
  to.low.exact() == from.low_after(@orientation).plus(@shift)
    and to.span() == @orientation.image(from.span()).magnitudes()
}
