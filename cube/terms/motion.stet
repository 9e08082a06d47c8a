// The terms that the claims on motions are written in.
part of cube

pub spec fn Cell.exact(self) -> Vector { Vector { x: @x, y: @y, z: @z } }

pub spec fn Offset.exact(self) -> Vector { Vector { x: @x, y: @y, z: @z } }

pub spec fn Point.twelfths(self) -> Vector {
  Vector { x: @x.twelfths, y: @y.twelfths, z: @z.twelfths }
}

// What an orientation means: each coordinate is measured along the direction that its axis goes to.
pub spec fn Orientation.image(self, v: Vector) -> Vector {
  @x.times(v.x).plus(@y.times(v.y)).plus(@z.times(v.z))
}

// A turn keeps a right hand right. This is `not is_flipped()` as a pure term, for
// `proved require`s. One that called that ordinary method would stop callers that say
// `must not panic` (AGENTS.md).
spec fn Orientation.is_turn(self) -> Bool { @x.times(1).cross(@y.times(1)) == @z.times(1) }

// What a motion means: where it takes the center of a cell.
pub spec fn Motion.image(self, v: Vector) -> Vector { @orientation.image(v).plus(@offset.exact()) }

// A motion whose shift has no limit, so that it can join any two places.
pub spec data Move { orientation: Orientation, shift: Vector }

pub spec fn Motion.exact(self) -> Move {
  Move { orientation: @orientation, shift: @offset.exact() }
}

pub spec fn Move.image(self, v: Vector) -> Vector { @orientation.image(v).plus(@shift) }

pub spec fn Move.takes(self, from: Cell, to: Cell) -> Bool {
  opaque
  @image(from.exact()) == to.exact()
}

spec fn Move.then(self, next: Move) -> Move {
  Move { orientation: @orientation.then(next.orientation), shift: next.image(@shift) }
}

spec fn Move.inverse(self) -> Move {
  Move {
    orientation: @orientation.inverse(),
    shift: @orientation.inverse().image(@shift).negated(),
  }
}
