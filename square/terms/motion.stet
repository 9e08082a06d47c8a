// The terms that the claims on motions are written in. They don't go through `solid`, so they check
// those methods too.
part of square

pub spec fn Cell.exact(self) -> Vector { Vector { x: @x, y: @y } }

pub spec fn Offset.exact(self) -> Vector { Vector { x: @x, y: @y } }

pub spec fn Point.twelfths(self) -> Vector { Vector { x: @x.twelfths, y: @y.twelfths } }

// What an orientation means: each coordinate is measured along the direction that its axis goes to.
pub spec fn Orientation.image(self, v: Vector) -> Vector { @x.times(v.x).plus(@y.times(v.y)) }

// What a motion means: where it takes the center of a cell.
pub spec fn Motion.image(self, v: Vector) -> Vector { @orientation.image(v).plus(@offset.exact()) }
