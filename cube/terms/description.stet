// What a description means, in textbook geometry that shares nothing with the code that works one
// out. Points are in twelfths of a cell, and nothing here divides, so no answer that was rounded
// can pass.
part of cube

// Whether doing what it says takes one point to the other.
pub spec fn Description.takes(self, from: Vector, to: Vector) -> Bool {
  match self {
    :identity => to == from
    :shift(offset) => to == from.plus(offset.exact().times(12))
    :rotation(axis, degrees) => axis.turns(degrees, from, to)
    :screw(axis, degrees, slide) => axis.turns(degrees, from, to.minus(slide.twelfths()))
    :reflection(mirror) => mirror.reflects(from, to)
    :glide(mirror, slide) => mirror.reflects(from, to.minus(slide.twelfths()))
    :inversion(center) => from.plus(to) == center.twelfths().times(2)
    :rotoreflection(axis, degrees) => axis.turns_and_reflects(degrees, from, to)
  }
}

// Whether it's in its plainest form. A glide by nothing would move cells correctly, for example.
pub spec fn Description.is_proper(self) -> Bool {
  match self {
    :identity | :reflection(_) | :inversion(_) => true
    :shift(offset) => not offset.exact().is_zero()
    :rotation(axis, degrees) => degrees is 90 | 120 | 180 and axis.is_given_by_nearest_point()
    :screw(axis, degrees, slide) => degrees is 90 | 120 | 180
      and axis.is_given_by_nearest_point()
      and not slide.twelfths().is_zero()
      and slide.twelfths().cross(axis.heading.exact()).is_zero()
    :glide(mirror, slide) =>
      not slide.twelfths().is_zero() and slide.twelfths().dot(mirror.normal.exact()) == 0
    :rotoreflection(_, degrees) => degrees is 60 | 90
  }
}

// The way from the origin to a line's nearest point is square to the line.
pub spec fn Line.is_given_by_nearest_point(self) -> Bool {
  @through.twelfths().dot(@heading.exact()) == 0
}

pub spec fn Line.turns(self, degrees: Int, from: Vector, to: Vector) -> Bool {
  @heading.turns(degrees, from.minus(@through.twelfths()), to.minus(@through.twelfths()))
}

// Rodrigues' formula says that a turn about a unit vector u takes v to
//   v cos + (u x v) sin + u (u . v) (1 - cos).
// It's written out here for each angle and squared length of heading that a grid allows.
pub spec fn Heading.turns(self, degrees: Int, v: Vector, image: Vector) -> Bool {
  heading = @exact()
  (across, along) = (heading.cross(v), heading.times(heading.dot(v)))
  match (degrees, heading.dot(heading)) {
    (90, 1) => image == across.plus(along)
    (120, 3) => image.times(2) == across.plus(along).minus(v)
    (180, 1) => image == along.times(2).minus(v)
    (180, 2) => image == along.minus(v)
    else => false
  }
}

// A reflection in the plane that's square to u changes that formula's last factor to (-1 - cos).
pub spec fn Line.turns_and_reflects(self, degrees: Int, from: Vector, to: Vector) -> Bool {
  heading = @heading.exact()
  (v, image) = (from.minus(@through.twelfths()), to.minus(@through.twelfths()))
  (across, along) = (heading.cross(v), heading.times(heading.dot(v)))
  match (degrees, heading.dot(heading)) {
    (60, 3) => image.times(2) == across.minus(along).plus(v)
    (90, 1) => image == across.minus(along)
    else => false
  }
}

// A point and its reflection are on a line that's square to the mirror, which is midway between
// them.
pub spec fn Plane.reflects(self, from: Vector, to: Vector) -> Bool {
  normal = @normal.exact()
  to.minus(from).cross(normal).is_zero() and normal.dot(from.plus(to)) == 2 * @level.twelfths
}

pub spec fn Heading.exact(self) -> Vector { Vector { x: @x, y: @y, z: @z } }

// The rest are about how a description is worked out, and nothing above uses them.

// Whether a grid can turn by this angle about this heading.
spec fn Heading.allows(self, degrees: Int) -> Bool {
  (degrees, @squared_length()) is (90, 1) | (120, 3) | (180, 1) | (180, 2)
}

spec fn Twelfths.exact(self) -> Vector { Vector { x: @x, y: @y, z: @z } }
