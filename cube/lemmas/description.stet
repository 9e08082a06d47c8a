// The steps behind the claims and laws on descriptions.
part of cube

// An axis that's placed as `describe_unflipped` places it takes the origin to the right place. With
// the right heading and angle, it then does the same for every other point.
proof fn finds_the_axis(motion: Motion, axis: Line, degrees: Int, slide: Vector, sideways: Vector) {
  spec heading = axis.heading.exact()
  spec offset = motion.offset.exact().times(12)

  require axis.heading.allows(degrees)
  require every v: Vector { axis.heading.turns(degrees, v, motion.orientation.image(v)) }
  require slide.cross(heading).is_zero(), slide.dot(heading) == offset.dot(heading)
  require match degrees {
    90 => sideways == heading.cross(offset)
    120 => sideways.times(3) == heading.cross(offset)
    else => sideways.is_zero()
  }

  require axis.through.twelfths().times(2) == offset.minus(slide).plus(sideways)

  claim axis.is_given_by_nearest_point()
  claim every v: Vector {
    axis.turns(degrees, v.times(12), motion.image(v).times(12).minus(slide))
  }

  origin = axis.through.twelfths().negated()
  origin_image = offset.minus(slide).plus(origin)
  prove axis.heading.turns(degrees, origin, origin_image) by {
    cases axis.heading.x
    cases axis.heading.y
    cases axis.heading.z
  }

  prove every v: Vector {
    axis.turns(degrees, v.times(12), motion.image(v).times(12).minus(slide))
  } by {
    turning_is_linear(axis.heading, degrees, v, motion.orientation.image(v), origin, origin_image)
  }
}

proof fn turning_is_linear(
  heading: Heading,
  degrees: Int,
  a: Vector,
  a_image: Vector,
  b: Vector,
  b_image: Vector,
) {
  require heading.turns(degrees, a, a_image), heading.turns(degrees, b, b_image)
  claim heading.turns(degrees, a.times(12).plus(b), a_image.times(12).plus(b_image)) by {
    cases heading.x
    cases heading.y
    cases heading.z
  }
}

// A half turn and an inversion make a reflection in a plane that's square to the axis. `turned` is
// where the two take v, and the offset is in twelfths.
proof fn finds_the_mirror(mirror: Plane, offset: Vector, slide: Vector, v: Vector, turned: Vector) {
  spec normal = mirror.normal.exact()

  require mirror.normal.turns(180, v, turned.negated())
  require offset.minus(slide).cross(normal).is_zero(), slide.dot(normal) == 0
  require 2 * mirror.level.twelfths == offset.dot(normal)

  claim mirror.reflects(v.times(12), turned.times(12).plus(offset).minus(slide)) by {
    cases mirror.normal.x
    cases mirror.normal.y
    cases mirror.normal.z  // With all three steps known, no product is left.
  }
}

// Any other turn and an inversion make a rotoreflection, about the center that `describe_flipped`
// gives it.
proof fn finds_the_center(
  heading: Heading,
  degrees: Int,
  axis: Line,
  offset: Vector,
  v: Vector,
  turned: Vector,
) {
  require degrees is 90 | 120, heading.turns(degrees, v, turned.negated())
  require axis.heading.exact() == heading.exact().negated()
  require axis.through.twelfths().times(2) == offset.plus(heading.exact().negated().cross(offset))

  claim axis.turns_and_reflects(180 - degrees, v.times(12), turned.times(12).plus(offset)) by {
    cases axis.heading.x
    cases axis.heading.y
    cases axis.heading.z
  }
}
