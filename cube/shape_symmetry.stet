// The motions that carry a shape onto itself or another. pattern_symmetry.stet has the same calls,
// so change the two together.
part of cube

// Every allowed motion that carries the shape onto itself where it stands. The identity is first.
pub fn Shape.symmetries(self, allowed: Allowed) -> List<Motion> fails OutOfRange {
  claim if succeeds {
    every motion in result {
      allowed.permits(motion.orientation) and motion.exact().carries(@cells, @cells)
    }
  }

  claim if succeeds {
    every motion: Motion {
      if allowed.permits(motion.orientation) and motion.exact().carries(@cells, @cells) {
        result.has(motion)
      }
    }
  }

  claim if succeeds {
    result.all_distinct(each => each) and result.first() == Motion.identity()
  }

  claim if fails {
    any move: Move {
      allowed.permits(move.orientation) and move.carries(@cells, @cells) and not move.shift.fits()
    }
  }

  proof staying_put_keeps_a_shape(@cells)
  var found = List<Motion>()
  orientations = allowed.orientations()
  for at, orientation in orientations {
    invariant every motion in found {
      orientations[..at].has(motion.orientation) and motion.exact().carries(@cells, @cells)
    }

    invariant every motion: Motion {
      if orientations[..at].has(motion.orientation) and motion.exact().carries(@cells, @cells) {
        found.has(motion)
      }
    }

    invariant if at == 0 { found.is_empty() } else { found.first() == Motion.identity() }

    if @landing_on(self, orientation) is some(motion) { found.push(motion) }
  }

  found
}

// An allowed motion that carries this shape onto the target, or none if there isn't one. It's a
// plain shift if that will do, and fails if that shift doesn't fit. Otherwise it fails only if no
// motion that works has a shift that fits.
pub fn Shape.motion_onto(self, target: Shape, allowed: Allowed) -> Motion? fails OutOfRange {
  claim if succeeds { (result is not none) == allowed.relates(self, target) }
  claim if succeeds and result is some(motion) {
    allowed.permits(motion.orientation) and motion.exact().carries(@cells, target.cells)
  }

  claim if succeeds and result is some(motion) and Allowed.shifts.relates(self, target) {
    motion.orientation == Orientation.identity()
  }

  // It's refused exactly when none of the motions that it may give has a shift that fits.
  spec wanted = if Allowed.shifts.relates(self, target) { Allowed.shifts } else { allowed }
  spec one_fits = any motion: Motion {
    wanted.permits(motion.orientation) and motion.exact().carries(@cells, target.cells)
  }

  claim fails == (allowed.relates(self, target) and not one_fits)

  var is_too_far = false
  orientations = allowed.orientations()
  for at, orientation in orientations {
    invariant every move: Move {
      if orientations[..at].has(move.orientation) and move.carries(@cells, target.cells) {
        is_too_far and move.orientation != Orientation.identity() and not move.shift.fits()
      }
    }

    invariant if is_too_far { allowed.relates(self, target) }

    landing = @landing_on(target, orientation) catch e {
      // Another turn or flip may fit where this one doesn't, but none stands in for a plain shift.
      if orientation == Orientation.identity() { fail e }
      is_too_far = true
      continue
    }

    if landing is some(motion) { return motion }
  }

  if is_too_far { fail OutOfRange {} }
  none
}

// The motion with this orientation that carries the shape onto the target. There's at most one.
fn Shape.landing_on(self, target: Shape, orientation: Orientation) -> Motion? fails OutOfRange {
  spec only = Move.placing(orientation, @bounds, target.bounds.low.exact())
  claim fails == (only.carries(@cells, target.cells) and not only.shift.fits())
  claim if succeeds { (result is not none) == only.carries(@cells, target.cells) }
  claim if succeeds and result is some(motion) { motion.exact() == only }
  claim every move: Move {
    if move.orientation == orientation and move.carries(@cells, target.cells) { move == only }
  } by {
    carrying_takes_bounds(move, self, target)
  }

  proof if only.carries(@cells, target.cells) { carrying_takes_bounds(only, self, target) }
  if @bounds_when(orientation) != target.bounds_when(Orientation.identity()) { return none }
  landed = @refilled(orientation, target.bounds)
  proof if only.carries(@cells, target.cells) { a_move_makes_one_shape(only, self, landed, target) }
  if landed != target { return none }
  orientation.placing(@bounds, target.bounds.low)
}
