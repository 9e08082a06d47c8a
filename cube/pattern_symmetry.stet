// The motions that carry a pattern onto itself or another. It follows shape_symmetry.stet line for
// line, except that each search here remembers its misses. That state keeps them from sharing code.
part of cube

// Every allowed motion that carries the pattern onto itself where it stands. The identity is first.
pub fn Pattern.symmetries(self, allowed: Allowed) -> List<Motion> fails OutOfRange {
  claim if succeeds {
    every motion in result {
      allowed.permits(motion.orientation) and motion.exact().carries_pattern(self, self)
    }
  }

  claim if succeeds {
    every motion: Motion {
      if allowed.permits(motion.orientation) and motion.exact().carries_pattern(self, self) {
        result.has(motion)
      }
    }
  }

  claim if succeeds {
    result.all_distinct(each => each) and result.first() == Motion.identity()
  }

  claim if fails {
    any move: Move {
      allowed.permits(move.orientation)
        and move.carries_pattern(self, self)
        and not move.shift.fits()
    }
  }

  proof staying_put_keeps_a_pattern(self)
  var found = List<Motion>(), misses = List<Miss>()
  orientations = allowed.orientations()
  for at, orientation in orientations {
    invariant every motion in found {
      orientations[..at].has(motion.orientation) and motion.exact().carries_pattern(self, self)
    }

    invariant every motion: Motion {
      if orientations[..at].has(motion.orientation) and motion.exact().carries_pattern(self, self) {
        found.has(motion)
      }
    }

    invariant if at == 0 { found.is_empty() } else { found.first() == Motion.identity() }

    if @landing_on(self, orientation, edit misses) is some(motion) { found.push(motion) }
  }

  found
}

// An allowed motion that carries this pattern onto the target, or none if there isn't one. It's a
// plain shift if that will do, and fails if that shift doesn't fit. Otherwise it fails only if no
// motion that works has a shift that fits.
pub fn Pattern.motion_onto(self, target: Pattern, allowed: Allowed) -> Motion? fails OutOfRange {
  claim if succeeds {
    (result is not none) == allowed.relates_patterns(self, target)
  }

  claim if succeeds and result is some(motion) {
    allowed.permits(motion.orientation) and motion.exact().carries_pattern(self, target)
  }

  claim if succeeds and result is some(motion) and Allowed.shifts.relates_patterns(self, target) {
    motion.orientation == Orientation.identity()
  }

  // It's refused exactly when none of the motions that it may give has a shift that fits.
  spec wanted = if Allowed.shifts.relates_patterns(self, target) { Allowed.shifts } else { allowed }
  spec one_fits = any motion: Motion {
    wanted.permits(motion.orientation) and motion.exact().carries_pattern(self, target)
  }

  claim fails == (allowed.relates_patterns(self, target) and not one_fits)

  var is_too_far = false, misses = List<Miss>()
  orientations = allowed.orientations()
  for at, orientation in orientations {
    // `landing_on` needs this of the misses that it's given.
    invariant are_in_bounds(misses, self, target)
    invariant every move: Move {
      if orientations[..at].has(move.orientation) and move.carries_pattern(self, target) {
        is_too_far and move.orientation != Orientation.identity() and not move.shift.fits()
      }
    }

    invariant if is_too_far { allowed.relates_patterns(self, target) }

    landing = @landing_on(target, orientation, edit misses) catch e {
      // Another turn or flip may fit where this one doesn't, but none stands in for a plain shift.
      if orientation == Orientation.identity() { fail e }
      is_too_far = true
      continue
    }

    if landing is some(motion) { return motion }
  }

  if is_too_far { fail OutOfRange {} }
  none
}

// A place in a pattern's bounds, and the place in a target's where it landed and didn't match.
type Miss { from: Cell, to: Cell }

// The motion with this orientation that carries the pattern onto the target. There's at most one.
//
// A bare shape may match at the first try where its tiles take all 48, so a miss has to be cheap.
// What ruled out one orientation tends to rule out the next, even if it's one odd tile in a
// million. So the earlier misses are looked at before any cell is sorted, and a new one is added to
// them.
fn Pattern.landing_on(
  self,
  target: Pattern,
  orientation: Orientation,
  edit misses: List<Miss>,
) -> Motion? fails OutOfRange {
  spec only = Move.placing(orientation, @bounds(), target.bounds().low.exact())
  proved require are_in_bounds(misses, self, target)
  claim are_in_bounds(misses, self, target)
  claim fails == (only.carries_pattern(self, target) and not only.shift.fits())
  claim if succeeds { (result is not none) == only.carries_pattern(self, target) }
  claim if succeeds and result is some(motion) { motion.exact() == only }
  claim every move: Move {
    if move.orientation == orientation and move.carries_pattern(self, target) { move == only }
  } by {
    carrying_takes_bounds(move, @shape(), target.shape())
  }

  proof if only.carries_pattern(self, target) {
    carrying_takes_bounds(only, @shape(), target.shape())
  }

  if @shape().bounds_when(orientation) != target.shape().bounds_when(Orientation.identity()) {
    return none
  }

  (here, there, back) = (@bounds(), target.bounds(), orientation.inverse())
  proof spans_turn_back(orientation, here, there)
  for miss in misses {
    if not @matches_at(miss.from, target, orientation) { return none }
    if not @matches_at(miss.to.placed(back, there, here), target, orientation) { return none }
  }

  landed = @refilled(orientation, there)
  proof if only.carries_pattern(self, target) {
    a_move_makes_one_pattern(only, self, landed, target)
  }

  if landed == target { return orientation.placing(here, there.low) }
  if landed.first_difference(target) is some(to) {
    misses.push(Miss { from: to.placed(back, there, here), to })
  }

  none
}

// Whether a place's tile lands on an equal one, or a gap on a gap.
//
// Its `proved require` reads the field `@shape.bounds`, where the code uses the getter. One that
// reached the getter would stop callers that say `must not panic` (AGENTS.md).
fn Pattern.matches_at(self, cell: Cell, target: Pattern, orientation: Orientation) -> Bool {
  spec move = Move.placing(orientation, @shape.bounds, target.shape.bounds.low.exact())
  proved require cell.is_in(@shape.bounds), move.takes_box(@shape.bounds, target.shape.bounds)
  claim if move.carries_pattern(self, target) { result }

  to = cell.placed(orientation, @bounds(), target.bounds())
  proof if move.carries_pattern(self, target) {
    a_place_keeps_what_it_holds(move, self, target, cell, to)
  }

  target.tile_at(to) == @tile_at(cell)?.turned(orientation)
}

// The least cell where two patterns differ, or none if either runs out first.
fn Pattern.first_difference(self, other: Pattern) -> Cell? {
  claim if result is some(cell) { @bounds().has(cell) or other.bounds().has(cell) }

  for i in 0..min(@shape.cells.size, other.shape.cells.size) {
    (mine, theirs) = (@shape.cells[i], other.shape.cells[i])
    if mine != theirs or @tiles.at(i) != other.tiles.at(i) { return min(mine, theirs) }
  }

  none
}
