part of cube

// Every allowed motion that carries the pattern onto itself where it stands. The identity is first.
pub fn Pattern.symmetries(self, allowed: Allowed) -> List<Motion> fails OutOfRange {
  var found = List<Motion>(), misses = List<Miss>()
  for orientation in allowed.orientations() {
    if @landing_on(self, orientation, edit misses) is some(motion) { found.push(motion) }
  }

  found
}

// An allowed motion that carries this pattern onto the target, or none if there isn't one. It's a
// plain shift if that will do, and fails if that shift doesn't fit. Otherwise it fails only if no
// motion that works has a shift that fits.
pub fn Pattern.motion_onto(self, target: Pattern, allowed: Allowed) -> Motion? fails OutOfRange {
  var is_too_far = false, misses = List<Miss>()
  for orientation in allowed.orientations() {
    landing = @landing_on(target, orientation, edit misses) catch e {
      // Another turn or flip may fit where this one doesn't, but none stands in for a plain shift.
      if orientation == Orientation.identity() { fail e }
      is_too_far = true
      continue
    }

    if landing is some(motion) { return motion }
  }

  if is_too_far { fail OutOfRange {} }
  none
}

// A place in a pattern's bounds, and the place in a target's where it landed and didn't match.
type Miss { from: Cell, to: Cell }

// The motion with this orientation that carries the pattern onto the target. There's at most one.
//
// A bare shape may match at the first try where its tiles take all 48, so a miss has to be cheap.
// What ruled out one orientation tends to rule out the next, even if it's one odd tile in a
// million. So the earlier misses are looked at before any cell is sorted, and a new one is added to
// them.
fn Pattern.landing_on(
  self,
  target: Pattern,
  orientation: Orientation,
  edit misses: List<Miss>,
) -> Motion? fails OutOfRange {
  if @shape().bounds_when(orientation) != target.shape().bounds_when(Orientation.identity()) {
    return none
  }

  (here, there, back) = (@bounds(), target.bounds(), orientation.inverse())
  for miss in misses {
    if not @matches_at(miss.from, target, orientation) { return none }
    if not @matches_at(miss.to.placed(back, there, here), target, orientation) { return none }
  }

  landed = @refilled(orientation, there)
  if landed == target { return orientation.placing(here, there.low) }
  if landed.first_difference(target) is some(to) {
    misses.push(Miss { from: to.placed(back, there, here), to })
  }

  none
}

// Whether a place's tile lands on an equal one, or a gap on a gap.
fn Pattern.matches_at(self, cell: Cell, target: Pattern, orientation: Orientation) -> Bool {
  target.tile_at(cell.placed(orientation, @bounds(), target.bounds()))
    == @tile_at(cell)?.turned(orientation)
}

// The least cell where two patterns differ, or none if either runs out first.
fn Pattern.first_difference(self, other: Pattern) -> Cell? {
  for i in 0..min(@shape.cells.size, other.shape.cells.size) {
    (mine, theirs) = (@shape.cells[i], other.shape.cells[i])
    if mine != theirs or @tiles.at(i) != other.tiles.at(i) { return min(mine, theirs) }
  }

  none
}
