part of cube

// The one pattern that stands for all those that an allowed motion can make of this one. It's at
// the origin, and is the least of them by `<`, which compares their bare shapes first.
pub fn Pattern.canonical(self, allowed: Allowed) -> Pattern {
  // As with a shape, most orientations lose by their bounds, before any cell is moved.
  orientations = allowed.orientations()
  first = orientations.min_by(orientation => @shape().bounds_when(orientation)) else never
  var best = @oriented(first)
  for orientation in orientations {
    if orientation == first or @shape().bounds_when(orientation) > best.bounds() { continue }
    candidate = @oriented(orientation)
    if candidate < best { best = candidate }
  }

  best
}

// Each different way that the pattern can lie, at the origin. The first is the way it lies now.
pub fn Pattern.orientations(self, allowed: Allowed) -> List<Pattern> {
  var found = List<Pattern>()
  for orientation in allowed.orientations() {
    var pattern = @oriented(orientation)

    // A solid block may lie in 48 ways where its bare shape lies in one, so they share their cells.
    if found.first_where(other => other.shape == pattern.shape) is some(twin) {
      pattern.shape = twin.shape
    }

    found.push_unique(pattern)
  }

  found
}
