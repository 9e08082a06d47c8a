// A pattern's canonical form and its orientations. It follows shape_forms.stet line for line,
// except that orientations with the same bare shape share it.
part of cube

// The one pattern that stands for all those that an allowed motion can make of this one. It's at
// the origin, and is the least of them by `<`, which compares their bare shapes first.
pub fn Pattern.canonical(self, allowed: Allowed) -> Pattern {
  claim result.shape().is_at_origin() and allowed.relates_patterns(self, result)
  claim every other: Pattern {
    if other.shape().is_at_origin() and allowed.relates_patterns(self, other) { result <= other }
  } by {
    a_patterns_variant_is_an_orientation(allowed, self, other)
  }

  // As with a shape, most orientations lose by their bounds, before any cell is moved.
  orientations = allowed.orientations()
  first = orientations.min_by(orientation => @shape().bounds_when(orientation)) else never
  var best = @oriented(first)
  for at, orientation in orientations {
    // The best so far is an allowed variant, and is no greater than any that has been tried.
    invariant best.shape().is_at_origin() and allowed.relates_patterns(self, best)
    invariant best <= @oriented(first)
    invariant every done in orientations[..at] { best <= @oriented(done) }

    if orientation == first or @shape().bounds_when(orientation) > best.bounds() { continue }
    candidate = @oriented(orientation)
    proof values_are_in_one_order(candidate, best, @oriented(first))
    prove every done in orientations[..at] {
      if candidate < best { candidate <= @oriented(done) }
    } by {
      values_are_in_one_order(candidate, best, @oriented(done))
    }

    if candidate < best { best = candidate }
  }

  best
}

// Each different way that the pattern can lie, at the origin. The first is the way it lies now.
pub fn Pattern.orientations(self, allowed: Allowed) -> List<Pattern> {
  claim every pattern in result {
    pattern.shape().is_at_origin() and allowed.relates_patterns(self, pattern)
  }

  claim every other: Pattern {
    if other.shape().is_at_origin() and allowed.relates_patterns(self, other) { result.has(other) }
  } by {
    a_patterns_variant_is_an_orientation(allowed, self, other)
  }

  claim result.all_distinct(each => each)
  claim result.first() == @oriented(Orientation.identity())

  var found = List<Pattern>()
  orientations = allowed.orientations()
  for at, orientation in orientations {
    invariant every done in orientations[..at] { found.has(@oriented(done)) }
    invariant if at == 0 { found.is_empty() } else { found.first() == @oriented(orientations[0]) }

    var pattern = @oriented(orientation)

    // A solid block may lie in 48 ways where its bare shape lies in one, so they share their cells.
    if found.first_where(other => other.shape == pattern.shape) is some(twin) {
      pattern.shape = twin.shape
    }

    found.push_unique(pattern)
  }

  found
}
