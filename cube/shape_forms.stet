// A shape's canonical form and its orientations. pattern_forms.stet has the same calls, so
// change the two together. One generic `canonical` was slower, and too hard to prove for patterns.
part of cube

// The one shape that stands for all those that an allowed motion can make of this one. It's at the
// origin, and is the least of them by `<`. Compare it, or use it as a key.
pub fn Shape.canonical(self, allowed: Allowed) -> Shape {
  claim result.is_at_origin() and allowed.relates(self, result)
  claim every other: Shape {
    if other.is_at_origin() and allowed.relates(self, other) { result <= other }
  } by {
    a_shapes_variant_is_an_orientation(allowed, self, other)
  }

  // Shapes are ordered by their bounds first, so most orientations lose before any cell is moved.
  orientations = allowed.orientations()
  first = orientations.min_by(orientation => @bounds_when(orientation)) else never
  var best = @oriented(first)
  for at, orientation in orientations {
    // The best so far is an allowed variant, and is no greater than any that has been tried.
    invariant best.is_at_origin() and allowed.relates(self, best)
    invariant best <= @oriented(first)
    invariant every done in orientations[..at] { best <= @oriented(done) }

    if orientation == first or @bounds_when(orientation) > best.bounds { continue }
    candidate = @oriented(orientation)
    proof values_are_in_one_order(candidate, best, @oriented(first))
    prove every done in orientations[..at] {
      if candidate < best { candidate <= @oriented(done) }
    } by {
      values_are_in_one_order(candidate, best, @oriented(done))
    }

    if candidate < best { best = candidate }
  }

  best
}

// Each different way that the shape can lie, at the origin. The first is the way it lies now.
pub fn Shape.orientations(self, allowed: Allowed) -> List<Shape> {
  claim every shape in result { shape.is_at_origin() and allowed.relates(self, shape) }
  claim every other: Shape {
    if other.is_at_origin() and allowed.relates(self, other) { result.has(other) }
  } by {
    a_shapes_variant_is_an_orientation(allowed, self, other)
  }

  claim result.all_distinct(each => each)
  claim result.first() == @oriented(Orientation.identity())

  var found = List<Shape>()
  orientations = allowed.orientations()
  for at, orientation in orientations {
    invariant every done in orientations[..at] { found.has(@oriented(done)) }
    invariant if at == 0 { found.is_empty() } else { found.first() == @oriented(orientations[0]) }

    found.push_unique(@oriented(orientation))
  }

  found
}
