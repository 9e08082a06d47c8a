part of cube

// The shape turned this way, with the low corner of its bounds at (0, 0, 0).
pub fn Shape.oriented(self, orientation: Orientation) -> Shape {
  claim result.is_at_origin() and result.bounds == @bounds_when(orientation)
  claim Move.placing(orientation, @bounds, result.bounds.low.exact()).carries(@cells, result.cells)

  @refilled(orientation, @bounds_when(orientation))
}

// The one shape that stands for all those that an allowed motion can make of this one. It's at the
// origin, and is the least of them by `<`. Compare it, or use it as a key.
pub fn Shape.canonical(self, allowed: Allowed) -> Shape {
  claim result.is_at_origin() and allowed.relates(self, result)
  claim every other: Shape {
    if other.is_at_origin() and allowed.relates(self, other) { result <= other }
  } by {
    is_least_of_its_kind(self, allowed, result, other)
  }

  // Shapes are ordered by their bounds first, so most orientations lose before any cell is moved.
  orientations = allowed.orientations()
  first = orientations.min_by(orientation => @bounds_when(orientation)) else never
  var best = @oriented(first)
  for at, orientation in orientations {
    // The best so far is an allowed variant, and is no greater than any that has been tried.
    invariant best.is_at_origin() and allowed.relates(self, best)
    invariant best <= @oriented(first)
    invariant every done in orientations[..at] { best <= @oriented(done) }

    if orientation == first or @bounds_when(orientation) > best.bounds { continue }
    candidate = @oriented(orientation)
    proof shapes_are_in_one_order(candidate, best, @oriented(first))
    prove every done in orientations[..at] {
      if candidate < best { candidate <= @oriented(done) }
    } by {
      shapes_are_in_one_order(candidate, best, @oriented(done))
    }

    if candidate < best { best = candidate }
  }

  best
}

// The bounds that `oriented` gives.
fn Shape.bounds_when(self, orientation: Orientation) -> Cuboid {
  claim result.low == Cell(0, 0, 0)
    and result.span() == orientation.image(@bounds.span()).magnitudes()

  Cuboid { low, high } = @bounds
  (x, y, z) = (high.x - low.x, high.y - low.y, high.z - low.z)
  Cuboid {
    low: Cell(0, 0, 0),
    high: Cell {
      x: Int(orientation.coordinate(:x, x, y, z).abs()),
      y: Int(orientation.coordinate(:y, x, y, z).abs()),
      z: Int(orientation.coordinate(:z, x, y, z).abs()),
    },
  }
}
