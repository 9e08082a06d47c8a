// The terms that the claims on sets of orientations are written in.
part of cube

// Whether it has the identity, and every combination of its members.
spec fn OrientationSet.is_complete(self) -> Bool {
  opaque
  @has(Orientation.identity()) and every first: Orientation {
    every next: Orientation {
      if @has(first) and @has(next) { @has(first.then(next)) }
    }
  }
}

spec fn OrientationSet.is_within(self, other: OrientationSet) -> Bool {
  every orientation: Orientation {
    if @has(orientation) { other.has(orientation) }
  }
}
