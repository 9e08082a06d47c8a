// The terms that the claims on choices of allowed motions are written in.
part of square

// The identity counts as listed, whether or not it's written.
pub spec fn is_listed(orientation: Orientation, orientations: [Orientation]) -> Bool {
  orientation == Orientation.identity() or orientations.has(orientation)
}
