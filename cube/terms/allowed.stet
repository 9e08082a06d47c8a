// The terms that the claims on choices of allowed motions are written in.
part of cube

// Whether everything stays as high as it was. A point with three different coordinates settles it.
pub spec fn Orientation.keeps_heights(self, up: Axis) -> Bool {
  probe = Vector { x: 1, y: 2, z: 3 }
  @image(probe).along(up) == probe.along(up)
}

// The identity counts as listed, whether or not it's written.
pub spec fn is_listed(orientation: Orientation, orientations: [Orientation]) -> Bool {
  orientation == Orientation.identity() or orientations.has(orientation)
}

spec fn Allowed.permits_the_same_as(self, other: Allowed) -> Bool {
  every each: Orientation { @permits(each) == other.permits(each) }
}
