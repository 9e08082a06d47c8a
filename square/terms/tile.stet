// The terms that the claims on kinds and tiles are written in.
part of square

pub spec fn Kind.has_symmetry(self, orientation: Orientation) -> Bool {
  @layer.has_symmetry(orientation.solid())
}

spec fn is_flat(kind: cube.Kind) -> Bool {
  every each: cube.Orientation {
    if kind.has_symmetry(each) { each.z == :plus_z }
  }
}

spec fn lies_flat(tile: cube.Tile) -> Bool {
  opaque
  is_flat(tile.kind()) and tile.orientation().z == :plus_z
}
