// The steps behind the claims and laws on kinds and tiles.
part of square

// A new kind has no symmetry that stone lacks, so this shows that it's flat.
proof fn stone_has_every_flat_symmetry() {
  claim every each: cube.Orientation { stone.has_symmetry(each) == (each.z == :plus_z) }
}

proof fn a_tile_stays_flat(orientation: cube.Orientation, flat: cube.Tile, other: cube.Tile) {
  require lies_flat(flat), orientation.z == :plus_z, orientation.takes(flat, other)
  claim lies_flat(other)
}
