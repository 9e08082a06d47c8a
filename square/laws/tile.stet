// The laws of kinds and tiles.
part of square

pub proof fn flat_kinds_are_equal_by_number_and_symmetries(a: Kind, b: Kind) {
  claim (a == b) == (a.number() == b.number() and a.symmetries() == b.symmetries())

  if a.number() == b.number() and a.symmetries() == b.symmetries() {
    cube.kinds_are_equal_by_number_and_symmetries(a.solid(), b.solid())
  }
}

pub proof fn flat_tiles_are_equal_exactly_when_alike(
  kind: Kind,
  a: Orientation,
  other: Kind,
  b: Orientation,
) {
  claim (Tile(kind, a) == Tile(other, b))
    == (kind == other and kind.solid().looks_alike(a.solid(), b.solid()))

  cube.tiles_are_equal_exactly_when_alike(kind.solid(), a.solid(), other.solid(), b.solid())
}
