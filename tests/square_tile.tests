import gridmotion/square { Kind, Motion, Orientation, Tile, all_orientations }

test "a moved arrow points where its direction went, and is never drawn flipped" (
  orientation: Orientation,
  motion: Motion,
) {
  arrow = Tile(Kind.pointing(1), orientation).moved(motion)
  expect arrow.orientation().x == orientation.x.moved(motion)
  expect not arrow.orientation().is_flipped() and arrow.kind() == Kind.pointing(1)
}

test "the fewer symmetries a flat kind has, the more tiles it makes" {
  handed = Kind(1, [Orientation.turn()])
  kinds = [Kind.plain(1), Kind.straight(1), Kind.pointing(1), Kind(1), handed]
  expect kinds.map(kind => Set.of(all_orientations.map(way => Tile(kind, way))).size)
    == [1, 2, 4, 8, 2]
}
