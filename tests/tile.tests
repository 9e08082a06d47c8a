import gridmotion/cube { Kind, Motion, Orientation, Tile, all_orientations }

test "tiles are equal exactly when they look the same" (
  drawn: List<Orientation>,
  orientation: Orientation,
) {
  kind = Kind(1, drawn.first_items(each(0, 1, 2)))
  tile = Tile(kind, orientation)
  alike = kind.symmetries().map(symmetry => symmetry.then(orientation))
  for other in all_orientations { expect (Tile(kind, other) == tile) == alike.has(other) }

  expect tile.kind() == kind and alike.has(tile.orientation())
  expect (tile.orientation() == Orientation.identity()) == alike.has(Orientation.identity())
  expect tile.orientation().is_flipped() == alike.all(other => other.is_flipped())
}

expect Tile(Kind(1)) != Tile(Kind(2)) and Tile(Kind.plain(1)) != Tile(Kind.pointing(1))

test "a moved tile has its old orientation followed by the motion's" (
  symmetry: Orientation,
  orientation: Orientation,
  motion: Motion,
) {
  kind = Kind(1, [symmetry])
  expect Tile(kind, orientation).moved(motion) == Tile(kind, orientation.then(motion.orientation))
}

test "a moved arrow points where its direction went" (orientation: Orientation, motion: Motion) {
  arrow = Tile(Kind.pointing(1), orientation)
  expect arrow.moved(motion).orientation().x == orientation.x.moved(motion)
}

test "the fewer symmetries a kind has, the more tiles it makes" {
  handed = Kind(1, [Orientation.turn(:x), Orientation.turn(:z)])
  kinds = [Kind.plain(1), Kind.straight(1), Kind.pointing(1), Kind(1), handed]
  expect kinds.map(kind => Set.of(all_orientations.map(way => Tile(kind, way))).size)
    == [1, 3, 6, 48, 2]
}
