// The steps behind the claims and laws on patterns.
part of square

proof fn flat_entries_make_a_layer(entries: [(cube.Cell, cube.Tile)], pattern: cube.Pattern) {
  require every entry in entries { entry.0.z == 0 and lies_flat(entry.1) }
  require every i, cell in pattern.shape().cells { entries.has((cell, pattern.tile(i))) }
  claim is_a_layer(pattern)
}

proof fn stays_a_layer(allowed: Allowed, flat: cube.Pattern, other: cube.Pattern) {
  require is_a_layer(flat),
    allowed.solid().relates_patterns(flat, other),
    other.shape().is_at_origin()
  claim is_a_layer(other)

  stays_flat(allowed, flat.shape(), other.shape())
  prove every move: cube.Move {
    if move.orientation.z == :plus_z and move.carries_pattern(flat, other) { has_flat_tiles(other) }
  } by {
    tiles_stay_flat(move, flat, other)
  }
}

proof fn tiles_stay_flat(move: cube.Move, flat: cube.Pattern, other: cube.Pattern) {
  require has_flat_tiles(flat), move.orientation.z == :plus_z, move.carries_pattern(flat, other)
  claim has_flat_tiles(other)

  prove every j, target in other.shape().cells { lies_flat(other.tile(j)) } by {
    if flat.shape().cells.find_where(cell => move.takes(cell, target)) is some(i) {
      a_tile_stays_flat(move.orientation, flat.tile(i), other.tile(j))
    }
  }
}
