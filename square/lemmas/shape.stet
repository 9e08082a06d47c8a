// The steps behind the claims and laws on shapes.
part of square

proof fn stays_flat(allowed: Allowed, flat: cube.Shape, other: cube.Shape) {
  require flat.bounds.low.z == flat.bounds.high.z, allowed.solid().relates(flat, other)
  claim other.bounds.low.z == other.bounds.high.z

  prove every move: cube.Move {
    if move.orientation.z == :plus_z and move.carries(flat.cells, other.cells) {
      other.bounds.low.z == other.bounds.high.z
    }
  } by {
    cube.carrying_takes_bounds(move, flat, other)
  }
}
