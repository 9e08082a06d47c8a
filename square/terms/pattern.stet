// The terms that the claims on patterns are written in.
part of square

spec fn is_a_layer(pattern: cube.Pattern) -> Bool {
  pattern.bounds().low.z == 0 and pattern.bounds().high.z == 0 and has_flat_tiles(pattern)
}

spec fn has_flat_tiles(pattern: cube.Pattern) -> Bool {
  opaque
  every i in 0..pattern.shape().cells.size { lies_flat(pattern.tile(i)) }
}
