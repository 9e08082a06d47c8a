// What becomes of a square kind or pattern when `solid()` takes it into space.
import gridmotion/cube
import gridmotion/square { Cell, Kind, Motion, Pattern, Tile }

test "a square kind keeps just its flat symmetries" {
  flat = [Kind.plain(1), Kind.pointing(1), Kind.straight(1)]
  cubic = [cube.Kind.plain(1), cube.Kind.pointing(1), cube.Kind.straight(1)]
  expect flat.map(kind => kind.solid().symmetries().size) == [8, 2, 4]
  expect cubic.map(kind => kind.symmetries().size) == [48, 8, 16]
}

test "an L of flat stone can't be turned over onto its mirror image, though its bare shape can" {
  cells = [Cell(0, 0), Cell(0, 1), Cell(0, 2), Cell(1, 0)]
  flat = Pattern(cells.map(cell => (cell, Tile(Kind.plain(1)))))
  flat_mirrored = flat.moved(Motion.flip(:x))
  (ell, mirrored) = (flat.solid(), flat_mirrored.solid())
  expect ell.motion_onto(mirrored, :turns) is none
  expect ell.shape().motion_onto(mirrored.shape(), :turns) is not none
  expect ell.canonical(:turns_and_flips) == mirrored.canonical(:turns_and_flips)
  expect ell.orientations(:turns).size == 24 and ell.orientations(:turns_and_flips).size == 48
}
