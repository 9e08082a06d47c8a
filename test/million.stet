// Checks the answers for a build of a million cells on each grid. slow/million.stet has the
// timings.
import gridmotion/cube
import gridmotion/square

fn check(holds: Bool, rule: Str) {
  if not holds { panic("a million cells broke this rule: {rule}") }
}

fn check_a_block() {
  kinds = List.filled_by(37, n => if n % 2 == 0 { cube.Kind(n) } else { cube.Kind.pointing(n) })
  entries = List.filled_by(1_000_000, i => {
    tile = cube.Tile(kinds[i % 37], cube.all_orientations[i % 48])
    (cube.Cell(i / 10_000, i / 100 % 100, i % 100), tile)
  })

  block = cube.Pattern(entries.reversed())
  check(block.entries() == entries, "its entries are in order")

  motion = cube.Motion.turn(:z, -1).then(cube.Motion.shift(1, 2, 3))
  (moved, upright) = (block.moved(motion), cube.Allowed.upright_turns(:z))
  check(
    entries.all(((cell, tile)) => moved.tile_at(cell.moved(motion)) == tile.moved(motion)),
    "each tile is moved",
  )
  check(block.motion_onto(moved, :turns_and_flips) == motion, "the motion is found")
  check(block.symmetries(:turns_and_flips).size == 1, "it has one symmetry")
  check(block.orientations(upright).min() == moved.canonical(upright), "it keeps its form")

  grain = cube.Allowed.only([cube.Orientation.turn(:z, 2)])
  check(block.motion_onto(moved, grain) is none, "an unlisted turn isn't made")
  check(block.symmetries(grain).size == 1, "it has one listed symmetry")
  check(block.shape().symmetries(grain).size == 2, "its bare shape has two")
}

fn check_a_map() {
  map = square.Pattern(List.filled_by(1_000_000, i => {
    tile = square.Tile(square.Kind.pointing(i % 37), square.all_orientations[i % 8])
    (square.Cell(i % 1000, i / 1000), tile)
  }))

  motion = square.Motion.flip(:x).then(square.Motion.turn())
  moved = map.moved(motion)
  check(moved.moved(motion.inverse()) == map, "the inverse puts it back")
  check(map.motion_onto(moved, :turns_and_flips) == motion, "the flat motion is found")
  check(map.canonical(:turns) != moved.canonical(:turns), "its mirror image has another form")

  side_view = square.Allowed.only([square.Orientation.flip(:x)])
  mirrored = map.moved(square.Motion.flip(:x))
  check(map.orientations(side_view).min() == mirrored.canonical(side_view), "a listed flip is made")
}

fn main() {
  check_a_block()
  check_a_map()
}
