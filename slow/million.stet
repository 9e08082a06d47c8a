// Times each call on builds of about a million cells, beside the same call on their bare shapes.
// Run it by `stet build slow/million.stet -o tmp/million && tmp/million`.
import random
import gridmotion/cube {
  Cell, Cuboid, Kind, Motion, Orientation, Pattern, Shape, Tile, all_orientations,
}

fn timed<E>(call: fn() -> Int fails E) -> (Duration, Int) fails E {
  start = Clock.monotonic()
  answer = call()
  (Clock.monotonic() - start, answer)
}

// The answers are printed so that the compiler can't drop the work.
fn report(name: Str, bare: (Duration, Int), tiled: (Duration, Int)) {
  ratio = (tiled.0.float_seconds() / bare.0.float_seconds()).to_fixed(1)
  Console.print(
    "  {name.pad_end(12)} {ratio}x: {tiled.0.ms()} ms to {bare.0.ms()} ms, giving {tiled.1} and {bare.1}"
  )
}

fn compare(title: Str, entries: [(Cell, Tile)]) {
  Console.print(title)
  cells = entries.map(entry => entry.0)
  report(
    "new",
    timed(() => Shape(cells).cells.size),
    timed(() => Pattern(entries).shape().cells.size),
  )

  (shape, pattern) = (Shape(cells), Pattern(entries))
  last = Motion { orientation: all_orientations[47] }
  for (name, motion) in [("shifted", Motion.shift(1, 2, 3)), ("turned", last)] {
    report(
      name,
      timed(() => shape.moved(motion).cells[0].x),
      timed(() => pattern.moved(motion).shape().cells[0].x),
    )
    target = pattern.moved(motion)
    report(
      "onto {name}",
      timed(() => Int(shape.motion_onto(target.shape(), :turns_and_flips) is not none)),
      timed(() => Int(pattern.motion_onto(target, :turns_and_flips) is not none)),
    )
  }

  var changed = copy entries
  changed[entries.size * 2 / 3].1 = Tile(Kind(99))
  other = Pattern(changed).moved(last)
  report(
    "onto changed",
    timed(() => Int(shape.motion_onto(other.shape(), :turns_and_flips) is not none)),
    timed(() => Int(pattern.motion_onto(other, :turns_and_flips) is not none)),
  )

  report(
    "canonical",
    timed(() => shape.canonical(:turns_and_flips).cells.size),
    timed(() => pattern.canonical(:turns_and_flips).shape().cells.size),
  )
  report(
    "symmetries",
    timed(() => shape.symmetries(:turns_and_flips).size),
    timed(() => pattern.symmetries(:turns_and_flips).size),
  )
  report(
    "orientations",
    timed(() => shape.orientations(:turns_and_flips).size),
    timed(() => pattern.orientations(:turns_and_flips).size),
  )
}

fn with_random_tiles(cells: [Cell], edit rng: random.Rng) -> List<(Cell, Tile)> {
  kinds = List.filled_by(40, number => match number % 5 {
    0 => Kind.plain(number)
    1 => Kind.pointing(number)
    2 => Kind.straight(number)
    3 => Kind(number, [Orientation.flip(:y)])
    else => Kind(number)
  })

  cells.map(cell => (cell, Tile(kinds[rng.below(40)], all_orientations[rng.below(48)])))
}

fn block(side: Int) -> List<Cell> {
  List.filled_by(side.pow(3), i => Cell(i / side / side, i / side % side, i % side))
}

// Five markers in a block of stone, with 16, 8, 4, 2 and 1 symmetric copies. Many orientations
// nearly match, and what rules out one of them doesn't rule out the next.
fn nearly_symmetric() -> List<(Cell, Tile)> {
  var entries = block(100).map(cell => (cell, Tile(Kind.plain(0))))
  middle = Cuboid.between(Cell(0, 0, 0), Cell(99, 99, 99)).center()
  ways = [Orientation.flip(:x), Orientation.flip(:y), Orientation.flip(:z), Orientation.turn(:x)]
  for marker in 0..=4 {
    for way in Kind(0, ways[..4 - marker]).symmetries() {
      cell = Cell(1 + 9 * marker, 20 + marker, 30 + marker)
        .moved(Motion { orientation: way }.about(middle))
      entries[cell.x * 10_000 + cell.y * 100 + cell.z].1 = Tile(Kind.plain(1 + marker))
    }
  }

  entries
}

fn main() {
  var rng = random.new(1)
  compare("A block", with_random_tiles(block(100), edit rng))

  var stone = block(100).map(cell => (cell, Tile(Kind.plain(1))))
  compare("A block of stone", stone)
  stone[876_543].1 = Tile(Kind(2))
  compare("A block of stone with one door", stone)
  compare("A block of stone with nearly symmetric markers", nearly_symmetric())

  ball =
    block(125).filter(c => (c.x - 62).pow(2) + (c.y - 62).pow(2) + (c.z - 62).pow(2) <= 62 * 62)
  compare("A ball", with_random_tiles(ball, edit rng))

  cloud = List.filled_by(1_000_000, i => Cell(rng.below(1_000_000), i, rng.below(1_000_000)))
  compare("A cloud, in no order", with_random_tiles(cloud, edit rng))
}
