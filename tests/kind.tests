import gridmotion/cube { Kind, Orientation, all_orientations }
import ./lists { generated_by }

test "a kind's symmetries are all that some sequence of the listed ones can do" (
  number: Int,
  drawn: List<Orientation>,
) {
  // More than a few nearly always make all 48.
  seeds = drawn.first_items(each(1, 2, 3, drawn.size))
  kind = Kind(number, seeds)
  reached = generated_by(seeds)
  expect Set.of(kind.symmetries()) == Set.of(reached)
  expect kind.symmetries().size == reached.size and kind.symmetries()[0] == Orientation.identity()
  expect kind.number() == number and kind == Kind(number, kind.symmetries().reversed())
}

test "the ready-made kinds have the symmetries that their names say" {
  orientation = each(all_orientations)
  expect Kind.plain(1).symmetries().has(orientation)
  expect Kind.pointing(1).symmetries().has(orientation) == (orientation.x == :plus_x)
  expect Kind.straight(1).symmetries().has(orientation) == (orientation.x is :plus_x | :minus_x)
  expect [Kind.plain(7), Kind.pointing(8), Kind.straight(9)].map(k => k.number()) == [7, 8, 9]
}

expect Kind(1) != Kind(2) and Kind(1) != Kind.plain(1)
expect Kind(1, [Orientation.turn(:x), Orientation.turn(:z)]).symmetries().size == 24
