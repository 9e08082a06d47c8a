import gridmotion/square { Kind, Orientation }

test "flat kinds are equal when their numbers and completed sets are" {
  (turn, flip_x, flip_y) = (Orientation.turn(), Orientation.flip(:x), Orientation.flip(:y))
  expect Kind(1, [turn]) == Kind(1, [Orientation.turn(3)])
  expect Kind(1, [turn]) != Kind(2, [turn])
  expect Kind(1, [turn]) != Kind.plain(1)
  expect Kind(1, [turn, flip_x]) == Kind.plain(1)
  expect Kind(2, [flip_y]) == Kind.pointing(2)
  expect Kind(3, [flip_x, flip_y]) == Kind.straight(3)
  expect Kind.pointing(-5).number() == -5
  expect Kind.pointing(-5).symmetries() == [Orientation.identity(), flip_y]
}
