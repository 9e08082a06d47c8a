import gridmotion/cube { Axis, Direction, Orientation, all_orientations }

test "there are 48 orientations, and half of them are flipped" {
  expect Set.of(all_orientations).size == 48 and all_orientations.size == 48
  expect all_orientations.count(each => each.is_flipped()) == 24
  expect all_orientations[0] == Orientation.identity()
}

test "a positive quarter turn follows the right-hand rule" {
  expect Orientation.turn(:z).x == :plus_y
  expect Orientation.turn(:x).y == :plus_z
  expect Orientation.turn(:y).z == :plus_x
}

test "one more quarter is one more turn" (axis: Axis, quarters: i32) {
  next = Orientation.turn(axis, quarters).then(Orientation.turn(axis))
  expect next == Orientation.turn(axis, Int(quarters) + 1)
}

expect Orientation.turn(:x, Int.min_value()) == Orientation.identity()
expect Orientation.turn(:x, Int.max_value()) == Orientation.turn(:x, -1)

test "the order of two turns matters" {
  (about_x, about_z) = (Orientation.turn(:x), Orientation.turn(:z))
  expect about_z.then(about_x).x == :plus_z
  expect about_x.then(about_z).x == :plus_y
}

test "two flips make a half turn about the third axis" {
  expect Orientation.flip(:x).then(Orientation.flip(:y)) == Orientation.turn(:z, 2)
  expect Orientation.flip(:y).then(Orientation.flip(:z)) == Orientation.turn(:x, 2)
}

test "an inverse undoes its orientation" {
  orientation = each(all_orientations)
  expect orientation.then(orientation.inverse()) == Orientation.identity()
}
