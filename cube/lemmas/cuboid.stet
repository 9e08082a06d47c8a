// The steps behind the claims and laws on boxes.
part of cube

proof fn stays_inside(move: Move, box: Cuboid, moved: Cuboid, cell: Cell, target: Cell) {
  require move.takes_box(box, moved), move.takes(cell, target), box.has(cell)
  claim moved.has(target)
}

proof fn stays_level(
  move: Move,
  box: Cuboid,
  moved: Cuboid,
  cell: Cell,
  target: Cell,
  side: Direction,
) {
  require move.takes_box(box, moved), move.takes(cell, target)
  require box.is_touched(move.orientation.inverse().apply(side), cell)
  claim moved.is_touched(side, target)
}

proof fn levels_settle_a_box(move: Move, a: Cuboid, b: Cuboid) {
  require every side: Direction {
    b.level(side) == a.level(move.orientation.inverse().apply(side)) + move.shift.toward(side)
  }

  claim move.takes_box(a, b)

  back = move.orientation.inverse()
  prove b.level(:plus_x) == a.level(back.apply(:plus_x)) + move.shift.toward(:plus_x)
  prove b.level(:plus_y) == a.level(back.apply(:plus_y)) + move.shift.toward(:plus_y)
  prove b.level(:plus_z) == a.level(back.apply(:plus_z)) + move.shift.toward(:plus_z)
  prove b.level(:minus_x) == a.level(back.apply(:minus_x)) + move.shift.toward(:minus_x)
  prove b.level(:minus_y) == a.level(back.apply(:minus_y)) + move.shift.toward(:minus_y)
  prove b.level(:minus_z) == a.level(back.apply(:minus_z)) + move.shift.toward(:minus_z)
}

proof fn a_box_lands_where_it_is_taken(motion: Motion, from: Cuboid, to: Cuboid) {
  require motion.exact().takes_box(from, to)
  claim from.moved(motion) == to
}

proof fn a_box_fits_if_its_corners_do(motion: Motion, a: Cell, b: Cell) {
  spec box = Cuboid.between(a, b)

  require motion.image(a.exact()).fits(), motion.image(b.exact()).fits()

  claim motion.image(box.low.exact()).fits() and motion.image(box.high.exact()).fits()
}

proof fn a_box_follows_its_corners(motion: Motion, a: Cell, b: Cell) {
  claim if Cuboid.between(a, b).moved(motion) returns moved {
    moved == Cuboid.between(a.moved(motion), b.moved(motion))
  }
}

proof fn spans_turn_back(orientation: Orientation, from: Cuboid, to: Cuboid) {
  require to.span() == orientation.image(from.span()).magnitudes()
  claim from.span() == orientation.inverse().image(to.span()).magnitudes()
}
