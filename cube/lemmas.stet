// The steps behind the claims on shapes.
part of cube

proof fn bounds_follow_cells(
  move: Move,
  cells: [Cell],
  box: Cuboid,
  targets: [Cell],
  moved: Cuboid,
) {
  require move.carries(cells, targets), box.is_tight_around(cells), move.takes_box(box, moved)
  claim moved.is_tight_around(targets)

  prove every cell in cells {
    every target in targets {
      if move.takes(cell, target) { moved.has(target) }
    }
  } by {
    stays_inside(move, box, moved, cell, target)
  }

  prove every side: Direction {
    any target in targets { moved.is_touched(side, target) }
  } by {
    from = move.orientation.inverse().apply(side)
    if cells.first_where(cell => box.is_touched(from, cell)) is some(cell) {
      if targets.first_where(target => move.takes(cell, target)) is some(target) {
        stays_level(move, box, moved, cell, target, side)
      }
    }
  }
}

proof fn stays_inside(move: Move, box: Cuboid, moved: Cuboid, cell: Cell, target: Cell) {
  require move.takes_box(box, moved), move.takes(cell, target), box.has(cell)
  claim moved.has(target)
}

proof fn stays_level(
  move: Move,
  box: Cuboid,
  moved: Cuboid,
  cell: Cell,
  target: Cell,
  side: Direction,
) {
  require move.takes_box(box, moved), move.takes(cell, target)
  require box.is_touched(move.orientation.inverse().apply(side), cell)
  claim moved.is_touched(side, target)
}

proof fn keeps_cells_apart(move: Move, a: Cell, a_target: Cell, b: Cell, b_target: Cell) {
  require move.takes(a, a_target), move.takes(b, b_target)
  claim (a == b) == (a_target == b_target)
}
