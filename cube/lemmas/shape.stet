// The steps behind the claims and laws on shapes.
// The first group has its twins in pattern.stet, in the same order.
part of cube

proof fn staying_put_keeps_a_shape(cells: [Cell]) {
  claim Motion.identity().exact().carries(cells, cells)
}

proof fn carrying_shapes_adds_up(first: Move, next: Move, a: [Cell], b: [Cell], c: [Cell]) {
  require first.carries(a, b), next.carries(b, c)
  claim first.then(next).carries(a, c)

  prove every x in a {
    every y in b {
      every z in c {
        if first.takes(x, y) and next.takes(y, z) { first.then(next).takes(x, z) }
      }
    }
  } by {
    steps_add_up(first, next, x, y, z)
  }
}

proof fn carrying_shapes_goes_back(move: Move, a: [Cell], b: [Cell]) {
  require move.carries(a, b)
  claim move.inverse().carries(b, a)

  prove every x in a {
    every y in b { move.inverse().takes(y, x) == move.takes(x, y) }
  } by {
    a_step_goes_back(move, x, y)
  }
}

proof fn a_move_makes_one_shape(move: Move, shape: Shape, a: Shape, b: Shape) {
  require move.carries(shape.cells, a.cells), move.carries(shape.cells, b.cells)
  claim a == b

  carrying_takes_bounds(move, shape, a)
  carrying_takes_bounds(move, shape, b)
  prove every cell in shape.cells {
    every x in a.cells {
      every y in b.cells {
        if move.takes(cell, x) and move.takes(cell, y) { x == y }
      }
    }
  }

  same_members_sorted(a.cells, b.cells, (x, y) => x < y)
}

proof fn a_shape_lands_where_it_is_carried(motion: Motion, from: Shape, to: Shape) {
  require motion.exact().carries(from.cells, to.cells)
  claim from.moved(motion) == to

  carrying_takes_bounds(motion.exact(), from, to)
  a_box_lands_where_it_is_taken(motion, from.bounds, to.bounds)
  a_move_makes_one_shape(motion.exact(), from, from.moved(motion), to)
}

proof fn relating_shapes_adds_up(allowed: Allowed, a: Shape, b: Shape, c: Shape) {
  require allowed.relates(a, b), allowed.relates(b, c)
  claim allowed.relates(a, c)

  prove every first: Move {
    every next: Move {
      if allowed.permits(first.orientation)
          and first.carries(a.cells, b.cells)
          and allowed.permits(next.orientation)
          and next.carries(b.cells, c.cells) {
        allowed.relates(a, c)
      }
    }
  } by {
    carrying_shapes_adds_up(first, next, a.cells, b.cells, c.cells)

    // The two moves in turn are the one that joins the ends.
    relates_by(allowed, first.then(next), a, c)
  }
}

proof fn relating_shapes_goes_back(allowed: Allowed, a: Shape, b: Shape) {
  require allowed.relates(a, b)
  claim allowed.relates(b, a)

  prove every move: Move {
    if allowed.permits(move.orientation) and move.carries(a.cells, b.cells) {
      allowed.relates(b, a)
    }
  } by {
    carrying_shapes_goes_back(move, a.cells, b.cells)
    permitting_goes_back(allowed, move.orientation)
  }
}

proof fn a_shapes_variant_is_an_orientation(allowed: Allowed, shape: Shape, other: Shape) {
  require other.is_at_origin(), allowed.relates(shape, other)
  claim any orientation in allowed.orientations() { other == shape.oriented(orientation) }

  prove every move: Move {
    if move.carries(shape.cells, other.cells) { other == shape.oriented(move.orientation) }
  } by {
    is_oriented_by(move, shape, other)
  }
}

// The rest have no twins.

proof fn bounds_follow_cells(
  move: Move,
  cells: [Cell],
  box: Cuboid,
  targets: [Cell],
  moved: Cuboid,
) {
  require move.carries(cells, targets), box.is_tight_around(cells), move.takes_box(box, moved)
  claim moved.is_tight_around(targets)

  prove every cell in cells {
    every target in targets {
      if move.takes(cell, target) { moved.has(target) }
    }
  } by {
    stays_inside(move, box, moved, cell, target)
  }

  prove every side: Direction {
    any target in targets { moved.is_touched(side, target) }
  } by {
    from = move.orientation.inverse().apply(side)
    if cells.first_where(cell => box.is_touched(from, cell)) is some(cell) {
      if targets.first_where(target => move.takes(cell, target)) is some(target) {
        stays_level(move, box, moved, cell, target, side)
      }
    }
  }
}

proof fn relates_by(allowed: Allowed, move: Move, a: Shape, b: Shape) {
  require allowed.permits(move.orientation), move.carries(a.cells, b.cells)
  claim allowed.relates(a, b)
}

// A move that carries one shape onto another also takes the one's bounds to the other's.
internal proof fn carrying_takes_bounds(move: Move, a: Shape, b: Shape) {
  require move.carries(a.cells, b.cells)
  claim move.takes_box(a.bounds, b.bounds)

  prove every side: Direction {
    b.bounds.level(side)
      == a.bounds.level(move.orientation.inverse().apply(side)) + move.shift.toward(side)
  } by {
    reaches_as_far(move, a, b, side)
  }

  levels_settle_a_box(move, a.bounds, b.bounds)
}

proof fn reaches_as_far(move: Move, a: Shape, b: Shape, side: Direction) {
  require move.carries(a.cells, b.cells)

  spec from = move.orientation.inverse().apply(side)
  claim b.bounds.level(side) == a.bounds.level(from) + move.shift.toward(side)

  prove every cell in a.cells {
    every target in b.cells {
      if move.takes(cell, target) {
        target.exact().toward(side) == cell.exact().toward(from) + move.shift.toward(side)
      }
    }
  } by {
    moves_as_far(move, cell, target, side)
  }

  level_is_furthest(a, from)
  level_is_furthest(b, side)
}

proof fn level_is_furthest(shape: Shape, side: Direction) {
  claim every cell in shape.cells { cell.exact().toward(side) <= shape.bounds.level(side) }
  claim any cell in shape.cells { cell.exact().toward(side) == shape.bounds.level(side) }
}

proof fn is_oriented_by(move: Move, shape: Shape, other: Shape) {
  require move.carries(shape.cells, other.cells), other.is_at_origin()
  claim other == shape.oriented(move.orientation)

  carrying_takes_bounds(move, shape, other)
  a_move_makes_one_shape(move, shape, other, shape.oriented(move.orientation))
}

// This serves for patterns too.
proof fn values_are_in_one_order<T: Ordered + Exact>(a: T, b: T, c: T) {
  claim if a <= b and b <= c { a <= c }
  claim (a < b) == not (b <= a)
  claim if a <= b and b <= a { a == b }
}
