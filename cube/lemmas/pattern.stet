// The steps behind the claims and laws on patterns.
// The first group has its twins in shape.stet, in the same order.
part of cube

proof fn staying_put_keeps_a_pattern(pattern: Pattern) {
  claim Motion.identity().exact().carries_pattern(pattern, pattern)

  stay = Motion.identity().exact()
  staying_put_keeps_a_shape(pattern.shape.cells)
  prove every i, cell in pattern.shape.cells {
    every j, target in pattern.shape.cells {
      if stay.takes(cell, target) { stay.orientation.takes(pattern.tile(i), pattern.tile(j)) }
    }
  } by {
    an_unturned_tile_stays(pattern.tile(i))
  }
}

proof fn carrying_patterns_adds_up(first: Move, next: Move, a: Pattern, b: Pattern, c: Pattern) {
  require first.carries_pattern(a, b), next.carries_pattern(b, c)
  claim first.then(next).carries_pattern(a, c)

  both = first.then(next)
  carrying_shapes_adds_up(first, next, a.shape.cells, b.shape.cells, c.shape.cells)
  prove every i, x in a.shape.cells {
    every k, z in c.shape.cells {
      if both.takes(x, z) { both.orientation.takes(a.tile(i), c.tile(k)) }
    }
  } by {
    if b.shape.cells.find_where(y => first.takes(x, y)) is some(j) {
      the_last_step_is_left(first, next, x, b.shape.cells[j], z)
      prove first.orientation.takes(a.tile(i), b.tile(j))
      prove next.orientation.takes(b.tile(j), c.tile(k))
      turns_of_a_tile_add_up(a.tile(i), first.orientation, next.orientation)
    }
  }
}

proof fn carrying_patterns_goes_back(move: Move, a: Pattern, b: Pattern) {
  require move.carries_pattern(a, b)
  claim move.inverse().carries_pattern(b, a)

  back = move.inverse()
  carrying_shapes_goes_back(move, a.shape.cells, b.shape.cells)
  prove every j, y in b.shape.cells {
    every i, x in a.shape.cells {
      if back.takes(y, x) { back.orientation.takes(b.tile(j), a.tile(i)) }
    }
  } by {
    a_step_goes_back(move, x, y)
    prove move.orientation.takes(a.tile(i), b.tile(j))
    a_tile_turns_back(a.tile(i), move.orientation)
  }
}

proof fn a_move_makes_one_pattern(move: Move, from: Pattern, a: Pattern, b: Pattern) {
  require move.carries_pattern(from, a), move.carries_pattern(from, b)
  claim a == b

  a_move_makes_one_shape(move, from.shape(), a.shape(), b.shape())
  prove every j, target in a.shape.cells { a.tile(j) == b.tile(j) } by {
    if from.shape.cells.find_where(cell => move.takes(cell, target)) is some(i) {
      prove move.orientation.takes(from.tile(i), a.tile(j))
      prove move.orientation.takes(from.tile(i), b.tile(j))
    }
  }

  patterns_are_equal_by_cells_and_tiles(a, b)
}

proof fn a_pattern_lands_where_it_is_carried(motion: Motion, from: Pattern, to: Pattern) {
  require motion.exact().carries_pattern(from, to)
  claim from.moved(motion) == to

  carrying_takes_bounds(motion.exact(), from.shape(), to.shape())
  a_box_lands_where_it_is_taken(motion, from.bounds(), to.bounds())
  a_move_makes_one_pattern(motion.exact(), from, from.moved(motion), to)
}

proof fn relating_patterns_adds_up(allowed: Allowed, a: Pattern, b: Pattern, c: Pattern) {
  require allowed.relates_patterns(a, b), allowed.relates_patterns(b, c)
  claim allowed.relates_patterns(a, c)

  prove every first: Move {
    every next: Move {
      if allowed.permits(first.orientation)
          and first.carries_pattern(a, b)
          and allowed.permits(next.orientation)
          and next.carries_pattern(b, c) {
        allowed.relates_patterns(a, c)
      }
    }
  } by {
    carrying_patterns_adds_up(first, next, a, b, c)
  }
}

proof fn relating_patterns_goes_back(allowed: Allowed, a: Pattern, b: Pattern) {
  require allowed.relates_patterns(a, b)
  claim allowed.relates_patterns(b, a)

  prove every move: Move {
    if allowed.permits(move.orientation) and move.carries_pattern(a, b) {
      allowed.relates_patterns(b, a)
    }
  } by {
    carrying_patterns_goes_back(move, a, b)
    permitting_goes_back(allowed, move.orientation)
  }
}

proof fn a_patterns_variant_is_an_orientation(allowed: Allowed, pattern: Pattern, other: Pattern) {
  require other.shape().is_at_origin(), allowed.relates_patterns(pattern, other)
  claim any orientation in allowed.orientations() { other == pattern.oriented(orientation) }

  prove every move: Move {
    if move.carries_pattern(pattern, other) { other == pattern.oriented(move.orientation) }
  } by {
    carrying_takes_bounds(move, pattern.shape(), other.shape())
    a_move_makes_one_pattern(move, pattern, other, pattern.oriented(move.orientation))
  }
}

// The rest have no twins.

proof fn spots_make_a_shape(
  move: Move,
  from: Pattern,
  spots: [Spot],
  cells: [Cell],
  bounds: Cuboid,
) {
  require move.carries_picks(from, spots), move.takes_box(from.bounds(), bounds)
  require cells == spots.map(spot => spot.cell)
  claim move.carries(from.shape.cells, cells)
    and bounds.is_tight_around(cells)
    and bounds.span().fits()

  bounds_follow_cells(move, from.shape.cells, from.bounds(), cells, bounds)
}

proof fn spots_make_a_tile_list(
  move: Move,
  from: Pattern,
  spots: [Spot],
  palette: [Tile],
  picks: [u32],
) {
  require move.carries_picks(from, spots), picks == spots.map(spot => spot.pick)
  require palette.size == from.tiles.palette.size
  require every i, tile in from.tiles.palette { move.orientation.takes(tile, palette[i]) }
  claim palette.all_distinct(tile => tile) and picks_every_place(picks, palette.size)
  claim every i, cell in from.shape.cells {
    every j, spot in spots {
      if move.takes(cell, spot.cell) { picks[j] == from.tiles.picks[i] }
    }
  }

  prove every j in 0..palette.size {
    every i in 0..j { palette[i] != palette[j] }
  } by {
    (a, b) = (from.tiles.palette[i], from.tiles.palette[j])
    keeps_tiles_apart(move.orientation, a, palette[i], b, palette[j])
  }

  prove every a in from.shape.cells {
    every b in from.shape.cells {
      every spot in spots {
        if move.takes(a, spot.cell) and move.takes(b, spot.cell) { a == b }
      }
    }
  } by {
    keeps_cells_apart(move, a, spot.cell, b, spot.cell)
  }
}
