// The laws of patterns.
part of cube

pub proof fn patterns_are_equal_by_cells_and_tiles(a: Pattern, b: Pattern) {
  require a.shape() == b.shape(), every i in 0..a.shape().cells.size { a.tile(i) == b.tile(i) }
  claim a == b

  same_members_sorted(a.tiles.palette, b.tiles.palette, (x, y) => x < y)
}

pub proof fn composing_moves_patterns_in_order(first: Motion, next: Motion, pattern: Pattern) {
  claim if first.then(next) returns both
      and pattern.moved(first) returns between
      and between.moved(next) returns end {
    pattern.moved(both) == end
  }

  if first.then(next) returns both
      and pattern.moved(first) returns between
      and between.moved(next) returns end {
    carrying_patterns_adds_up(first.exact(), next.exact(), pattern, between, end)
    prove both.exact() == first.exact().then(next.exact())
    a_pattern_lands_where_it_is_carried(both, pattern, end)
  }
}

pub proof fn an_inverse_puts_patterns_back(motion: Motion, pattern: Pattern) {
  claim if motion.inverse() returns back and pattern.moved(motion) returns moved {
    moved.moved(back) == pattern
  }

  if motion.inverse() returns back and pattern.moved(motion) returns moved {
    carrying_patterns_goes_back(motion.exact(), pattern, moved)
    prove back.exact() == motion.exact().inverse()
    a_pattern_lands_where_it_is_carried(back, moved, pattern)
  }
}

pub proof fn pattern_forms_match_exactly_when_related(allowed: Allowed, a: Pattern, b: Pattern) {
  claim (a.canonical(allowed) == b.canonical(allowed)) == allowed.relates_patterns(a, b)

  (a_form, b_form) = (a.canonical(allowed), b.canonical(allowed))

  // Related patterns have the same variants, so each one's form is no greater than the other's.
  if allowed.relates_patterns(a, b) {
    relating_patterns_goes_back(allowed, a, b)
    relating_patterns_adds_up(allowed, a, b, b_form)
    relating_patterns_adds_up(allowed, b, a, a_form)
    prove a_form <= b_form and b_form <= a_form
    values_are_in_one_order(a_form, b_form, a_form)
  }

  // Patterns that share a form are joined by going from one to the form, and back to the other.
  if a_form == b_form {
    relating_patterns_goes_back(allowed, b, b_form)
    relating_patterns_adds_up(allowed, a, a_form, b)
  }
}

pub proof fn a_form_has_the_bare_shapes_form(allowed: Allowed, pattern: Pattern) {
  claim pattern.canonical(allowed).shape() == pattern.shape().canonical(allowed)

  (form, bare) = (pattern.canonical(allowed), pattern.shape().canonical(allowed))

  // The form's shape is one of the bare shape's variants, and the bare form is the least of those.
  prove bare <= form.shape()

  // The move that makes the bare form also makes a pattern, and the form is no greater than that.
  prove every move: Move {
    if allowed.permits(move.orientation) and move.carries(pattern.shape.cells, bare.cells) {
      form.shape() <= bare
    }
  } by {
    rival = pattern.oriented(move.orientation)
    is_oriented_by(move, pattern.shape(), bare)
    is_oriented_by(
      Move.placing(move.orientation, pattern.bounds(), rival.bounds().low.exact()),
      pattern.shape(),
      rival.shape(),
    )
    prove allowed.relates_patterns(pattern, rival)
    prove form <= rival
  }

  values_are_in_one_order(bare, form.shape(), bare)
}

// The harm to rule out: a move loses a tile, makes one up, or leaves one facing the old way.
pub proof fn a_place_keeps_what_it_holds(move: Move, a: Pattern, b: Pattern, from: Cell, to: Cell) {
  require move.carries_pattern(a, b), move.takes(from, to)
  claim b.tile_at(to) == a.tile_at(from)?.turned(move.orientation)

  prove every cell in a.shape.cells {
    every target in b.shape.cells {
      if move.takes(cell, target) { (cell == from) == (target == to) }
    }
  } by {
    keeps_cells_apart(move, cell, target, from, to)
  }

  if a.shape.cells.find(from) is some(i) and b.shape.cells.find(to) is some(j) {
    prove move.orientation.takes(a.tile(i), b.tile(j))
  }
}

// The harm to rule out: a build is taken for its mirror image.
pub proof fn no_pattern_is_flipped_without_leave(allowed: Allowed, a: Pattern, b: Pattern) {
  require allowed is :shifts | :upright_turns(_) | :turns
  claim if a.canonical(allowed) == b.canonical(allowed) {
    any move: Move {
      not move.orientation.is_flipped() and move.carries_pattern(a, b)
    }
  }

  pattern_forms_match_exactly_when_related(allowed, a, b)
}

pub proof fn no_pattern_is_turned_in_an_unlisted_way(
  listed: [Orientation],
  a: Pattern,
  b: Pattern,
) {
  claim if Allowed.only(listed) returns allowed
      and (a.canonical(allowed) == b
        or a.canonical(allowed) == b.canonical(allowed)
        or a.orientations(allowed).has(b)) {
    any move: Move {
      is_listed(move.orientation, listed) and move.carries_pattern(a, b)
    }
  }

  claim if Allowed.only(listed) returns allowed and a.symmetries(allowed) returns motions {
    every motion in motions { is_listed(motion.orientation, listed) }
  }

  claim if Allowed.only(listed) returns allowed and a.motion_onto(b, allowed) returns some(motion) {
    is_listed(motion.orientation, listed)
  }

  if Allowed.only(listed) returns allowed {
    pattern_forms_match_exactly_when_related(allowed, a, b)
  }
}
