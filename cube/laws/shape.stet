// The laws of shapes.
part of cube

pub proof fn composing_moves_shapes_in_order(first: Motion, next: Motion, shape: Shape) {
  claim if first.then(next) returns both
      and shape.moved(first) returns between
      and between.moved(next) returns end {
    shape.moved(both) == end
  }

  if first.then(next) returns both
      and shape.moved(first) returns between
      and between.moved(next) returns end {
    carrying_shapes_adds_up(first.exact(), next.exact(), shape.cells, between.cells, end.cells)
    prove both.exact() == first.exact().then(next.exact())
    a_shape_lands_where_it_is_carried(both, shape, end)
  }
}

pub proof fn an_inverse_puts_shapes_back(motion: Motion, shape: Shape) {
  claim if motion.inverse() returns back and shape.moved(motion) returns moved {
    moved.moved(back) == shape
  }

  if motion.inverse() returns back and shape.moved(motion) returns moved {
    carrying_shapes_goes_back(motion.exact(), shape.cells, moved.cells)
    prove back.exact() == motion.exact().inverse()
    a_shape_lands_where_it_is_carried(back, moved, shape)
  }
}

pub proof fn canonical_forms_match_exactly_when_related(allowed: Allowed, a: Shape, b: Shape) {
  claim (a.canonical(allowed) == b.canonical(allowed)) == allowed.relates(a, b)

  (a_form, b_form) = (a.canonical(allowed), b.canonical(allowed))

  // Related shapes have the same variants, so each one's form is no greater than the other's.
  if allowed.relates(a, b) {
    relating_shapes_goes_back(allowed, a, b)
    relating_shapes_adds_up(allowed, a, b, b_form)
    relating_shapes_adds_up(allowed, b, a, a_form)
    prove a_form <= b_form and b_form <= a_form
  }

  // Shapes that share a form are joined by going from one to the form, and back to the other.
  if a_form == b_form {
    relating_shapes_goes_back(allowed, b, b_form)
    relating_shapes_adds_up(allowed, a, a_form, b)
  }
}

pub proof fn an_allowed_motion_keeps_the_form(allowed: Allowed, motion: Motion, shape: Shape) {
  require allowed.permits(motion.orientation)
  claim if shape.moved(motion) returns moved {
    moved.canonical(allowed) == shape.canonical(allowed)
  }

  if shape.moved(motion) returns moved {
    canonical_forms_match_exactly_when_related(allowed, shape, moved)
  }
}

// A form is the least variant by `<`, which follows the order of the fields. Callers may have saved
// forms as keys, so this pins that order down.
pub proof fn forms_are_ordered_by_size_and_then_cells(a: Shape, b: Shape) {
  require a.is_at_origin(), b.is_at_origin()
  claim (a < b)
    == (a.bounds.high < b.bounds.high or (a.bounds.high == b.bounds.high and a.cells < b.cells))
}

pub proof fn cells_are_ordered_by_x_and_then_y_and_z(a: Cell, b: Cell) {
  claim (a < b) == ((a.x, a.y, a.z) < (b.x, b.y, b.z))
}

// The harm to rule out: someone moves a piece, and then can't find out how it got there. That
// leaves out a turn or a flip that a plain shift could have done, since the shift is the answer.
pub proof fn a_motion_that_was_made_is_found(allowed: Allowed, motion: Motion, shape: Shape) {
  require allowed.permits(motion.orientation)
  claim if shape.moved(motion) returns moved
      and (motion.orientation == Orientation.identity()
        or not Allowed.shifts.relates(shape, moved)) {
    shape.motion_onto(moved, allowed) returns some(_)
  }
}

// The harm to rule out: a left-handed piece is taken for a right-handed one.
pub proof fn nothing_is_flipped_without_leave(allowed: Allowed, a: Shape, b: Shape) {
  require allowed is :shifts | :upright_turns(_) | :turns
  claim if a.canonical(allowed) == b.canonical(allowed) {
    any move: Move {
      not move.orientation.is_flipped() and move.carries(a.cells, b.cells)
    }
  }

  canonical_forms_match_exactly_when_related(allowed, a, b)
}

// The harm to rule out: a part is cut across its grain. No call turns a shape in an unlisted way.
pub proof fn no_shape_is_turned_in_an_unlisted_way(listed: [Orientation], a: Shape, b: Shape) {
  claim if Allowed.only(listed) returns allowed
      and (a.canonical(allowed) == b
        or a.canonical(allowed) == b.canonical(allowed)
        or a.orientations(allowed).has(b)) {
    any move: Move {
      is_listed(move.orientation, listed) and move.carries(a.cells, b.cells)
    }
  }

  claim if Allowed.only(listed) returns allowed and a.symmetries(allowed) returns motions {
    every motion in motions { is_listed(motion.orientation, listed) }
  }

  claim if Allowed.only(listed) returns allowed and a.motion_onto(b, allowed) returns some(motion) {
    is_listed(motion.orientation, listed)
  }

  if Allowed.only(listed) returns allowed {
    canonical_forms_match_exactly_when_related(allowed, a, b)
  }
}
