// Laws that compare several calls. This file is only here for its proofs.
import ./cube
import ./square

// The same laws on the square grid.

pub proof fn flat_composing_moves_things_in_order(
  first: square.Motion,
  next: square.Motion,
  face: square.Face,
  box: square.Rect,
) {
  claim if first.then(next) returns both
      and face.cell.moved(first) returns between
      and between.moved(next) returns end {
    face.cell.moved(both) == end
  }

  claim if first.then(next) returns both {
    face.side.moved(both) == face.side.moved(first).moved(next)
  }

  claim if first.then(next) returns both
      and face.moved(first) returns between
      and between.moved(next) returns end {
    face.moved(both) == end
  }

  claim if first.then(next) returns both
      and box.moved(first) returns between
      and between.moved(next) returns end {
    box.moved(both) == end
  }

  cube.composing_moves_boxes_in_order(first.solid(), next.solid(), box.solid())
}

pub proof fn flat_composing_moves_shapes_in_order(
  first: square.Motion,
  next: square.Motion,
  shape: square.Shape,
) {
  claim if first.then(next) returns both
      and shape.moved(first) returns between
      and between.moved(next) returns end {
    shape.moved(both) == end
  }

  cube.composing_moves_shapes_in_order(first.solid(), next.solid(), shape.solid())
}

pub proof fn a_flat_inverse_cancels_out(motion: square.Motion) {
  claim if motion.inverse() returns back {
    motion.then(back) == square.Motion.identity() and back.then(motion) == square.Motion.identity()
  }

  cube.an_inverse_cancels_out(motion.solid())
}

pub proof fn a_flat_inverse_puts_things_back(
  motion: square.Motion,
  face: square.Face,
  box: square.Rect,
  shape: square.Shape,
) {
  claim if motion.inverse() returns back and face.cell.moved(motion) returns moved {
    moved.moved(back) == face.cell
  }

  claim if motion.inverse() returns back { face.side.moved(motion).moved(back) == face.side }
  claim if motion.inverse() returns back and face.moved(motion) returns moved {
    moved.moved(back) == face
  }

  claim if motion.inverse() returns back and box.moved(motion) returns moved {
    moved.moved(back) == box
  }

  claim if motion.inverse() returns back and shape.moved(motion) returns moved {
    moved.moved(back) == shape
  }

  cube.an_inverse_puts_faces_and_boxes_back(
    motion.solid(),
    cube.Face { cell: face.cell.solid(), side: face.side.solid() },
    box.solid(),
  )
  cube.an_inverse_puts_shapes_back(motion.solid(), shape.solid())
}

pub proof fn flat_faces_that_touch_still_touch(motion: square.Motion, face: square.Face) {
  claim if face.moved(motion) returns moved
      and face.opposite() returns other
      and other.moved(motion) returns moved_other {
    moved.opposite() == moved_other
  }
}

pub proof fn a_flat_box_keeps_its_cells(
  motion: square.Motion,
  box: square.Rect,
  cell: square.Cell,
) {
  claim if box.moved(motion) returns moved_box {
    if cell.moved(motion) returns moved {
      moved_box.has(moved) == box.has(cell)
    } else {
      not box.has(cell)
    }
  }

  cube.a_box_keeps_its_cells(motion.solid(), box.solid(), cell.solid())
}

// The motion that joins two flat shapes is flat too: it keeps +z, and flips only with leave.
pub proof fn flat_forms_match_exactly_when_related(
  allowed: square.Allowed,
  a: square.Shape,
  b: square.Shape,
) {
  claim (a.canonical(allowed) == b.canonical(allowed)) == any move: cube.Move {
    move.orientation.z == :plus_z
      and (allowed is :turns_and_flips | :listed(_) or not move.orientation.is_flipped())
      and (allowed != :shifts or move.orientation == cube.Orientation.identity())
      and (allowed is not :listed(_) or allowed.solid().permits(move.orientation))
      and move.carries(a.solid().cells, b.solid().cells)
  }

  cube.canonical_forms_match_exactly_when_related(allowed.solid(), a.solid(), b.solid())
}

pub proof fn a_flat_motion_that_was_made_is_found(
  allowed: square.Allowed,
  motion: square.Motion,
  shape: square.Shape,
) {
  require allowed.permits(motion.orientation)
  claim if shape.moved(motion) returns moved
      and (motion.orientation == square.Orientation.identity()
        or not cube.Allowed.shifts.relates(shape.solid(), moved.solid())) {
    shape.motion_onto(moved, allowed) returns some(_)
  }
}

pub proof fn flat_cells_and_shapes_keep_their_order(
  a: square.Cell,
  b: square.Cell,
  s: square.Shape,
  t: square.Shape,
) {
  claim (a < b) == (a.solid() < b.solid())
  claim (s < t) == (s.solid() < t.solid())
}

pub proof fn flat_kinds_are_equal_by_number_and_symmetries(a: square.Kind, b: square.Kind) {
  claim (a == b) == (a.number() == b.number() and a.symmetries() == b.symmetries())

  if a.number() == b.number() and a.symmetries() == b.symmetries() {
    cube.kinds_are_equal_by_number_and_symmetries(a.solid(), b.solid())
  }
}

pub proof fn flat_tiles_are_equal_exactly_when_alike(
  kind: square.Kind,
  a: square.Orientation,
  other: square.Kind,
  b: square.Orientation,
) {
  claim (square.Tile(kind, a) == square.Tile(other, b))
    == (kind == other and kind.solid().looks_alike(a.solid(), b.solid()))

  cube.tiles_are_equal_exactly_when_alike(kind.solid(), a.solid(), other.solid(), b.solid())
}

pub proof fn flat_patterns_move_in_order_and_go_back(
  first: square.Motion,
  next: square.Motion,
  pattern: square.Pattern,
) {
  claim if first.then(next) returns both
      and pattern.moved(first) returns between
      and between.moved(next) returns end {
    pattern.moved(both) == end
  }

  claim if first.inverse() returns back and pattern.moved(first) returns moved {
    moved.moved(back) == pattern
  }

  cube.composing_moves_patterns_in_order(first.solid(), next.solid(), pattern.solid())
  cube.an_inverse_puts_patterns_back(first.solid(), pattern.solid())
}

pub proof fn flat_pattern_forms_match_exactly_when_related(
  allowed: square.Allowed,
  a: square.Pattern,
  b: square.Pattern,
) {
  claim (a.canonical(allowed) == b.canonical(allowed)) == any move: cube.Move {
    move.orientation.z == :plus_z
      and (allowed is :turns_and_flips | :listed(_) or not move.orientation.is_flipped())
      and (allowed != :shifts or move.orientation == cube.Orientation.identity())
      and (allowed is not :listed(_) or allowed.solid().permits(move.orientation))
      and move.carries_pattern(a.solid(), b.solid())
  }

  claim a.canonical(allowed).shape() == a.shape().canonical(allowed)

  cube.pattern_forms_match_exactly_when_related(allowed.solid(), a.solid(), b.solid())
  cube.a_form_has_the_bare_shapes_form(allowed.solid(), a.solid())
}

pub proof fn a_flat_lists_order_and_repeats_make_no_difference(
  a: [square.Orientation],
  b: [square.Orientation],
) {
  require every each: square.Orientation { square.is_listed(each, a) == square.is_listed(each, b) }
  claim (square.Allowed.only(a) succeeds) == (square.Allowed.only(b) succeeds)
  claim if square.Allowed.only(a) returns allowed { square.Allowed.only(b) == allowed }

  cube.a_lists_order_and_repeats_make_no_difference(
    a.map(each => each.solid()),
    b.map(each => each.solid()),
  )
}
