// Laws that compare several calls. This file is only here for its proofs.
import ./cube
import ./square

pub proof fn composing_moves_cells_in_order(
  first: cube.Motion,
  next: cube.Motion,
  cell: cube.Cell,
) {
  claim if first.then(next) returns both and cell.moved(first) returns between {
    if between.moved(next) returns end { cell.moved(both) == end } else { cell.moved(both) fails _ }
  }
}

pub proof fn composing_moves_directions_in_order(
  first: cube.Motion,
  next: cube.Motion,
  direction: cube.Direction,
) {
  claim if first.then(next) returns both {
    direction.moved(both) == direction.moved(first).moved(next)
  }
}

pub proof fn an_inverse_puts_cells_back(motion: cube.Motion, cell: cube.Cell) {
  claim if motion.inverse() returns back and cell.moved(motion) returns moved {
    moved.moved(back) == cell
  }
}

pub proof fn an_inverse_puts_faces_and_boxes_back(
  motion: cube.Motion,
  face: cube.Face,
  box: cube.Cuboid,
) {
  claim if motion.inverse() returns back { face.side.moved(motion).moved(back) == face.side }
  claim if motion.inverse() returns back and face.moved(motion) returns moved {
    moved.moved(back) == face
  }

  claim if motion.inverse() returns back and box.moved(motion) returns moved {
    moved.moved(back) == box
  }

  if motion.inverse() returns back
      and box.low.moved(motion) returns a
      and box.high.moved(motion) returns b {
    an_inverse_puts_cells_back(motion, box.low)
    an_inverse_puts_cells_back(motion, box.high)
    a_box_fits_if_its_corners_do(back, a, b)
    a_box_follows_its_corners(back, a, b)
  }
}

pub proof fn an_inverse_cancels_out(motion: cube.Motion) {
  claim if motion.inverse() returns back {
    motion.then(back) == cube.Motion.identity() and back.then(motion) == cube.Motion.identity()
  }
}

pub proof fn composing_moves_faces_in_order(
  first: cube.Motion,
  next: cube.Motion,
  face: cube.Face,
) {
  claim if first.then(next) returns both
      and face.moved(first) returns between
      and between.moved(next) returns end {
    face.moved(both) == end
  }
}

pub proof fn composing_moves_boxes_in_order(
  first: cube.Motion,
  next: cube.Motion,
  box: cube.Cuboid,
) {
  claim if first.then(next) returns both
      and box.moved(first) returns between
      and between.moved(next) returns end {
    box.moved(both) == end
  }

  if box.low.moved(first) returns a and box.high.moved(first) returns b {
    a_box_follows_its_corners(next, a, b)
  }

  composing_moves_cells_in_order(first, next, box.low)
  composing_moves_cells_in_order(first, next, box.high)
}

proof fn a_box_fits_if_its_corners_do(motion: cube.Motion, a: cube.Cell, b: cube.Cell) {
  spec box = cube.Cuboid.between(a, b)

  require motion.image(a.exact()).fits(), motion.image(b.exact()).fits()

  claim motion.image(box.low.exact()).fits() and motion.image(box.high.exact()).fits()
}

proof fn a_box_follows_its_corners(motion: cube.Motion, a: cube.Cell, b: cube.Cell) {
  claim if cube.Cuboid.between(a, b).moved(motion) returns moved {
    moved == cube.Cuboid.between(a.moved(motion), b.moved(motion))
  }
}

pub proof fn faces_that_touch_still_touch(motion: cube.Motion, face: cube.Face) {
  claim if face.moved(motion) returns moved
      and face.opposite() returns other
      and other.moved(motion) returns moved_other {
    moved.opposite() == moved_other
  }
}

pub proof fn a_box_keeps_its_cells(motion: cube.Motion, box: cube.Cuboid, cell: cube.Cell) {
  claim if box.moved(motion) returns moved_box {
    if cell.moved(motion) returns moved {
      moved_box.has(moved) == box.has(cell)
    } else {
      not box.has(cell)
    }
  }
}

pub proof fn an_allowed_motion_keeps_the_form(
  allowed: cube.Allowed,
  motion: cube.Motion,
  shape: cube.Shape,
) {
  require allowed.permits(motion.orientation)
  claim if shape.moved(motion) returns moved {
    moved.canonical(allowed) == shape.canonical(allowed)
  }

  if shape.moved(motion) returns moved {
    cube.canonical_forms_match_exactly_when_related(allowed, shape, moved)
  }
}

// The harm to rule out: someone moves a piece, and then can't find out how it got there. That
// leaves out a turn or a flip that a plain shift could have done, since the shift is the answer.
pub proof fn a_motion_that_was_made_is_found(
  allowed: cube.Allowed,
  motion: cube.Motion,
  shape: cube.Shape,
) {
  require allowed.permits(motion.orientation)
  claim if shape.moved(motion) returns moved
      and (motion.orientation == cube.Orientation.identity()
        or not cube.Allowed.shifts.relates(shape, moved)) {
    shape.motion_onto(moved, allowed) returns some(_)
  }
}

// A form is the least variant by `<`, which follows the order of the fields. Callers may have saved
// forms as keys, so this pins that order down.
pub proof fn forms_are_ordered_by_size_and_then_cells(a: cube.Shape, b: cube.Shape) {
  require a.is_at_origin(), b.is_at_origin()
  claim (a < b)
    == (a.bounds.high < b.bounds.high or (a.bounds.high == b.bounds.high and a.cells < b.cells))
}

pub proof fn cells_are_ordered_by_x_and_then_y_and_z(a: cube.Cell, b: cube.Cell) {
  claim (a < b) == ((a.x, a.y, a.z) < (b.x, b.y, b.z))
}

// The harm to rule out: a left-handed piece is taken for a right-handed one.
pub proof fn nothing_is_flipped_without_leave(allowed: cube.Allowed, a: cube.Shape, b: cube.Shape) {
  require allowed is :shifts | :upright_turns(_) | :turns
  claim if a.canonical(allowed) == b.canonical(allowed) {
    any move: cube.Move {
      not move.orientation.is_flipped() and move.carries(a.cells, b.cells)
    }
  }

  cube.canonical_forms_match_exactly_when_related(allowed, a, b)
}

// The harm to rule out: someone follows a description, and ends up somewhere else. So a description
// leaves no choice of where a cell goes.
pub proof fn a_description_leads_nowhere_else(
  motion: cube.Motion,
  v: cube.Vector,
  to: cube.Vector,
) {
  require motion.describe().takes(v.times(12), to)
  claim to == motion.image(v).times(12)

  cube.a_description_takes_a_point_to_one_place(
    motion.describe(),
    v.times(12),
    to,
    motion.image(v).times(12),
  )
}

// Nor is a mirror image passed off as a turn, or a turn as a mirror image.
pub proof fn a_description_owns_up_to_a_flip(motion: cube.Motion) {
  claim motion.is_flipped()
    == (motion.describe() is :reflection(_) | :glide(_, _) | :inversion(_) | :rotoreflection(_, _))
}

// The harm to rule out: a build is taken for its mirror image.
pub proof fn no_pattern_is_flipped_without_leave(
  allowed: cube.Allowed,
  a: cube.Pattern,
  b: cube.Pattern,
) {
  require allowed is :shifts | :upright_turns(_) | :turns
  claim if a.canonical(allowed) == b.canonical(allowed) {
    any move: cube.Move {
      not move.orientation.is_flipped() and move.carries_pattern(a, b)
    }
  }

  cube.pattern_forms_match_exactly_when_related(allowed, a, b)
}

// The harm to rule out: someone moves an arrow, and it's drawn pointing at another neighbor.
pub proof fn an_arrow_is_drawn_the_way_it_points(
  number: Int,
  written: cube.Orientation,
  motion: cube.Motion,
) {
  claim cube.Tile(cube.Kind.pointing(number), written).moved(motion).orientation().x
    == written.x.moved(motion)

  cube.a_tile_moves_the_same_however_it_was_written(cube.Kind.pointing(number), written, motion)
}

// The harm to rule out: a part is cut across its grain. No call turns a shape in an unlisted way.
pub proof fn no_shape_is_turned_in_an_unlisted_way(
  listed: [cube.Orientation],
  a: cube.Shape,
  b: cube.Shape,
) {
  claim if cube.Allowed.only(listed) returns allowed
      and (a.canonical(allowed) == b
        or a.canonical(allowed) == b.canonical(allowed)
        or a.orientations(allowed).has(b)) {
    any move: cube.Move {
      cube.is_listed(move.orientation, listed) and move.carries(a.cells, b.cells)
    }
  }

  claim if cube.Allowed.only(listed) returns allowed and a.symmetries(allowed) returns motions {
    every motion in motions { cube.is_listed(motion.orientation, listed) }
  }

  claim if cube.Allowed.only(listed) returns allowed
      and a.motion_onto(b, allowed) returns some(motion) {
    cube.is_listed(motion.orientation, listed)
  }

  if cube.Allowed.only(listed) returns allowed {
    cube.canonical_forms_match_exactly_when_related(allowed, a, b)
  }
}

pub proof fn no_pattern_is_turned_in_an_unlisted_way(
  listed: [cube.Orientation],
  a: cube.Pattern,
  b: cube.Pattern,
) {
  claim if cube.Allowed.only(listed) returns allowed
      and (a.canonical(allowed) == b
        or a.canonical(allowed) == b.canonical(allowed)
        or a.orientations(allowed).has(b)) {
    any move: cube.Move {
      cube.is_listed(move.orientation, listed) and move.carries_pattern(a, b)
    }
  }

  claim if cube.Allowed.only(listed) returns allowed and a.symmetries(allowed) returns motions {
    every motion in motions { cube.is_listed(motion.orientation, listed) }
  }

  claim if cube.Allowed.only(listed) returns allowed
      and a.motion_onto(b, allowed) returns some(motion) {
    cube.is_listed(motion.orientation, listed)
  }

  if cube.Allowed.only(listed) returns allowed {
    cube.pattern_forms_match_exactly_when_related(allowed, a, b)
  }
}

// The same laws on the square grid.

pub proof fn flat_composing_moves_things_in_order(
  first: square.Motion,
  next: square.Motion,
  face: square.Face,
  box: square.Rect,
) {
  claim if first.then(next) returns both
      and face.cell.moved(first) returns between
      and between.moved(next) returns end {
    face.cell.moved(both) == end
  }

  claim if first.then(next) returns both {
    face.side.moved(both) == face.side.moved(first).moved(next)
  }

  claim if first.then(next) returns both
      and face.moved(first) returns between
      and between.moved(next) returns end {
    face.moved(both) == end
  }

  claim if first.then(next) returns both
      and box.moved(first) returns between
      and between.moved(next) returns end {
    box.moved(both) == end
  }

  composing_moves_boxes_in_order(first.solid(), next.solid(), box.solid())
}

pub proof fn flat_composing_moves_shapes_in_order(
  first: square.Motion,
  next: square.Motion,
  shape: square.Shape,
) {
  claim if first.then(next) returns both
      and shape.moved(first) returns between
      and between.moved(next) returns end {
    shape.moved(both) == end
  }

  cube.composing_moves_shapes_in_order(first.solid(), next.solid(), shape.solid())
}

pub proof fn a_flat_inverse_cancels_out(motion: square.Motion) {
  claim if motion.inverse() returns back {
    motion.then(back) == square.Motion.identity() and back.then(motion) == square.Motion.identity()
  }

  an_inverse_cancels_out(motion.solid())
}

pub proof fn a_flat_inverse_puts_things_back(
  motion: square.Motion,
  face: square.Face,
  box: square.Rect,
  shape: square.Shape,
) {
  claim if motion.inverse() returns back and face.cell.moved(motion) returns moved {
    moved.moved(back) == face.cell
  }

  claim if motion.inverse() returns back { face.side.moved(motion).moved(back) == face.side }
  claim if motion.inverse() returns back and face.moved(motion) returns moved {
    moved.moved(back) == face
  }

  claim if motion.inverse() returns back and box.moved(motion) returns moved {
    moved.moved(back) == box
  }

  claim if motion.inverse() returns back and shape.moved(motion) returns moved {
    moved.moved(back) == shape
  }

  an_inverse_puts_faces_and_boxes_back(
    motion.solid(),
    cube.Face { cell: face.cell.solid(), side: face.side.solid() },
    box.solid(),
  )
  cube.an_inverse_puts_shapes_back(motion.solid(), shape.solid())
}

pub proof fn flat_faces_that_touch_still_touch(motion: square.Motion, face: square.Face) {
  claim if face.moved(motion) returns moved
      and face.opposite() returns other
      and other.moved(motion) returns moved_other {
    moved.opposite() == moved_other
  }
}

pub proof fn a_flat_box_keeps_its_cells(
  motion: square.Motion,
  box: square.Rect,
  cell: square.Cell,
) {
  claim if box.moved(motion) returns moved_box {
    if cell.moved(motion) returns moved {
      moved_box.has(moved) == box.has(cell)
    } else {
      not box.has(cell)
    }
  }

  a_box_keeps_its_cells(motion.solid(), box.solid(), cell.solid())
}

// The motion that joins two flat shapes is flat too: it keeps +z, and flips only with leave.
pub proof fn flat_forms_match_exactly_when_related(
  allowed: square.Allowed,
  a: square.Shape,
  b: square.Shape,
) {
  claim (a.canonical(allowed) == b.canonical(allowed)) == any move: cube.Move {
    move.orientation.z == :plus_z
      and (allowed is :turns_and_flips | :listed(_) or not move.orientation.is_flipped())
      and (allowed != :shifts or move.orientation == cube.Orientation.identity())
      and (allowed is not :listed(_) or allowed.solid().permits(move.orientation))
      and move.carries(a.solid().cells, b.solid().cells)
  }

  cube.canonical_forms_match_exactly_when_related(allowed.solid(), a.solid(), b.solid())
}

pub proof fn a_flat_motion_that_was_made_is_found(
  allowed: square.Allowed,
  motion: square.Motion,
  shape: square.Shape,
) {
  require allowed.permits(motion.orientation)
  claim if shape.moved(motion) returns moved
      and (motion.orientation == square.Orientation.identity()
        or not cube.Allowed.shifts.relates(shape.solid(), moved.solid())) {
    shape.motion_onto(moved, allowed) returns some(_)
  }
}

pub proof fn flat_cells_and_shapes_keep_their_order(
  a: square.Cell,
  b: square.Cell,
  s: square.Shape,
  t: square.Shape,
) {
  claim (a < b) == (a.solid() < b.solid())
  claim (s < t) == (s.solid() < t.solid())
}

pub proof fn flat_kinds_are_equal_by_number_and_symmetries(a: square.Kind, b: square.Kind) {
  claim (a == b) == (a.number() == b.number() and a.symmetries() == b.symmetries())

  if a.number() == b.number() and a.symmetries() == b.symmetries() {
    cube.kinds_are_equal_by_number_and_symmetries(a.solid(), b.solid())
  }
}

pub proof fn flat_tiles_are_equal_exactly_when_alike(
  kind: square.Kind,
  a: square.Orientation,
  other: square.Kind,
  b: square.Orientation,
) {
  claim (square.Tile(kind, a) == square.Tile(other, b))
    == (kind == other and kind.solid().looks_alike(a.solid(), b.solid()))

  cube.tiles_are_equal_exactly_when_alike(kind.solid(), a.solid(), other.solid(), b.solid())
}

pub proof fn flat_patterns_move_in_order_and_go_back(
  first: square.Motion,
  next: square.Motion,
  pattern: square.Pattern,
) {
  claim if first.then(next) returns both
      and pattern.moved(first) returns between
      and between.moved(next) returns end {
    pattern.moved(both) == end
  }

  claim if first.inverse() returns back and pattern.moved(first) returns moved {
    moved.moved(back) == pattern
  }

  cube.composing_moves_patterns_in_order(first.solid(), next.solid(), pattern.solid())
  cube.an_inverse_puts_patterns_back(first.solid(), pattern.solid())
}

pub proof fn flat_pattern_forms_match_exactly_when_related(
  allowed: square.Allowed,
  a: square.Pattern,
  b: square.Pattern,
) {
  claim (a.canonical(allowed) == b.canonical(allowed)) == any move: cube.Move {
    move.orientation.z == :plus_z
      and (allowed is :turns_and_flips | :listed(_) or not move.orientation.is_flipped())
      and (allowed != :shifts or move.orientation == cube.Orientation.identity())
      and (allowed is not :listed(_) or allowed.solid().permits(move.orientation))
      and move.carries_pattern(a.solid(), b.solid())
  }

  claim a.canonical(allowed).shape() == a.shape().canonical(allowed)

  cube.pattern_forms_match_exactly_when_related(allowed.solid(), a.solid(), b.solid())
  cube.a_form_has_the_bare_shapes_form(allowed.solid(), a.solid())
}

pub proof fn a_flat_lists_order_and_repeats_make_no_difference(
  a: [square.Orientation],
  b: [square.Orientation],
) {
  require every each: square.Orientation { square.is_listed(each, a) == square.is_listed(each, b) }
  claim (square.Allowed.only(a) succeeds) == (square.Allowed.only(b) succeeds)
  claim if square.Allowed.only(a) returns allowed { square.Allowed.only(b) == allowed }

  cube.a_lists_order_and_repeats_make_no_difference(
    a.map(each => each.solid()),
    b.map(each => each.solid()),
  )
}
