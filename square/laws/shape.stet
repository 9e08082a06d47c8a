// The laws of shapes.
part of square

pub proof fn flat_composing_moves_shapes_in_order(first: Motion, next: Motion, shape: Shape) {
  claim if first.then(next) returns both
      and shape.moved(first) returns between
      and between.moved(next) returns end {
    shape.moved(both) == end
  }

  cube.composing_moves_shapes_in_order(first.solid(), next.solid(), shape.solid())
}

// The motion that joins two flat shapes is flat too: it keeps +z, and flips only with leave.
pub proof fn flat_forms_match_exactly_when_related(allowed: Allowed, a: Shape, b: Shape) {
  claim (a.canonical(allowed) == b.canonical(allowed)) == any move: cube.Move {
    move.orientation.z == :plus_z
      and (allowed is :turns_and_flips | :listed(_) or not move.orientation.is_flipped())
      and (allowed != :shifts or move.orientation == cube.Orientation.identity())
      and (allowed is not :listed(_) or allowed.solid().permits(move.orientation))
      and move.carries(a.solid().cells, b.solid().cells)
  }

  cube.canonical_forms_match_exactly_when_related(allowed.solid(), a.solid(), b.solid())
}

pub proof fn flat_cells_and_shapes_keep_their_order(a: Cell, b: Cell, s: Shape, t: Shape) {
  claim (a < b) == (a.solid() < b.solid())
  claim (s < t) == (s.solid() < t.solid())
}

pub proof fn a_flat_motion_that_was_made_is_found(allowed: Allowed, motion: Motion, shape: Shape) {
  require allowed.permits(motion.orientation)
  claim if shape.moved(motion) returns moved
      and (motion.orientation == Orientation.identity()
        or not cube.Allowed.shifts.relates(shape.solid(), moved.solid())) {
    shape.motion_onto(moved, allowed) returns some(_)
  }
}
