// The laws of motions, and of the cells, directions, faces and boxes that they move.
part of cube

pub proof fn composing_moves_cells_in_order(first: Motion, next: Motion, cell: Cell) {
  claim if first.then(next) returns both and cell.moved(first) returns between {
    if between.moved(next) returns end { cell.moved(both) == end } else { cell.moved(both) fails _ }
  }
}

pub proof fn composing_moves_directions_in_order(
  first: Motion,
  next: Motion,
  direction: Direction,
) {
  claim if first.then(next) returns both {
    direction.moved(both) == direction.moved(first).moved(next)
  }
}

pub proof fn composing_moves_faces_in_order(first: Motion, next: Motion, face: Face) {
  claim if first.then(next) returns both
      and face.moved(first) returns between
      and between.moved(next) returns end {
    face.moved(both) == end
  }
}

pub proof fn composing_moves_boxes_in_order(first: Motion, next: Motion, box: Cuboid) {
  claim if first.then(next) returns both
      and box.moved(first) returns between
      and between.moved(next) returns end {
    box.moved(both) == end
  }

  if box.low.moved(first) returns a and box.high.moved(first) returns b {
    a_box_follows_its_corners(next, a, b)
  }

  composing_moves_cells_in_order(first, next, box.low)
  composing_moves_cells_in_order(first, next, box.high)
}

pub proof fn an_inverse_cancels_out(motion: Motion) {
  claim if motion.inverse() returns back {
    motion.then(back) == Motion.identity() and back.then(motion) == Motion.identity()
  }
}

pub proof fn an_inverse_puts_cells_back(motion: Motion, cell: Cell) {
  claim if motion.inverse() returns back and cell.moved(motion) returns moved {
    moved.moved(back) == cell
  }
}

pub proof fn an_inverse_puts_faces_and_boxes_back(motion: Motion, face: Face, box: Cuboid) {
  claim if motion.inverse() returns back { face.side.moved(motion).moved(back) == face.side }
  claim if motion.inverse() returns back and face.moved(motion) returns moved {
    moved.moved(back) == face
  }

  claim if motion.inverse() returns back and box.moved(motion) returns moved {
    moved.moved(back) == box
  }

  if motion.inverse() returns back
      and box.low.moved(motion) returns a
      and box.high.moved(motion) returns b {
    an_inverse_puts_cells_back(motion, box.low)
    an_inverse_puts_cells_back(motion, box.high)
    a_box_fits_if_its_corners_do(back, a, b)
    a_box_follows_its_corners(back, a, b)
  }
}

pub proof fn faces_that_touch_still_touch(motion: Motion, face: Face) {
  claim if face.moved(motion) returns moved
      and face.opposite() returns other
      and other.moved(motion) returns moved_other {
    moved.opposite() == moved_other
  }
}

pub proof fn a_box_keeps_its_cells(motion: Motion, box: Cuboid, cell: Cell) {
  claim if box.moved(motion) returns moved_box {
    if cell.moved(motion) returns moved {
      moved_box.has(moved) == box.has(cell)
    } else {
      not box.has(cell)
    }
  }
}
