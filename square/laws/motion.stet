// The laws of motions, and of the things that they move.
part of square

pub proof fn flat_composing_moves_things_in_order(
  first: Motion,
  next: Motion,
  face: Face,
  box: Rect,
) {
  claim if first.then(next) returns both
      and face.cell.moved(first) returns between
      and between.moved(next) returns end {
    face.cell.moved(both) == end
  }

  claim if first.then(next) returns both {
    face.side.moved(both) == face.side.moved(first).moved(next)
  }

  claim if first.then(next) returns both
      and face.moved(first) returns between
      and between.moved(next) returns end {
    face.moved(both) == end
  }

  claim if first.then(next) returns both
      and box.moved(first) returns between
      and between.moved(next) returns end {
    box.moved(both) == end
  }

  cube.composing_moves_boxes_in_order(first.solid(), next.solid(), box.solid())
}

pub proof fn a_flat_inverse_cancels_out(motion: Motion) {
  claim if motion.inverse() returns back {
    motion.then(back) == Motion.identity() and back.then(motion) == Motion.identity()
  }

  cube.an_inverse_cancels_out(motion.solid())
}

pub proof fn a_flat_inverse_puts_things_back(motion: Motion, face: Face, box: Rect, shape: Shape) {
  claim if motion.inverse() returns back and face.cell.moved(motion) returns moved {
    moved.moved(back) == face.cell
  }

  claim if motion.inverse() returns back { face.side.moved(motion).moved(back) == face.side }
  claim if motion.inverse() returns back and face.moved(motion) returns moved {
    moved.moved(back) == face
  }

  claim if motion.inverse() returns back and box.moved(motion) returns moved {
    moved.moved(back) == box
  }

  claim if motion.inverse() returns back and shape.moved(motion) returns moved {
    moved.moved(back) == shape
  }

  cube.an_inverse_puts_faces_and_boxes_back(
    motion.solid(),
    cube.Face { cell: face.cell.solid(), side: face.side.solid() },
    box.solid(),
  )
  cube.an_inverse_puts_shapes_back(motion.solid(), shape.solid())
}

pub proof fn flat_faces_that_touch_still_touch(motion: Motion, face: Face) {
  claim if face.moved(motion) returns moved
      and face.opposite() returns other
      and other.moved(motion) returns moved_other {
    moved.opposite() == moved_other
  }
}

pub proof fn a_flat_box_keeps_its_cells(motion: Motion, box: Rect, cell: Cell) {
  claim if box.moved(motion) returns moved_box {
    if cell.moved(motion) returns moved {
      moved_box.has(moved) == box.has(cell)
    } else {
      not box.has(cell)
    }
  }

  cube.a_box_keeps_its_cells(motion.solid(), box.solid(), cell.solid())
}
