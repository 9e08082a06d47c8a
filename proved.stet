// Laws that compare several calls. This file is only here for its proofs.
import ./cube

pub proof fn composing_moves_cells_in_order(
  first: cube.Motion,
  next: cube.Motion,
  cell: cube.Cell,
) {
  claim if first.then(next) returns both and cell.moved(first) returns between {
    if between.moved(next) returns end { cell.moved(both) == end } else { cell.moved(both) fails _ }
  }
}

pub proof fn composing_moves_directions_in_order(
  first: cube.Motion,
  next: cube.Motion,
  direction: cube.Direction,
) {
  claim if first.then(next) returns both {
    direction.moved(both) == direction.moved(first).moved(next)
  }
}

pub proof fn an_inverse_puts_cells_back(motion: cube.Motion, cell: cube.Cell) {
  claim if motion.inverse() returns back and cell.moved(motion) returns moved {
    moved.moved(back) == cell
  }
}

pub proof fn an_inverse_cancels_out(motion: cube.Motion) {
  claim if motion.inverse() returns back {
    motion.then(back) == cube.Motion.identity() and back.then(motion) == cube.Motion.identity()
  }
}
