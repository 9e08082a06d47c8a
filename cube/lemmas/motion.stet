// The steps behind the claims and laws on motions.
part of cube

proof fn keeps_cells_apart(move: Move, a: Cell, a_target: Cell, b: Cell, b_target: Cell) {
  require move.takes(a, a_target), move.takes(b, b_target)
  claim (a == b) == (a_target == b_target)
}

proof fn steps_add_up(first: Move, next: Move, a: Cell, b: Cell, c: Cell) {
  require first.takes(a, b), next.takes(b, c)
  claim first.then(next).takes(a, c)

  prove next.image(first.image(a.exact())) == c.exact()

  turning_keeps_sums(next.orientation, first.orientation.image(a.exact()), first.shift)
}

proof fn the_last_step_is_left(first: Move, next: Move, a: Cell, b: Cell, c: Cell) {
  require first.takes(a, b), first.then(next).takes(a, c)
  claim next.takes(b, c)

  turning_keeps_sums(next.orientation, first.orientation.image(a.exact()), first.shift)
  prove next.image(first.image(a.exact())) == c.exact()
}

proof fn a_step_goes_back(move: Move, a: Cell, b: Cell) {
  claim move.inverse().takes(b, a) == move.takes(a, b)
}

proof fn moves_as_far(move: Move, cell: Cell, target: Cell, side: Direction) {
  require move.takes(cell, target)
  claim target.exact().toward(side)
    == cell.exact().toward(move.orientation.inverse().apply(side)) + move.shift.toward(side)
}
