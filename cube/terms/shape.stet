// The terms that the claims on shapes are written in.
part of cube

pub spec fn is_ascending(cells: [Cell]) -> Bool {
  every j in 0..cells.size {
    every i in 0..j { cells[i] < cells[j] }
  }
}

pub spec fn Shape.is_at_origin(self) -> Bool { @bounds.low == Cell { x: 0, y: 0, z: 0 } }

// Whether every cell lands on a target, and every target is landed on.
pub spec fn Move.carries(self, cells: [Cell], targets: [Cell]) -> Bool {
  (every cell in cells {
    any target in targets { @takes(cell, target) }
  })
    and every target in targets {
      any cell in cells { @takes(cell, target) }
    }
}

// Whether an allowed motion carries one shape onto the other.
pub spec fn Allowed.relates(self, from: Shape, to: Shape) -> Bool {
  any move: Move {
    @permits(move.orientation) and move.carries(from.cells, to.cells)
  }
}
