part of cube

// A set of cells, which needn't touch. Two shapes are equal when they have the same cells in the
// same places. The cells are in order with no repeats, and bounds is the smallest box around them.
pub type Shape { pub readonly bounds: Cuboid, pub readonly cells: List<Cell> }
  claim is_ascending(@cells)
  claim @bounds.is_tight_around(@cells)
  claim @bounds.span().fits()

Shape is Ordered

// The cells may come in any order, and may repeat. It fails with OutOfRange if two of them are
// further apart along an axis than an Int can count, since that shape couldn't stand at the origin.
pub fn Shape.new(cells: [Cell]) -> Shape fails NoCells | OutOfRange {
  claim (fails NoCells {}) == cells.is_empty()
  claim (fails OutOfRange {}) == any a in cells {
    any b in cells { not a.exact().minus(b.exact()).fits() }
  }

  claim if succeeds {
    every cell in cells { result.cells.has(cell) }
  }

  claim if succeeds {
    every cell in result.cells { cells.has(cell) }
  }

  bounds = Cuboid.around(cells) else fail NoCells {}
  _ = narrow(i128(bounds.high.x) - bounds.low.x)
  _ = narrow(i128(bounds.high.y) - bounds.low.y)
  _ = narrow(i128(bounds.high.z) - bounds.low.z)

  var sorted = cells.sorted()
  sorted.dedup()
  Shape { bounds, cells: sorted }
}

fn Cuboid.around(cells: [Cell]) -> Cuboid? {
  claim (result is none) == cells.is_empty()
  claim if result is some(box) { box.is_tight_around(cells) }

  var low = try cells.first(), high = low
  for cell in cells {
    low = Cell(min(low.x, cell.x), min(low.y, cell.y), min(low.z, cell.z))
    high = Cell(max(high.x, cell.x), max(high.y, cell.y), max(high.z, cell.z))
  }

  Cuboid { low, high }
}

pub fn Shape.moved(self, motion: Motion) -> Shape fails OutOfRange {
  claim succeeds == (@bounds.moved(motion) succeeds)
  claim if succeeds { result.bounds == @bounds.moved(motion) }
  claim if succeeds { motion.exact().carries(@cells, result.cells) }

  @refilled(motion.orientation, @bounds.moved(motion))
}

// The shape turned this way, with the low corner of its bounds at (0, 0, 0).
pub fn Shape.oriented(self, orientation: Orientation) -> Shape {
  claim result.is_at_origin() and result.bounds == @bounds_when(orientation)
  claim Move.placing(orientation, @bounds, result.bounds.low.exact()).carries(@cells, result.cells)

  @refilled(orientation, @bounds_when(orientation))
}

// The bounds that `oriented` gives.
fn Shape.bounds_when(self, orientation: Orientation) -> Cuboid {
  claim result.low == Cell(0, 0, 0)
    and result.span() == orientation.image(@bounds.span()).magnitudes()

  Cuboid { low, high } = @bounds
  (x, y, z) = (high.x - low.x, high.y - low.y, high.z - low.z)
  Cuboid {
    low: Cell(0, 0, 0),
    high: Cell {
      x: Int(orientation.coordinate(:x, x, y, z).abs()),
      y: Int(orientation.coordinate(:y, x, y, z).abs()),
      z: Int(orientation.coordinate(:z, x, y, z).abs()),
    },
  }
}

// Turns the cells, and puts them in a box that has the size of the turned bounds.
fn Shape.refilled(self, orientation: Orientation, bounds: Cuboid) -> Shape {
  spec move = Move.placing(orientation, @bounds, bounds.low.exact())
  proved require bounds.span() == orientation.image(@bounds.span()).magnitudes()
  claim result.bounds == bounds and move.carries(@cells, result.cells)

  var cells = @cells.map(cell => cell.placed(orientation, @bounds, bounds))
  prove every i in 0..cells.size { move.takes(@cells[i], cells[i]) }
  prove every j in 0..cells.size {
    every i in 0..j { cells[i] != cells[j] }
  } by {
    keeps_cells_apart(move, @cells[i], cells[i], @cells[j], cells[j])
  }

  cells.sort()
  prove every j in 0..cells.size {
    every i in 0..j { cells[i] != cells[j] }
  }

  proof bounds_follow_cells(move, @cells, @bounds, cells, bounds)
  Shape { bounds, cells }
}
