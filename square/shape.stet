part of square

// A set of cells, which needn't touch. Two shapes are equal when they have the same cells in the
// same places.
pub type Shape { layer: cube.Shape }
  claim @layer.bounds.low.z == 0 and @layer.bounds.high.z == 0

Shape is Ordered

// The cells may come in any order, and may repeat. It fails with OutOfRange if two of them are
// further apart along an axis than an Int can count, since that shape couldn't stand at the origin.
pub fn Shape.new(cells: [Cell]) -> Shape fails NoCells | OutOfRange {
  claim (fails NoCells {}) == cells.is_empty()
  claim succeeds == (cube.Shape(cells.map(cell => cell.solid())) succeeds)
  claim if succeeds {
    every cell in cells { result.solid().cells.has(cell.solid()) }
  }

  claim if succeeds {
    every solid in result.solid().cells {
      any cell in cells { cell.solid() == solid }
    }
  }

  layer = cube.Shape(cells.map(cell => cell.solid()))
  Shape { layer }
}

// A new list of the cells, in order and with no repeats.
pub fn Shape.cells(self) -> List<Cell> {
  claim result.map(cell => cell.solid()) == @solid().cells

  @layer.cells.map(cell => flat_cell(cell))
}

// The smallest box around the cells.
pub fn Shape.bounds(self) -> Rect {
  claim result.solid() == @solid().bounds

  flat_box(@layer.bounds)
}

pub fn Shape.solid(self) -> read cube.Shape { @layer }

pub fn Shape.moved(self, motion: Motion) -> Shape fails OutOfRange {
  claim succeeds == (@solid().moved(motion.solid()) succeeds)
  claim if succeeds { result.solid() == @solid().moved(motion.solid()) }
  claim if succeeds {
    motion.solid().exact().carries(@solid().cells, result.solid().cells)
  }

  Shape { layer: @layer.moved(motion.solid()) }
}

// The shape turned this way, with the low corner of its bounds at (0, 0).
pub fn Shape.oriented(self, orientation: Orientation) -> Shape {
  claim result.solid() == @solid().oriented(orientation.solid())

  Shape { layer: @layer.oriented(orientation.solid()) }
}

// The one shape that stands for all those that an allowed motion can make of this one. It's at the
// origin, and is the least of them by `<`. Compare it, or use it as a key.
pub fn Shape.canonical(self, allowed: Allowed) -> Shape {
  claim result.solid() == @solid().canonical(allowed.solid())

  layer = @layer.canonical(allowed.solid())
  proof stays_flat(allowed, @layer, layer)
  Shape { layer }
}

// Each different way that the shape can lie, at the origin. The first is the way it lies now.
pub fn Shape.orientations(self, allowed: Allowed) -> List<Shape> {
  claim result.map(shape => shape.layer) == @solid().orientations(allowed.solid())

  layers = @layer.orientations(allowed.solid())
  prove every layer in layers { layer.bounds.high.z == 0 } by { stays_flat(allowed, @layer, layer) }
  layers.map(layer => Shape { layer })
}

// Every allowed motion that carries the shape onto itself where it stands. The identity is first.
pub fn Shape.symmetries(self, allowed: Allowed) -> List<Motion> fails OutOfRange {
  claim succeeds == (@solid().symmetries(allowed.solid()) succeeds)
  claim if succeeds {
    result.map(motion => motion.solid()) == @solid().symmetries(allowed.solid())
  }

  motions = @layer.symmetries(allowed.solid())
  prove every motion in motions { motion.offset.z == 0 } by {
    cube.carrying_takes_bounds(motion.exact(), @layer, @layer)
  }

  motions.map(motion => flat_motion(motion))
}

// An allowed motion that carries this shape onto the target, or none if there isn't one. It's a
// plain shift if that will do, and fails if that shift doesn't fit. Otherwise it fails only if no
// motion that works has a shift that fits.
pub fn Shape.motion_onto(self, target: Shape, allowed: Allowed) -> Motion? fails OutOfRange {
  claim succeeds == (@solid().motion_onto(target.solid(), allowed.solid()) succeeds)
  claim if succeeds {
    (result is not none) == allowed.solid().relates(@solid(), target.solid())
  }

  claim if succeeds and result is some(motion) {
    @solid().motion_onto(target.solid(), allowed.solid()) == motion.solid()
  }

  claim if succeeds and result is some(motion) {
    allowed.permits(motion.orientation)
      and motion.solid().exact().carries(@solid().cells, target.solid().cells)
  }

  motion = try @layer.motion_onto(target.layer, allowed.solid())
  proof cube.carrying_takes_bounds(motion.exact(), @layer, target.layer)
  flat_motion(motion)
}
