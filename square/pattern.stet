part of square

// One or more cells, each with a tile. Two patterns are equal when they have equal tiles in the
// same places.
pub type Pattern { layer: cube.Pattern }
  claim is_a_layer(@layer)

Pattern is Ordered

// A cell was given two different tiles. If several were, this is the least of them.
pub data TilesClash { cell: Cell }

TilesClash is Shown {
  fn text(self) -> LogLine { "cell ({@cell.x}, {@cell.y}) was given different tiles" }
}

// The entries may come in any order, and may repeat. Cells that can't be a shape are refused as
// `Shape.new` refuses them, whatever their tiles.
pub fn Pattern.new(entries: [(Cell, Tile)]) -> Pattern fails NoCells | OutOfRange | TilesClash {
  spec given = entries.map(entry => (entry.0.solid(), entry.1.solid()))
  claim (fails NoCells {}) == entries.is_empty()
  claim (fails OutOfRange {}) == (cube.Pattern(given) fails OutOfRange {})
  claim if fails TilesClash(clash) {
    cube.Pattern(given) fails cube.TilesClash(same) and same.cell == clash.cell.solid()
  }

  claim if succeeds { result.solid() == cube.Pattern(given) }

  solid = entries.map(((cell, tile)) => (cell.solid(), tile.solid()))
  layer = cube.Pattern(solid) catch cube.TilesClash(clash) {
    fail TilesClash { cell: flat_cell(clash.cell) }
  }

  proof flat_entries_make_a_layer(solid, layer)
  Pattern { layer }
}

// A copy of its cells, without their tiles.
pub fn Pattern.shape(self) -> Shape {
  claim result.solid() == @solid().shape()

  Shape { layer: @layer.shape() }
}

// The smallest box around the cells.
pub fn Pattern.bounds(self) -> Rect {
  claim result.solid() == @solid().bounds()

  flat_box(@layer.bounds())
}

// A new list of the cells and their tiles, in order of cell.
pub fn Pattern.entries(self) -> List<(Cell, Tile)> {
  claim result.map(entry => (entry.0.solid(), entry.1.solid())) == @solid().entries()

  @layer.entries().map(((cell, tile)) => (flat_cell(cell), Tile { layer: tile }))
}

pub fn Pattern.tile_at(self, cell: Cell) -> Tile? {
  claim result?.solid() == @solid().tile_at(cell.solid())

  Tile { layer: try @layer.tile_at(cell.solid()) }
}

pub fn Pattern.solid(self) -> read cube.Pattern { @layer }

pub fn Pattern.moved(self, motion: Motion) -> Pattern fails OutOfRange {
  claim succeeds == (@solid().moved(motion.solid()) succeeds)
  claim if succeeds { result.solid() == @solid().moved(motion.solid()) }

  layer = @layer.moved(motion.solid())
  proof tiles_stay_flat(motion.solid().exact(), @layer, layer)
  Pattern { layer }
}

// The pattern turned this way, with the low corner of its bounds at (0, 0).
pub fn Pattern.oriented(self, orientation: Orientation) -> Pattern {
  claim result.solid() == @solid().oriented(orientation.solid())

  layer = @layer.oriented(orientation.solid())
  spec move = cube.Move.placing(orientation.solid(), @layer.bounds(), layer.bounds().low.exact())
  proof tiles_stay_flat(move, @layer, layer)
  Pattern { layer }
}

// The one pattern that stands for all those that an allowed motion can make of this one. It's at
// the origin, and is the least of them by `<`, which compares their bare shapes first.
pub fn Pattern.canonical(self, allowed: Allowed) -> Pattern {
  claim result.solid() == @solid().canonical(allowed.solid())

  layer = @layer.canonical(allowed.solid())
  proof stays_a_layer(allowed, @layer, layer)
  Pattern { layer }
}

// Each different way that the pattern can lie, at the origin. The first is the way it lies now.
pub fn Pattern.orientations(self, allowed: Allowed) -> List<Pattern> {
  claim result.map(pattern => pattern.layer) == @solid().orientations(allowed.solid())

  layers = @layer.orientations(allowed.solid())
  prove every layer in layers { is_a_layer(layer) } by { stays_a_layer(allowed, @layer, layer) }
  layers.map(layer => Pattern { layer })
}

// Every allowed motion that carries the pattern onto itself where it stands. The identity is first.
pub fn Pattern.symmetries(self, allowed: Allowed) -> List<Motion> fails OutOfRange {
  claim succeeds == (@solid().symmetries(allowed.solid()) succeeds)
  claim if succeeds {
    result.map(motion => motion.solid()) == @solid().symmetries(allowed.solid())
  }

  motions = @layer.symmetries(allowed.solid())
  prove every motion in motions { motion.offset.z == 0 } by {
    cube.carrying_takes_bounds(motion.exact(), @layer.shape(), @layer.shape())
  }

  motions.map(motion => flat_motion(motion))
}

// An allowed motion that carries this pattern onto the target, or none if there isn't one. It's a
// plain shift if that will do, and fails if that shift doesn't fit. Otherwise it fails only if no
// motion that works has a shift that fits.
pub fn Pattern.motion_onto(self, target: Pattern, allowed: Allowed) -> Motion? fails OutOfRange {
  claim succeeds == (@solid().motion_onto(target.solid(), allowed.solid()) succeeds)
  claim if succeeds {
    (result is not none) == allowed.solid().relates_patterns(@solid(), target.solid())
  }

  claim if succeeds and result is some(motion) {
    @solid().motion_onto(target.solid(), allowed.solid()) == motion.solid()
  }

  claim if succeeds and result is some(motion) {
    allowed.permits(motion.orientation)
      and motion.solid().exact().carries_pattern(@solid(), target.solid())
  }

  motion = try @layer.motion_onto(target.layer, allowed.solid())
  proof cube.carrying_takes_bounds(motion.exact(), @layer.shape(), target.layer.shape())
  flat_motion(motion)
}
