part of square

// One or more cells, each with a tile. Two patterns are equal when they have equal tiles in the
// same places.
pub type Pattern { layer: cube.Pattern }

Pattern is Ordered

// A cell was given two different tiles. If several were, this is the least of them.
pub data TilesClash { cell: Cell }

TilesClash is Shown {
  fn text(self) -> LogLine { "cell ({@cell.x}, {@cell.y}) was given different tiles" }
}

// The entries may come in any order, and may repeat. Cells that can't be a shape are refused as
// `Shape.new` refuses them, whatever their tiles.
pub fn Pattern.new(entries: [(Cell, Tile)]) -> Pattern fails NoCells | OutOfRange | TilesClash {
  solid = entries.map(((cell, tile)) => (cell.solid(), tile.solid()))
  layer = cube.Pattern(solid) catch cube.TilesClash(clash) {
    fail TilesClash { cell: flat_cell(clash.cell) }
  }

  Pattern { layer }
}

// A copy of its cells, without their tiles.
pub fn Pattern.shape(self) -> Shape { Shape { layer: @layer.shape() } }

// The smallest box around the cells.
pub fn Pattern.bounds(self) -> Rect { flat_box(@layer.bounds()) }

// A new list of the cells and their tiles, in order of cell.
pub fn Pattern.entries(self) -> List<(Cell, Tile)> {
  @layer.entries().map(((cell, tile)) => (flat_cell(cell), Tile { layer: tile }))
}

pub fn Pattern.tile_at(self, cell: Cell) -> Tile? {
  Tile { layer: try @layer.tile_at(cell.solid()) }
}

pub fn Pattern.solid(self) -> read cube.Pattern { @layer }

pub fn Pattern.moved(self, motion: Motion) -> Pattern fails OutOfRange {
  Pattern { layer: @layer.moved(motion.solid()) }
}

// The pattern turned this way, with the low corner of its bounds at (0, 0).
pub fn Pattern.oriented(self, orientation: Orientation) -> Pattern {
  Pattern { layer: @layer.oriented(orientation.solid()) }
}

// The one pattern that stands for all those that an allowed motion can make of this one. It's at
// the origin, and is the least of them by `<`, which compares their bare shapes first.
pub fn Pattern.canonical(self, allowed: Allowed) -> Pattern {
  Pattern { layer: @layer.canonical(allowed.solid()) }
}

// Each different way that the pattern can lie, at the origin. The first is the way it lies now.
pub fn Pattern.orientations(self, allowed: Allowed) -> List<Pattern> {
  @layer.orientations(allowed.solid()).map(layer => Pattern { layer })
}

// Every allowed motion that carries the pattern onto itself where it stands. The identity is first.
pub fn Pattern.symmetries(self, allowed: Allowed) -> List<Motion> fails OutOfRange {
  @layer.symmetries(allowed.solid()).map(motion => flat_motion(motion))
}

// An allowed motion that carries this pattern onto the target, or none if there isn't one. It's a
// plain shift if that will do, and fails if that shift doesn't fit. Otherwise it fails only if no
// motion that works has a shift that fits.
pub fn Pattern.motion_onto(self, target: Pattern, allowed: Allowed) -> Motion? fails OutOfRange {
  flat_motion(try @layer.motion_onto(target.layer, allowed.solid()))
}
