part of cube

// One or more cells, each with a tile. Two patterns are equal when they have equal tiles in the
// same places.
pub type Pattern { shape: Frozen<Shape>, tiles: TileList }
  claim @tiles.picks.size == @shape.cells.size

Pattern is Ordered

// A cell was given two different tiles. If several were, this is the least of them.
pub data TilesClash { cell: Cell }

TilesClash is Shown {
  fn text(self) -> LogLine {
    "cell ({@cell.x}, {@cell.y}, {@cell.z}) was given different tiles"
  }
}

// The entries may come in any order, and may repeat. Cells that can't be a shape are refused as
// `Shape.new` refuses them, whatever their tiles.
pub fn Pattern.new(entries: [(Cell, Tile)]) -> Pattern fails NoCells | OutOfRange | TilesClash {
  claim (fails NoCells {}) == entries.is_empty()
  claim (fails OutOfRange {}) == any a in entries {
    any b in entries { not a.0.exact().minus(b.0.exact()).fits() }
  }

  claim if fails TilesClash(clash) {
    clash_at(entries, clash.cell) and every cell: Cell {
      if clash_at(entries, cell) { clash.cell <= cell }
    }
  }

  claim if succeeds {
    every entry in entries { result.holds(entry.0, entry.1) }
  }

  claim if succeeds {
    every i, cell in result.shape().cells { entries.has((cell, result.tile(i))) }
  }

  (palette, spots) = with_palette(entries)
  cells = spots.map(spot => spot.cell)
  shape = Shape(cells)
  if first_repeated_cell(spots) is some(cell) { fail TilesClash { cell } }

  proof same_members_sorted(cells, shape.cells, (a, b) => a < b)
  Pattern { shape: Frozen.of(shape), tiles: TileList(palette, spots.map(spot => spot.pick)) }
}

// A cell, and its tile's place in a palette.
type Spot { cell: Cell, pick: u32 }
Spot is Ordered

// The different tiles, and the different entries in order of cell.
fn with_palette(entries: [(Cell, Tile)]) -> (List<Tile>, List<Spot>) {
  claim result.0.all_distinct(tile => tile) and result.0.size <= 1 << 32
  claim every j in 0..result.1.size {
    every i in 0..j { result.1[i] < result.1[j] }
  }

  claim stand_for(result.0, result.1, entries)

  var picks = Map<Tile, u32>(), spots = List<Spot>()
  for at, (cell, tile) in entries {
    invariant spots.size == at
    invariant every place, entry in picks.entry_list() { entry.value == place }
    invariant every place in 0..picks.size {
      any spot in spots { spot.pick == place }
    }

    invariant every i, spot in spots {
      spot.pick < picks.size and entries[i] == (spot.cell, picks.entry_list()[spot.pick].key)
    }

    spots.push(Spot { cell, pick: picks.get_or_insert(tile, u32(picks.size)) })
  }

  palette = picks.keys()
  prove stand_for(palette, spots, entries)
  spots.sort()
  prove stand_for(palette, spots, entries)
  spots.dedup()
  (palette, spots)
}

// The least cell that comes twice among some spots, which are sorted by cell.
//
// Their order is a condition of the claim, and not a `proved require`, because `<` on a record is
// ordinary code. Requiring it would stop callers that say `must not panic` (AGENTS.md).
fn first_repeated_cell(spots: [Spot]) -> Cell? {
  claim if result is some(cell) {
    any i in 1..spots.size { spots[i - 1].cell == cell and spots[i].cell == cell }
  }

  claim if spots.map(spot => spot.cell).is_sorted() {
    every j in 0..spots.size {
      every i in 0..j {
        if spots[i].cell == spots[j].cell { result is some(cell) and cell <= spots[j].cell }
      }
    }
  }

  for i in 1..spots.size {
    if spots[i - 1].cell == spots[i].cell { return spots[i].cell }
  }

  none
}

// Its cells without their tiles.
pub fn Pattern.shape(self) -> read Shape { @shape.value }

// The smallest box around the cells.
pub fn Pattern.bounds(self) -> Cuboid { @shape.bounds }

// A new list of the cells and their tiles, in order of cell.
pub fn Pattern.entries(self) -> List<(Cell, Tile)> {
  claim result.size == @shape().cells.size
    and every i, cell in @shape().cells { result[i] == (cell, @tile(i)) }

  List.filled_by(@shape.cells.size, i => (@shape.cells[i], @tiles.at(i)))
}

pub fn Pattern.tile_at(self, cell: Cell) -> Tile? {
  claim (result is not none) == @shape().cells.has(cell)
  claim every i, other in @shape().cells {
    if other == cell { result == @tile(i) }
  }

  index = @shape.cells.partition_point(other => other < cell)
  if @shape.cells.get(index) == cell { @tiles.at(index) } else { none }
}

pub fn Pattern.moved(self, motion: Motion) -> Pattern fails OutOfRange {
  claim succeeds == (@bounds().moved(motion) succeeds)
  claim if succeeds { result.bounds() == @bounds().moved(motion) }
  claim if succeeds { motion.exact().carries_pattern(self, result) }

  @refilled(motion.orientation, @bounds().moved(motion))
}

// The pattern turned this way, with the low corner of its bounds at (0, 0, 0).
pub fn Pattern.oriented(self, orientation: Orientation) -> Pattern {
  claim result.shape().is_at_origin() and result.bounds() == @shape().bounds_when(orientation)
  claim Move.placing(orientation, @bounds(), result.bounds().low.exact())
    .carries_pattern(self, result)

  @refilled(orientation, @shape().bounds_when(orientation))
}

// Turns the cells and their tiles, and puts them in a box that has the size of the turned bounds.
//
// This and `spots_placed` read `@shape.bounds`, since a `proved require` that reached the getter
// `bounds()` would stop callers that say `must not panic` (AGENTS.md).
fn Pattern.refilled(self, orientation: Orientation, bounds: Cuboid) -> Pattern {
  spec move = Move.placing(orientation, @shape.bounds, bounds.low.exact())
  proved require bounds.span() == orientation.image(@shape.bounds.span()).magnitudes()
  claim result.shape.bounds == bounds and move.carries_pattern(self, result)

  spots = @spots_placed(orientation, bounds)
  (cells, picks) = (spots.map(spot => spot.cell), spots.map(spot => spot.pick))
  palette = @tiles.palette.map(tile => tile.turned(orientation))
  proof spots_make_a_shape(move, self, spots, cells, bounds)
  proof spots_make_a_tile_list(move, self, spots, palette, picks)
  Pattern { shape: Frozen.of(Shape { bounds, cells }), tiles: TileList(palette, picks) }
}

// Where `refilled` takes each cell and its pick, in their new order.
fn Pattern.spots_placed(self, orientation: Orientation, bounds: Cuboid) -> List<Spot> {
  spec move = Move.placing(orientation, @shape.bounds, bounds.low.exact())
  proved require bounds.span() == orientation.image(@shape.bounds.span()).magnitudes()
  claim move.carries_picks(self, result)
  claim every j in 0..result.size {
    every i in 0..j { result[i].cell < result[j].cell }
  }

  cells = @shape.cells
  var spots = List.filled_by(cells.size, i => Spot {
    cell: cells[i].placed(orientation, @shape.bounds, bounds),
    pick: @tiles.picks[i],
  })

  prove every i in 0..cells.size {
    move.takes(cells[i], spots[i].cell) and spots[i].pick == @tiles.picks[i]
  }

  prove every j in 0..spots.size {
    every i in 0..j { spots[i].cell != spots[j].cell }
  } by {
    keeps_cells_apart(move, cells[i], spots[i].cell, cells[j], spots[j].cell)
  }

  spots.sort()
  spots
}
