part of cube

// One or more cells, each with a tile. Two patterns are equal when they have equal tiles in the
// same places.
pub type Pattern { shape: Frozen<Shape>, tiles: TileList }

Pattern is Ordered

// A cell was given two different tiles. If several were, this is the least of them.
pub data TilesClash { cell: Cell }

TilesClash is Shown {
  fn text(self) -> LogLine {
    "cell ({@cell.x}, {@cell.y}, {@cell.z}) was given different tiles"
  }
}

// The entries may come in any order, and may repeat. Cells that can't be a shape are refused as
// `Shape.new` refuses them, whatever their tiles.
pub fn Pattern.new(entries: [(Cell, Tile)]) -> Pattern fails NoCells | OutOfRange | TilesClash {
  (palette, spots) = with_palette(entries)
  shape = Shape(spots.map(spot => spot.cell))
  if first_repeated_cell(spots) is some(cell) { fail TilesClash { cell } }
  Pattern { shape: Frozen.of(shape), tiles: TileList(palette, spots.map(spot => spot.pick)) }
}

// A cell, and its tile's place in a palette.
type Spot { cell: Cell, pick: u32 }
Spot is Ordered

// The different tiles, and the different entries in order of cell.
fn with_palette(entries: [(Cell, Tile)]) -> (List<Tile>, List<Spot>) {
  var picks = Map<Tile, u32>(), spots = List<Spot>()
  for (cell, tile) in entries {
    spots.push(Spot { cell, pick: picks.get_or_insert(tile, u32(picks.size)) })
  }

  spots.sort()
  spots.dedup()
  (picks.keys(), spots)
}

fn first_repeated_cell(spots: [Spot]) -> Cell? {
  for i in 1..spots.size {
    if spots[i - 1].cell == spots[i].cell { return spots[i].cell }
  }

  none
}

// Its cells without their tiles.
pub fn Pattern.shape(self) -> read Shape { @shape.value }

// The smallest box around the cells.
pub fn Pattern.bounds(self) -> Cuboid { @shape.bounds }

// A new list of the cells and their tiles, in order of cell.
pub fn Pattern.entries(self) -> List<(Cell, Tile)> {
  List.filled_by(@shape.cells.size, i => (@shape.cells[i], @tiles.at(i)))
}

pub fn Pattern.tile_at(self, cell: Cell) -> Tile? {
  index = @shape.cells.partition_point(other => other < cell)
  if @shape.cells.get(index) == cell { @tiles.at(index) } else { none }
}

pub fn Pattern.moved(self, motion: Motion) -> Pattern fails OutOfRange {
  @refilled(motion.orientation, @bounds().moved(motion))
}

// The pattern turned this way, with the low corner of its bounds at (0, 0, 0).
pub fn Pattern.oriented(self, orientation: Orientation) -> Pattern {
  @refilled(orientation, @shape().bounds_when(orientation))
}

// Turns the cells and their tiles, and puts them in a box that has the size of the turned bounds.
fn Pattern.refilled(self, orientation: Orientation, bounds: Cuboid) -> Pattern {
  var spots = List.filled_by(@shape.cells.size, i => Spot {
    cell: @shape.cells[i].placed(orientation, @shape.bounds, bounds),
    pick: @tiles.picks[i],
  })

  spots.sort()
  palette = @tiles.palette.map(tile => tile.turned(orientation))
  Pattern {
    shape: Frozen.of(Shape { bounds, cells: spots.map(spot => spot.cell) }),
    tiles: TileList(palette, spots.map(spot => spot.pick)),
  }
}

// Where a cell of one box goes, when that box is turned and put in another.
inline fn Cell.placed(self, orientation: Orientation, from: Cuboid, to: Cuboid) -> Cell {
  dx = to.low.x - orientation.least_coordinate(:x, from)
  dy = to.low.y - orientation.least_coordinate(:y, from)
  dz = to.low.z - orientation.least_coordinate(:z, from)
  Cell {
    x: Int(orientation.coordinate(:x, @x, @y, @z) + dx),
    y: Int(orientation.coordinate(:y, @x, @y, @z) + dy),
    z: Int(orientation.coordinate(:z, @x, @y, @z) + dz),
  }
}
