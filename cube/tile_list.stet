part of cube

// A list of tiles that stores each different one once. A large build has few different tiles, so
// this is small, and only those few have to be turned. The palette is in order and has no spare
// tiles, so that equal lists have equal fields.
type TileList { palette: List<Tile>, picks: List<u32> }

TileList is Ordered

// The tiles at these places in a palette, which may be in any order.
fn TileList.new(palette: [Tile], picks: [u32]) -> TileList {
  sorted = palette.sorted()
  places = palette.map(tile => u32(sorted.partition_point(other => other < tile)))
  TileList { palette: sorted, picks: picks.map(pick => places[pick]) }
}

fn TileList.at(self, index: Int) -> Tile { @palette[@picks[index]] }
