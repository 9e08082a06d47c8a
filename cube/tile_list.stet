part of cube

// A list of tiles that stores each different one once. A large build has few different tiles, so
// this is small, and only those few have to be turned. The palette is in order and has no spare
// tiles, so that equal lists have equal fields.
type TileList { palette: List<Tile>, picks: List<u32> }
  claim every j in 0..@palette.size {
    every i in 0..j { @palette[i] < @palette[j] }
  }
  claim picks_every_place(@picks, @palette.size)

TileList is Ordered

// The tiles at these places in a palette, which may be in any order.
fn TileList.new(palette: [Tile], picks: [u32]) -> TileList {
  proved require palette.all_distinct(tile => tile), picks_every_place(picks, palette.size)
  claim result.picks.size == picks.size
    and every i in 0..picks.size { result.at(i) == palette[picks[i]] }

  sorted = palette.sorted()

  // Sorting adds no repeats.
  prove every j in 0..sorted.size {
    every i in 0..j { sorted[i] != sorted[j] }
  }

  // So the order is strict.
  prove every j in 0..sorted.size {
    every i in 0..j { sorted[i] < sorted[j] }
  }

  places = palette.map(tile => u32(place_of(tile, sorted)))

  // Each tile's new place holds that tile.
  prove every i in 0..palette.size { places[i] < sorted.size and sorted[places[i]] == palette[i] }
  repicked = picks.map(pick => places[pick])
  prove every place in 0..sorted.size {
    any pick in repicked { pick == place }
  } by {
    if palette.find(sorted[place]) is some(was)
        and picks.find_where(pick => pick == was) is some(i) {
      // Whatever picked this tile before still does.
      prove repicked[i] == place
    }
  }

  TileList { palette: sorted, picks: repicked }
}

// Where a tile is among some sorted tiles.
//
// Their order is a condition of the claim, and not a `proved require`, because `<` on a record is
// ordinary code. Requiring it would stop callers that say `must not panic` (AGENTS.md).
fn place_of(tile: Tile, sorted: [Tile]) -> Int {
  claim if sorted.is_sorted() and sorted.has(tile) {
    0 <= result < sorted.size and sorted[result] == tile
  }

  sorted.partition_point(other => other < tile)
}

fn TileList.at(self, index: Int) -> Tile {
  proved require 0 <= index < @picks.size

  @palette[@picks[index]]
}
