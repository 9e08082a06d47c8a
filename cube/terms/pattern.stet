// The terms that the claims on patterns are written in.
part of cube

// The tile in one of the bare shape's cells.
pub spec fn Pattern.tile(self, index: Int) -> Tile {
  require 0 <= index < @shape().cells.size

  @tiles.palette[@tiles.picks[index]]
}

pub spec fn Pattern.holds(self, cell: Cell, tile: Tile) -> Bool {
  any i, other in @shape().cells { other == cell and @tile(i) == tile }
}

// Whether the cell is given two different tiles.
pub spec fn clash_at(entries: [(Cell, Tile)], cell: Cell) -> Bool {
  any a in entries {
    any b in entries { a.0 == cell and b.0 == cell and a.1 != b.1 }
  }
}

// Whether it carries one bare shape onto the other, and every tile lands as an equal tile.
pub spec fn Move.carries_pattern(self, from: Pattern, to: Pattern) -> Bool {
  @carries(from.shape().cells, to.shape().cells) and @lands_tiles(from, to)
}

pub spec fn Move.lands_tiles(self, from: Pattern, to: Pattern) -> Bool {
  opaque
  every i, cell in from.shape().cells {
    every j, target in to.shape().cells {
      if @takes(cell, target) { @orientation.takes(from.tile(i), to.tile(j)) }
    }
  }
}

// Whether an allowed motion carries one pattern onto the other.
pub spec fn Allowed.relates_patterns(self, from: Pattern, to: Pattern) -> Bool {
  any move: Move {
    @permits(move.orientation) and move.carries_pattern(from, to)
  }
}

// The rest are about how a pattern is stored and searched, and no caller needs them.

// Whether they pick each place in a palette of this size, and no other.
spec fn picks_every_place(picks: [u32], size: Int) -> Bool {
  size <= 1 << 32 and (every pick in picks { pick < size }) and every place in 0..size {
    any pick in picks { pick == place }
  }
}

// Whether the spots say just what the entries do, and use all of the palette.
spec fn stand_for(palette: [Tile], spots: [Spot], entries: [(Cell, Tile)]) -> Bool {
  (every spot in spots {
    spot.pick < palette.size and entries.has((spot.cell, palette[spot.pick]))
  })
    and (every entry in entries {
      any spot in spots {
        spot.pick < palette.size and entry == (spot.cell, palette[spot.pick])
      }
    })
    and every place in 0..palette.size {
      any spot in spots { spot.pick == place }
    }
}

// Whether every cell lands on a spot that has its pick, and every spot is landed on in that way.
spec fn Move.carries_picks(self, from: Pattern, spots: [Spot]) -> Bool {
  (every i, cell in from.shape.cells {
    any spot in spots { @takes(cell, spot.cell) and spot.pick == from.tiles.picks[i] }
  })
    and every spot in spots {
      any i, cell in from.shape.cells {
        @takes(cell, spot.cell) and spot.pick == from.tiles.picks[i]
      }
    }
}

// Whether each miss's two places are in their patterns' bounds. It's for a `proved require`, so it
// uses only fields and pure terms.
spec fn are_in_bounds(misses: [Miss], from: Pattern, to: Pattern) -> Bool {
  opaque
  every miss in misses {
    miss.from.is_in(from.shape.bounds) and miss.to.is_in(to.shape.bounds)
  }
}
