// The terms that the claims on patterns are written in. None of it is compiled.
part of cube

// The tile in one of the bare shape's cells.
pub spec fn Pattern.tile(self, index: Int) -> Tile {
  require 0 <= index < @shape().cells.size

  @tiles.palette[@tiles.picks[index]]
}

pub spec fn Pattern.holds(self, cell: Cell, tile: Tile) -> Bool {
  any i, other in @shape().cells { other == cell and @tile(i) == tile }
}

// Whether the cell is given two different tiles.
pub spec fn clash_at(entries: [(Cell, Tile)], cell: Cell) -> Bool {
  any a in entries {
    any b in entries { a.0 == cell and b.0 == cell and a.1 != b.1 }
  }
}

pub spec fn Orientation.takes(self, from: Tile, to: Tile) -> Bool {
  opaque
  to == Tile(from.kind(), from.orientation().then(self))
}

// Whether it carries one bare shape onto the other, and every tile lands as an equal tile.
pub spec fn Move.carries_pattern(self, from: Pattern, to: Pattern) -> Bool {
  @carries(from.shape().cells, to.shape().cells) and @lands_tiles(from, to)
}

pub spec fn Move.lands_tiles(self, from: Pattern, to: Pattern) -> Bool {
  opaque
  every i, cell in from.shape().cells {
    every j, target in to.shape().cells {
      if @takes(cell, target) { @orientation.takes(from.tile(i), to.tile(j)) }
    }
  }
}

// Whether an allowed motion carries one pattern onto the other.
pub spec fn Allowed.relates_patterns(self, from: Pattern, to: Pattern) -> Bool {
  any move: Move {
    @permits(move.orientation) and move.carries_pattern(from, to)
  }
}
