part of cube

// A kind in an orientation. Tiles are equal exactly when they look the same: of the orientations
// that look alike, a tile keeps only the one of least rank, and forgets which it was given.
pub type Tile { kind: Kind, rank: Rank }
  claim @kind.is_first_alike(@rank)

Tile is Ordered

pub fn Tile.new(kind: Kind, orientation: Orientation = Orientation.identity()) -> Tile {
  claim result.kind() == kind and kind.looks_alike(result.orientation(), orientation)

  prove every rank: Rank {
    kind.symmetries.has_rank(detours.rows[orientation.rank()][rank])
      == kind.looks_alike(by_rank[rank], orientation)
  } by {
    a_detour_says_what_looks_alike(detours, kind, rank, orientation)
  }

  // An orientation looks like itself, so only those before it have to be tried. To try them all
  // and end in `never` would stop callers that say `must not panic` (AGENTS.md).
  own = orientation.rank()
  proof looking_alike_is_an_equivalence(kind, orientation, orientation, orientation)
  proof ranks_name_orientations(orientation)
  rank = detours.rows[own][..own].find_where(each => kind.symmetries.has_rank(each)) else own
  prove every other: Orientation {
    if kind.looks_alike(other, by_rank[rank]) { rank <= other.rank() }
  } by {
    ranks_name_orientations(other)
    looking_alike_is_an_equivalence(kind, other, by_rank[rank], orientation)
  }

  Tile { kind, rank: u8(rank) }
}

// The detour from one orientation to another is what you'd do before the first in order to get the
// second. The two look alike exactly when that detour is one of the kind's symmetries.
//
// `rows[a][b]` is the detour from `a` to `b`, all by rank. It's a table since a caller makes a tile
// for each cell.
type Detours { rows: List<List<Rank>> }
  claim @rows.size == 48 and every a, row in @rows {
    row.size == 48
      and every b, detour in row { detour == by_rank[b].then(by_rank[a].inverse()).rank() }
  }

const detours = Detours()

fn Detours.new() -> Detours {
  Detours { rows: by_rank.map(a => by_rank.map(b => b.then(a.inverse()).rank())) }
}

pub fn Tile.kind(self) -> Kind { @kind }

// An orientation to draw it in. It's the identity if that will do, and otherwise an unflipped one
// if any will do.
pub fn Tile.orientation(self) -> Orientation {
  claim if @kind().looks_alike(Orientation.identity(), result) { result == Orientation.identity() }
  claim every other: Orientation {
    if @kind().looks_alike(other, result) and not other.is_flipped() { not result.is_flipped() }
  }

  by_rank[@rank]
}

// A shift doesn't change a tile.
pub fn Tile.moved(self, motion: Motion) -> Tile {
  claim motion.orientation.takes(self, result)

  @turned(motion.orientation)
}

fn Tile.turned(self, orientation: Orientation) -> Tile {
  claim orientation.takes(self, result)

  Tile(@kind, @orientation().then(orientation))
}
