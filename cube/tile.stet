part of cube

// A kind in an orientation. Tiles are equal exactly when they look the same: of the orientations
// that look alike, a tile keeps only the one of least rank, and forgets which it was given.
pub type Tile { kind: Kind, rank: Rank }

Tile is Ordered

pub fn Tile.new(kind: Kind, orientation: Orientation = Orientation.identity()) -> Tile {
  rank = detours[orientation.rank()].find_where(each => kind.symmetries.has_rank(each)) else never
  Tile { kind, rank: u8(rank) }
}

// By ranks, `detours[a][b]` followed by `a` is `b`. It's a table since a caller makes a tile for
// each cell.
const detours: List<List<Rank>> = by_rank.map(a => by_rank.map(b => b.then(a.inverse()).rank()))

pub fn Tile.kind(self) -> Kind { @kind }

// An orientation to draw it in. It's the identity if that will do, and otherwise an unflipped one
// if any will do.
pub fn Tile.orientation(self) -> Orientation { by_rank[@rank] }

// A shift doesn't change a tile.
pub fn Tile.moved(self, motion: Motion) -> Tile { @turned(motion.orientation) }

fn Tile.turned(self, orientation: Orientation) -> Tile {
  Tile(@kind, @orientation().then(orientation))
}
