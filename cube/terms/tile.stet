// The terms that the claims on kinds and tiles are written in.
part of cube

pub spec fn Kind.has_symmetry(self, orientation: Orientation) -> Bool {
  @symmetries.has(orientation)
}

// Whether one orientation is a symmetry of the kind followed by the other.
pub spec fn Kind.looks_alike(self, a: Orientation, b: Orientation) -> Bool {
  opaque
  any symmetry: Orientation { @has_symmetry(symmetry) and symmetry.then(b) == a }
}

spec fn Kind.is_first_alike(self, rank: Rank) -> Bool {
  opaque
  every other: Orientation {
    if @looks_alike(other, by_rank[rank]) { rank <= other.rank() }
  }
}

pub spec fn Orientation.takes(self, from: Tile, to: Tile) -> Bool {
  opaque
  to == Tile(from.kind(), from.orientation().then(self))
}
