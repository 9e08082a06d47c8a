part of square

// A kind of tile, such as stone or an arrow. It has the caller's number, and its own symmetries,
// which are the orientations that leave it looking the same. Kinds are equal when both of those
// are.
pub type Kind { layer: cube.Kind }
  claim is_flat(@layer)

Kind is Ordered

// List any of its symmetries, or none. The identity and all their combinations are added.
pub fn Kind.new(number: Int, symmetries: [Orientation] = []) -> Kind {
  claim result.solid() == cube.Kind(number, symmetries.map(each => each.solid()))

  layer = cube.Kind(number, symmetries.map(each => each.solid()))
  proof stone_has_every_flat_symmetry()
  Kind { layer }
}

// These are worked out at build time, since a caller may ask for a ready-made kind at every cell.
// Unlike the other two, `stone` is a cubic kind. It can't come from the square `Kind.new`, because
// the proof that each new kind is flat rests on it.
const stone = cube.Kind(0, all_orientations.map(each => each.solid()))
const arrow = Kind(0, all_orientations.filter(each => each.x == :plus_x))
const pipe = Kind(0, all_orientations.filter(each => each.x.axis == :x))

// A kind that looks the same in every orientation, like stone.
pub fn Kind.plain(number: Int) -> Kind {
  claim result.number() == number
  claim every each: Orientation { result.has_symmetry(each) }

  Kind { layer: stone.numbered(number) }
}

// A kind that points to +x until it's turned, like an arrow.
pub fn Kind.pointing(number: Int) -> Kind {
  claim result.number() == number
  claim every each: Orientation { result.has_symmetry(each) == (each.x == :plus_x) }

  Kind { layer: arrow.layer.numbered(number) }
}

// A kind that runs both ways along x until it's turned, like a pipe.
pub fn Kind.straight(number: Int) -> Kind {
  claim result.number() == number
  claim every each: Orientation { result.has_symmetry(each) == (each.x is :plus_x | :minus_x) }

  Kind { layer: pipe.layer.numbered(number) }
}

pub fn Kind.number(self) -> Int {
  claim result == @solid().number()

  @layer.number()
}

// Every orientation that leaves it looking the same, once each. The identity is first.
pub fn Kind.symmetries(self) -> List<Orientation> {
  claim result.map(each => each.solid()) == @solid().symmetries()

  @layer.symmetries().map(each => flat_orientation(each))
}

// It has just the flat kind's symmetries, so in space even a plain one has a top and a bottom.
pub fn Kind.solid(self) -> cube.Kind { @layer }

// A kind in an orientation. Tiles are equal exactly when they look the same.
pub type Tile { layer: cube.Tile }
  claim lies_flat(@layer)

Tile is Ordered

pub fn Tile.new(kind: Kind, orientation: Orientation = Orientation.identity()) -> Tile {
  claim result.solid() == cube.Tile(kind.solid(), orientation.solid()) and result.kind() == kind

  Tile { layer: cube.Tile(kind.layer, orientation.solid()) }
}

pub fn Tile.kind(self) -> Kind { Kind { layer: @layer.kind() } }

// An orientation to draw it in. It's the identity if that will do, and otherwise an unflipped one
// if any will do.
pub fn Tile.orientation(self) -> Orientation {
  claim result.solid() == @solid().orientation()

  flat_orientation(@layer.orientation())
}

pub fn Tile.solid(self) -> cube.Tile { @layer }

// A shift doesn't change a tile.
pub fn Tile.moved(self, motion: Motion) -> Tile {
  claim result.solid() == @solid().moved(motion.solid())

  layer = @layer.moved(motion.solid())
  proof a_tile_stays_flat(motion.solid().orientation, @layer, layer)
  Tile { layer }
}
