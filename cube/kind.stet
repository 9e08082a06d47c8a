part of cube

// A kind of tile, such as stone or an arrow. It has the caller's number, and its own symmetries,
// which are the orientations that leave it looking the same. Kinds are equal when both of those
// are.
pub type Kind { number: Int, symmetries: OrientationSet }
  claim @symmetries.is_complete()

Kind is Ordered

// List any of its symmetries, or none. The identity and all their combinations are added.
pub fn Kind.new(number: Int, symmetries: [Orientation] = []) -> Kind {
  claim result.number() == number and every each in symmetries { result.has_symmetry(each) }

  // It adds nothing that some other kind with those symmetries does without.
  claim every other: Kind {
    every orientation: Orientation {
      if symmetries.all(each => other.has_symmetry(each)) and result.has_symmetry(orientation) {
        other.has_symmetry(orientation)
      }
    }
  }

  Kind { number, symmetries: OrientationSet.generated_by(symmetries) }
}

// These are worked out at build time, since a caller may ask for a ready-made kind at every cell.
const stone = Kind(0, all_orientations)
const arrow = Kind(0, all_orientations.filter(each => each.x == :plus_x))
const pipe = Kind(0, all_orientations.filter(each => each.x.axis == :x))

// A kind that looks the same in every orientation, like stone.
pub fn Kind.plain(number: Int) -> Kind {
  claim result.number() == number
  claim every each: Orientation { result.has_symmetry(each) }

  stone.numbered(number)
}

// A kind that points to +x until it's turned, like an arrow.
pub fn Kind.pointing(number: Int) -> Kind {
  claim result.number() == number
  claim every each: Orientation { result.has_symmetry(each) == (each.x == :plus_x) }

  arrow.numbered(number)
}

// A kind that runs both ways along x until it's turned, like a pipe.
pub fn Kind.straight(number: Int) -> Kind {
  claim result.number() == number
  claim every each: Orientation { result.has_symmetry(each) == (each.x is :plus_x | :minus_x) }

  pipe.numbered(number)
}

internal fn Kind.numbered(self, number: Int) -> Kind { Kind { ..self, number } }

pub fn Kind.number(self) -> Int { @number }

// Every orientation that leaves it looking the same, once each. The identity is first.
pub fn Kind.symmetries(self) -> List<Orientation> {
  claim every each: Orientation { result.has(each) == @has_symmetry(each) }
  claim result.all_distinct(each => each) and result.first() == Orientation.identity()

  @symmetries.list()
}
