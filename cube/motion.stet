part of cube

// A rigid motion of the grid. It turns or flips about the center of cell (0, 0, 0), and then shifts
// by the offset. Two motions are equal exactly when they move every cell alike.
pub data Motion { orientation: Orientation, offset: Offset = Offset {} }

pub fn Motion.identity() -> Motion {
  claim every v: Vector { result.image(v) == v }

  Motion { orientation: Orientation.identity() }
}

pub fn Motion.shift(x: Int, y: Int, z: Int) -> Motion {
  claim every v: Vector { result.image(v) == v.plus(Vector { x, y, z }) }

  Motion { orientation: Orientation.identity(), offset: Offset { x, y, z } }
}

// Quarter turns about an axis through cell (0, 0, 0). A negative number turns the other way.
pub fn Motion.turn(axis: Axis, quarters: Int = 1) -> Motion {
  claim every v: Vector { result.image(v) == v.turned(axis, quarters) }

  Motion { orientation: Orientation.turn(axis, quarters) }
}

// Negates one coordinate of every cell.
pub fn Motion.flip(axis: Axis) -> Motion {
  claim every v: Vector { result.image(v) == v.flipped(axis) }

  Motion { orientation: Orientation.flip(axis) }
}

// Whether it makes a mirror image.
pub fn Motion.is_flipped(self) -> Bool { @orientation.is_flipped() }

// This motion first, and then the next.
pub fn Motion.then(self, next: Motion) -> Motion fails OutOfRange {
  claim fails == not next.image(@offset.exact()).fits()
  claim if succeeds {
    every v: Vector { result.image(v) == next.image(@image(v)) }
  }

  end = Cell(@offset.x, @offset.y, @offset.z).moved(next)
  orientation = @orientation.then(next.orientation)
  Motion { orientation, offset: Offset { x: end.x, y: end.y, z: end.z } }
}

// The motion that puts everything back.
pub fn Motion.inverse(self) -> Motion fails OutOfRange {
  claim fails == not @orientation.inverse().image(@offset.exact()).negated().fits()
  claim if succeeds {
    every v: Vector {
      result.image(@image(v)) == v and @image(result.image(v)) == v
    }
  }

  back = @orientation.inverse()
  Offset { x, y, z } = @offset
  offset = Offset {
    x: narrow(-back.coordinate(:x, x, y, z)),
    y: narrow(-back.coordinate(:y, x, y, z)),
    z: narrow(-back.coordinate(:z, x, y, z)),
  }

  Motion { orientation: back, offset }
}

pub fn Cell.moved(self, motion: Motion) -> Cell fails OutOfRange {
  claim fails == not motion.image(@exact()).fits()
  claim if succeeds { result.exact() == motion.image(@exact()) }

  Cell {
    x: narrow(motion.orientation.coordinate(:x, @x, @y, @z) + motion.offset.x),
    y: narrow(motion.orientation.coordinate(:y, @x, @y, @z) + motion.offset.y),
    z: narrow(motion.orientation.coordinate(:z, @x, @y, @z) + motion.offset.z),
  }
}

// A shift doesn't change a direction.
pub fn Direction.moved(self, motion: Motion) -> Direction {
  claim result.times(1) == motion.orientation.image(@times(1))

  motion.orientation.apply(self)
}
