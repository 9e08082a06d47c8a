part of square

// One of the 8 ways to turn or flip a square in place, given by where it takes +x and +y.
pub data Orientation { x: Direction, y: Direction } where x.axis != y.axis

// A rigid motion of the grid. It turns or flips about the center of cell (0, 0), and then shifts by
// the offset. Two motions are equal exactly when they move every cell alike.
pub data Motion { orientation: Orientation, offset: Offset = Offset {} }

// Every orientation, once each. The identity is first.
pub const all_orientations: List<Orientation> =
  cube.Allowed.upright_turns_and_flips(:z).orientations().map(each => flat_orientation(each))

pub fn Orientation.identity() -> Orientation { Orientation { x: :plus_x, y: :plus_y } }

// Any number of quarter turns. A negative number turns the other way.
pub fn Orientation.turn(quarters: Int = 1) -> Orientation {
  claim every v: Vector { result.image(v) == v.turned(quarters) }

  flat_orientation(cube.Orientation.turn(:z, quarters))
}

// Reverses one axis, and leaves the other alone.
pub fn Orientation.flip(axis: Axis) -> Orientation {
  claim every v: Vector { result.image(v) == v.flipped(axis) }

  match axis {
    :x => Orientation { x: :minus_x, y: :plus_y }
    :y => Orientation { x: :plus_x, y: :minus_y }
  }
}

// This orientation first, and then the next.
pub fn Orientation.then(self, next: Orientation) -> Orientation {
  claim result.solid() == @solid().then(next.solid())

  flat_orientation(@solid().then(next.solid()))
}

pub fn Orientation.inverse(self) -> Orientation {
  claim result.solid() == @solid().inverse()

  flat_orientation(@solid().inverse())
}

// Whether it makes a mirror image.
pub fn Orientation.is_flipped(self) -> Bool {
  // A turn leaves +y a quarter turn on from +x.
  claim result == (@y.times(1) != @x.times(1).turned(1))

  @solid().is_flipped()
}

// The motion that turns a box this way, and leaves its low corner on a given cell. Pass the box's
// own low corner to turn a selection where it stands.
pub fn Orientation.placing(self, box: Rect, low: Cell) -> Motion fails OutOfRange {
  claim succeeds == (@solid().placing(box.solid(), low.solid()) succeeds)
  claim if succeeds { result.solid() == @solid().placing(box.solid(), low.solid()) }

  flat_motion(@solid().placing(box.solid(), low.solid()))
}

pub fn Orientation.solid(self) -> cube.Orientation {
  cube.Orientation { x: @x.solid(), y: @y.solid(), z: :plus_z }
}

fn flat_orientation(orientation: cube.Orientation) -> Orientation {
  proved require orientation.z == :plus_z
  claim result.solid() == orientation

  Orientation { x: flat_direction(orientation.x), y: flat_direction(orientation.y) }
}

pub fn Motion.identity() -> Motion {
  claim every v: Vector { result.image(v) == v }

  Motion { orientation: Orientation.identity() }
}

pub fn Motion.shift(x: Int, y: Int) -> Motion {
  claim every v: Vector { result.image(v) == v.plus(Vector { x, y }) }

  Motion { orientation: Orientation.identity(), offset: Offset { x, y } }
}

// Quarter turns about cell (0, 0). A negative number turns the other way.
pub fn Motion.turn(quarters: Int = 1) -> Motion {
  claim every v: Vector { result.image(v) == v.turned(quarters) }

  Motion { orientation: Orientation.turn(quarters) }
}

// Negates one coordinate of every cell.
pub fn Motion.flip(axis: Axis) -> Motion {
  claim every v: Vector { result.image(v) == v.flipped(axis) }

  Motion { orientation: Orientation.flip(axis) }
}

// Whether it makes a mirror image.
pub fn Motion.is_flipped(self) -> Bool { @orientation.is_flipped() }

// This motion first, and then the next.
pub fn Motion.then(self, next: Motion) -> Motion fails OutOfRange {
  claim succeeds == (@solid().then(next.solid()) succeeds)
  claim if succeeds { result.solid() == @solid().then(next.solid()) }

  flat_motion(@solid().then(next.solid()))
}

// The motion that puts everything back.
pub fn Motion.inverse(self) -> Motion fails OutOfRange {
  claim succeeds == (@solid().inverse() succeeds)
  claim if succeeds { result.solid() == @solid().inverse() }

  flat_motion(@solid().inverse())
}

// The same motion, with another point in place of the center of cell (0, 0). So a turn is about
// that point, and a flip is across a line through it.
pub fn Motion.about(self, pivot: Point) -> Motion fails OffGrid | OutOfRange {
  // The pivot stays where it is, apart from the motion's own shift. That takes this many twelfths.
  spec needed =
    @offset.exact().times(12).plus(pivot.twelfths()).minus(@orientation.image(pivot.twelfths()))
  claim (fails OffGrid {}) == (needed.x % 12 != 0 or needed.y % 12 != 0)
  claim if succeeds {
    result.orientation == @orientation and result.offset.exact().times(12) == needed
  }

  claim succeeds == (@solid().about(pivot.solid()) succeeds)
  claim if succeeds { result.solid() == @solid().about(pivot.solid()) }

  flat_motion(@solid().about(pivot.solid()))
}

pub fn Motion.solid(self) -> cube.Motion {
  cube.Motion {
    orientation: @orientation.solid(),
    offset: cube.Offset { x: @offset.x, y: @offset.y },
  }
}

fn flat_motion(motion: cube.Motion) -> Motion {
  proved require motion.orientation.z == :plus_z and motion.offset.z == 0
  claim result.solid() == motion

  offset = Offset { x: motion.offset.x, y: motion.offset.y }
  Motion { orientation: flat_orientation(motion.orientation), offset }
}

pub fn Cell.moved(self, motion: Motion) -> Cell fails OutOfRange {
  claim succeeds == motion.image(@exact()).fits()
  claim if succeeds { result.exact() == motion.image(@exact()) }
  claim succeeds == (@solid().moved(motion.solid()) succeeds)
  claim if succeeds { result.solid() == @solid().moved(motion.solid()) }

  flat_cell(@solid().moved(motion.solid()))
}

// A shift doesn't change a direction.
pub fn Direction.moved(self, motion: Motion) -> Direction {
  claim result.times(1) == motion.orientation.image(@times(1))

  flat_direction(@solid().moved(motion.solid()))
}

pub fn Face.moved(self, motion: Motion) -> Face fails OutOfRange {
  claim succeeds == (@cell.moved(motion) succeeds)
  claim if succeeds {
    result.cell == @cell.moved(motion) and result.side == @side.moved(motion)
  }

  Face { cell: @cell.moved(motion), side: @side.moved(motion) }
}

pub fn Rect.moved(self, motion: Motion) -> Rect fails OutOfRange {
  claim succeeds == (@solid().moved(motion.solid()) succeeds)
  claim if succeeds { result.solid() == @solid().moved(motion.solid()) }

  flat_box(@solid().moved(motion.solid()))
}
