part of cube

// A box of cells, which includes both of these corners.
pub data Cuboid { low: Cell, high: Cell }
  where low.x <= high.x and low.y <= high.y and low.z <= high.z

Cuboid is Ordered

// The box that has these two cells as opposite corners, in either order.
pub fn Cuboid.between(a: Cell, b: Cell) -> Cuboid {
  claim result.is_tight_around([a, b])

  Cuboid {
    low: Cell(min(a.x, b.x), min(a.y, b.y), min(a.z, b.z)),
    high: Cell(max(a.x, b.x), max(a.y, b.y), max(a.z, b.z)),
  }
}

pub fn Cuboid.has(self, cell: Cell) -> Bool {
  claim result == every axis: Axis {
    @low.exact().along(axis) <= cell.exact().along(axis) <= @high.exact().along(axis)
  }

  @low.x <= cell.x <= @high.x and @low.y <= cell.y <= @high.y and @low.z <= cell.z <= @high.z
}

pub fn Cuboid.moved(self, motion: Motion) -> Cuboid fails OutOfRange {
  claim succeeds == (motion.image(@low.exact()).fits() and motion.image(@high.exact()).fits())
  claim if succeeds {
    result.low.exact() == @low_after(motion.orientation).plus(motion.offset.exact())
  }

  Cuboid.between(@low.moved(motion), @high.moved(motion))
}

// The motion that turns a box this way, and leaves its low corner on a given cell. Pass the box's
// own low corner to turn a selection where it stands.
pub fn Orientation.placing(self, box: Cuboid, low: Cell) -> Motion fails OutOfRange {
  claim succeeds == low.exact().plus(box.low_after(self).negated()).fits()
  claim if succeeds {
    result.orientation == self and box.low_after(self).plus(result.offset.exact()) == low.exact()
  }

  offset = Offset {
    x: narrow(low.x - @least_coordinate(:x, box)),
    y: narrow(low.y - @least_coordinate(:y, box)),
    z: narrow(low.z - @least_coordinate(:z, box)),
  }

  Motion { orientation: self, offset }
}

// Where a box begins along an axis, after it's turned.
fn Orientation.least_coordinate(self, axis: Axis, box: Cuboid) -> i128 {
  claim result == box.low_after(self).along(axis)
  claim -(1 << 63) <= result <= 1 << 63

  Cuboid { low, high } = box
  min(@coordinate(axis, low.x, low.y, low.z), @coordinate(axis, high.x, high.y, high.z))
}

// Where a cell of one box goes, when that box is turned and put in another.
inline fn Cell.placed(self, orientation: Orientation, from: Cuboid, to: Cuboid) -> Cell {
  proved require @is_in(from), to.span() == orientation.image(from.span()).magnitudes()
  claim to.has(result) and Move.placing(orientation, from, to.low.exact()).takes(self, result)

  dx = to.low.x - orientation.least_coordinate(:x, from)
  dy = to.low.y - orientation.least_coordinate(:y, from)
  dz = to.low.z - orientation.least_coordinate(:z, from)
  Cell {
    x: Int(orientation.coordinate(:x, @x, @y, @z) + dx),
    y: Int(orientation.coordinate(:y, @x, @y, @z) + dy),
    z: Int(orientation.coordinate(:z, @x, @y, @z) + dz),
  }
}
