part of cube

// One of the 48 ways to turn or flip a cube in place, given by where it takes +x, +y and +z.
pub data Orientation { x: Direction, y: Direction, z: Direction }
  where x.axis != y.axis and y.axis != z.axis and z.axis != x.axis

// Every orientation, once each. The identity is first.
pub const all_orientations: List<Orientation> = list_orientations()

fn list_orientations() -> List<Orientation> {
  var found = List<Orientation>()
  for x in Direction.all {
    for y in Direction.all {
      for z in Direction.all {
        if x.axis != y.axis and y.axis != z.axis and z.axis != x.axis {
          found.push(Orientation { x, y, z })
        }
      }
    }
  }

  found
}

pub fn Orientation.identity() -> Orientation { Orientation { x: :plus_x, y: :plus_y, z: :plus_z } }

// Any number of quarter turns about an axis. A negative number turns the other way.
pub fn Orientation.turn(axis: Axis, quarters: Int = 1) -> Orientation {
  claim every v: Vector { result.image(v) == v.turned(axis, quarters) }
  claim not result.is_flipped()

  quarter = match axis {
    :x => Orientation { x: :plus_x, y: :plus_z, z: :minus_y }
    :y => Orientation { x: :minus_z, y: :plus_y, z: :plus_x }
    :z => Orientation { x: :plus_y, y: :minus_x, z: :plus_z }
  }

  match quarters.floor_mod(4) {
    0 => Orientation.identity()
    1 => quarter
    2 => quarter.then(quarter)
    else => quarter.inverse()
  }
}

// Reverses one axis, and leaves the others alone.
pub fn Orientation.flip(axis: Axis) -> Orientation {
  claim every v: Vector { result.image(v) == v.flipped(axis) }
  claim result.is_flipped()

  match axis {
    :x => Orientation { x: :minus_x, y: :plus_y, z: :plus_z }
    :y => Orientation { x: :plus_x, y: :minus_y, z: :plus_z }
    :z => Orientation { x: :plus_x, y: :plus_y, z: :minus_z }
  }
}

// This orientation first, and then the next.
pub fn Orientation.then(self, next: Orientation) -> Orientation {
  claim every v: Vector { result.image(v) == next.image(@image(v)) }
  claim result.is_flipped() == (@is_flipped() != next.is_flipped())

  Orientation { x: next.apply(@x), y: next.apply(@y), z: next.apply(@z) }
}

pub fn Orientation.inverse(self) -> Orientation {
  claim every v: Vector {
    result.image(@image(v)) == v and @image(result.image(v)) == v
  }

  claim result.is_flipped() == @is_flipped()

  Orientation { x: @source(:x), y: @source(:y), z: @source(:z) }
}

// Whether it swaps left hands for right hands, which no turn can do.
pub fn Orientation.is_flipped(self) -> Bool {
  claim @x.times(1).cross(@y.times(1)) == @z.times(if result { -1 } else { 1 })

  // Swapping two axes is a flip, and so is reversing one. Two flips cancel out.
  swaps_axes = (@x.axis, @y.axis) is (:y, :x) | (:z, :y) | (:x, :z)
  reverses_odd_count = (@x.is_positive == @y.is_positive) != @z.is_positive
  swaps_axes != reverses_odd_count
}

// Where a direction points afterward.
fn Orientation.apply(self, direction: Direction) -> Direction {
  claim result.times(1) == @image(direction.times(1))

  image = match direction.axis {
    :x => @x
    :y => @y
    :z => @z
  }

  if direction.is_positive { image } else { image.opposite() }
}

// The direction that ends up pointing the positive way along an axis.
fn Orientation.source(self, axis: Axis) -> Direction {
  if @x.axis == axis {
    return if @x.is_positive { :plus_x } else { :minus_x }
  }

  if @y.axis == axis {
    return if @y.is_positive { :plus_y } else { :minus_y }
  }

  if @z.is_positive { :plus_z } else { :minus_z }
}

// One coordinate of (x, y, z) after it's turned. It's wide because the lowest Int has no negative.
fn Orientation.coordinate(self, axis: Axis, x: Int, y: Int, z: Int) -> i128 {
  claim result == @image(Vector { x, y, z }).along(axis)
  claim -(1 << 63) <= result <= 1 << 63

  match @source(axis) {
    :plus_x => x
    :minus_x => -i128(x)
    :plus_y => y
    :minus_y => -i128(y)
    :plus_z => z
    :minus_z => -i128(z)
  }
}
