part of cube

// What a motion amounts to. Every motion is exactly one of these. An angle is counterclockwise to
// someone whom the axis points at.
pub type Description =
  | identity
  | shift(offset: Offset)
  // By 90, 120 or 180 degrees.
  | rotation(axis: Line, degrees: Int)
  // A rotation, and a slide along its axis.
  | screw(axis: Line, degrees: Int, slide: Point)
  | reflection(mirror: Plane)
  // A reflection, and a slide along its mirror.
  | glide(mirror: Plane, slide: Point)
  // Every cell goes to the far side of one point.
  | inversion(center: Point)
  // A rotation by 60 or 90 degrees, and a reflection in the plane that's square to the axis at
  // axis.through, which is the one point that stays still.
  | rotoreflection(axis: Line, degrees: Int)

pub type Step = Int where -1 <= it <= 1

// The way from a cell to one that shares a face, an edge or a corner with it.
pub data Heading { x: Step, y: Step, z: Step } where x != 0 or y != 0 or z != 0

pub data Line { through: Point, heading: Heading }

// The points p where normal.x * p.x + normal.y * p.y + normal.z * p.z == level.
pub data Plane { normal: Heading, level: Fraction }

pub fn Motion.describe(self) -> Description {
  // Carrying it out puts every cell exactly where the motion does.
  claim every v: Vector { result.takes(v.times(12), @image(v).times(12)) }
  claim result.is_proper()

  if @is_flipped() { @describe_flipped() } else { @describe_unflipped() }
}

fn Motion.describe_unflipped(self) -> Description {
  proved require @orientation.is_turn()
  claim every v: Vector { result.takes(v.times(12), @image(v).times(12)) }
  claim result.is_proper()

  Spin { heading, degrees } = @orientation.spin() else {
    return if @offset == Offset {} { :identity } else { :shift(@offset) }
  }

  // The axis passes halfway along the part of the offset that's square to it, and then to one side
  // by that half times cot(degrees / 2). The heading's length cancels the square roots.
  slide = heading.part_along(@offset)
  sideways = if degrees == 180 {
    Twelfths {}
  } else {
    heading.cross(@offset).over(heading.squared_length())
  }

  through = Twelfths.of(@offset).minus(slide).plus(sideways).over(2).point()
  axis = Line { through, heading }
  prove sideways.x % 2 == 0 and sideways.y % 2 == 0 and sideways.z % 2 == 0
  proof finds_the_axis(self, axis, degrees, slide.exact(), sideways.exact())
  if slide == Twelfths {} { :rotation(axis, degrees) } else { :screw(axis, degrees, slide.point()) }
}

// A flipped orientation is a turn followed by an inversion, which reverses all three axes.
fn Motion.describe_flipped(self) -> Description {
  proved require not @orientation.is_turn()
  claim every v: Vector { result.takes(v.times(12), @image(v).times(12)) }
  claim result.is_proper()

  inversion = Orientation { x: :minus_x, y: :minus_y, z: :minus_z }
  offset = Twelfths.of(@offset)
  Spin { heading, degrees } =
    @orientation.then(inversion).spin() else return :inversion(offset.over(2).point())

  prove every v: Vector { heading.turns(degrees, v, @orientation.image(v).negated()) }
  if degrees == 180 {
    mirror = Plane { normal: heading, level: Fraction { twelfths: heading.dot(@offset) / 2 } }
    slide = offset.minus(heading.part_along(@offset))
    prove every v: Vector {
      mirror.reflects(v.times(12), @image(v).times(12).minus(slide.exact()))
    } by {
      finds_the_mirror(mirror, offset.exact(), slide.exact(), v, @orientation.image(v))
    }

    return if slide == Twelfths {} { :reflection(mirror) } else { :glide(mirror, slide.point()) }
  }

  // An inversion is a reflection and a half turn, so what's left of that half turn goes the other
  // way about the axis.
  reversed = Heading { x: -heading.x, y: -heading.y, z: -heading.z }
  center = offset.plus(reversed.cross(@offset)).over(2).point()
  axis = Line { through: center, heading: reversed }
  prove every v: Vector {
    axis.turns_and_reflects(180 - degrees, v.times(12), @image(v).times(12))
  } by {
    finds_the_center(heading, degrees, axis, offset.exact(), v, @orientation.image(v))
  }

  :rotoreflection(axis, 180 - degrees)
}

data Spin { heading: Heading, degrees: Int }

// The axis and the angle of an orientation that isn't flipped, or none for the identity.
fn Orientation.spin(self) -> Spin? {
  proved require @is_turn()
  claim (result is none) == (self == Orientation.identity())
  claim if result is some(spin) {
    every v: Vector { spin.heading.turns(spin.degrees, v, @image(v)) }
  }

  claim if result is some(spin) { spin.heading.allows(spin.degrees) }

  // x, y and z are the columns of its matrix.
  (x, y, z) = (@x.heading(), @y.heading(), @z.heading())
  trace = x.x + y.y + z.z
  if trace == 3 { return none }
  if trace != -1 {
    heading = Heading.toward(y.z - z.y, z.x - x.z, x.y - y.x)
    return Spin { heading, degrees: if trace == 1 { 90 } else { 120 } }
  }

  // A half turn's axis lies midway between a direction and its image, unless they're opposite.
  heading = if @x != :minus_x {
    Heading.toward(x.x + 1, x.y, x.z)
  } else if @y != :minus_y {
    Heading.toward(y.x, y.y + 1, y.z)
  } else {
    Heading { x: 0, y: 0, z: 1 }
  }

  Spin { heading, degrees: 180 }
}

fn Direction.heading(self) -> Heading {
  step = if @is_positive { 1 } else { -1 }
  match @axis {
    :x => Heading { x: step, y: 0, z: 0 }
    :y => Heading { x: 0, y: step, z: 0 }
    :z => Heading { x: 0, y: 0, z: step }
  }
}

inline fn Heading.toward(x: Int, y: Int, z: Int) -> Heading {
  Heading { x: x.sign(), y: y.sign(), z: z.sign() }
}

fn Heading.squared_length(self) -> Int { @x.abs() + @y.abs() + @z.abs() }

// The dot product, in twelfths.
fn Heading.dot(self, offset: Offset) -> i128 {
  Twelfths { x, y, z } = Twelfths.of(offset)
  @x * x + @y * y + @z * z
}

fn Heading.cross(self, offset: Offset) -> Twelfths {
  Twelfths { x, y, z } = Twelfths.of(offset)
  Twelfths { x: @y * z - @z * y, y: @z * x - @x * z, z: @x * y - @y * x }
}

fn Heading.part_along(self, offset: Offset) -> Twelfths {
  claim result.exact().cross(@exact()).is_zero()
  claim result.exact().dot(@exact()) == offset.exact().times(12).dot(@exact())
  claim result.x % 2 == 0 and result.y % 2 == 0 and result.z % 2 == 0

  steps = @dot(offset) / @squared_length()
  Twelfths { x: @x * steps, y: @y * steps, z: @z * steps }
}

// A vector in twelfths of a cell, which makes each division in this file exact. Its methods are
// inline so that each use is proved not to overflow from what's known there.
data Twelfths { x: i128 = 0, y: i128 = 0, z: i128 = 0 }

fn Twelfths.of(offset: Offset) -> Twelfths {
  Twelfths { x: i128(offset.x) * 12, y: i128(offset.y) * 12, z: i128(offset.z) * 12 }
}

inline fn Twelfths.plus(self, other: Twelfths) -> Twelfths {
  Twelfths { x: @x + other.x, y: @y + other.y, z: @z + other.z }
}

inline fn Twelfths.minus(self, other: Twelfths) -> Twelfths {
  Twelfths { x: @x - other.x, y: @y - other.y, z: @z - other.z }
}

inline fn Twelfths.over(self, divisor: Int) -> Twelfths {
  Twelfths { x: @x / divisor, y: @y / divisor, z: @z / divisor }
}

inline fn Twelfths.point(self) -> Point {
  Point { x: Fraction { twelfths: @x }, y: Fraction { twelfths: @y }, z: Fraction { twelfths: @z } }
}

Description is Shown {
  fn text(self) -> Text {
    match self {
      :identity => "identity"
      :shift(offset) => "shift by ({offset.x}, {offset.y}, {offset.z})"
      :rotation(axis, degrees) => "rotation by {degrees} degrees about {axis}"
      :screw(axis, degrees, slide) => "screw by {degrees} degrees about {axis}, sliding by {slide}"
      :reflection(mirror) => "reflection in {mirror}"
      :glide(mirror, slide) => "glide in {mirror}, sliding by {slide}"
      :inversion(center) => "inversion through {center}"
      :rotoreflection(axis, degrees) => "rotoreflection by {degrees} degrees about {axis}"
    }
  }
}

Line is Shown {
  fn text(self) -> Text {
    "the line through {@through} along ({@heading.x}, {@heading.y}, {@heading.z})"
  }
}

// As an equation, such as "x - y = 1".
Plane is Shown {
  fn text(self) -> Text {
    var terms = ""
    for (step, name) in [(@normal.x, "x"), (@normal.y, "y"), (@normal.z, "z")] {
      if step == 0 { continue }
      if terms.is_empty() {
        terms = if step > 0 { "{name}" } else { "-{name}" }
      } else {
        terms += if step > 0 { " + {name}" } else { " - {name}" }
      }
    }

    "{terms} = {@level}"
  }
}
