part of square

// What a motion amounts to. Every motion is exactly one of these.
pub type Description =
  | identity
  | shift(offset: Offset)
  // By 1, 2 or 3 quarters. It's the same as Motion.turn(quarters).about(center).
  | rotation(center: Point, quarters: Int)
  | reflection(mirror: Line)
  // A reflection, and a slide along its mirror.
  | glide(mirror: Line, slide: Point)

// The four slopes that a mirror can have.
pub table Slope | formula: Str {
  vertical      | "x"
  horizontal    | "y"
  diagonal      | "x - y"
  antidiagonal  | "x + y"
}

// The points where the slope's formula equals the level.
pub data Line { slope: Slope, level: Fraction }

pub fn Motion.describe(self) -> Description {
  // Carrying it out puts every cell exactly where the motion does.
  claim every v: Vector { result.takes(v.times(12), @image(v).times(12)) }
  claim result.is_proper()
  claim @is_flipped() == (result is :reflection(_) | :glide(_, _))

  proof is_described_in_its_layer(@solid())
  match @solid().describe() {
    :identity => :identity
    :shift(_) => :shift(@offset)
    :rotation(axis, degrees) => {
      quarters = if axis.heading.z > 0 { degrees / 90 } else { 4 - degrees / 90 }
      :rotation(flat_point(axis.through), quarters)
    }
    :reflection(mirror) => :reflection(flat_line(mirror))
    :glide(mirror, slide) => :glide(flat_line(mirror), flat_point(slide))
    :screw(_, _, _) | :inversion(_) | :rotoreflection(_, _) => never
  }
}

fn flat_line(mirror: cube.Plane) -> Line {
  proved require is_upright(mirror)

  slope: Slope = match (mirror.normal.x, mirror.normal.y) {
    (1, 0) => :vertical
    (0, 1) => :horizontal
    (1, -1) => :diagonal
    (1, 1) => :antidiagonal
    else => never
  }

  Line { slope, level: mirror.level }
}

Description is Shown {
  fn text(self) -> Text {
    match self {
      :identity => "identity"
      :shift(offset) => "shift by ({offset.x}, {offset.y})"
      :rotation(center, quarters) =>
        "rotation by {quarters.with_noun("quarter", "quarters")} about {center}"
      :reflection(mirror) => "reflection in {mirror}"
      :glide(mirror, slide) => "glide in {mirror}, sliding by {slide}"
    }
  }
}

// As an equation, such as "x - y = 1".
Line is Shown {
  fn text(self) -> Text { "{@slope.formula} = {@level}" }
}
