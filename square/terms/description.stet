// What a description means, in flat geometry.
part of square

// Whether doing what it says takes one point to the other. Points are in twelfths of a cell.
pub spec fn Description.takes(self, from: Vector, to: Vector) -> Bool {
  match self {
    :identity => to == from
    :shift(offset) => to == from.plus(offset.exact().times(12))
    :rotation(center, quarters) =>
      to == from.minus(center.twelfths()).turned(quarters).plus(center.twelfths())
    :reflection(mirror) => to == mirror.reflect(from)
    :glide(mirror, slide) => to == mirror.reflect(from).plus(slide.twelfths())
  }
}

// Whether it's in its plainest form. A glide by nothing would move cells correctly, for example.
pub spec fn Description.is_proper(self) -> Bool {
  match self {
    :identity | :reflection(_) => true
    :shift(offset) => offset != Offset {}
    :rotation(_, quarters) => 1 <= quarters <= 3
    :glide(mirror, slide) =>
      slide.twelfths() != Vector { x: 0, y: 0 } and mirror.slope.measure(slide.twelfths()) == 0
  }
}

// The value of the slope's formula.
pub spec fn Slope.measure(self, v: Vector) -> Int {
  match self {
    :vertical => v.x
    :horizontal => v.y
    :diagonal => v.x - v.y
    :antidiagonal => v.x + v.y
  }
}

pub spec fn Line.reflect(self, v: Vector) -> Vector {
  level = @level.twelfths
  match @slope {
    :vertical => Vector { x: 2 * level - v.x, y: v.y }
    :horizontal => Vector { x: v.x, y: 2 * level - v.y }
    :diagonal => Vector { x: v.y + level, y: v.x - level }
    :antidiagonal => Vector { x: level - v.y, y: level - v.x }
  }
}

// A flat motion's mirror stands square to the layer, and its normal starts with a positive step.
spec fn is_upright(mirror: cube.Plane) -> Bool {
  mirror.normal.z == 0 and (mirror.normal.x, mirror.normal.y) is (1, _) | (0, 1)
}
