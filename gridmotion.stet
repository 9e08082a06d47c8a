// Exact quarter turns, flips and whole-cell shifts of a grid. Import gridmotion/square for a flat
// grid, or gridmotion/cube for a solid one. This module has what the two share.

pub module

must not panic

// The exact answer has a coordinate or a shift that doesn't fit in an Int.
pub data OutOfRange {}

OutOfRange is Shown {
  fn text(self) -> LogLine { "a coordinate or a shift doesn't fit in 64 bits" }
}

// The motion would leave cells lying across the grid's lines, as a quarter turn about the middle of
// a cell's edge does.
pub data OffGrid {}

OffGrid is Shown {
  fn text(self) -> LogLine { "a motion about that point wouldn't take cells to cells" }
}

// A shape needs a cell. One without any would have no bounds, and every shift as a symmetry.
pub data NoCells {}

NoCells is Shown {
  fn text(self) -> LogLine { "a shape needs at least one cell" }
}

// An exact coordinate that may lie between cells' centers. The centers and axes of a grid's motions
// need halves, thirds and quarters, so it counts twelfths. Its range has room for all of those.
pub data Fraction { twelfths: i128 } where -(1 << 80) <= twelfths <= 1 << 80
Fraction is Ordered

pub type Denominator = Int where it is 1 | 2 | 3 | 4 | 6 | 12

pub fn Fraction.new(numerator: Int, denominator: Denominator = 1) -> Fraction {
  claim result.twelfths * denominator == numerator * 12

  Fraction { twelfths: i128(numerator) * (12 / denominator) }
}

// The numerator and the denominator in lowest terms. The denominator is positive.
pub fn Fraction.reduced(self) -> (i128, Int) {
  claim result.1 > 0 and result.0 * 12 == @twelfths * result.1

  common = Int(@twelfths.floor_mod(12)).gcd(12)
  (@twelfths / common, 12 / common)
}

// The nearest float, and the even one in a tie. Each way of working it out rounds only once.
pub fn Fraction.to_float(self) -> F64 {
  if @twelfths.abs() <= 1 << 53 { return F64(Int(@twelfths)) / 12.0 }

  // Out here, the ties between floats are all at sixteenths. To count in 1024ths drops less than
  // one of those, which can't take a twelfth onto a sixteenth or past one.
  F64(@twelfths * 256 / 3) / 1024.0
}

Fraction is Shown {
  fn text(self) -> Text {
    (numerator, denominator) = @reduced()
    if denominator == 1 { "{numerator}" } else { "{numerator}/{denominator}" }
  }
}
