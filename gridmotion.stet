// Exact quarter turns, flips and whole-cell shifts of a grid. Import gridmotion/square for a flat
// grid, or gridmotion/cube for a solid one. This module has what the two share.

pub module

// The exact answer has a coordinate or a shift that doesn't fit in an Int.
pub data OutOfRange {}

OutOfRange is Shown {
  fn text(self) -> LogLine { "a coordinate or a shift doesn't fit in 64 bits" }
}
