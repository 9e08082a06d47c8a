part of cube

// Cells are ordered by x, then y, then z.
pub data Cell { x: Int, y: Int, z: Int }
Cell is Ordered

// A whole number of cells along each axis.
pub data Offset { x: Int = 0, y: Int = 0, z: Int = 0 }

pub fn Cell.new(x: Int, y: Int, z: Int) -> Cell { Cell { x, y, z } }

// Sums are worked out in 128 bits and narrowed once, so that only an answer that doesn't fit is
// refused, and never a step on the way to one that does.
fn narrow(n: i128) -> Int fails OutOfRange { Int.of(n) else fail OutOfRange {} }
