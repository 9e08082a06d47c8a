// The terms that the claims on boxes are written in.
part of cube

// How far it is from a box's low corner to its high one.
pub spec fn Cuboid.span(self) -> Vector { @high.exact().minus(@low.exact()) }

// The low corner that a box has once it's turned.
pub spec fn Cuboid.low_after(self, orientation: Orientation) -> Vector {
  (a, b) = (orientation.image(@low.exact()), orientation.image(@high.exact()))
  Vector { x: min(a.x, b.x), y: min(a.y, b.y), z: min(a.z, b.z) }
}

// This is `box.has(cell)` as a pure term, for `proved require`s. One that called that ordinary
// method would stop callers that say `must not panic` (AGENTS.md).
spec fn Cell.is_in(self, box: Cuboid) -> Bool {
  box.low.x <= @x <= box.high.x and box.low.y <= @y <= box.high.y and box.low.z <= @z <= box.high.z
}

// Whether a cell is level with one side of the box.
pub spec fn Cuboid.is_touched(self, side: Direction, cell: Cell) -> Bool {
  corner = if side.is_positive { @high } else { @low }
  cell.exact().along(side.axis) == corner.exact().along(side.axis)
}

// Whether this is the smallest box that has all the cells.
pub spec fn Cuboid.is_tight_around(self, cells: [Cell]) -> Bool {
  (every cell in cells { @has(cell) }) and every side: Direction {
    any cell in cells { @is_touched(side, cell) }
  }
}

// How far a box reaches in a direction.
spec fn Cuboid.level(self, side: Direction) -> Int {
  (if side.is_positive { @high } else { @low }).exact().toward(side)
}

pub spec fn Move.placing(orientation: Orientation, box: Cuboid, low: Vector) -> Move {
  Move { orientation, shift: low.minus(box.low_after(orientation)) }
}

pub spec fn Move.takes_box(self, from: Cuboid, to: Cuboid) -> Bool {
  to.low.exact() == from.low_after(@orientation).plus(@shift)
    and to.span() == @orientation.image(from.span()).magnitudes()
}
