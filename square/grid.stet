part of square

pub type Axis = x | y

// The four ways to step from a cell to a neighbor.
pub table Direction | axis: Axis | is_positive: Bool {
  plus_x            | :x         | true
  minus_x           | :x         | false
  plus_y            | :y         | true
  minus_y           | :y         | false
}

pub fn Direction.opposite(self) -> Direction {
  claim result.times(1) == @times(-1)

  flat_direction(@solid().opposite())
}

pub table Direction.solid(self) -> cube.Direction {
  :plus_x  => :plus_x
  :minus_x => :minus_x
  :plus_y  => :plus_y
  :minus_y => :minus_y
}

fn flat_direction(direction: cube.Direction) -> Direction {
  proved require direction.axis != :z

  match direction {
    :plus_x => :plus_x
    :minus_x => :minus_x
    :plus_y => :plus_y
    :minus_y => :minus_y
    :plus_z | :minus_z => never
  }
}

// Cells are ordered by x, and then y.
pub data Cell { x: Int, y: Int }
Cell is Ordered

// A whole number of cells along each axis.
pub data Offset { x: Int = 0, y: Int = 0 }

pub fn Cell.new(x: Int, y: Int) -> Cell { Cell { x, y } }
pub fn Cell.solid(self) -> cube.Cell { cube.Cell(@x, @y, 0) }
fn flat_cell(cell: cube.Cell) -> Cell { Cell(cell.x, cell.y) }

pub fn Cell.neighbor(self, direction: Direction) -> Cell fails OutOfRange {
  claim succeeds == @exact().plus(direction.times(1)).fits()
  claim if succeeds { result.exact() == @exact().plus(direction.times(1)) }

  flat_cell(@solid().neighbor(direction.solid()))
}

// One side of one cell. The edge between two neighbors is two faces, one for each of them.
pub data Face { cell: Cell, side: Direction }

// The neighbor's face that touches this one.
pub fn Face.opposite(self) -> Face fails OutOfRange {
  claim succeeds == (@cell.neighbor(@side) succeeds)
  claim if succeeds {
    result.cell == @cell.neighbor(@side) and result.side.times(1) == @side.times(-1)
  }

  Face { cell: @cell.neighbor(@side), side: @side.opposite() }
}

// A box of cells, which includes both of these corners.
pub data Rect { low: Cell, high: Cell } where low.x <= high.x and low.y <= high.y

// The box that has these two cells as opposite corners, in either order.
pub fn Rect.between(a: Cell, b: Cell) -> Rect {
  claim result.low == Cell { x: min(a.x, b.x), y: min(a.y, b.y) }
  claim result.high == Cell { x: max(a.x, b.x), y: max(a.y, b.y) }

  flat_box(cube.Cuboid.between(a.solid(), b.solid()))
}

pub fn Rect.has(self, cell: Cell) -> Bool {
  claim result == (@low.x <= cell.x <= @high.x and @low.y <= cell.y <= @high.y)

  @solid().has(cell.solid())
}

pub fn Rect.solid(self) -> cube.Cuboid { cube.Cuboid { low: @low.solid(), high: @high.solid() } }

fn flat_box(box: cube.Cuboid) -> Rect {
  Rect { low: flat_cell(box.low), high: flat_cell(box.high) }
}

// An exact position or displacement. Cell (x, y) has its center at point (x, y), and its faces half
// a step from there.
pub data Point { x: Fraction, y: Fraction }

Point is Shown {
  fn text(self) -> Text { "({@x}, {@y})" }
}

pub fn Cell.center(self) -> Point {
  claim result.twelfths() == @exact().times(12)

  flat_point(@solid().center())
}

pub fn Rect.center(self) -> Point {
  claim result.twelfths().times(2) == @low.exact().plus(@high.exact()).times(12)

  flat_point(@solid().center())
}

pub fn Point.solid(self) -> cube.Point { cube.Point { x: @x, y: @y, z: Fraction(0) } }
fn flat_point(point: cube.Point) -> Point { Point { x: point.x, y: point.y } }
