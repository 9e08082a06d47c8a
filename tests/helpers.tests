import gridmotion/cube { Cell, Motion, Offset, Orientation, Shape }

// Coordinates that are small enough that nothing overflows, and cells often meet.
pub type Small = Int where -4 <= it <= 4
pub data SmallCell { x: Small, y: Small, z: Small }
pub data SmallMotion { orientation: Orientation, offset: SmallCell }

pub fn SmallCell.cell(self) -> Cell { Cell(@x, @y, @z) }

pub fn SmallMotion.motion(self) -> Motion {
  Motion { orientation: @orientation, offset: Offset { x: @offset.x, y: @offset.y, z: @offset.z } }
}

// Cells from a space so tight that shapes often have symmetries, or match each other by chance.
pub type Tiny = Int where 0 <= it <= 2
pub data TinyCell { x: Tiny, y: Tiny, z: Tiny }
pub data TinyShape { first: TinyCell, rest: List<TinyCell> }

pub fn TinyShape.cells(self) -> List<Cell> {
  ([@first] + @rest).map(cell => Cell(cell.x, cell.y, cell.z))
}

pub fn TinyShape.shape(self) -> Shape { Shape(@cells()) }
