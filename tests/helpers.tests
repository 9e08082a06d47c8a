import gridmotion/cube { Cell, Motion, Offset, Orientation }

// Coordinates that are small enough that nothing overflows, and cells often meet.
pub type Small = Int where -4 <= it <= 4
pub data SmallCell { x: Small, y: Small, z: Small }
pub data SmallMotion { orientation: Orientation, offset: SmallCell }

pub fn SmallCell.cell(self) -> Cell { Cell(@x, @y, @z) }

pub fn SmallMotion.motion(self) -> Motion {
  Motion { orientation: @orientation, offset: Offset { x: @offset.x, y: @offset.y, z: @offset.z } }
}
