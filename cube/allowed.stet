part of cube

// The motions that leave a shape "the same". Shifts are always allowed. The upright cases keep one
// direction pointing up, as for a crate that's marked "this side up".
pub type Allowed =
  | shifts
  | upright_turns(up: Axis)
  | upright_turns_and_flips(up: Axis)
  | turns
  | turns_and_flips

pub fn Allowed.permits(self, orientation: Orientation) -> Bool {
  match self {
    :shifts => orientation == Orientation.identity()
    :upright_turns(up) => orientation.keeps(up) and not orientation.is_flipped()
    :upright_turns_and_flips(up) => orientation.keeps(up)
    :turns => not orientation.is_flipped()
    :turns_and_flips => true
  }
}

// The 1, 4, 8, 24 or 48 orientations that it permits. The identity is first.
pub fn Allowed.orientations(self) -> List<Orientation> {
  claim every orientation: Orientation { result.has(orientation) == @permits(orientation) }
  claim result.size > 0
    and result[0] == Orientation.identity()
    and result.all_distinct(each => each)

  proof filtering_adds_no_repeats(self, all_orientations)
  all_orientations.filter(orientation => @permits(orientation))
}

fn Orientation.keeps(self, axis: Axis) -> Bool {
  match axis {
    :x => @x == :plus_x
    :y => @y == :plus_y
    :z => @z == :plus_z
  }
}

// Whether an allowed motion carries one shape onto the other.
pub spec fn Allowed.relates(self, from: Shape, to: Shape) -> Bool {
  any move: Move {
    @permits(move.orientation) and move.carries(from.cells, to.cells)
  }
}
