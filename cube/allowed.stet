part of cube

// The motions that leave a shape "the same". Shifts are always allowed. The upright cases keep one
// direction pointing up, as for a crate that's marked "this side up". For any other
// choice, give your own list to `Allowed.only`.
pub type Allowed =
  | shifts
  | upright_turns(up: Axis)
  | upright_turns_and_flips(up: Axis)
  | turns
  | turns_and_flips
  | listed(Listed)

// It's inline so that `orientations` tests which case it has once, and not for each orientation.
pub inline fn Allowed.permits(self, orientation: Orientation) -> Bool {
  // The same in terms of what the orientation does. A turn keeps a right hand right.
  spec is_turn = orientation.x.times(1).cross(orientation.y.times(1)) == orientation.z.times(1)
  claim result == match self {
    :shifts => every axis: Axis { orientation.keeps_heights(axis) }
    :upright_turns(up) => is_turn and orientation.keeps_heights(up)
    :upright_turns_and_flips(up) => orientation.keeps_heights(up)
    :turns => is_turn
    :turns_and_flips => true
    :listed(listed) => listed.set.has(orientation)
  }

  match self {
    :shifts => orientation == Orientation.identity()
    :upright_turns(up) => orientation.keeps(up) and not orientation.is_flipped()
    :upright_turns_and_flips(up) => orientation.keeps(up)
    :turns => not orientation.is_flipped()
    :turns_and_flips => true
    :listed(listed) => listed.set.has(orientation)
  }
}

// The orientations that it permits, once each. The identity is first.
pub fn Allowed.orientations(self) -> List<Orientation> {
  claim every orientation: Orientation { result.has(orientation) == @permits(orientation) }
  claim result.size > 0
    and result[0] == Orientation.identity()
    and result.all_distinct(each => each)

  // Without these steps, the search goes through the whole table and is slow.
  proof every_orientation_is_listed()
  proof filtering_keeps_the_first(self, all_orientations)
  proof filtering_adds_no_repeats(self, all_orientations)
  all_orientations.filter(orientation => @permits(orientation))
}

fn Orientation.keeps(self, axis: Axis) -> Bool {
  match axis {
    :x => @x == :plus_x
    :y => @y == :plus_y
    :z => @z == :plus_z
  }
}
