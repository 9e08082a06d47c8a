// The choice of which motions are allowed. allowed_formats.stet reads and writes it.
part of cube

// The motions that leave a shape "the same". Shifts are always allowed. The upright cases keep one
// direction pointing up, as for a crate that's marked "this side up". For any other
// choice, give your own list to `Allowed.only`.
pub type Allowed =
  | shifts
  | upright_turns(up: Axis)
  | upright_turns_and_flips(up: Axis)
  | turns
  | turns_and_flips
  | listed(Listed)

const named_choices: List<Allowed> = [
  :shifts,
  :upright_turns(:x),
  :upright_turns(:y),
  :upright_turns(:z),
  :upright_turns_and_flips(:x),
  :upright_turns_and_flips(:y),
  :upright_turns_and_flips(:z),
  :turns,
  :turns_and_flips,
]

// It's inline so that `orientations` tests which case it has once, and not for each orientation.
pub inline fn Allowed.permits(self, orientation: Orientation) -> Bool {
  // The same in terms of what the orientation does.
  claim result == match self {
    :shifts => every axis: Axis { orientation.keeps_heights(axis) }
    :upright_turns(up) => orientation.is_turn() and orientation.keeps_heights(up)
    :upright_turns_and_flips(up) => orientation.keeps_heights(up)
    :turns => orientation.is_turn()
    :turns_and_flips => true
    :listed(listed) => listed.set.has(orientation)
  }

  match self {
    :shifts => orientation == Orientation.identity()
    :upright_turns(up) => orientation.keeps(up) and not orientation.is_flipped()
    :upright_turns_and_flips(up) => orientation.keeps(up)
    :turns => not orientation.is_flipped()
    :turns_and_flips => true
    :listed(listed) => listed.set.has(orientation)
  }
}

// The orientations that it permits, once each. The identity is first.
pub fn Allowed.orientations(self) -> List<Orientation> {
  claim every orientation: Orientation { result.has(orientation) == @permits(orientation) }
  claim result.size > 0
    and result[0] == Orientation.identity()
    and result.all_distinct(each => each)

  // Without these steps, the search goes through the whole table and is slow.
  proof all_orientations_misses_none()
  proof filtering_keeps_the_order(all_orientations, orientation => @permits(orientation))
  all_orientations.filter(orientation => @permits(orientation))
}

fn Orientation.keeps(self, axis: Axis) -> Bool {
  match axis {
    :x => @x == :plus_x
    :y => @y == :plus_y
    :z => @z == :plus_z
  }
}

// What `Allowed.only` keeps of a list that none of the named choices matches.
pub type Listed { set: OrientationSet }
  claim @set.is_complete()

Listed is Equal

Listed is Shown {
  fn text(self) -> Text { "{Allowed.listed(self).orientations()}" }
}

// The list isn't complete: these two are listed, but `first.then(next)` isn't. They may be the same
// orientation.
pub data NotClosed { first: Orientation, next: Orientation }

NotClosed is Shown {
  fn text(self) -> LogLine {
    missing = Motion { orientation: @first.then(@next) }
    "the listed orientations combine into one that isn't listed: {missing.describe()}"
  }
}

// Allows just these orientations and the identity, each with any shift. If a named choice allows
// the same ones, it gives that choice.
//
// The list has to hold all of its own combinations. Otherwise two pieces could each match a third
// and not each other, and no canonical form could say so. To add what's missing would turn a piece
// in a way that wasn't listed.
pub fn Allowed.only(orientations: [Orientation]) -> Allowed fails NotClosed {
  claim if succeeds {
    every each: Orientation { result.permits(each) == is_listed(each, orientations) }
  }

  claim fails == any first in orientations {
    any next in orientations { not is_listed(first.then(next), orientations) }
  }

  claim if fails NotClosed(gap) {
    orientations.has(gap.first)
      and orientations.has(gap.next)
      and not is_listed(gap.first.then(gap.next), orientations)
  }

  claim if succeeds {
    every named: Allowed {
      if named is not :listed(_) and named.permits_the_same_as(result) { result == named }
    }
  }

  set = OrientationSet.with_identity(orientations)
  if set.first_gap() is some(gap) {
    proof orientations_cancel(gap.first)
    proof orientations_cancel(gap.next)
    fail gap
  }

  named_choices.first_where(named => named.permits_just(set)) else :listed(Listed { set })
}

fn Allowed.permits_just(self, set: OrientationSet) -> Bool {
  claim result == every each: Orientation { @permits(each) == set.has(each) }

  proof all_orientations_misses_none()
  all_orientations.all(each => @permits(each) == set.has(each))
}
