// The choice of which motions are allowed. allowed_formats.stet reads and writes it.
part of square

// The motions that leave a shape "the same". Shifts are always allowed. Puzzlers call a piece
// fixed, one-sided or free under the first three. For any other choice, give your own list to
// `Allowed.only`.
pub type Allowed = shifts | turns | turns_and_flips | listed(Listed)

// The three named choices. Stet gives `all` and `from_name` only to cases that hold nothing.
pub fn Allowed.all() -> [Allowed; 3] { [:shifts, :turns, :turns_and_flips] }

pub fn Allowed.from_name(name: Str) -> Allowed? {
  Allowed.all().first_where(named => named.name == name)
}

pub fn Allowed.permits(self, orientation: Orientation) -> Bool {
  claim result == @solid().permits(orientation.solid())

  match self {
    :shifts => orientation == Orientation.identity()
    :turns => not orientation.is_flipped()
    :turns_and_flips => true
    :listed(listed) => listed.layer.permits(orientation.solid())
  }
}

// The orientations that it permits, once each. The identity is first.
pub fn Allowed.orientations(self) -> List<Orientation> {
  claim every orientation: Orientation { result.has(orientation) == @permits(orientation) }
  claim result.size > 0
    and result[0] == Orientation.identity()
    and result.all_distinct(each => each)

  all_orientations.filter(orientation => @permits(orientation))
}

// The layer is kept upright, since turning it over would make a mirror image.
pub table Allowed.solid(self) -> cube.Allowed {
  :shifts          => :shifts
  :turns           => :upright_turns(:z)
  :turns_and_flips => :upright_turns_and_flips(:z)
  :listed(listed)  => listed.layer
}

// What `Allowed.only` keeps of a list that none of the named choices matches.
pub type Listed { layer: cube.Allowed }
  claim every each: cube.Orientation {
    if @layer.permits(each) { each.z == :plus_z }
  }

Listed is Equal

Listed is Shown {
  fn text(self) -> Text { "{Allowed.listed(self).orientations()}" }
}

// The list isn't complete: these two are listed, but `first.then(next)` isn't. They may be the same
// orientation.
pub data NotClosed { first: Orientation, next: Orientation }

NotClosed is Shown {
  fn text(self) -> LogLine {
    missing = Motion { orientation: @first.then(@next) }
    "the listed orientations combine into one that isn't listed: {missing.describe()}"
  }
}

// Allows just these orientations and the identity, each with any shift. If a named choice allows
// the same ones, it gives that choice.
//
// The list has to hold all of its own combinations. Otherwise two pieces could each match a third
// and not each other, and no canonical form could say so. To add what's missing would turn a piece
// in a way that wasn't listed.
pub fn Allowed.only(orientations: [Orientation]) -> Allowed fails NotClosed {
  claim if succeeds {
    every each: Orientation { result.permits(each) == is_listed(each, orientations) }
  }

  claim fails == any first in orientations {
    any next in orientations { not is_listed(first.then(next), orientations) }
  }

  claim if fails NotClosed(gap) {
    orientations.has(gap.first)
      and orientations.has(gap.next)
      and not is_listed(gap.first.then(gap.next), orientations)
  }

  claim succeeds == (cube.Allowed.only(orientations.map(each => each.solid())) succeeds)
  claim if succeeds {
    result.solid() == cube.Allowed.only(orientations.map(each => each.solid()))
  }

  claim if succeeds {
    every named: Allowed {
      if named is not :listed(_) and named.solid() == result.solid() { result == named }
    }
  }

  proof a_list_carries_over(orientations)
  layer = cube.Allowed.only(orientations.map(each => each.solid())) catch gap {
    proof {
      first = flat_orientation(gap.first)
      next = flat_orientation(gap.next)
      prove orientations.has(first)
        and orientations.has(next)
        and not is_listed(first.then(next), orientations)
    }

    fail NotClosed { first: flat_orientation(gap.first), next: flat_orientation(gap.next) }
  }

  Allowed.all().first_where(named => named.solid() == layer) else :listed(Listed { layer })
}
