// Choices of allowed motions that are made from a caller's own list.
part of square

// What `Allowed.only` keeps of a list that none of the named choices matches.
pub type Listed { layer: cube.Allowed }
  claim every each: cube.Orientation {
    if @layer.permits(each) { each.z == :plus_z }
  }

Listed is Equal

Listed is Shown {
  fn text(self) -> Text { "{Allowed.listed(self).orientations()}" }
}

// This is for a program that saves a Listed by itself. An Allowed is read in formats.stet.
pub Listed is StandIn {
  fn stand_in(self) -> List<Orientation> { Allowed.listed(self).orientations() }

  rejection = "must be a list that `Allowed.only` keeps as listed"

  fn from_stand_in(take orientations: List<Orientation>) -> Listed? {
    allowed = Allowed.only(orientations) catch _ { return none }
    if allowed is :listed(listed) { listed } else { none }
  }
}

// These two are listed, but `first.then(next)` isn't. They may be the same orientation.
pub data NotClosed { first: Orientation, next: Orientation }

NotClosed is Shown {
  fn text(self) -> LogLine {
    missing = Motion { orientation: @first.then(@next) }
    "the listed orientations combine into one that isn't listed: {missing.describe()}"
  }
}

// Allows just these orientations and the identity, each with any shift. If a named choice allows
// the same ones, it gives that choice.
//
// The list has to hold all of its own combinations. Otherwise two pieces could each match a third
// and not each other, and no canonical form could say so. To add what's missing would turn a piece
// in a way that wasn't listed.
pub fn Allowed.only(orientations: [Orientation]) -> Allowed fails NotClosed {
  claim if succeeds {
    every each: Orientation { result.permits(each) == is_listed(each, orientations) }
  }

  claim fails == any first in orientations {
    any next in orientations { not is_listed(first.then(next), orientations) }
  }

  claim if fails NotClosed(gap) {
    orientations.has(gap.first)
      and orientations.has(gap.next)
      and not is_listed(gap.first.then(gap.next), orientations)
  }

  claim succeeds == (cube.Allowed.only(orientations.map(each => each.solid())) succeeds)
  claim if succeeds {
    result.solid() == cube.Allowed.only(orientations.map(each => each.solid()))
  }

  claim if succeeds {
    every named: Allowed {
      if named is not :listed(_) and named.solid() == result.solid() { result == named }
    }
  }

  proof listing_carries_over(orientations)
  layer = cube.Allowed.only(orientations.map(each => each.solid())) catch gap {
    proof {
      first = flat_orientation(gap.first)
      next = flat_orientation(gap.next)
      prove orientations.has(first)
        and orientations.has(next)
        and not is_listed(first.then(next), orientations)
    }

    fail NotClosed { first: flat_orientation(gap.first), next: flat_orientation(gap.next) }
  }

  Allowed.all().first_where(named => named.solid() == layer) else :listed(Listed { layer })
}
