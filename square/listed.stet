// Choices of allowed motions that are made from a caller's own list.
part of square

// What `Allowed.only` keeps of a list that none of the named choices matches.
pub type Listed { layer: cube.Allowed }

Listed is Equal

Listed is Shown {
  fn text(self) -> Text { "{Allowed.listed(self).orientations()}" }
}

// Programs may save an Allowed, which they could no longer do if one of its cases had no format.
pub Listed is StandIn {
  fn stand_in(self) -> List<Orientation> { Allowed.listed(self).orientations() }

  rejection = "must be a list that `Allowed.only` keeps as listed"

  fn from_stand_in(take orientations: List<Orientation>) -> Listed? {
    allowed = Allowed.only(orientations) catch _ { return none }
    if allowed is :listed(listed) { listed } else { none }
  }
}

// These two are listed, but `first.then(next)` isn't. They may be the same orientation.
pub data NotClosed { first: Orientation, next: Orientation }

NotClosed is Shown {
  fn text(self) -> LogLine {
    missing = Motion { orientation: @first.then(@next) }
    "the listed orientations combine into one that isn't listed: {missing.describe()}"
  }
}

// Allows just these orientations and the identity, each with any shift. If a named choice allows
// the same ones, it gives that choice.
//
// The list has to hold all of its own combinations. Otherwise two pieces could each match a third
// and not each other, and no canonical form could say so. To add what's missing would turn a piece
// in a way that wasn't listed.
pub fn Allowed.only(orientations: [Orientation]) -> Allowed fails NotClosed {
  layer = cube.Allowed.only(orientations.map(each => each.solid())) catch gap {
    fail NotClosed { first: flat_orientation(gap.first), next: flat_orientation(gap.next) }
  }

  Allowed.all().first_where(named => named.solid() == layer) else :listed(Listed { layer })
}
