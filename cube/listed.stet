// Choices of allowed motions that are made from a caller's own list.
part of cube

// What `Allowed.only` keeps of a list that none of the named choices matches.
pub type Listed { set: OrientationSet }
  claim @set.is_complete()

Listed is Equal

Listed is Shown {
  fn text(self) -> Text { "{Allowed.listed(self).orientations()}" }
}

// Programs may save an Allowed, which they could no longer do if one of its cases had no format.
pub Listed is StandIn {
  fn stand_in(self) -> List<Orientation> { Allowed.listed(self).orientations() }

  rejection = "must be a list that `Allowed.only` keeps as listed"

  fn from_stand_in(take orientations: List<Orientation>) -> Listed? {
    allowed = Allowed.only(orientations) catch _ { return none }
    if allowed is :listed(listed) { listed } else { none }
  }
}

// These two are listed, but `first.then(next)` isn't. They may be the same orientation.
pub data NotClosed { first: Orientation, next: Orientation }

NotClosed is Shown {
  fn text(self) -> LogLine {
    missing = Motion { orientation: @first.then(@next) }
    "the listed orientations combine into one that isn't listed: {missing.describe()}"
  }
}

const named_choices: List<Allowed> = [
  :shifts,
  :upright_turns(:x),
  :upright_turns(:y),
  :upright_turns(:z),
  :upright_turns_and_flips(:x),
  :upright_turns_and_flips(:y),
  :upright_turns_and_flips(:z),
  :turns,
  :turns_and_flips,
]

// Allows just these orientations and the identity, each with any shift. If a named choice allows
// the same ones, it gives that choice.
//
// The list has to hold all of its own combinations. Otherwise two pieces could each match a third
// and not each other, and no canonical form could say so. To add what's missing would turn a piece
// in a way that wasn't listed.
pub fn Allowed.only(orientations: [Orientation]) -> Allowed fails NotClosed {
  set = OrientationSet.with_identity(orientations)
  members = set.list()
  for first in members {
    for next in members {
      if not set.has(first.then(next)) { fail NotClosed { first, next } }
    }
  }

  named_choices.first_where(named => named.permits_just(set)) else :listed(Listed { set })
}

fn Allowed.permits_just(self, set: OrientationSet) -> Bool {
  all_orientations.all(each => @permits(each) == set.has(each))
}
