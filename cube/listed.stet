// Choices of allowed motions that are made from a caller's own list.
part of cube

// What `Allowed.only` keeps of a list that none of the named choices matches.
pub type Listed { set: OrientationSet }
  claim @set.is_complete()

Listed is Equal

Listed is Shown {
  fn text(self) -> Text { "{Allowed.listed(self).orientations()}" }
}

// This is for a program that saves a Listed by itself. An Allowed is read in formats.stet.
pub Listed is StandIn {
  fn stand_in(self) -> List<Orientation> { Allowed.listed(self).orientations() }

  rejection = "must be a list that `Allowed.only` keeps as listed"

  fn from_stand_in(take orientations: List<Orientation>) -> Listed? {
    allowed = Allowed.only(orientations) catch _ { return none }
    if allowed is :listed(listed) { listed } else { none }
  }
}

// These two are listed, but `first.then(next)` isn't. They may be the same orientation.
pub data NotClosed { first: Orientation, next: Orientation }

NotClosed is Shown {
  fn text(self) -> LogLine {
    missing = Motion { orientation: @first.then(@next) }
    "the listed orientations combine into one that isn't listed: {missing.describe()}"
  }
}

const named_choices: List<Allowed> = [
  :shifts,
  :upright_turns(:x),
  :upright_turns(:y),
  :upright_turns(:z),
  :upright_turns_and_flips(:x),
  :upright_turns_and_flips(:y),
  :upright_turns_and_flips(:z),
  :turns,
  :turns_and_flips,
]

// Allows just these orientations and the identity, each with any shift. If a named choice allows
// the same ones, it gives that choice.
//
// The list has to hold all of its own combinations. Otherwise two pieces could each match a third
// and not each other, and no canonical form could say so. To add what's missing would turn a piece
// in a way that wasn't listed.
pub fn Allowed.only(orientations: [Orientation]) -> Allowed fails NotClosed {
  claim if succeeds {
    every each: Orientation { result.permits(each) == is_listed(each, orientations) }
  }

  claim fails == any first in orientations {
    any next in orientations { not is_listed(first.then(next), orientations) }
  }

  claim if fails NotClosed(gap) {
    orientations.has(gap.first)
      and orientations.has(gap.next)
      and not is_listed(gap.first.then(gap.next), orientations)
  }

  claim if succeeds {
    every named: Allowed {
      if named is not :listed(_) and named.permits_the_same_as(result) { result == named }
    }
  }

  set = OrientationSet.with_identity(orientations)
  if set.first_gap() is some(gap) {
    proof orientations_cancel(gap.first)
    proof orientations_cancel(gap.next)
    fail gap
  }

  named_choices.first_where(named => named.permits_just(set)) else :listed(Listed { set })
}

// Two members whose combination isn't one.
fn OrientationSet.first_gap(self) -> NotClosed? {
  claim if result is some(gap) {
    @has(gap.first) and @has(gap.next) and not @has(gap.first.then(gap.next))
  }

  claim if result is none and @has(Orientation.identity()) { @is_complete() }

  members = @list()
  for i, first in members {
    invariant every a in members[..i] {
      every b in members { @has(a.then(b)) }
    }

    for j, next in members {
      invariant every b in members[..j] { @has(first.then(b)) }

      if not @has(first.then(next)) { return NotClosed { first, next } }
    }
  }

  none
}

fn Allowed.permits_just(self, set: OrientationSet) -> Bool {
  claim result == every each: Orientation { @permits(each) == set.has(each) }

  proof every_orientation_is_listed()
  all_orientations.all(each => @permits(each) == set.has(each))
}
