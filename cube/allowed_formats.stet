// How a choice of allowed motions is read and written.
part of cube

// An Allowed as a file has it. Its list may be any list, and is read by `Allowed.only`. Callers
// have saved these, so it has to keep its cases.
pub type SavedAllowed =
  | shifts
  | upright_turns(up: Axis)
  | upright_turns_and_flips(up: Axis)
  | turns
  | turns_and_flips
  | listed(List<Orientation>)

pub Allowed is StandIn {
  inline fn stand_in(self) -> SavedAllowed {
    match self {
      :shifts => :shifts
      :upright_turns(up) => :upright_turns(up)
      :upright_turns_and_flips(up) => :upright_turns_and_flips(up)
      :turns => :turns
      :turns_and_flips => :turns_and_flips
      :listed(_) => :listed(@orientations())
    }
  }

  rejection = "is a list that lacks one of its combinations"

  inline fn from_stand_in(take saved: SavedAllowed) -> Allowed? {
    match saved {
      :shifts => :shifts
      :upright_turns(up) => :upright_turns(up)
      :upright_turns_and_flips(up) => :upright_turns_and_flips(up)
      :turns => :turns
      :turns_and_flips => :turns_and_flips
      :listed(orientations) => Allowed.only(orientations) catch _ { return none }
    }
  }
}

// A program may also save a Listed by itself. This reader can't answer with a named choice, so it
// refuses a named choice's list. An Allowed doesn't go through it.
pub Listed is StandIn {
  fn stand_in(self) -> List<Orientation> { Allowed.listed(self).orientations() }

  rejection = "must be a list that `Allowed.only` keeps as listed"

  fn from_stand_in(take orientations: List<Orientation>) -> Listed? {
    allowed = Allowed.only(orientations) catch _ { return none }
    if allowed is :listed(listed) { listed } else { none }
  }
}
