// How a choice of allowed motions is read and written.
part of square

// An Allowed as a file has it. Its list may be any list, and is read by `Allowed.only`. Callers
// have saved these, so it has to keep its cases.
pub type SavedAllowed = shifts | turns | turns_and_flips | listed(List<Orientation>)

pub Allowed is StandIn {
  inline fn stand_in(self) -> SavedAllowed {
    match self {
      :shifts => :shifts
      :turns => :turns
      :turns_and_flips => :turns_and_flips
      :listed(_) => :listed(@orientations())
    }
  }

  rejection = "is a list that lacks one of its combinations"

  inline fn from_stand_in(take saved: SavedAllowed) -> Allowed? {
    match saved {
      :shifts => :shifts
      :turns => :turns
      :turns_and_flips => :turns_and_flips
      :listed(orientations) => Allowed.only(orientations) catch _ { return none }
    }
  }
}

// A program may also save a Listed by itself. This reader can't answer with a named choice, so it
// refuses a named choice's list. An Allowed doesn't go through it.
pub Listed is StandIn {
  fn stand_in(self) -> List<Orientation> { Allowed.listed(self).orientations() }

  rejection = "must be a list that `Allowed.only` keeps as listed"

  fn from_stand_in(take orientations: List<Orientation>) -> Listed? {
    allowed = Allowed.only(orientations) catch _ { return none }
    if allowed is :listed(listed) { listed } else { none }
  }
}

// An option or a column has no room for a case that holds a value, and Stet refuses a type that has
// one. So there, a choice is just its name, and a listed one is refused.
pub Allowed is cli.Cli {
  // std/cli would look at the type's cases, and refuse `listed`. Giving the type any name here
  // makes it see one opaque value instead, and pass the option's argument to `get_from`.
  name_in_shapes = "square.Allowed"

  // Every format has to have a writer, but a command line is only read, so nothing can call this.
  fn put_to(self, edit _out: format.Unused, _depth: format.Levels) {}

  fn get_from<I: format.Reader of cli.In>(edit input: I, _depth: format.Levels) -> Allowed? {
    read_named_choice(edit input)
  }
}

pub Allowed is csv.Csv {
  // `too_far` makes the write fail, where a bare name would lose the list.
  fn put_to(self, edit out: csv.Out, _depth: format.Levels) {
    if self is :listed(_) { out.too_far() } else { out.put_text(@name) }
  }

  fn get_from<I: format.Reader of csv.In>(edit input: I, _depth: format.Levels) -> Allowed? {
    read_named_choice(edit input)
  }
}

const choice_names: List<Str> = Allowed.all().map(named => named.name)

fn read_named_choice(edit input: any format.Reader) -> Allowed? {
  Allowed.all().get(try input.case(choice_names, has_value: false))
}
