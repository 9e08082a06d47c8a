import gridmotion/cube { Allowed, Axis, Cell, Motion, Offset, Orientation, Shape }

// Coordinates that are small enough that nothing overflows, and cells often meet.
pub type Small = Int where -4 <= it <= 4
pub data SmallCell { x: Small, y: Small, z: Small }
pub data SmallMotion { orientation: Orientation, offset: SmallCell }

pub fn SmallCell.cell(self) -> Cell { Cell(@x, @y, @z) }

pub fn SmallMotion.motion(self) -> Motion {
  Motion { orientation: @orientation, offset: Offset { x: @offset.x, y: @offset.y, z: @offset.z } }
}

// Cells from a space so tight that shapes often have symmetries, or match each other by chance.
pub type Tiny = Int where 0 <= it <= 2
pub data TinyCell { x: Tiny, y: Tiny, z: Tiny }
pub data TinyShape { first: TinyCell, rest: List<TinyCell> }

pub fn TinyShape.cells(self) -> List<Cell> {
  ([@first] + @rest).map(cell => Cell(cell.x, cell.y, cell.z))
}

pub fn TinyShape.shape(self) -> Shape { Shape(@cells()) }

// Every allowed motion that carries one set of cells onto another, found by trying each way to turn
// and each place for the first cell to land. It uses nothing of the package's code for shapes.
pub fn motions_between(from: [Cell], to: [Cell], choice: Choice) -> Set<Motion> {
  var found = Set<Motion>()
  targets = Set.of(to)
  for turn in generated_by(basic_moves(choice)) {
    start = from[0].moved(turn)
    for end in targets {
      motion = turn.then(Motion.shift(end.x - start.x, end.y - start.y, end.z - start.z))
      if from.all(cell => targets.has(cell.moved(motion))) and Set.of(from).size == targets.size {
        found.add(motion)
      }
    }
  }

  found
}

// A choice of allowed motions that can be generated. A list that's drawn at random is nearly always
// refused, so `listing` stands for all that one or two orientations can do.
pub type Choice =
  | shifts
  | upright_turns(up: Axis)
  | upright_turns_and_flips(up: Axis)
  | turns
  | turns_and_flips
  | listing(Orientation, Orientation?)

pub fn Choice.allowed(self) -> Allowed {
  match self {
    :shifts => :shifts
    :upright_turns(up) => :upright_turns(up)
    :upright_turns_and_flips(up) => :upright_turns_and_flips(up)
    :turns => :turns
    :turns_and_flips => :turns_and_flips
    :listing(_, _) => Allowed.only(generated_by(basic_moves(self)).map(each => each.orientation))
  }
}

fn basic_moves(choice: Choice) -> List<Motion> {
  match choice {
    :shifts => []
    :upright_turns(up) => [Motion.turn(up)]
    :upright_turns_and_flips(up) => [Motion.turn(up), Motion.flip(if up == :x { :y } else { :x })]
    :turns => [Motion.turn(:x), Motion.turn(:y)]
    :turns_and_flips => [Motion.turn(:x), Motion.turn(:y), Motion.flip(:x)]
    :listing(one, other) => [Motion { orientation: one }, Motion { orientation: other else one }]
  }
}

// All that some sequence of these moves can do.
pub fn generated_by(moves: [Motion]) -> List<Motion> {
  var reached: List<Motion> = [Motion.identity()], at = 0
  while at < reached.size {
    for move in moves { reached.push_unique(reached[at].then(move)) }
    at += 1
  }

  reached
}
