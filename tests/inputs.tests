// Values for the tests to draw at random.
import gridmotion/cube { Allowed, Axis, Cell, Motion, Offset, Orientation, Shape }
import gridmotion/square
import ./lists { generated_by }

// Coordinates that are small enough that nothing overflows, and cells often meet.
pub type Small = Int where -4 <= it <= 4
pub data SmallCell { x: Small, y: Small, z: Small }
pub data SmallMotion { orientation: Orientation, offset: SmallCell }

pub fn SmallCell.cell(self) -> Cell { Cell(@x, @y, @z) }

pub fn SmallMotion.motion(self) -> Motion {
  Motion { orientation: @orientation, offset: Offset { x: @offset.x, y: @offset.y, z: @offset.z } }
}

// Cells from a space so tight that shapes often have symmetries, or match each other by chance.
pub type Tiny = Int where 0 <= it <= 2
pub data TinyCell { x: Tiny, y: Tiny, z: Tiny }
pub data TinyShape { first: TinyCell, rest: List<TinyCell> }

pub fn TinyShape.cells(self) -> List<Cell> {
  ([@first] + @rest).map(cell => Cell(cell.x, cell.y, cell.z))
}

pub fn TinyShape.shape(self) -> Shape { Shape(@cells()) }

// A choice of allowed motions that can be generated. A list that's drawn at random is nearly always
// refused, so `listing` stands for all that one or two orientations can do.
pub type Choice =
  | shifts
  | upright_turns(up: Axis)
  | upright_turns_and_flips(up: Axis)
  | turns
  | turns_and_flips
  | listing(Orientation, Orientation?)

pub fn Choice.allowed(self) -> Allowed {
  match self {
    :shifts => :shifts
    :upright_turns(up) => :upright_turns(up)
    :upright_turns_and_flips(up) => :upright_turns_and_flips(up)
    :turns => :turns
    :turns_and_flips => :turns_and_flips
    :listing(_, _) => Allowed.only(@orientations())
  }
}

// What the choice should permit, worked out without `Allowed`.
pub fn Choice.orientations(self) -> List<Orientation> { generated_by(@seeds()) }

fn Choice.seeds(self) -> List<Orientation> {
  match self {
    :shifts => []
    :upright_turns(up) => [Orientation.turn(up)]
    :upright_turns_and_flips(up) => [
      Orientation.turn(up),
      Orientation.flip(if up == :x { :y } else { :x }),
    ]
    :turns => [Orientation.turn(:x), Orientation.turn(:y)]
    :turns_and_flips => [Orientation.turn(:x), Orientation.turn(:y), Orientation.flip(:x)]
    :listing(one, other) => [one, other else one]
  }
}

// Any choice on the square grid, named or listed. Two seeds are enough to make each of them.
pub data SquareChoice { seeds: List<square.Orientation> }

pub fn SquareChoice.allowed(self) -> square.Allowed {
  // A kind adds its seeds' combinations, so `only` never refuses its symmetries.
  square.Allowed.only(square.Kind(0, @seeds.first_items(2)).symmetries())
}
