part of cube

pub type Axis = x | y | z

// The six ways to step from a cell to a neighbor.
pub table Direction | axis: Axis | is_positive: Bool {
  plus_x            | :x         | true
  minus_x           | :x         | false
  plus_y            | :y         | true
  minus_y           | :y         | false
  plus_z            | :z         | true
  minus_z           | :z         | false
}

pub fn Direction.opposite(self) -> Direction {
  claim result.axis == @axis and result.is_positive != @is_positive

  match self {
    :plus_x => :minus_x
    :minus_x => :plus_x
    :plus_y => :minus_y
    :minus_y => :plus_y
    :plus_z => :minus_z
    :minus_z => :plus_z
  }
}
