part of cube

// One side of one cell. The wall between two neighbors is two faces, one for each of them.
pub data Face { cell: Cell, side: Direction }

pub fn Cell.neighbor(self, direction: Direction) -> Cell fails OutOfRange {
  claim fails == not @exact().plus(direction.times(1)).fits()
  claim if succeeds { result.exact() == @exact().plus(direction.times(1)) }

  step = i128(if direction.is_positive { 1 } else { -1 })
  match direction.axis {
    :x => Cell { ..self, x: narrow(@x + step) }
    :y => Cell { ..self, y: narrow(@y + step) }
    :z => Cell { ..self, z: narrow(@z + step) }
  }
}

// The neighbor's face that touches this one.
pub fn Face.opposite(self) -> Face fails OutOfRange {
  claim succeeds == (@cell.neighbor(@side) succeeds)
  claim if succeeds {
    result.cell == @cell.neighbor(@side) and result.side.times(1) == @side.times(-1)
  }

  Face { cell: @cell.neighbor(@side), side: @side.opposite() }
}

pub fn Face.moved(self, motion: Motion) -> Face fails OutOfRange {
  claim succeeds == (@cell.moved(motion) succeeds)
  claim if succeeds {
    result.cell == @cell.moved(motion) and result.side == @side.moved(motion)
  }

  Face { cell: @cell.moved(motion), side: @side.moved(motion) }
}
