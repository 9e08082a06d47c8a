import gridmotion/square { Cell, Line, Motion, Offset, all_orientations }

// Halves and quarters of small numbers are exact as floats.
fn reflected(cell: Cell, mirror: Line) -> (F64, F64) {
  (x, y, level) = (F64(cell.x), F64(cell.y), mirror.level.to_float())
  match mirror.slope {
    :vertical => (2.0 * level - x, y)
    :horizontal => (x, 2.0 * level - y)
    :diagonal => (y + level, x - level)
    :antidiagonal => (level - y, level - x)
  }
}

test "a motion does what its description says" (dx: i16, dy: i16, x: i16, y: i16) {
  for orientation in all_orientations {
    motion = Motion { orientation, offset: Offset { x: dx, y: dy } }
    moved = Cell(x, y).moved(motion)
    match motion.describe() {
      :identity => expect motion == Motion.identity()
      :shift(by) => expect motion == Motion.shift(by.x, by.y) and by != Offset {}
      :rotation(center, quarters) =>
        expect motion == Motion.turn(quarters).about(center) and 1 <= quarters <= 3
      :reflection(mirror) => expect reflected(Cell(x, y), mirror) == (F64(moved.x), F64(moved.y))
      :glide(mirror, slide) => {
        across = reflected(Cell(x, y), mirror)
        along = (slide.x.to_float(), slide.y.to_float())
        expect (across.0 + along.0, across.1 + along.1) == (F64(moved.x), F64(moved.y))

        // Twice over, the reflections cancel, and the slides add up only if they're along the
        // mirror.
        twice = motion.then(motion).offset
        expect (F64(twice.x), F64(twice.y)) == (2.0 * along.0, 2.0 * along.1) and twice != Offset {}
      }
    }
  }
}

test "a far rotation is rebuilt exactly from its center" {
  ends = [Int.min_value(), Int.max_value()]
  motion = Motion.turn(each(1..4)).then(Motion.shift(each(ends), each(ends)))
  expect motion.describe() is :rotation(center, quarters)
    and Motion.turn(quarters).about(center) == motion
}

test "each kind is put in words" {
  cases = [
    (Motion.flip(:x).then(Motion.flip(:x)), "identity"),
    (Motion.shift(0, -2), "shift by (0, -2)"),
    (Motion.turn().then(Motion.shift(1, 0)), "rotation by 1 quarter about (1/2, 1/2)"),
    (Motion.turn(-1), "rotation by 3 quarters about (0, 0)"),
    (Motion.flip(:x).then(Motion.turn()), "reflection in x + y = 0"),
    (Motion.flip(:y).then(Motion.shift(2, 1)), "glide in y = 1/2, sliding by (2, 0)"),
  ]

  for (motion, words) in cases { expect "{motion.describe()}" == words }
}
