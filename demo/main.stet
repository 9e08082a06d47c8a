// A short tour: an editor's moves, a puzzle piece, a part with a grain, a stamp, and a block that
// has two hands.
import gridmotion/cube
import gridmotion/square {
  Allowed, Cell, Face, Kind, Motion, Orientation, Pattern, Rect, Shape, Tile,
}

fn edit_a_room() {
  room = Rect.between(Cell(10, 20), Cell(13, 21))
  door = Face { cell: Cell(13, 20), side: :plus_x }

  // However many edits there are, they stay one value.
  edits = Orientation.turn().placing(room, room.low).then(Motion.shift(5, 0))
  mirrored = edits.then(Motion.flip(:x).about(room.moved(edits).center()))
  Console.print("Turn a room where it stands, and drag it: {edits.describe()}")
  Console.print("Then mirror it: {mirrored.describe()}")
  Console.print("Its door is now {door.moved(mirrored)}")
  Console.print("Undo it all: {mirrored.inverse().describe()}")
}

fn turn_a_piece() {
  piece = Shape([Cell(0, 0), Cell(0, 1), Cell(1, 1), Cell(2, 1), Cell(2, 2)])
  Console.print("\nThe Z pentomino's orientations:")
  print_side_by_side(piece.orientations(:turns_and_flips))
  for motion in piece.symmetries(:turns_and_flips) {
    Console.print("Symmetry: {motion.describe()}")
  }
}

fn cut_with_the_grain() {
  grain = Allowed.only([Orientation.turn(2)])
  ell = Shape([Cell(0, 0), Cell(0, 1), Cell(0, 2), Cell(1, 0)])
  Console.print("\nA part with a grain may only be half turned:")
  print_side_by_side(ell.orientations(grain))
  for quarters in 1..=2 {
    motion = ell.motion_onto(ell.oriented(Orientation.turn(quarters)), grain)
    way = if motion is some(found) { "{found.describe()}" } else { "no way" }
    Console.print(
      "Onto a place that's turned by {quarters.with_noun("quarter", "quarters")}: {way}"
    )
  }
}

// Draws shapes that are at the origin and fit in 3 by 3, with y going up.
fn print_side_by_side(shapes: [Shape]) {
  for y in reverse 0..3 {
    var row = ""
    for shape in shapes {
      cells = shape.cells()
      for x in 0..3 {
        row.add(if cells.has(Cell(x, y)) { "[]" } else { "  " })
      }

      row.add("    ")
    }

    Console.print(row.trim_end())
  }
}

fn turn_a_stamp() {
  (wall, arrow) = (Tile(Kind.plain(1)), Kind.pointing(2))
  stamp = Pattern([
    (Cell(10, 20), wall),
    (Cell(11, 20), Tile(arrow)),
    (Cell(11, 21), Tile(arrow, Orientation.turn())),
  ])

  box = stamp.bounds()
  turned = stamp.moved(Orientation.turn().placing(box, box.low))
  mirrored = stamp.moved(Orientation.flip(:x).placing(box, box.low))
  Console.print("\nA stamp, the same one turned in place, and its mirror image:")
  for y in reverse box.low.y..=box.high.y {
    Console.print("{row_of(stamp, y)}    {row_of(turned, y)}    {row_of(mirrored, y)}")
  }

  for allowed in [Allowed.turns, Allowed.turns_and_flips] {
    is_same = stamp.canonical(allowed) == mirrored.canonical(allowed)
    Console.print(
      "With {allowed}, its mirror image is {if is_same { "the same" } else { "another" }} stamp."
    )
  }
}

// Draws one row of a stamp of walls and arrows, with y going up.
fn row_of(stamp: Pattern, y: Int) -> Text {
  var row = ""
  for x in stamp.bounds().low.x..=stamp.bounds().high.x {
    row.add(match stamp.tile_at(Cell(x, y)) {
      none => "."
      some(tile) if tile.kind().number() == 1 => "#"
      some(tile) => match tile.orientation().x {
        :plus_x => ">"
        :minus_x => "<"
        :plus_y => "^"
        :minus_y => "v"
      }
    })
  }

  row
}

fn compare_hands() {
  left =
    cube.Shape([cube.Cell(0, 0, 0), cube.Cell(1, 0, 0), cube.Cell(1, 1, 0), cube.Cell(1, 1, 1)])
  right = left.moved(cube.Motion.flip(:x))
  Console.print("\nA twisted block lies in {left.orientations(:turns).size} ways.")
  for allowed in [cube.Allowed.turns, cube.Allowed.turns_and_flips] {
    is_same = left.canonical(allowed) == right.canonical(allowed)
    Console.print(
      "With {allowed}, its mirror image is {if is_same { "the same" } else { "another" }} piece."
    )
  }
}

fn main() {
  edit_a_room()
  turn_a_piece()
  cut_with_the_grain()
  turn_a_stamp()
  compare_hands()
}
