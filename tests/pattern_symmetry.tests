import gridmotion { OutOfRange }
import gridmotion/cube { Allowed, Cell, Kind, Motion, Orientation, Pattern, Tile, all_orientations }
import ./inputs { Choice, SmallMotion, TinyShape }
import ./pattern_inputs { TinyBuild }
import ./pattern_model { motions_between_builds, pattern_of }

test "a pattern's symmetries are those that a search finds" (
  build: TinyBuild,
  repeat: Orientation,
  small: SmallMotion,
  choice: Choice,
) {
  allowed = choice.allowed()
  entries = build.repeated(repeat).map(entry => entry.moved(small.motion()))
  symmetries = pattern_of(entries).symmetries(allowed)
  searched = motions_between_builds(entries, entries, choice)
  expect Set.of(symmetries) == searched and symmetries.size == searched.size
  expect symmetries[0] == Motion.identity()
}

test "a motion onto a pattern is found exactly when a search finds one, and a shift is preferred" (
  build: TinyBuild,
  repeat: Orientation,
  small: SmallMotion,
  twist: Orientation?,
  choice: Choice,
) {
  allowed = choice.allowed()
  from = build.repeated(repeat)
  var to = from.map(entry => entry.moved(small.motion()).rewritten(3))
  if twist is some(orientation) { to[0].orientation = orientation }

  searched = motions_between_builds(from, to, choice)
  if pattern_of(from).motion_onto(pattern_of(to), allowed) is some(motion) {
    expect searched.has(motion)
    expect motions_between_builds(from, to, :shifts).all(shift => shift == motion)
  } else {
    expect searched.is_empty()
  }
}

fn stones(cells: [Cell]) -> Pattern { Pattern(cells.map(cell => (cell, Tile(Kind.plain(1))))) }

test "a pattern of stone has its bare shape's answers and refusals, however far out it is" (
  tiny: TinyShape,
  orientation: Orientation,
  choice: Choice,
) {
  allowed = choice.allowed()
  places = [Int.min_value(), -(1 << 62), 0, 1 << 62, Int.max_value() - 2]
  for here in places {
    from = tiny.shape().moved(Motion.shift(here, 0, 0))
    expect (stones(from.cells).symmetries(allowed) catch _ { [] })
      == (from.symmetries(allowed) catch _ { [] })
    for there in places {
      to = from.oriented(orientation).moved(Motion.shift(there, here, 0))
      motion = from.motion_onto(to, allowed) catch _ {
        expect stones(from.cells).motion_onto(stones(to.cells), allowed) fails OutOfRange {}
        continue
      }

      expect stones(from.cells).motion_onto(stones(to.cells), allowed) == motion
    }
  }
}

test "one odd tile settles the motion, wherever it is in a block" {
  odd = each(0..27)
  block = Pattern(List.filled_by(27, i => {
    (Cell(i / 9, i / 3 % 3, i % 3), Tile(if i == odd { Kind(2) } else { Kind.plain(1) }))
  }))

  for orientation in all_orientations {
    motion = Motion { orientation }
    expect block.motion_onto(block.moved(motion), :turns_and_flips) == motion
  }
}

test "a shift that suits only the bare shape is no reason to refuse" {
  first = Pattern([(Cell(Int.min_value(), 0, 0), Tile(Kind(1)))])
  flip = Motion.flip(:x).then(Motion.shift(-1, 0, 0))
  last = first.moved(flip)
  expect first.shape().motion_onto(last.shape(), :turns_and_flips) fails OutOfRange {}
  expect first.motion_onto(last, :turns_and_flips) == flip
  expect first.motion_onto(last, :turns) is none
}

test "a pipe's symmetries and orientations depend on what's allowed" {
  pipe = Pattern([(Cell(5, 5, 5), Tile(Kind.straight(1)))])
  choices: List<Allowed> = [:turns_and_flips, :turns, :upright_turns(:z)]
  expect choices.map(allowed => pipe.symmetries(allowed).size) == [16, 8, 2]
  expect choices.map(allowed => pipe.orientations(allowed).size) == [3, 3, 2]
}

fn doors(right: Orientation) -> Pattern {
  Pattern([(Cell(0, 0, 0), Tile(Kind(1))), (Cell(1, 0, 0), Tile(Kind(1), right))])
}

test "a double door is symmetric only if one leaf mirrors the other" {
  double = doors(Orientation.flip(:x))
  expect "{double.symmetries(:turns_and_flips).map(motion => motion.describe())}"
    == "[identity, reflection in x = 1/2]"
  expect double.symmetries(:turns) == [Motion.identity()]
  expect doors(Orientation.identity()).symmetries(:turns_and_flips) == [Motion.identity()]
}
