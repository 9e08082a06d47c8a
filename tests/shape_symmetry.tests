import gridmotion { OutOfRange }
import gridmotion/cube { Allowed, Cell, Motion, Orientation, Shape }
import ./inputs { Choice, SmallMotion, TinyShape }
import ./shape_model { motions_between }

test "the symmetries are those that a search finds" (
  tiny: TinyShape,
  small: SmallMotion,
  choice: Choice,
) {
  allowed = choice.allowed()
  shape = tiny.shape().moved(small.motion())
  symmetries = shape.symmetries(allowed)
  expect Set.of(symmetries) == motions_between(shape.cells, shape.cells, choice)
  expect symmetries[0] == Motion.identity()
}

test "orientations times symmetries is the size of the group" (tiny: TinyShape, choice: Choice) {
  allowed = choice.allowed()
  shape = tiny.shape()
  orientations = shape.orientations(allowed)
  expect orientations.size * shape.symmetries(allowed).size == allowed.orientations().size
  expect orientations[0] == shape.oriented(Orientation.identity())
  expect orientations.min() == shape.canonical(allowed)
}

test "a motion onto a target is found exactly when a search finds one" (
  tiny: TinyShape,
  small: SmallMotion,
  choice: Choice,
) {
  allowed = choice.allowed()
  target = tiny.shape().moved(small.motion())
  searched = motions_between(tiny.cells(), target.cells, choice)
  if tiny.shape().motion_onto(target, allowed) is some(motion) {
    expect searched.has(motion)
  } else {
    expect searched.is_empty()
  }
}

test "a shift is preferred to a turn" {
  domino = Shape([Cell(0, 0, 0), Cell(1, 0, 0)])
  expect domino.motion_onto(domino.moved(Motion.turn(:z, 2)), :turns) == Motion.shift(-1, 0, 0)
}

test "a cube's 48 symmetries are of the kinds that the textbooks list" {
  var kinds = Map<Text, Int>()
  for motion in Shape([Cell(3, -1, 8)]).symmetries(:turns_and_flips) {
    kinds.increment(match motion.describe() {
      :identity => "identity"
      :rotation(_, degrees) => "rotation {degrees}"
      :reflection(_) => "reflection"
      :inversion(_) => "inversion"
      :rotoreflection(_, degrees) => "rotoreflection {degrees}"
      :shift(_) | :screw(_, _, _) | :glide(_, _) => "slides away"
    })
  }

  expect kinds == Map.of_pairs([
    ("identity", 1),
    ("rotation 90", 6),
    ("rotation 120", 8),
    ("rotation 180", 9),
    ("reflection", 9),
    ("inversion", 1),
    ("rotoreflection 60", 8),
    ("rotoreflection 90", 6),
  ])
}

test "a motion whose shift doesn't fit is refused" {
  (first, last) = (Shape([Cell(Int.min_value(), 0, 0)]), Shape([Cell(Int.max_value(), 0, 0)]))
  expect last.symmetries(:turns) fails OutOfRange {}
  expect first.motion_onto(last, :shifts) fails OutOfRange {}
  expect first.canonical(:shifts) == last.canonical(:shifts)
}

test "a shift that doesn't fit is refused, even if a flip would fit" {
  (first, last) = (Shape([Cell(Int.min_value(), 0, 0)]), Shape([Cell(Int.max_value(), 0, 0)]))
  expect first.moved(Motion.flip(:x).then(Motion.shift(-1, 0, 0))) == last
  expect first.motion_onto(last, :turns_and_flips) fails OutOfRange {}
}

test "a far piece's turn is found, whichever way it went" {
  // Either quarter turn would do for a domino, but only one of them has a shift that fits.
  far = 5_000_000_000_000_000_000
  domino = Shape([Cell(far, 0, 0), Cell(far + 1, 0, 0)])
  turn = Motion.turn(:z, each(1, -1))
  expect domino.motion_onto(domino.moved(turn), :upright_turns(:z)) == turn
}

test "a match is refused, and not denied, when every turn that works is too far" {
  (bottom, top) = (Int.min_value(), Int.max_value())
  along_x = Shape([Cell(0, 0, bottom), Cell(1, 0, bottom)])
  along_y = Shape([Cell(0, 0, top), Cell(0, 1, top)])
  expect along_x.motion_onto(along_y, :upright_turns(:z)) fails OutOfRange {}
  expect along_x.motion_onto(along_y, :turns) is some(motion) and along_x.moved(motion) == along_y
}
