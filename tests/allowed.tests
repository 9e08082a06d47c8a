import gridmotion/cube {
  Allowed, Axis, Cell, Kind, NotClosed, Orientation, Pattern, Shape, Tile, all_orientations,
}
import ./lists { complete_lists, generated_by }

test "each of the cube's 98 complete lists permits just what it lists, however it's written" {
  lists = complete_lists()
  expect lists.size == 98  // The published number of subgroups of a cube's symmetries.
  for listed in lists {
    allowed = Allowed.only(listed)
    expect all_orientations.all(each => allowed.permits(each) == listed.has(each))
    expect allowed.orientations() == all_orientations.filter(each => listed.has(each))
    expect Allowed.only(listed[1..].reversed() + listed[1..]) == allowed

    // With one left out, it's never made good by turning a piece that way after all.
    if listed.size > 2 {
      for at in 1..listed.size {
        expect Allowed.only(listed[..at] + listed[at + 1..]) fails NotClosed(e)
          and e.first.then(e.next) == listed[at]
      }
    }
  }
}

test "a list is refused exactly when it combines into something else" (drawn: List<Orientation>) {
  listed = drawn.first_items(each(1, 2, 3, drawn.size))
  permitted = Set.of(listed + [Orientation.identity()])
  allowed = Allowed.only(listed) catch e {
    expect listed.has(e.first) and listed.has(e.next) and not permitted.has(e.first.then(e.next))
    expect Allowed.only(listed.reversed() + listed) fails NotClosed(again) and again == e
    return
  }

  expect Set.of(allowed.orientations()) == permitted and Set.of(generated_by(listed)) == permitted
}

test "a list of a named choice's orientations is that choice" {
  up = each(Axis.all)
  named: List<Allowed> = [
    :shifts,
    :upright_turns(up),
    :upright_turns_and_flips(up),
    :turns,
    :turns_and_flips,
  ]
  for allowed in named {
    expect Allowed.only(allowed.orientations().reversed()) == allowed
  }
}

expect Allowed.only([]) == :shifts

test "half turns leave a brick as it lies, and reverse an arrow" {
  half_turns = Allowed.only(Axis.all.map(axis => Orientation.turn(axis, 2)))
  brick = Shape(List.filled_by(6, i => Cell(0, i / 3, i % 3)))
  expect brick.orientations(half_turns).size == 1 and brick.symmetries(half_turns).size == 4
  expect brick.orientations(:turns).size == 6

  arrow = Pattern([(Cell(0, 0, 0), Tile(Kind.pointing(1)))])
  expect arrow.orientations(half_turns).size == 2 and arrow.symmetries(half_turns).size == 2
}

test "a listed choice prints its orientations, and a refusal prints what's missing" {
  flip = Orientation.flip(:z)
  expect "{Allowed.only([flip])}" == "listed([{Orientation.identity()}, {flip}])"

  half_turn = "rotation by 180 degrees about the line through (0, 0, 0) along (0, 0, 1)"
  expect Allowed.only([Orientation.turn(:z)]) fails NotClosed(e)
    and "{e}" == "the listed orientations combine into one that isn't listed: \"{half_turn}\""
}
