import gridmotion { OutOfRange }
import gridmotion/square {
  Allowed, Cell, Kind, Motion, NotClosed, Orientation, Pattern, Shape, Tile, all_orientations,
}
import ./lists { square_lists }

fn ell() -> Shape { Shape([Cell(0, 0), Cell(0, 1), Cell(0, 2), Cell(1, 0)]) }

fn arrow_at(x: Int, quarters: Int) -> Pattern {
  Pattern([(Cell(x, 0), Tile(Kind.pointing(1), Orientation.turn(quarters)))])
}

test "each choice lists just the orientations that it allows, with the identity first" {
  turns = [0, 1, 2, 3].map(quarters => Orientation.turn(quarters))
  flips = turns.map(turn => turn.then(Orientation.flip(:x)))
  cases: List<(Allowed, List<Orientation>)> = [
    (:shifts, [Orientation.identity()]),
    (:turns, turns),
    (:turns_and_flips, turns + flips),
  ]
  (allowed, expected) = each(cases)

  listed = allowed.orientations()
  expect Set.of(listed) == Set.of(expected) and listed.size == expected.size
  expect listed[0] == Orientation.identity()
}

expect Allowed.all().map(named => named.name) == ["shifts", "turns", "turns_and_flips"]
expect Allowed.all().all(named => Allowed.from_name(named.name) == named)
expect Allowed.from_name("listed") is none

test "an L with a grain lies in two ways" {
  grain = Allowed.only([Orientation.turn(2)])
  turned = Shape([Cell(0, 2), Cell(1, 0), Cell(1, 1), Cell(1, 2)])
  expect ell().orientations(grain) == [ell(), turned]
  expect ell().canonical(grain) == ell() and turned.canonical(grain) == ell()
  expect ell().motion_onto(turned, grain) is some(motion)
    and "{motion.describe()}" == "rotation by 2 quarters about (1/2, 1)"
}

test "a domino with a grain isn't laid across it" {
  grain = Allowed.only([Orientation.turn(2)])
  (along, across) = (Shape([Cell(0, 0), Cell(1, 0)]), Shape([Cell(0, 0), Cell(0, 1)]))
  expect along.motion_onto(across, grain) is none
  expect along.canonical(grain) == along and across.canonical(grain) == across
}

test "a side-view stamp is mirrored, but never stood on its head" {
  side_view = Allowed.only([Orientation.flip(:x)])
  (right, left) = (arrow_at(3, 0), arrow_at(7, 2))
  expect right.canonical(side_view) == left.canonical(side_view)
  expect right.motion_onto(left, side_view) is some(motion)
    and "{motion.describe()}" == "reflection in x = 5"

  (up, down) = (arrow_at(3, 1), arrow_at(7, 3))
  expect up.motion_onto(down, side_view) is none
  expect up.canonical(side_view) != down.canonical(side_view)
}

fn drawn_in_a_side_view(kind: Kind) -> List<Orientation> {
  ways = Pattern([(Cell(0, 0), Tile(kind))]).orientations(Allowed.only([Orientation.flip(:x)]))
  ways.flat_map(way => way.entries().map(((_, tile)) => tile.orientation()))
}

test "a mirrored tile gives back an unlisted half turn only if that looks the same" {
  expect drawn_in_a_side_view(Kind.pointing(1)) == [Orientation.identity(), Orientation.turn(2)]
  expect drawn_in_a_side_view(Kind(1)) == [Orientation.identity(), Orientation.flip(:x)]
}

test "both flips and the half turn permit no quarter turn" {
  allowed = Allowed.only([Orientation.flip(:x), Orientation.flip(:y), Orientation.turn(2)])
  expect allowed.orientations().size == 4 and not allowed.permits(Orientation.turn())
  expect ell().orientations(allowed).size == 4
  expect Shape([Cell(0, 0), Cell(0, 1), Cell(1, 0), Cell(1, 1)]).symmetries(allowed).size == 4
}

test "a list of a named choice's orientations is that choice" {
  expect Allowed.only([]) == :shifts
  expect Allowed.only(all_orientations.reversed()) == :turns_and_flips

  turns = Allowed.only([3, 1, 0, 2, 1].map(quarters => Orientation.turn(quarters)))
  expect turns.orientations().size == 4 and turns.orientations()[0] == Orientation.identity()
  expect turns == :turns
}

test "a far cell's symmetries are refused only if a listed one doesn't fit" {
  far = Shape([Cell(4_611_686_018_427_387_904, 0)])
  expect far.symmetries(Allowed.only([Orientation.flip(:y)]))
    == [Motion.identity(), Motion.flip(:y)]
  expect far.symmetries(Allowed.only([Orientation.flip(:x)])) fails OutOfRange {}
}

test "a list that lacks one of its combinations is refused, and not completed" {
  (quarter, flip_x, flip_y) = (Orientation.turn(), Orientation.flip(:x), Orientation.flip(:y))
  expect Allowed.only([quarter]) fails NotClosed(e) and e.first == quarter and e.next == quarter
  expect Allowed.only([quarter, quarter.inverse()]) fails NotClosed { .. }
  expect Allowed.only([flip_x, flip_y]) fails NotClosed(e)
    and e.first.then(e.next) == Orientation.turn(2)
}

// An L lies differently in each orientation, so it shows whether a list can have forms at all.
test "of all 256 lists, just those that can't have canonical forms are refused" {
  ells = all_orientations.map(way => ell().oriented(way))
  var choices = Set<Allowed>()
  for listed in square_lists() {
    permitted = all_orientations.filter(way => way == Orientation.identity() or listed.has(way))
    reached = ells.map(from => Set.of(permitted.map(way => from.oriented(way))))
    allowed = Allowed.only(listed) catch e {
      // Two Ls that match, and so need one form, don't have the same matches.
      expect reached.any(other => other.has(ell()) and other != reached[0])
      expect listed.has(e.first) and listed.has(e.next) and not permitted.has(e.first.then(e.next))
      continue
    }

    choices.add(allowed)
    expect allowed.orientations() == permitted
    expect all_orientations.all(way => allowed.permits(way) == permitted.has(way))
    expect Allowed.only(listed.reversed() + listed) == allowed
    for i, from in ells {
      for to in ells {
        expect (from.canonical(allowed) == to.canonical(allowed)) == reached[i].has(to)
        expect (from.motion_onto(to, allowed) is not none) == reached[i].has(to)
      }
    }
  }

  expect choices.size == 10  // The published number of subgroups of a square's symmetries.
}

test "a listed choice prints its orientations, and a refusal prints what's missing" {
  flip = Orientation.flip(:x)
  expect "{Allowed.only([flip])}" == "listed([{Orientation.identity()}, {flip}])"

  half_turn = "rotation by 2 quarters about (0, 0)"
  expect Allowed.only([Orientation.turn()]) fails NotClosed(e)
    and "{e}" == "the listed orientations combine into one that isn't listed: \"{half_turn}\""
}
