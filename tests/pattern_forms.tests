import gridmotion/cube { Allowed, Cell, Kind, Orientation, Pattern, Tile, all_orientations }
import ./inputs { Choice, SmallMotion }
import ./pattern_inputs { TinyBuild }
import ./pattern_model { motions_between_builds, pattern_of }

test "forms match exactly when a search finds a motion" (
  build: TinyBuild,
  repeat: Orientation,
  small: SmallMotion,
  twist: Orientation?,
  choice: Choice,
) {
  allowed = choice.allowed()
  from = build.repeated(repeat)
  var to = from.map(entry => entry.moved(small.motion()).rewritten(5))
  if twist is some(orientation) { to[0].orientation = orientation }

  form = pattern_of(from).canonical(allowed)
  is_same = form == pattern_of(to).canonical(allowed)
  expect is_same == not motions_between_builds(from, to, choice).is_empty()
  expect form.shape() == pattern_of(from).shape().canonical(allowed)
}

test "a pattern's orientations miss none and repeat none" (
  build: TinyBuild,
  repeat: Orientation,
  choice: Choice,
) {
  allowed = choice.allowed()
  entries = build.repeated(repeat)
  pattern = pattern_of(entries)
  found = pattern.orientations(allowed)
  expect Set.of(found) == Set.of(allowed.orientations().map(way => pattern.oriented(way)))
  expect found.size * motions_between_builds(entries, entries, choice).size
    == allowed.orientations().size
  expect found[0] == pattern.oriented(Orientation.identity())
  expect found.min() == pattern.canonical(allowed)
}

// Callers may save forms as keys, so the next two tests pin down the order in README.md.
test "tiles are ordered by number, then symmetries, then orientation" {
  ordered = all_orientations.sorted_by(way => (way.is_flipped(), Int(way.x), Int(way.y)))
  expect Kind.plain(1).symmetries() == ordered
  expect ordered.map(way => Tile(Kind(1), way)).is_sorted()
  expect Tile(Kind.plain(-1)) < Tile(Kind(1)) and Tile(Kind(1), ordered[47]) < Tile(Kind.plain(1))

  kinds = ordered.map(way => Kind(1, [way]))
  for a in kinds {
    for b in kinds {
      (of_a, of_b) = (a.symmetries(), b.symmetries())
      last = ordered.last_where(way => of_a.has(way) != of_b.has(way)) else continue
      expect (Tile(a) < Tile(b)) == of_b.has(last)
    }
  }
}

fn column(numbers: [Int]) -> Pattern {
  Pattern(List.filled_by(numbers.size, z => (Cell(0, 0, z), Tile(Kind.plain(numbers[z])))))
}

test "patterns are ordered by shape, then by which tiles they use, then by where those are" {
  expect column([9, 9]) < column([1, 1, 1])
  expect column([2, 2, 1]) < column([1, 1, 3])
  expect column([3, 1, 2]).canonical(:turns) == column([2, 1, 3])
}

test "a cube's corners can be colored in the published number of ways" {
  colorings = List.filled_by(256, bits => Pattern(List.filled_by(8, i => {
    (Cell(i / 4, i / 2 % 2, i % 2), Tile(Kind.plain((bits >> i) & 1)))
  })))

  expect Set.of(colorings.map(pattern => pattern.canonical(:turns))).size == 23
  expect Set.of(colorings.map(pattern => pattern.canonical(:turns_and_flips))).size == 22
}
