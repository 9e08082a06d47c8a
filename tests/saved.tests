// Programs may keep a choice of allowed motions in their own files.
import bytes { Bytes }
import json { Json }
import gridmotion/cube
import gridmotion/square
import ./helpers { Choice }

data Settings is Json, Bytes { flat: square.Allowed, solid: cube.Allowed }

test "choices that were saved before there were lists still open" {
  saved = Settings { flat: :turns, solid: :upright_turns(:z) }
  written: List<u8> = [130, 112, 13, 180, 203, 192, 112, 103, 193, 72, 128, 192, 161, 172]
  expect bytes.try_decode<Settings>(written) == saved
  expect json.try_decode<Settings>(`{"flat":"turns","solid":{"upright_turns":"z"}}`) == saved
}

test "a listed choice reads back as it was saved" {
  saved = Settings {
    flat: square.Allowed.only([square.Orientation.flip(:x)]),
    solid: cube.Allowed.only([cube.Orientation.turn(:y, 2)]),
  }

  written: List<u8> = [
    130, 112, 13, 180, 203, 193, 35, 193, 162, 2, 139, 173, 248, 178, 192, 152, 48, 192, 47, 51,
    192, 127, 99, 192, 47, 51, 193, 35, 193, 162, 3, 161, 172, 139, 173, 248, 178, 192, 102, 51,
    192, 152, 48, 192, 47, 51, 192, 153, 102, 192, 127, 99, 192, 47, 51,
  ]
  expect bytes.encode(saved) == written
  expect bytes.try_decode<Settings>(bytes.encode(saved)) == saved
  expect json.try_decode<Settings>(json.encode(saved)) == saved
}

test "a saved list that lacks one of its combinations doesn't open" {
  (flat, solid) = (`{"x":"minus_x","y":"minus_y"}`, `{"x":"minus_x","y":"minus_y","z":"plus_z"}`)
  text = `{"flat":{"listed":[` + flat + `]},"solid":{"listed":[` + solid + `]}}`
  expect json.try_decode<Settings>(text) is not none

  // One half turn becomes a quarter turn.
  half = each(flat, solid)
  quarter = half.replace("minus_x", "plus_y").replace("minus_y", "minus_x")
  expect json.try_decode<Settings>(text.replace(half, quarter)) is none
}

data Flat is Json, Bytes { allowed: square.Allowed }
data Solid is Json, Bytes { allowed: cube.Allowed }

fn settings(allowed: Str) -> Text { `{"allowed":` + allowed + "}" }

const three_turns = `{"listed":[{"x":"plus_y","y":"minus_x"},{"x":"minus_x","y":"minus_y"},{"x":"minus_y","y":"plus_x"}]}`

test "a square list in a file gives the named choice that allows the same" {
  expect json.decode<Flat>(settings(`{"listed":[]}`)).allowed == :shifts

  turns = json.decode<Flat>(settings(three_turns))
  expect turns.allowed == :turns and json.encode(turns) == settings(`"turns"`)
}

test "a cubic list in a file gives the named choice that allows the same" {
  expect json.decode<Solid>(settings(`{"listed":[]}`)).allowed == :shifts

  turns = json.decode<Solid>(settings(three_turns.replace(`"}`, `","z":"plus_z"}`)))
  expect turns.allowed == :upright_turns(:z)
  expect json.encode(turns) == settings(`{"upright_turns":"z"}`)
}

test "a lone half turn is read as a list, and a lone quarter turn is refused with the reason" {
  half = json.decode<Flat>(settings(`{"listed":[{"x":"minus_x","y":"minus_y"}]}`))
  expect half.allowed == square.Allowed.only([square.Orientation.turn(2)])
  expect json.encode(half)
    == settings(`{"listed":[{"x":"plus_x","y":"plus_y"},{"x":"minus_x","y":"minus_y"}]}`)

  expect json.decode<Flat>(settings(`{"listed":[{"x":"plus_y","y":"minus_x"}]}`)) fails json.Error(
    e
  ) and "{e}".contains("lacks one of its combinations")
}

// A file that someone wrote by hand, which may have any list at all.
type AnyList<T> = listed(List<T>)
data FlatFile is Json, Bytes { allowed: AnyList<square.Orientation> }
data SolidFile is Json, Bytes { allowed: AnyList<cube.Orientation> }

test "each of the 256 square lists is the same in a file as in a program" {
  bits = each(0..256)
  var listed = List<square.Orientation>()
  for at, way in square.all_orientations {
    if (bits >> at) & 1 == 1 { listed.insert(0, way) }
  }

  file = FlatFile { allowed: :listed(listed) }
  expected: Flat? = some(Flat { allowed: square.Allowed.only(listed) }) catch _ { none }
  expect json.try_decode<Flat>(json.encode(file)) == expected
  expect bytes.try_decode<Flat>(bytes.encode(file)) == expected
}

test "a cubic list is the same in a file as in a program" (
  choice: Choice,
  more: List<cube.Orientation>,
) {
  listed = more.first_items(each(0, 1, more.size)) + choice.allowed().orientations()[1..]
  file = SolidFile { allowed: :listed(listed) }
  expected: Solid? = some(Solid { allowed: cube.Allowed.only(listed) }) catch _ { none }
  expect json.try_decode<Solid>(json.encode(file)) == expected
  expect bytes.try_decode<Solid>(bytes.encode(file)) == expected
}

test "any choice reads back as it was saved" (choice: Choice, ways: List<square.Orientation>) {
  flat = square.Allowed.only(square.Kind(0, ways.first_items(2)).symmetries())
  saved = Settings { flat, solid: choice.allowed() }
  expect json.try_decode<Settings>(json.encode(saved)) == saved
  expect bytes.try_decode<Settings>(bytes.encode(saved)) == saved
}
