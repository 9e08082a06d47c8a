// Programs may keep motions, boxes and choices of allowed motions in their own files.
import bytes { Bytes }
import json { Json }
import gridmotion/cube
import gridmotion/square
import ./inputs { Choice, SquareChoice }
import ./lists { square_lists }

data Settings is Json, Bytes { flat: square.Allowed, solid: cube.Allowed }

test "choices that were saved before there were lists still open" {
  saved = Settings { flat: :turns, solid: :upright_turns(:z) }
  written: List<u8> = [130, 112, 13, 180, 203, 192, 112, 103, 193, 72, 128, 192, 161, 172]
  expect bytes.try_decode<Settings>(written) == saved
  expect json.try_decode<Settings>(`{"flat":"turns","solid":{"upright_turns":"z"}}`) == saved
}

test "a listed choice reads back as it was saved" {
  saved = Settings {
    flat: square.Allowed.only([square.Orientation.flip(:x)]),
    solid: cube.Allowed.only([cube.Orientation.turn(:y, 2)]),
  }

  written: List<u8> = [
    130, 112, 13, 180, 203, 193, 35, 193, 162, 2, 139, 173, 248, 178, 192, 152, 48, 192, 47, 51,
    192, 127, 99, 192, 47, 51, 193, 35, 193, 162, 3, 161, 172, 139, 173, 248, 178, 192, 102, 51,
    192, 152, 48, 192, 47, 51, 192, 153, 102, 192, 127, 99, 192, 47, 51,
  ]
  expect bytes.encode(saved) == written
  expect bytes.try_decode<Settings>(bytes.encode(saved)) == saved
  expect json.try_decode<Settings>(json.encode(saved)) == saved
}

test "a saved list that lacks one of its combinations doesn't open" {
  (flat, solid) = (`{"x":"minus_x","y":"minus_y"}`, `{"x":"minus_x","y":"minus_y","z":"plus_z"}`)
  text = `{"flat":{"listed":[` + flat + `]},"solid":{"listed":[` + solid + `]}}`
  expect json.try_decode<Settings>(text) is not none

  // One half turn becomes a quarter turn.
  half = each(flat, solid)
  quarter = half.replace("minus_x", "plus_y").replace("minus_y", "minus_x")
  expect json.try_decode<Settings>(text.replace(half, quarter)) is none
}

data Flat is Json, Bytes { allowed: square.Allowed }
data Solid is Json, Bytes { allowed: cube.Allowed }

fn settings(allowed: Str) -> Text { `{"allowed":` + allowed + "}" }

const three_turns = `{"listed":[{"x":"plus_y","y":"minus_x"},{"x":"minus_x","y":"minus_y"},{"x":"minus_y","y":"plus_x"}]}`

test "a square list in a file gives the named choice that allows the same" {
  expect json.decode<Flat>(settings(`{"listed":[]}`)).allowed == :shifts

  turns = json.decode<Flat>(settings(three_turns))
  expect turns.allowed == :turns and json.encode(turns) == settings(`"turns"`)
}

test "a cubic list in a file gives the named choice that allows the same" {
  expect json.decode<Solid>(settings(`{"listed":[]}`)).allowed == :shifts

  turns = json.decode<Solid>(settings(in_space(three_turns)))
  expect turns.allowed == :upright_turns(:z)
  expect json.encode(turns) == settings(`{"upright_turns":"z"}`)
}

test "a lone half turn is read as a list, and a lone quarter turn is refused with the reason" {
  half = json.decode<Flat>(settings(`{"listed":[{"x":"minus_x","y":"minus_y"}]}`))
  expect half.allowed == square.Allowed.only([square.Orientation.turn(2)])
  expect json.encode(half)
    == settings(`{"listed":[{"x":"plus_x","y":"plus_y"},{"x":"minus_x","y":"minus_y"}]}`)

  expect json.decode<Flat>(settings(`{"listed":[{"x":"plus_y","y":"minus_x"}]}`)) fails json.Error(
    e
  ) and "{e}".contains("lacks one of its combinations")
}

// A file that someone wrote by hand, which may have any list at all.
type AnyList<T> = listed(List<T>)
data FlatFile is Json, Bytes { allowed: AnyList<square.Orientation> }
data SolidFile is Json, Bytes { allowed: AnyList<cube.Orientation> }

test "each of the 256 square lists is the same in a file as in a program" {
  listed = each(square_lists()).reversed()
  file = FlatFile { allowed: :listed(listed) }
  expected: Flat? = some(Flat { allowed: square.Allowed.only(listed) }) catch _ { none }
  expect json.try_decode<Flat>(json.encode(file)) == expected
  expect bytes.try_decode<Flat>(bytes.encode(file)) == expected
}

test "a cubic list is the same in a file as in a program" (
  choice: Choice,
  more: List<cube.Orientation>,
) {
  listed = more.first_items(each(0, 1, more.size)) + choice.allowed().orientations()[1..]
  file = SolidFile { allowed: :listed(listed) }
  expected: Solid? = some(Solid { allowed: cube.Allowed.only(listed) }) catch _ { none }
  expect json.try_decode<Solid>(json.encode(file)) == expected
  expect bytes.try_decode<Solid>(bytes.encode(file)) == expected
}

test "any choice reads back as it was saved" (choice: Choice, flat: SquareChoice) {
  saved = Settings { flat: flat.allowed(), solid: choice.allowed() }
  expect json.try_decode<Settings>(json.encode(saved)) == saved
  expect bytes.try_decode<Settings>(bytes.encode(saved)) == saved
}

data Holder<T> { value: T }

Holder<T: Json> is Json

fn holding(value: Str) -> Text { `{"value":` + value + "}" }

test "a motion reads back as it was saved, and an impossible motion or box is refused" {
  saved = Holder { value: square.Motion.turn().then(square.Motion.shift(1, 0)) }
  text = holding(`{"orientation":{"x":"plus_y","y":"minus_x"},"offset":{"x":1,"y":0}}`)
  expect json.encode(saved) == text and json.decode<Holder<square.Motion>>(text) == saved
  expect json.try_decode<Holder<square.Motion>>(text.replace("minus_x", "minus_y")) is none

  box = holding(`{"low":{"x":1,"y":0},"high":{"x":0,"y":0}}`)
  expect json.try_decode<Holder<square.Rect>>(box) is none
  expect json.try_decode<Holder<square.Rect>>(box.replace("1", "0")) is not none
}

const half_turn = `[{"x":"minus_x","y":"minus_y"}]`
const identity_and_half_turn = `[{"x":"plus_x","y":"plus_y"},{"x":"minus_x","y":"minus_y"}]`

// The same orientations on the cubic grid.
fn in_space(flat: Str) -> Text { flat.replace(`"}`, `","z":"plus_z"}`) }

test "a square Listed is saved by itself, and refuses a named choice's list" {
  opened = json.decode<Holder<square.Listed>>(holding(half_turn))
  expect json.encode(opened) == holding(identity_and_half_turn)
  expect json.try_decode<Holder<square.Listed>>(holding("[]")) is none
}

test "a cubic Listed is saved by itself, and refuses a named choice's list" {
  opened = json.decode<Holder<cube.Listed>>(holding(in_space(half_turn)))
  expect json.encode(opened) == holding(in_space(identity_and_half_turn))
  expect json.try_decode<Holder<cube.Listed>>(holding("[]")) is none
}
