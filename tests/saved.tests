// Programs may keep a choice of allowed motions in their own files.
import bytes { Bytes }
import json { Json }
import gridmotion/cube
import gridmotion/square

data Settings is Json, Bytes { flat: square.Allowed, solid: cube.Allowed }

test "choices that were saved before there were lists still open" {
  saved = Settings { flat: :turns, solid: :upright_turns(:z) }
  written: List<u8> = [130, 112, 13, 180, 203, 192, 112, 103, 193, 72, 128, 192, 161, 172]
  expect bytes.try_decode<Settings>(written) == saved
  expect json.try_decode<Settings>(`{"flat":"turns","solid":{"upright_turns":"z"}}`) == saved
}

test "a listed choice reads back as it was saved" {
  saved = Settings {
    flat: square.Allowed.only([square.Orientation.flip(:x)]),
    solid: cube.Allowed.only([cube.Orientation.turn(:y, 2)]),
  }

  expect bytes.try_decode<Settings>(bytes.encode(saved)) == saved
  expect json.try_decode<Settings>(json.encode(saved)) == saved
}

test "a saved list that lacks one of its combinations doesn't open" {
  (flat, solid) = (`{"x":"minus_x","y":"minus_y"}`, `{"x":"minus_x","y":"minus_y","z":"plus_z"}`)
  text = `{"flat":{"listed":[` + flat + `]},"solid":{"listed":[` + solid + `]}}`
  expect json.try_decode<Settings>(text) is not none

  // One half turn becomes a quarter turn.
  half = each(flat, solid)
  quarter = half.replace("minus_x", "plus_y").replace("minus_y", "minus_x")
  expect json.try_decode<Settings>(text.replace(half, quarter)) is none
}

data Flat is Json, Bytes { allowed: square.Allowed }
data Solid is Json, Bytes { allowed: cube.Allowed }

fn settings(allowed: Str) -> Text { `{"allowed":` + allowed + "}" }

const three_turns = `{"listed":[{"x":"plus_y","y":"minus_x"},{"x":"minus_x","y":"minus_y"},{"x":"minus_y","y":"plus_x"}]}`

test "a square list in a file gives the named choice that allows the same" {
  expect json.decode<Flat>(settings(`{"listed":[]}`)).allowed == :shifts

  turns = json.decode<Flat>(settings(three_turns))
  expect turns.allowed == :turns and json.encode(turns) == settings(`"turns"`)
}

test "a cubic list in a file gives the named choice that allows the same" {
  expect json.decode<Solid>(settings(`{"listed":[]}`)).allowed == :shifts

  turns = json.decode<Solid>(settings(three_turns.replace(`"}`, `","z":"plus_z"}`)))
  expect turns.allowed == :upright_turns(:z)
  expect json.encode(turns) == settings(`{"upright_turns":"z"}`)
}

test "a lone half turn is read as a list, and a lone quarter turn is refused with the reason" {
  half = json.decode<Flat>(settings(`{"listed":[{"x":"minus_x","y":"minus_y"}]}`))
  expect half.allowed == square.Allowed.only([square.Orientation.turn(2)])
  expect json.encode(half)
    == settings(`{"listed":[{"x":"plus_x","y":"plus_y"},{"x":"minus_x","y":"minus_y"}]}`)

  expect json.decode<Flat>(settings(`{"listed":[{"x":"plus_y","y":"minus_x"}]}`)) fails json.Error(
    e
  ) and "{e}".contains("lacks one of its combinations")
}
