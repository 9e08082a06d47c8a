// Programs may keep a choice of allowed motions in their own files.
import bytes { Bytes }
import json { Json }
import gridmotion/cube
import gridmotion/square

data Settings is Json, Bytes { flat: square.Allowed, solid: cube.Allowed }

test "choices that were saved before there were lists still open" {
  saved = Settings { flat: :turns, solid: :upright_turns(:z) }
  written: List<u8> = [130, 112, 13, 180, 203, 192, 112, 103, 193, 72, 128, 192, 161, 172]
  expect bytes.try_decode<Settings>(written) == saved
  expect json.try_decode<Settings>(`{"flat":"turns","solid":{"upright_turns":"z"}}`) == saved
}

test "a listed choice reads back as it was saved" {
  saved = Settings {
    flat: square.Allowed.only([square.Orientation.flip(:x)]),
    solid: cube.Allowed.only([cube.Orientation.turn(:y, 2)]),
  }

  expect bytes.try_decode<Settings>(bytes.encode(saved)) == saved
  expect json.try_decode<Settings>(json.encode(saved)) == saved
}

test "a saved list that lacks one of its combinations doesn't open" {
  (flat, solid) = (`{"x":"minus_x","y":"minus_y"}`, `{"x":"minus_x","y":"minus_y","z":"plus_z"}`)
  text = `{"flat":{"listed":[` + flat + `]},"solid":{"listed":[` + solid + `]}}`
  expect json.try_decode<Settings>(text) is not none

  // One half turn becomes a quarter turn.
  half = each(flat, solid)
  quarter = half.replace("minus_x", "plus_y").replace("minus_y", "minus_x")
  expect json.try_decode<Settings>(text.replace(half, quarter)) is none
}
