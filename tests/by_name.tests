// A command line's option or a CSV file's column can hold a square choice, by its name.
import cli
import csv
import gridmotion/square { Allowed, Cell, Shape }

data Options { allowed: Allowed = :turns }
Options is cli.Cli { allowed as "--allowed" }

data Part is csv.Csv { name: Text, allowed: Allowed }

fn ways_for_an_ell(words: [Str]) -> Int {
  ell = Shape([Cell(0, 0), Cell(0, 1), Cell(0, 2), Cell(1, 0)])
  ell.orientations(cli.parse<Options>("p", words).allowed).size
}

test "a choice is read from a command line" {
  expect ways_for_an_ell([]) == 4
  expect ways_for_an_ell(["--allowed", "shifts"]) == 1
  expect ways_for_an_ell(["--allowed", each("turns_and_flips", "turns-and-flips")]) == 8
  expect ways_for_an_ell(["--allowed", each("listed", "sideways")]) fails cli.Error(e)
    and e.reason == :invalid_choice
}

test "a choice is read from a column" {
  expect csv.decode<Part>("name,allowed\nell,turns\nbar,shifts\n", ',')
    == [Part { name: "ell", allowed: :turns }, Part { name: "bar", allowed: :shifts }]
  expect csv.decode<Part>("name,allowed\nell,turns\nbar,sideways\n", ',') fails csv.RecordError(e)
    and e.line == 3
}
