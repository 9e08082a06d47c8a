// A command line's option or a CSV file's column can hold a square choice, by its name.
import cli
import csv
import gridmotion/square { Allowed, Cell, Orientation, Shape }
import ./inputs { SquareChoice }

data Options { allowed: Allowed = :turns }
Options is cli.Cli { allowed as "--allowed" }

data Part is csv.Csv { name: Text, allowed: Allowed }

fn ways_for_an_ell(words: [Str]) -> Int {
  ell = Shape([Cell(0, 0), Cell(0, 1), Cell(0, 2), Cell(1, 0)])
  ell.orientations(cli.parse<Options>("p", words).allowed).size
}

test "a choice is read from a command line" {
  expect ways_for_an_ell([]) == 4
  expect ways_for_an_ell(["--allowed", "shifts"]) == 1
  expect ways_for_an_ell(["--allowed", each("turns_and_flips", "turns-and-flips")]) == 8
  expect ways_for_an_ell(["--allowed", each("listed", "sideways")]) fails cli.Error(e)
    and e.reason == :invalid_choice
}

test "a choice is read from a column" {
  expect csv.decode<Part>("name,allowed\nell,turns\nbar,shifts\n", ',')
    == [Part { name: "ell", allowed: :turns }, Part { name: "bar", allowed: :shifts }]
  expect csv.decode<Part>("name,allowed\nell,turns\nbar,sideways\n", ',') fails csv.RecordError(e)
    and e.line == 3
}

// The square choice as it was before there were lists. The libraries read and write it unaided.
type Plain = shifts | turns | turns_and_flips
data PlainOptions { allowed: Plain = :turns }
PlainOptions is cli.Cli { allowed as "--allowed" }
data PlainPart is csv.Csv { name: Text, allowed: Plain }

// What a call gives, or why it's refused.
fn outcome<E: Shown>(call: fn() -> Text fails E) -> Text {
  call() catch e { "{e}" }
}

fn as_csv<T: csv.Csv>(record: T) -> Text {
  var out = csv.Writer.for_programs(',')
  out.write_header<T>()
  out.write_record(record)
  out.take_text()
}

test "any word is read or refused as it was before there were lists" (drawn: Text) {
  name = each("", "shifts", "turns", "turns_and_flips", "turns-and-flips", "Turns", "listed")
  word: Text = each("{name}", "{name}{drawn}")
  expect outcome(() => "{cli.parse<Options>("p", ["--allowed", word]).allowed}")
    == outcome(() => "{cli.parse<PlainOptions>("p", ["--allowed", word]).allowed}")

  file = "name,allowed\nell,{word}\n"
  expect outcome(() => "{csv.decode<Part>(file, ',').map(part => as_csv(part))}")
    == outcome(() => "{csv.decode<PlainPart>(file, ',').map(part => as_csv(part))}")
}

test "no choice comes back from a column or an option as another" (choice: SquareChoice) {
  allowed = choice.allowed()
  part = Part { name: "ell", allowed }
  if allowed is :listed(_) {
    expect as_csv(part) fails csv.RecordError(e) and e.column == "allowed"
    expect cli.parse<Options>("p", ["--allowed", "{allowed}"]) fails cli.Error { .. }
  } else {
    expect csv.decode<Part>(as_csv(part), ',') == [part]
    expect cli.parse<Options>("p", ["--allowed", "{allowed}"]).allowed == allowed
  }
}

test "a named choice has the number that it had, and a listed one has none" {
  plain = each(Plain.all)
  expect Allowed.from_name(plain.name) is some(allowed)
    and Allowed.all().find(allowed) == Int(plain)
    and Allowed.all().get(Int(plain)) == allowed
  expect Allowed.all().find(Allowed.only([Orientation.turn(2)])) is none
}
