import system { FakeLog, FakeStdout }

test "the tour prints what was worked out by hand" {
  var stdout = FakeStdout.new()
  code = with Console = edit stdout, Log = FakeLog.new() { main() }
  printed = stdout.out.utf8_lossy()
  expect code == 0
  expect printed.contains("drag it: rotation by 1 quarter about (13, 23)\n")
  expect printed.contains("mirror it: glide in x - y = -15/2, sliding by (5/2, 5/2)\n")
  expect printed.contains("Symmetry: identity\nSymmetry: rotation by 2 quarters about (1, 1)\n\n")
  expect printed.contains("half turned:\n[]        [][]\n[]          []\n[][]        []\n")
  expect printed.contains("turned by 1 quarter: no way\n")
  expect printed.contains("turned by 2 quarters: rotation by 2 quarters about (1/2, 1)\n")
  expect printed.contains("image:\n.^    <^    ^.\n#>    .#    <#\n")
  expect printed.contains("With turns, its mirror image is another stamp.\n")
  expect printed.contains("With turns_and_flips, its mirror image is the same stamp.\n")
  expect printed.contains("With turns, its mirror image is another piece.\n")
  expect printed.contains("With turns_and_flips, its mirror image is the same piece.\n")
}
