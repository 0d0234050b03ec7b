import system { FakeLog, FakeStdout }

const readme: [u8] = embed "../README.md"
const demo_source: [u8] = embed "main.stet"

test "the demo prints the markup and then the files" {
  var stdout = FakeStdout.new()
  code = with Console = edit stdout, Log = FakeLog.new() { main() }
  printed = stdout.out.utf8_lossy()
  expect code == 0
  expect printed.starts_with("<picture>\n") and printed.ends_with("harbor-1136.jpg: 1136 x 757\n")

  // README.md shows the whole program, and all that it prints.
  expect readme.contains(demo_source) and readme.contains(printed)
}
