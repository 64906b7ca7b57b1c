import system { FakeStdout }

test "the demo shows the cleaned runs, and finds the otter" {
  var stdout = FakeStdout.new()
  with Console = edit stdout { main() }
  expect stdout.out.utf8_lossy().lines() == [
    "plain [Feed the ]",
    "bold [hungry otter ]",
    "picture",
    "plain [ twice.]",
    "---",
    "plain [Then type ]",
    "code [fish  -n 2]",
    "Found in piece 0, from byte 10 to 14.",
    "Found in piece 1, from byte 1 to 15.",
  ]
}
