import system { FakeStdout }

test "the demo shows the cleaned runs, and finds the otter" {
  var stdout = FakeStdout.new()
  with Console = edit stdout { main() }
  expect stdout.out.utf8_lossy().lines() == [
    "plain [Feed the ]",
    "bold [hungry otter ]",
    "picture",
    "plain [ twice.]",
    "---",
    "plain [Then type ]",
    "code [fish  -n 2]",
    "The otter was at byte 10 of piece 1.",
  ]
}
