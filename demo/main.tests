import system { FakeStdout }

test "the alarms start one reading later than they do on paper" {
  var stdout = FakeStdout.new()
  with Console = edit stdout { main() }
  expect stdout.out.utf8_lossy().lines() == [
    "On paper, the alarms start at (30.7 + 40) / 0.01 = 7070.",
    "Does the logger raise one at 7070? false",
    "The readings that do: [7071..=65535]",
    "In [6512, 7069, 7070, 7071, 6980, 9004], they're at [3, 5].",
  ]
}
