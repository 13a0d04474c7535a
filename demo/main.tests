import system { FakeLog, FakeStdout }

test "the demo marks the stain and the stuck pixels, and not the shadow" {
  var stdout = FakeStdout.new()
  code = with Console = edit stdout, Log = FakeLog.new() { main() }
  expect code == 0
  expect stdout.out.contains("133 words marked 89 cells in 149 cycles")
  expect stdout.out.contains(
    "|.............XXXXXXXXXXXX...............................................|"
  )
}

test "the demo prints its panel's defects and grade" {
  var stdout = FakeStdout.new()
  _ = with Console = edit stdout, Log = FakeLog.new() { main() }
  expect stdout.out.contains(
    "They make 5 defects:\n  a blob of 85 at (14, 3), box (11, 3) to (25, 9)"
  )
  expect stdout.out.contains(
    "a point of 1 at (0, 11), box (0, 11) to (0, 11), levels 90 to 90, sum 90"
  )

  expect stdout.out.contains("the panel fails for its blobs.")
}
