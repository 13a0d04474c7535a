import system { FakeLog, FakeStdout }

test "the demo marks the stain and the stuck pixels, and not the shadow" {
  var stdout = FakeStdout.new()
  code = with Console = edit stdout, Log = FakeLog.new() { main() }
  expect code == 0
  expect stdout.out.contains("133 words marked 89 cells in 149 cycles")
  expect stdout.out.contains(
    "|.............XXXXXXXXXXXX...............................................|"
  )
}
