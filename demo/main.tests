import system { FakeLog, FakeStdout }
import ../pixelarray { Bounds, Cell, Kind }

test "the demo marks the stain and the stuck pixels, and not the shadow" {
  var stdout = FakeStdout.new()
  code = with Console = edit stdout, Log = FakeLog.new() { main() }
  expect code == 0
  expect stdout.out.contains("144 words marked 89 cells in 160 cycles")
  expect stdout.out.contains(
    "|.............XXXXXXXXXXXX...............................................|"
  )
}

test "the demo prints its panel's defects and grade" {
  var stdout = FakeStdout.new()
  _ = with Console = edit stdout, Log = FakeLog.new() { main() }
  expect stdout.out.contains(
    "They make 5 defects:\n  a blob of 85 at (14, 3), box (11, 3) to (25, 9)"
  )
  expect stdout.out.contains(
    "a point of 1 at (0, 11), box (0, 11) to (0, 11), levels 90 to 90, sum 90"
  )

  expect stdout.out.contains("the panel fails for its blobs.")
}

// The kind and size of each defect on a gray panel that has one patch at another level.
fn defects_with(patch: Bounds, level: u8) -> List<(Kind, Int)> {
  var frame = List.filled(1920 * 1080, u8(195))
  for y in patch.top..=patch.bottom {
    frame.chunk(y, 1920)[patch.left..patch.right + 1].fill(level)
  }

  report = find_defects(assemble(whole_program()), Grid(1920, 1080, frame), 10_000).report
  report.defects.map(defect => (defect.kind(), Int(defect.size)))
}

const pair = Bounds { left: 100, top: 500, right: 101, bottom: 500 }
const whole_row = Bounds { ..pair, left: 0, right: 1919 }

test "the demo's program finds two bright pixels side by side" {
  expect defects_with(pair, each(236, 255)) == [(:cluster, 2)]
}

test "it misses a pair or a row that's neither above its level nor dark enough for a stain's core" {
  expect defects_with(each(pair, whole_row), each(70, 90, 235)).is_empty()
}

test "it finds a bright row and a bright patch" {
  expect defects_with(whole_row, 255) == [(:line, 1920)]
  expect defects_with(Bounds { left: 100, top: 400, right: 299, bottom: 599 }, 255)
    == [(:blob, 40_000)]
}

test "every pixel brighter than 235 is marked, whatever is around it" (seed: u32, levels: [u8; 3]) {
  var rng = random.new(seed)
  (across, down) = (1 + rng.below(70), 1 + rng.below(6))
  frame = List.filled_by(across * down, _ => levels[rng.below(levels.size)])
  marked = Set.of(inspect(assemble(whole_program()), Grid(across, down, frame), 10_000).marked)
  for i, level in frame {
    if level > 235 { expect marked.has(Cell { x: i % across, y: i / across }) }
  }
}
