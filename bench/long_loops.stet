// Checks the marks, cycles and times of loops that take thousands of passes on 8K frames.

import ../instruction { Instruction, assemble }
import ../pixelarray { Grid, inspect }
import ./growth { height, width }

fn main() {
  (specks, track) = (growth.specks(), growth.track())
  check_early("Early on Specks", growth.early(3), specks, 10_991, 30_724)
  check_early("Early with four on Specks", growth.early(4), specks, 10_991, 28_804)
  check_early("Early on the Track", growth.early(3), track, 280_764, 1_123_060)

  check_alike(
    "Flat and Nested on Specks",
    () => (time(growth.flat, specks, 10_991, 35_840), time(growth.nested, specks, 10_991, 46_079)),
  )

  check_alike(
    "Flat and Nested on the Track",
    () => (
      time(growth.flat, track, 280_764, 1_310_232),
      time(growth.nested, track, 280_764, 1_684_583),
    ),
  )

  // README.md gives these times, and doesn't promise that Five is fast.
  four = time(growth.strides(4), specks, 10_991, 24_962)
  five = time(growth.strides(5), specks, 10_991, 24_578)
  Console.print("Four and Five on Specks: {four.ms()} ms and {five.ms()} ms")
}

// The second frame has a cell for the exit to find, though the marks never reach it.
fn check_early(name: Str, program: [Instruction], frame: [u8], marks: Int, cycles: Int) {
  var with_goal = copy frame
  with_goal[4310 * width + 10] = 3
  check_alike(
    name,
    () => (time(program, frame, marks, cycles), time(program, with_goal, marks, cycles)),
  )
}

// Neither of two runs may take over three times as long as the other. Other scripts share the
// cores, so each run is judged by its best time in several tries.
fn check_alike<E>(name: Str, time_both: fn() -> (Duration, Duration) fails E) fails E {
  var first = 24h, second = 24h, are_alike = false
  began = Clock.monotonic()
  while not are_alike and Clock.monotonic() - began < 40s {
    times = time_both()
    (first, second) = (min(first, times.0), min(second, times.1))
    are_alike = first <= second * 3 and second <= first * 3
  }

  Console.print("{name}: {first.ms()} ms and {second.ms()} ms")
  if not are_alike { panic("one run took over three times as long as the other") }
}

fn time(program: [Instruction], frame: [u8], marks: Int, cycles: Int) -> Duration {
  start = Clock.monotonic()
  report = inspect(assemble(program), Grid(width, height, frame), 10_000_000)
  if (report.marked.size, report.cycles) != (marks, cycles) {
    panic("{report.marked.size} marks in {report.cycles} cycles, and not {marks} in {cycles}")
  }

  Clock.monotonic() - start
}
