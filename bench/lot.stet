// Times a production lot, as an ordinary caller would run it.
//
//   lot [FRAMES [REPEATS [whole | split [GAP]]]]
//
// With `split`, each routine is a run of its own. With a gap, each frame gets a defect report in
// place of a list of marks. What was found goes to standard output, so that two builds can be
// compared, and the time goes to the log.

import parallel
import ../instruction { assemble }
import ../pixelarray { Gap, Grid, Inspection, Machine, Report, find_defects, inspect, mark }
import ./frames { Picture }
import ./inspection

const sizes = [(3840, 2160), (1170, 2532), (7680, 4320)]

// Of every 50 frames, 8 are from phones and one is 8K.
fn size_of(number: Int) -> Int {
  if number % 50 == 24 + number / 50 % 2 { 2 } else if number % 50 >= 42 { 1 } else { 0 }
}

fn main() {
  args = Env.args()
  count = args.get(0)?.to_int() else 200
  repeats = args.get(1)?.to_int() else 5
  is_split = args.get(2) is some(style) and style == "split"
  gap = args.get(3)?.to_int()

  references = sizes.map(((width, height)) => frames.clean(width, height, 0))
  lot = parallel.filled_by(count, number => {
    (width, height) = sizes[size_of(number)]
    frames.faulty(width, height, has_line: number % 20 is 3 | 14, seed: number + 1)
  })

  alone = programs(false, is_split)
  beside = programs(true, is_split)
  var cycles = 0, marks = 0, checksum = 0
  start = Clock.monotonic()
  for _ in 0..repeats {
    for number, frame in lot {
      routines = if number % 2 == 0 { alone } else { beside }
      reference: read Picture? = if number % 2 == 0 { none } else { references[size_of(number)] }
      if gap is some(chosen) {
        found = report_defects(routines, frame, reference, chosen)
        cycles += found.cycles
        marks += found.report.marked
        for defect in found.report.defects { checksum = checksum *% 3 +% defect.levels.sum }
      } else {
        report = list_marks(routines, frame, reference)
        cycles += report.cycles
        marks += report.marked.size
        for cell in report.marked { checksum = checksum *% 3 +% (cell.x + 8192 * cell.y) }
      }
    }
  }

  micros = (Clock.monotonic() - start).micros()
  Console.print("{cycles} cycles, {marks} marks, checksum {checksum}")
  Log.line("{micros / max(count * repeats, 1)} microseconds a frame")
}

fn programs(has_reference: Bool, is_split: Bool) -> List<List<u64>> {
  if is_split {
    return inspection.each_routine(has_reference).map(routine => assemble(routine))
  }

  [assemble(inspection.whole_program(has_reference))]
}

const max_cycles = 100_000

fn list_marks(routines: [List<u64>], frame: Picture, reference: read Picture?) -> Report {
  grid = Grid(frame.width, frame.height, frame.brightness)
  if reference is none and routines is [words] { return inspect(words, grid, max_cycles) }

  (machine, cycles) = run(routines, grid, reference)
  Report { marked: machine.cells_with(mark), cycles }
}

fn report_defects(
  routines: [List<u64>],
  frame: Picture,
  reference: read Picture?,
  gap: Gap,
) -> Inspection {
  grid = Grid(frame.width, frame.height, frame.brightness)
  if reference is none and routines is [words] {
    return find_defects(words, grid, max_cycles, gap: gap, levels: inspection.deviation)
  }

  (machine, cycles) = run(routines, grid, reference)
  Inspection { report: machine.defects(mark, gap, inspection.deviation), cycles }
}

fn run(routines: [List<u64>], grid: Grid, reference: read Picture?) -> (Machine, Int) {
  var machine = Machine(grid), cycles = 0
  if reference is some(good) {
    machine.load(Grid(good.width, good.height, good.brightness), inspection.reference)
  }

  for words in routines { cycles += machine.run(words, max_cycles) }
  (machine, cycles)
}
