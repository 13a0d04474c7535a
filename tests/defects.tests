// Defect reports and grades, as a caller gets them.

import random
import ../instruction { Formula, assemble, east }
import ../pixelarray { Area, BadProgram, Bounds, Cell, Counts, Defect, DefectReport, Gap, Grade }
import ../pixelarray { Grid, Inspection, Kind, Levels, Machine, OutOfCycles, find_defects, mark }
import ../truth { a, zero }
import ./bright { mark_bright, report_bright }
import ./plain_defects
import ./samples
import ./twins { Twins }

const sample_rows: [[u8; 6]; 4] = [
  [0, 200, 0, 0, 0, 130],
  [255, 0, 0, 0, 0, 0],
  [0, 0, 0, 140, 0, 0],
  [150, 0, 0, 160, 170, 0],
]

const sample: List<u8> = List.filled_by(24, i => sample_rows[i / 6][i % 6])

fn defect(size: Int, first: (Int, Int), box: [Int; 4], levels: (u8, u8, Int)) -> Defect {
  Defect {
    size,
    first: Cell { x: first.0, y: first.1 },
    box: Bounds { left: box[0], top: box[1], right: box[2], bottom: box[3] },
    levels: Levels { least: levels.0, greatest: levels.1, sum: levels.2 },
  }
}

const sample_report = DefectReport {
  defects: [
    defect(3, (3, 2), [3, 2, 4, 3], (140, 170, 470)),
    defect(2, (1, 0), [0, 0, 1, 1], (200, 255, 455)),
    defect(1, (5, 0), [5, 0, 5, 0], (130, 130, 130)),
    defect(1, (0, 3), [0, 3, 0, 3], (150, 150, 150)),
  ],
  marked: 7,
  counts: Counts { points: 2, clusters: 2 },
}

fn report_of(
  width: Int,
  height: Int,
  marks: [(Int, Int)],
  gap: Gap = 0,
  area: Area? = none,
) -> DefectReport {
  var frame = List.filled(width * height, u8(0))
  for (x, y) in marks { frame[y * width + x] = 255 }
  report_bright(Grid(width, height, frame), gap, area: area)
}

test "one call gives a frame's defects and the cycles, with either border" {
  expect find_defects(assemble([mark_bright]), Grid(6, 4, sample), 9, each(false, true))
    == Inspection { report: sample_report, cycles: 1 }
  expect sample_report.defects.map(defect => defect.kind()) == [:cluster, :cluster, :point, :point]
  expect report_bright(Grid(6, 4, sample), gap: 1) == DefectReport {
    defects: [defect(7, (1, 0), [0, 0, 5, 3], (130, 255, 1205))],
    marked: 7,
    counts: Counts { clusters: 1 },
  }
}

test "the program gets the border that the caller chose" {
  border = each(false, true)
  words = assemble([:store(mark, Formula(a, east(9)))])
  expect find_defects(words, Grid(6, 4, sample), 1, border).report.marked == 4 * Int(border)
}

test "a report is graded by all of its defects, however few are listed" {
  (max_listed, listed) = each((none, 4), (some(3), 3), (some(0), 0))
  report = report_bright(Grid(6, 4, sample), max_listed: max_listed)
  expect report == DefectReport { ..sample_report, defects: sample_report.defects[..listed] }
  expect report.grade(points: 2, clusters: 2, lines: 0, blobs: 0) == :passed
  expect report.grade() == :passed
  expect report.grade(points: 1, clusters: 1) == :failed([:point, :cluster])
}

test "a frame with nothing marked has no defects, and passes" {
  report = report_of(6, 4, [])
  expect report == DefectReport { defects: [], marked: 0, counts: Counts {} }
  expect report.grade(points: 0, clusters: 0, lines: 0, blobs: 0) == :passed
}

test "a gap is counted across seams, and not around the edges" {
  marks = [(64, 0), (0, 1)]
  expect report_of(65, 2, marks, each(0, 62)).counts == Counts { points: 2 }
  expect report_of(65, 2, marks, 63).counts == Counts { clusters: 1 }
}

test "two cells are joined through a third, at the widest gap" {
  marks = [(50, 110), (252, 110), (151, 211)]
  expect report_of(300, 300, marks, 99).defects
    == marks.map(((x, y)) => defect(1, (x, y), [x, y, x, y], (255, 255, 255)))
  expect report_of(300, 300, marks, 100).defects
    == [defect(3, (50, 110), [50, 110, 252, 211], (255, 255, 765))]
}

fn patch(width: Int, height: Int) -> List<(Int, Int)> {
  List.filled_by(width * height, i => (50 + i % width, 1 + i / width))
}

fn kinds_of(marks: [(Int, Int)], gap: Gap = 0) -> List<Kind> {
  report_of(70, 18, marks, gap).defects.map(defect => defect.kind())
}

test "a defect's kind goes by its size and its box's longer side" {
  expect kinds_of(patch(15, 1)) == [:cluster]
  for line in [patch(16, 1), patch(4, 16), List.filled_by(16, i => (i, i))] {
    expect kinds_of(line) == [:line]
  }

  for blob in [patch(4, 4), patch(15, 2), patch(4, 16) + [(54, 8)]] {
    expect kinds_of(blob) == [:blob]
  }
}

test "an outline's kind goes by its size and its box" {
  (side, kind, size, grade) =
    each((16, Kind.line, 60, Grade.passed), (15, Kind.blob, 56, Grade.failed([:blob])))
  cells = List.filled_by(side * side, i => (i % side, i / side))
  report = report_of(side, side, cells.filter(((x, y)) => min(x, y) == 0 or max(x, y) == side - 1))
  expect report.defects is [outline] and outline.kind() == kind and outline.size == size
  expect report.grade(blobs: 0) == grade
}

test "a dotted line is one defect if the gap is wide enough, and only its dots are counted" {
  dots = List.filled_by(20, i => (3 * i, 0))
  expect report_of(58, 1, dots, 1).counts == Counts { points: 20 }
  expect kinds_of(dots, 2) == [:line] and report_of(58, 1, dots, 2).defects[0].size == 20
}

test "levels are as the run left them, from the bits that the caller chose" {
  words = assemble([mark_bright, :store(7, Formula(zero))])
  Inspection { report, cycles } = find_defects(words, Grid(6, 4, sample), 9)
  expect cycles == 2 and report.defects[0].levels == Levels { least: 12, greatest: 42, sum: 86 }

  // The mark is the highest of the last eight bits.
  expect find_defects(words, Grid(6, 4, sample), 9, levels: 40).report.defects[0].levels
    == Levels { least: 128, greatest: 128, sum: 384 }
}

test "a program that's damaged or out of cycles gives no report" {
  grid = Grid(6, 4, sample)
  expect find_defects([u64.max_value()], grid, 5) fails BadProgram.not_an_instruction(0)
  expect find_defects(assemble([mark_bright, :jump(1)]), grid, 5) fails OutOfCycles {
    max_cycles: 5,
    next: 1,
  }
}

test "a machine reports any bit, with levels from any byte, whether or not its cells are active" {
  var machine = Machine(Grid(6, 4, sample))
  machine.load(Grid(6, 4, List.filled_by(24, i => u8(i + 1))), 8)
  second = machine.defects(7, levels: 8)
  expect machine.defects(7) == sample_report
  expect second.defects[0].levels == Levels { least: 16, greatest: 23, sum: 61 }

  _ = machine.run(assemble([:activate(Formula(zero))]), 1)
  expect machine.defects(7) == sample_report and machine.defects(7, levels: 8) == second
}

test "a machine whose run was cut short can still be asked" {
  var machine = Machine(Grid(6, 4, sample))
  expect machine.run(assemble([mark_bright, :jump(1)]), 5) fails OutOfCycles { .. }
  expect machine.defects(mark) == sample_report
}

fn bounds(left: Int, top: Int, right: Int, bottom: Int) -> Bounds {
  Bounds { left, top, right, bottom }
}

// The sample's report, with just these of its defects listed.
fn sample_listing(positions: [Int]) -> DefectReport {
  DefectReport { ..sample_report, defects: positions.map(at => sample_report.defects[at]) }
}

test "an area limits the list to the defects in it, and all four of its sides are inside" {
  grid = Grid(6, 4, sample)
  expect find_defects(assemble([mark_bright]), grid, 9, area: bounds(3, 0, 5, 3))
    == Inspection { report: sample_listing([0, 2]), cycles: 1 }
  expect report_bright(grid, area: bounds(5, 0, 5, 0)) == sample_listing([2])
  expect report_bright(grid, area: bounds(2, 0, 4, 1)) == sample_listing([])
}

test "a limit takes the first so many of those in the area" {
  (grid, area) = (Grid(6, 4, sample), bounds(0, 0, 2, 3))
  expect report_bright(grid, area: area) == sample_listing([1, 3])
  expect report_bright(grid, max_listed: 1, area: area) == sample_listing([1])
  expect report_bright(grid, max_listed: 0, area: area) == sample_listing([])
}

test "an area may reach beyond the frame, or lie off it" {
  grid = Grid(6, 4, sample)
  (least, greatest) = (Int.min_value(), Int.max_value())
  expect report_bright(grid, area: bounds(-10, -10, 2, 100)) == sample_listing([1, 3])
  for off in [
    bounds(6, 0, 9, 3),
    bounds(0, 4, 5, greatest),
    bounds(least, 0, -1, 3),
    bounds(0, -9, 5, -1),
  ] {
    expect report_bright(grid, area: off) == sample_listing([])
  }

  for whole in [bounds(0, 0, 5, 3), bounds(least, least, greatest, greatest)] {
    expect report_bright(grid, area: whole) == report_bright(grid)
  }
}

test "an area that's back to front isn't one" {
  expect Area.of(each(bounds(3, 0, 2, 3), bounds(0, 2, 5, 1))) is none
  expect Area.of(bounds(3, 2, 3, 2)) is not none
}

test "a defect that's partly in an area is listed whole, and one that's only around it isn't" {
  grid = Grid(6, 4, sample)
  expect report_bright(grid, area: bounds(4, 3, 4, 3)) == sample_listing([0])
  expect report_bright(grid, area: each(bounds(0, 0, 0, 0), bounds(4, 2, 4, 2)))
    == sample_listing([])
}

test "a panel isn't passed because its defects are outside the area" {
  report = report_bright(Grid(6, 4, sample), area: bounds(2, 0, 4, 1))
  expect report.defects.is_empty()
  expect report.grade(points: 1, clusters: 1) == :failed([:point, :cluster])
}

test "a machine lists an area, with levels from any byte" {
  var machine = Machine(Grid(6, 4, sample))
  machine.load(Grid(6, 4, List.filled_by(24, i => u8(i + 1))), 8)
  expect machine.defects(7, levels: 8, area: bounds(3, 0, 5, 3)).defects
    == [defect(3, (3, 2), [3, 2, 4, 3], (16, 23, 61)), defect(1, (5, 0), [5, 0, 5, 0], (6, 6, 6))]

  expect machine.defects(7, max_listed: 1, area: bounds(0, 0, 2, 3)) == sample_listing([1])
}

test "an area works with a gap, and cells in it may be joined through cells outside it" {
  dots = List.filled_by(20, i => (3 * i, 5))
  (marks, area) = (dots + [(90, 5)], bounds(0, 0, 69, 9))
  line = defect(20, (0, 5), [0, 5, 57, 5], (255, 255, 5100))
  expect report_of(100, 10, marks, 2, area).defects == [line] and line.kind() == :line
  expect report_of(100, 10, marks, 1, area).defects
    == dots.map(((x, y)) => defect(1, (x, y), [x, y, x, y], (255, 255, 255)))
  expect report_of(3, 2, [(0, 0), (2, 0), (1, 1)], 0, bounds(0, 0, 2, 0)).defects
    == [defect(3, (0, 0), [0, 0, 2, 1], (255, 255, 765))]
}

// The wide grids have seams between tiles, and the narrow ones have seams between bands. The
// machine is asked between runs, so a report that changed anything would show in the next.
test "after random programs, reports are those of the plain machine" (seed: u32) {
  var rng = random.new(seed)
  width = [1, 3, 9, 56, 57, 64, 65, 113][rng.below(8)]
  height = 1 + rng.below(if width < 10 { 260 } else { 8 })
  var both = Twins(width, height, samples.frame(edit rng, width * height))
  for program in [samples.looping_program(edit rng), samples.program(edit rng, 20)] {
    (border, max_cycles) = (rng.below(2) == 1, 3 + rng.below(40))
    expect both.run(program, max_cycles, border) succeeds

    (bit, gap, levels) = (rng.below(6), [0, 0, 1, 4][rng.below(4)], [0, 1, 40][rng.below(3)])
    is_marked = both.model.cells.map(cell => cell.memory[bit])
    expect both.machine.defects(bit, gap, levels)
      == plain_defects.report(width, is_marked, both.model.read(levels), gap)

    area = samples.area(edit rng, width, height)
    expect both.machine.defects(bit, gap, levels, area: area)
      == plain_defects.report(width, is_marked, both.model.read(levels), gap, area)
  }

  expect both.compare_flags() succeeds
}
