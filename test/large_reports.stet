// Checks defect reports at full size and on real threads, which the other tests don't get.

import parallel
import random
import ../bench/frames
import ../bench/inspection
import ../instruction { assemble }
import ../pixelarray { Bounds, Cell, Counts, DefectReport, Grid, Levels, Machine, mark }
import ../tests/bright { report_bright }
import ../tests/plain_defects
import ../tests/samples

fn main() {
  find_planted_defects()
  report_solid_panel()
  report_dotted_panel()
  compare_inspection()
  _ = parallel.filled_by(120, seed => compare_with_plain(seed))
}

fn check(is_right: Bool, what: Str) {
  if not is_right { panic("wrong: {what}") }
}

fn frame_of(width: Int, height: Int, is_marked: fn(Int, Int) -> Bool) -> List<u8> {
  List.filled_by(width * height, i => 255 * u8(is_marked(i % width, i / width)))
}

fn find_planted_defects() {
  frame = frame_of(3840, 2160, (x, y) => {
    (x - 1000).pow(2) + (y - 1000).pow(2) < 100 * 100
      or x == 2500
      or (y == 1800 and x < 2000)
      or (x, y) is (3839, 2159) | (64, 63)
  })

  grid = Grid(3840, 2160, frame)
  report = report_bright(grid)
  check(report.marked == 35_559, "the 4K panel's marks")
  check(
    report.defects.map(defect => (defect.kind(), defect.size, defect.first.x, defect.first.y)) == [
      (:blob, 31_397, 986, 901),
      (:line, 2160, 2500, 0),
      (:line, 2000, 0, 1800),
      (:point, 1, 64, 63),
      (:point, 1, 3839, 2159),
    ],
    "the 4K panel's defects",
  )

  stain = Bounds { left: 901, top: 901, right: 1099, bottom: 1099 }
  check(report.defects[0].box == stain, "the stain's box")

  upper_left = report_bright(grid, area: Bounds { left: 0, top: 0, right: 1919, bottom: 1199 })
  stain_and_point = [report.defects[0], report.defects[3]]
  check(upper_left == DefectReport { ..report, defects: stain_and_point }, "the upper left")
  right = report_bright(grid, 0, 1, Bounds { left: 2501, top: 0, right: 3839, bottom: 2159 })
  check(right == DefectReport { ..report, defects: [report.defects[4]] }, "the right")
}

fn report_solid_panel() {
  report = report_bright(Grid(7680, 4320, frame_of(7680, 4320, (_, _) => true)))
  check(report.counts == Counts { blobs: 1 }, "the solid panel's counts")
  check(report.defects[0].size == 33_177_600, "the solid panel's size")
  levels = Levels { least: 255, greatest: 255, sum: 8_460_288_000 }
  check(report.defects[0].levels == levels, "the solid panel's levels")
}

fn report_dotted_panel() {
  frame = frame_of(7680, 4320, (x, y) => x % 2 == 0 and y % 2 == 0)
  dots = report_bright(Grid(7680, 4320, frame), max_listed: 3)
  check(dots.counts == Counts { points: 8_294_400 }, "the dots' counts")
  firsts = [0, 2, 4].map(x => Cell { x, y: 0 })
  check(dots.defects.map(defect => defect.first) == firsts, "the dots' list")

  area = Bounds { left: 7000, top: 4000, right: 7003, bottom: 4002 }
  few = report_bright(Grid(7680, 4320, frame), area: area)
  check(few.counts == dots.counts and few.marked == dots.marked, "the dots' numbers with an area")
  check(
    few.defects.map(defect => (defect.size, defect.first.x, defect.first.y))
      == [(1, 7000, 4000), (1, 7002, 4000), (1, 7000, 4002), (1, 7002, 4002)],
    "the dots in an area",
  )

  for gap in [1, 100] {
    joined = report_bright(Grid(7680, 4320, frame), gap)
    check(joined.counts == Counts { blobs: 1 }, "the counts with a gap of {gap}")
    check(joined.defects[0].size == 8_294_400, "the size with a gap of {gap}")
    box = Bounds { left: 0, top: 0, right: 7678, bottom: 4318 }
    check(joined.defects[0].box == box, "the box with a gap of {gap}")
  }
}

// A frame of the production lot, whose levels are still gates when the report is asked for.
fn compare_inspection() {
  (width, height) = (3840, 2160)
  var machine = Machine(Grid(width, height, frames.faulty(width, height, true, 1).brightness))
  machine.load(Grid(width, height, frames.clean(width, height, 2).brightness), inspection.reference)
  _ = machine.run(assemble(inspection.whole_program(true)), 100_000)
  is_marked = machine.read(mark - 7).map(byte => byte >= 128)
  for gap in [0, 10] {
    expected = plain_defects.report(width, is_marked, machine.read(inspection.deviation), gap)
    check(expected.marked > 1000, "the lot's marks")
    check(machine.defects(mark, gap, inspection.deviation) == expected, "the lot's defects")
  }
}

// These grids are thin, or have tiles that meet at corners. Their marks are about as dense as it
// takes for defects to start running into each other, whatever the gap.
fn compare_with_plain(seed: Int) {
  var rng = random.new(seed)
  (width, height) = [(1, 100_001), (100_001, 2), (701, 500), (225, 961)][seed % 4]
  gap = [0, 1, 2, 55, 100, rng.below(101)][seed / 4 % 6]
  one_in = 1 + (gap + 1) * min(gap + 1, min(width, height)) * (1 + rng.below(10)) / 3
  frame =
    List.filled_by(width * height, _ => u8(rng.below(128) + 128 * Int(rng.below(one_in) == 0)))
  is_marked = frame.map(level => level >= 128)
  expected = plain_defects.report(width, is_marked, frame, gap)
  grid = Grid(width, height, frame)
  check(report_bright(grid, gap) == expected, "the report for seed {seed}")

  most = rng.below(50)
  shorter = DefectReport { ..expected, defects: expected.defects.first_items(most) }
  check(Machine(grid).defects(7, gap, max_listed: most) == shorter, "the list for seed {seed}")

  area = samples.area(edit rng, width, height)
  in_area = plain_defects.report(width, is_marked, frame, gap, area)
  check(report_bright(grid, gap, area: area) == in_area, "the area for seed {seed}")
  first_in_area = DefectReport { ..expected, defects: in_area.defects.first_items(most) }
  check(Machine(grid).defects(7, gap, 0, most, area) == first_in_area, "both for seed {seed}")
}
