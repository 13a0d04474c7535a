// Defect reports and grades, as a caller gets them.

import random
import ../instruction { Formula, Instruction, assemble, own }
import ../pixelarray { Bounds, Cell, Counts, Defect, DefectReport, Grid, Levels }
import ../pixelarray { Machine, OutOfCycles, mark }
import ../truth { a, zero }
import ./plain
import ./plain_defects
import ./samples

const mark_bright = Instruction.store(mark, Formula(a, own(7)))

const sample_rows: [[u8; 6]; 4] = [
  [0, 200, 0, 0, 0, 130],
  [255, 0, 0, 0, 0, 0],
  [0, 0, 0, 140, 0, 0],
  [150, 0, 0, 160, 170, 0],
]

const sample: List<u8> = List.filled_by(24, i => sample_rows[i / 6][i % 6])

fn defect(size: Int, first: (Int, Int), box: [Int; 4], levels: (u8, u8, Int)) -> Defect {
  Defect {
    size,
    first: Cell { x: first.0, y: first.1 },
    box: Bounds { left: box[0], top: box[1], right: box[2], bottom: box[3] },
    levels: Levels { least: levels.0, greatest: levels.1, sum: levels.2 },
  }
}

const sample_report = DefectReport {
  defects: [
    defect(3, (3, 2), [3, 2, 4, 3], (140, 170, 470)),
    defect(2, (1, 0), [0, 0, 1, 1], (200, 255, 455)),
    defect(1, (5, 0), [5, 0, 5, 0], (130, 130, 130)),
    defect(1, (0, 3), [0, 3, 0, 3], (150, 150, 150)),
  ],
  marked: 7,
  counts: Counts { points: 2, clusters: 2 },
}

test "a machine reports any bit, with levels from any byte, whether or not its cells are active" {
  var machine = Machine(Grid(6, 4, sample))
  machine.load(Grid(6, 4, List.filled_by(24, i => u8(i + 1))), 8)
  second = machine.defects(7, levels: 8)
  expect machine.defects(7) == sample_report
  expect second.defects[0].levels == Levels { least: 16, greatest: 23, sum: 61 }

  _ = machine.run(assemble([:activate(Formula(zero))]), 1)
  expect machine.defects(7) == sample_report and machine.defects(7, levels: 8) == second
}

test "a machine whose run was cut short can still be asked" {
  var machine = Machine(Grid(6, 4, sample))
  expect machine.run(assemble([mark_bright, :jump(1)]), 5) fails OutOfCycles { .. }
  expect machine.defects(mark) == sample_report
}

// The wide grids have seams between tiles, and the narrow ones have seams between bands. The
// machine is asked between runs, so a report that changed anything would show in the next.
test "after random programs, reports are those of the plain machine" (seed: u32) {
  var rng = random.new(seed)
  width = [1, 3, 9, 56, 57, 64, 65, 113][rng.below(8)]
  height = 1 + rng.below(if width < 10 { 260 } else { 8 })
  brightness = samples.frame(edit rng, width * height)
  var machine = Machine(Grid(width, height, brightness))
  var model = plain.Machine(width, height, brightness)
  for program in [samples.looping_program(edit rng), samples.program(edit rng, 20)] {
    (border, max_cycles) = (rng.below(2) == 1, 3 + rng.below(40))
    cycles = some(machine.run(assemble(program), max_cycles, border)) catch _ { none }
    expect cycles == model.run(program, max_cycles, border)

    (bit, gap, levels) = (rng.below(6), [0, 0, 1, 4][rng.below(4)], [0, 1, 40][rng.below(3)])
    is_marked = model.cells.map(cell => cell.memory[bit])
    expect machine.defects(bit, gap, levels)
      == plain_defects.report(width, is_marked, model.read(levels), gap)
  }
}
