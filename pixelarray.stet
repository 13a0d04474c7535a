// An emulator for a grid of one-bit processors, one for each pixel of a display panel.
//
// `inspect` and `find_defects` run one program on one frame. A Machine keeps its cells between
// programs, and can hold several frames. The module `instruction` says what programs are made of.

pub module

import ./instruction { Bit }
import ./src/area as areas
import ./src/array { Array }
import ./src/controller
import ./src/defect
import ./src/frame { Copied, Frame }
import ./src/grid as grids
import ./src/grouper { Grouper }
import ./src/report as reports

pub type Grid = grids.Grid
pub type Cell = grids.Cell
pub type ByteStart = array.ByteStart
pub type BadGrid = grids.BadGrid
pub type BadProgram = controller.BadProgram
pub type OutOfCycles = controller.OutOfCycles

pub type Gap = grouper.Gap
pub type Limit = reports.Limit
pub type Area = areas.Area
pub type DefectReport = reports.DefectReport
pub type Counts = reports.Counts
pub type Grade = reports.Grade
pub type Defect = defect.Defect
pub type Bounds = defect.Bounds
pub type Levels = defect.Levels
pub type Kind = defect.Kind

// A program marks a cell by setting this bit of its memory.
pub const mark: Bit = 47

// The marked cells are listed row by row, whether or not they were active at the end.
pub data Report { marked: List<Cell>, cycles: Int }

// Runs a program on a new machine that holds the grid. `border` is what a link reads off the edge
// of the grid, until the program chooses otherwise.
pub fn inspect(words: [u64], grid: Grid, max_cycles: Size, border: Bool = false) -> Report
    fails BadProgram | OutOfCycles {
  claim if succeeds { result.cycles <= max_cycles }
  claim (fails BadProgram(_)) == not controller.is_sound(words)
  claim if words.is_empty() { fails BadProgram(_) }
  claim if succeeds {
    controller.run returned result.cycles and controller.run never failed
  }

  claim before controller.run(program, _, limit, chosen) {
    controller.is_program_of(program, words) and limit == max_cycles and chosen == border
  }

  var cells = array.borrowing(grid)
  cycles = controller.run(controller.decode_program(words), edit cells, max_cycles, border)
  Report { marked: cells.cells_with(mark), cycles }
}

pub data Inspection { report: DefectReport, cycles: Int }

// Runs a program as `inspect` does, and reports the defects that it marked. The last four
// parameters are those of `Machine.defects`.
pub fn find_defects(
  words: [u64],
  grid: Grid,
  max_cycles: Size,
  border: Bool = false,
  gap: Gap = 0,
  levels: ByteStart = 0,
  max_listed: Limit? = none,
  area: Area? = none,
) -> Inspection fails BadProgram | OutOfCycles {
  claim if succeeds { result.cycles <= max_cycles }
  claim (fails BadProgram(_)) == not controller.is_sound(words)
  claim if words.is_empty() { fails BadProgram(_) }
  claim if succeeds {
    controller.run returned result.cycles and controller.run never failed
  }

  claim before controller.run(program, _, limit, chosen) {
    controller.is_program_of(program, words) and limit == max_cycles and chosen == border
  }

  var cells = array.borrowing(grid)
  cycles = controller.run(controller.decode_program(words), edit cells, max_cycles, border)
  Inspection { report: report_on(cells, mark, gap, levels, max_listed, area), cycles }
}

// The package's own tests look at the cells, which an importer can't.
pub type Machine { internal cells: Array<Copied> }

// Makes a cell for each pixel, with its brightness in bits 0 to 7, lowest bit first. The rest of
// its memory and its carry are zero, and it's active.
pub fn Machine.new(grid: Grid) -> Machine { Machine { cells: array.holding(grid) } }

// A second grid isn't the size of the machine's first.
pub data WrongSize { machine: (Int, Int), grid: (Int, Int) }

WrongSize is Shown {
  fn text(self) -> Text {
    "a grid of {@grid.0} by {@grid.1} doesn't fit a machine of {@machine.0} by {@machine.1}"
  }
}

// Puts another grid in the eight bits from `start` of every cell, active or not.
pub fn Machine.load(edit self, grid: Grid, start: ByteStart) fails WrongSize {
  claim fails == ((grid.width, grid.height) != (old @cells).shape())
  claim if fails { identical(self, old self) }

  if (grid.width, grid.height) != @cells.shape() {
    fail WrongSize { machine: @cells.shape(), grid: (grid.width, grid.height) }
  }

  @cells.load(start, () => Copied(grid))
}

// Runs a program from its first word, and returns the number of cycles that it took. The cells keep
// their memory, carry and activity from one run to the next. If the cycles run out, the cells are
// left as they were after the last one.
pub fn Machine.run(edit self, words: [u64], max_cycles: Size, border: Bool = false) -> Int
    fails BadProgram | OutOfCycles {
  claim if succeeds { result <= max_cycles }
  claim (fails BadProgram(_)) == not controller.is_sound(words)
  claim if words.is_empty() { fails BadProgram(_) }
  claim if succeeds {
    controller.run returned result and controller.run never failed
  }

  claim before controller.run(program, _, limit, chosen) {
    controller.is_program_of(program, words) and limit == max_cycles and chosen == border
  }

  claim if fails BadProgram(_) { identical(self, old self) }

  controller.run(controller.decode_program(words), edit @cells, max_cycles, border)
}

// Returns the eight bits from `start` of each cell as a byte, row by row.
pub fn Machine.read(self, start: ByteStart) -> List<u8> { @cells.read(start) }

// Returns the cells in which a memory bit is set, row by row.
pub fn Machine.cells_with(self, bit: Bit) -> List<Cell> { @cells.cells_with(bit) }

// Reports the defects that are made by the cells in which a memory bit is set. Two such cells are
// joined if at most `gap` columns and `gap` rows lie between them. A cell's level is the byte in
// its eight bits from `levels`. With an area, the list has just the defects that have a marked cell
// there. Neither that nor `max_listed` changes the report's numbers.
pub fn Machine.defects(
  self,
  bit: Bit,
  gap: Gap = 0,
  levels: ByteStart = 0,
  max_listed: Limit? = none,
  area: Area? = none,
) -> DefectReport {
  report_on(@cells, bit, gap, levels, max_listed, area)
}

fn report_on(
  cells: Array<any Frame>,
  bit: Bit,
  gap: Gap,
  levels: ByteStart,
  max_listed: Limit?,
  area: Area?,
) -> DefectReport {
  var groups = Grouper(cells.shape().0, gap, max_listed, area)
  cells.each_run(bit, levels, (first, bytes) => groups.add(first, bytes))
  groups.finish()
}
