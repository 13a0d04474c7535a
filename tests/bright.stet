// The simplest way for a test to get a defect report: draw the marks as bright pixels.

import ../instruction { Formula, Instruction, assemble, own }
import ../pixelarray { Area, DefectReport, Gap, Grid, Limit, find_defects, mark }
import ../truth { a }

// Marks the pixels of brightness 128 or more.
pub const mark_bright = Instruction.store(mark, Formula(a, own(7)))

pub fn report_bright(
  grid: Grid,
  gap: Gap = 0,
  max_listed: Limit? = none,
  area: Area? = none,
) -> DefectReport {
  words = assemble([mark_bright])
  find_defects(words, grid, 1, gap: gap, max_listed: max_listed, area: area).report
}
