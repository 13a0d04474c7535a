// Groups marked cells into defects, in one pass down the grid.
//
// The cells come in runs, and each column remembers only its lowest marked cell so far. That's
// enough, since any higher one that a new cell can reach is already joined to it. A defect is
// closed once it's out of reach, so the memory that's used goes by the width and not by the marks.

import ./grid { Cell }
import ./parts { Parts }
import ./report { DefectReport, Limit }

// How many unmarked columns, and rows, may lie between two cells that are joined.
pub type Gap = Int where 0 <= it <= 100

pub type Grouper {
  // How far apart the columns of two joined cells may be, and their rows.
  reach: Int,
  columns: List<Lowest?>,
  // The last cell of the last run.
  previous: Cell? = none,
  parts: Parts,
}

type Lowest { row: Int, label: Size }

pub fn Grouper.new(width: Size, gap: Gap, max_listed: Limit?) -> Grouper {
  Grouper { reach: gap + 1, columns: List.filled(width, none), parts: Parts(max_listed) }
}

// Adds a run of marked cells that have these levels. Runs have to come row by row, from the left.
pub fn Grouper.add(edit self, first: Cell, levels: [u8]) {
  // No more defects are open than there are columns, so the new labels pay for this.
  if @parts.label_count() >= 2 * @columns.size { @close_out_of_reach() }

  last = Cell { ..first, x: first.x + levels.size - 1 }
  label = @parts.begin(first, levels)
  var from = max(first.x - @reach, 0)

  // A run that's joined to the one before it needn't look where that one did. So no column is
  // looked at more than three times for a row, however wide the gap is.
  if @previous is some(before) and before.y == first.y and first.x - before.x <= @reach {
    join_column(edit @parts, label, @columns[before.x], first.y)
    from = before.x + @reach + 1
  }

  for x in from..min(last.x + @reach + 1, @columns.size) {
    join_column(edit @parts, label, @columns[x], first.y - @reach)
  }

  for x in first.x..last.x + 1 { @columns[x] = Lowest { row: first.y, label } }
  @previous = last
}

// Joins a defect to the lowest cell of a column, unless that's above the row `top`.
inline fn join_column(edit parts: Parts, label: Size, column: Lowest?, top: Int) {
  if column is some(lowest) and lowest.row >= top { parts.join(label, lowest.label) }
}

fn Grouper.close_out_of_reach(edit self) {
  last = @previous else return
  moved = @parts.close_above(last.y - @reach)
  for edit column in @columns {
    if column is some(lowest) {
      column = moved[lowest.label].map(label => Lowest { ..lowest, label })
    }
  }
}

pub fn Grouper.finish(take self) -> DefectReport {
  if @previous is some(last) { _ = @parts.close_above(last.y + 1) }
  (take @parts).report()
}
