// Groups marked cells into defects, in one pass down the grid.
//
// The cells come in runs, and each column remembers only its lowest marked cell so far. That's
// enough, since any higher one that a new cell can reach is already joined to it. A defect is
// closed once it's out of reach, so the memory that's used goes by the width and not by the marks.

import graph { UnionFind }
import ./defect { Defect, merged }
import ./grid { Cell }
import ./report { DefectReport, Limit, Tally }

// How many unmarked columns, and rows, may lie between two cells that are joined.
pub type Gap = Int where 0 <= it <= 100

pub type Grouper {
  // How far apart the columns of two joined cells may be, and their rows.
  reach: Int,
  columns: List<Lowest?>,
  // The last cell of the last run.
  previous: Cell? = none,
  // A label is a position in `parts`. The labels of one defect make a set, and the least of them
  // has the whole defect.
  parts: List<Defect> = [],
  sets: UnionFind = UnionFind(),
  closed: Tally,
}

type Lowest { row: Int, label: Size }

pub fn Grouper.new(width: Size, gap: Gap, max_listed: Limit?) -> Grouper {
  Grouper { reach: gap + 1, columns: List.filled(width, none), closed: Tally(max_listed) }
}

// Adds a run of marked cells that have these levels. Runs have to come row by row, from the left.
pub fn Grouper.add(edit self, first: Cell, levels: [u8]) {
  // No more defects are open than there are columns, so the new labels pay for this.
  if @parts.size >= 2 * @columns.size { @close_above(first.y - @reach) }

  last = Cell { ..first, x: first.x + levels.size - 1 }
  var label = @parts.size, from = max(first.x - @reach, 0)
  @parts.push(defect.of_run(first, levels))

  // A run that's joined to the one before it needn't look where that one did. So no column is
  // looked at more than three times for a row, however wide the gap is.
  if @previous is some(before) and before.y == first.y and first.x - before.x <= @reach {
    label = @join(label, before.x, first.y)
    from = before.x + @reach + 1
  }

  for x in from..min(last.x + @reach + 1, @columns.size) { label = @join(label, x, first.y) }
  for x in first.x..=last.x { @columns[x] = Lowest { row: first.y, label } }
  @previous = last
}

// Joins a defect to the lowest cell of a column, if that's within reach of a row. It takes and
// returns the label that has the whole defect.
inline fn Grouper.join(edit self, label: Size, x: Int, row: Int) -> Size {
  lowest = @columns[x] else return label
  if lowest.label == label or row - lowest.row > @reach { return label }
  other = @sets.find(lowest.label)
  if other == label { return label }
  _ = @sets.union(label, other)
  @parts[min(label, other)] = merged(@parts[label], @parts[other])
  min(label, other)
}

// Closes the defects that are wholly above a row, and gives each of the others a single label.
fn Grouper.close_above(edit self, row: Int) {
  var open = List<Defect>(), moved = List<Size?>()
  for label, part in @parts {
    least = @sets.find(label)
    if least != label {
      moved.push(moved[least])
    } else if part.box.bottom < row {
      moved.push(none)
      @closed.add(part)
    } else {
      moved.push(open.size)
      open.push(part)
    }
  }

  for edit column in @columns {
    if column is some(lowest) {
      column = moved[lowest.label].map(label => Lowest { ..lowest, label })
    }
  }

  (@parts, @sets) = (open, UnionFind())
}

pub fn Grouper.finish(take self) -> DefectReport {
  if @previous is some(last) { @close_above(last.y + 1) }
  (take @closed).finish()
}
