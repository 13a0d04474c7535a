// Groups marked cells into defects, in one pass down the grid.
//
// The cells come in runs, and each column remembers only its lowest marked cell so far. That's
// enough, since any higher one within a new cell's radius is already joined to it. A defect is
// closed once no later cell can join it, so the memory that's used goes by the width and not by the
// marks.

import ./area { Area }
import ./grid { Cell }
import ./grouping { Grouping, adds_run, is_inside, keeps_joins }
import ./parts { Parts }
import ./report { DefectReport, Limit }

// How many unmarked columns, and rows, may lie between two cells that are joined.
pub type Gap = Int where 0 <= it <= 100

pub type Grouper {
  // How far apart the columns of two joined cells may be, and their rows. It's the gap plus one.
  radius: Int,
  columns: List<Lowest?>,
  // The last cell of the last run.
  previous: Cell? = none,
  pub readonly parts: Parts,
}
  claim @parts.radius == @radius
  claim keeps_joins(@parts.marks, @radius, @parts.owners, @parts.marks.size)
  claim are_marks(@columns, @parts)
  claim if @previous is some(last) {
    (@columns.get(last.x) is some(some(lowest)) and lowest.row == last.y)
      and (every mark in @parts.marks { mark.y <= last.y })
      and lead_to_marks(@columns, @parts, @parts.marks.size, last.y - @radius)
  } else {
    @parts.marks.is_empty() and @parts.label_count() == 0
  }

type Lowest { row: Int, label: Size }

// Whether each column's lowest cell really is marked.
spec fn are_marks(columns: [Lowest?], parts: Parts) -> Bool {
  every x, column in columns {
    if column is some(lowest) {
      lowest.label < parts.label_count()
        and any mark in parts.marks { mark.x == x and mark.y == lowest.row }
    }
  }
}

// Whether each of the first so many marks is in the defect of its column's lowest cell, unless it's
// above the row `top`.
spec fn lead_to_marks(columns: [Lowest?], parts: Parts, count: Int, top: Int) -> Bool {
  every i, mark in parts.marks {
    if i < count and mark.y >= top {
      columns.get(mark.x) is some(some(lowest))
        and lowest.row >= mark.y
        and parts.owners[i] == parts.owner_of(lowest.label)
    }
  }
}

pub fn Grouper.new(width: Size, gap: Gap, max_listed: Limit?, area: Area?) -> Grouper {
  claim result.parts.marks.is_empty() and result.parts.area == area
  claim result.parts.radius == gap + 1 and result.parts.closed.max_listed == max_listed

  Grouper {
    radius: gap + 1,
    columns: List.filled(width, none),
    parts: Parts(proof_only(gap + 1), max_listed, area),
  }
}

// Adds a run of marked cells that have these levels. Runs have to come row by row, from the left.
pub fn Grouper.add(edit self, first: Cell, levels: [u8]) {
  require levels.size > 0, 0 <= first.x <= @columns.size - levels.size, first.y >= 0
  require if @previous is some(before) {
    before.y < first.y or (before.y == first.y and before.x < first.x)
  }

  claim adds_run(@parts.marks, old @parts.marks, first, levels)
    and @parts.has_settings_of(old @parts)

  // No more defects are open than there are columns, so the new labels pay for this.
  if @parts.label_count() >= 2 * @columns.size { @close_finished() }

  last = Cell { ..first, x: first.x + levels.size - 1 }
  spec start = @parts.marks.size
  label = @parts.begin(first, levels)
  spec begun = @parts
  prove keeps_joins(@parts.marks, @radius, @parts.owners, start) and are_marks(@columns, @parts)
  prove lead_to_marks(@columns, @parts, start, first.y - @radius)
  var from = max(first.x - @radius, 0)

  // A run that's joined to the one before it needn't look where that one did. So no column is
  // looked at more than three times for a row, however wide the gap is.
  if @previous is some(before) and before.y == first.y and first.x - before.x <= @radius {
    prove @parts.marks[start].x == first.x and @parts.marks[start].y == first.y
    join_column(edit @parts, label, @columns[before.x], first.y)
    from = before.x + @radius + 1
  }

  for x in from..min(last.x + @radius + 1, @columns.size) {
    invariant @parts.marks == begun.marks
      and @parts.has_settings_of(begun)
      and @parts.label_count() == label + 1
    invariant keeps_joins(@parts.marks, @radius, @parts.owners, start)
    invariant lead_to_marks(@columns, @parts, start, first.y - @radius)
    invariant every i, mark in @parts.marks {
      if i >= start or (mark.y >= first.y - @radius and first.x - @radius <= mark.x < x) {
        @parts.owners[i] == @parts.owner_of(label)
      }
    }

    spec nearest = start + min(max(x, first.x), last.x) - first.x
    prove -@radius <= @parts.marks[nearest].x - x <= @radius and @parts.marks[nearest].y == first.y
    join_column(edit @parts, label, @columns[x], first.y - @radius)
  }

  for x in first.x..last.x + 1 { @columns[x] = Lowest { row: first.y, label } }
  prove every x in first.x..last.x + 1 {
    @parts.marks[start + x - first.x].x == x and @parts.marks[start + x - first.x].y == first.y
  }

  @previous = last
}

// Joins a defect to the lowest cell of a column, unless that's above the row `top`.
inline fn join_column(edit parts: Parts, label: Size, column: Lowest?, top: Int) {
  if column is some(lowest) and lowest.row >= top { parts.join(label, lowest.label) }
}

fn Grouper.close_finished(edit self) {
  claim @parts.marks == old @parts.marks and @parts.has_settings_of(old @parts)
  claim @previous == old @previous and @columns.size == old @columns.size

  last = @previous else return
  moved = @parts.close_above(last.y - @radius)
  for edit column in @columns {
    if column is some(lowest) {
      column = moved[lowest.label].map(label => Lowest { ..lowest, label })
    }
  }
}

pub fn Grouper.finish(take self) -> DefectReport {
  spec given = old @parts
  claim any right: Grouping {
    right.is_right_for(given.marks, given.radius, given.area)
      and result.is_report_of(right.findings, given.closed.max_listed)
  }

  // An area that has every marked cell leaves out no defect, and nor does having no area.
  claim if given.marks.all(mark => is_inside(mark, given.area)) {
    any right: Grouping {
      right.is_right_for(given.marks, given.radius, none)
        and right.findings.all(found => found.is_wanted)
        and result.is_report_of(right.findings, given.closed.max_listed)
    }
  }

  // No marked cell is lost, or counted twice, wherever the area is.
  claim result.marked == given.marks.size

  // An area with a marked cell in it never looks clean, and one with none always does.
  claim if given.closed.max_listed != 0 {
    result.defects.is_empty() == not any mark in given.marks { is_inside(mark, given.area) }
  }

  var parts = take @parts
  if @previous is some(last) { _ = parts.close_above(last.y + 1) }
  spec found = Grouping { findings: parts.closed.added, owners: parts.owners }
  proof grouping.is_right(found, parts.marks, parts.radius, parts.area)
  proof grouping.wanted_if_inside(found, parts.marks, parts.radius, parts.area)
  parts.report()
}
