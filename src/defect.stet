// What a report says about one defect.

import ./grid { Cell }

pub data Defect {
  // How many cells are marked. Those in its gaps don't count.
  size: Int,
  // The first of them, reading row by row.
  first: Cell,
  box: Bounds,
  levels: Levels,
}

// The least and the greatest column and row. All four are inside the box.
pub data Bounds { left: Int, top: Int, right: Int, bottom: Int }

pub data Levels { least: u8, greatest: u8, sum: Int }

// A grade lists kinds in this order.
pub type Kind = point | cluster | line | blob

const max_cluster_size = 15
const min_line_length = 16
const max_line_thickness = 4

// The kinds, as README.md defines them.
pub spec fn Defect.is_a(self, kind: Kind) -> Bool {
  side = max(@box.right + 1 - @box.left, @box.bottom + 1 - @box.top)
  is_thin = side >= 16 and @size <= 4 * side
  match kind {
    :point => @size == 1
    :cluster => 2 <= @size <= 15
    :line => @size > 15 and is_thin
    :blob => @size > 15 and not is_thin
  }
}

pub fn Defect.kind(self) -> Kind {
  claim every kind: Kind {
    if @size > 0 { @is_a(kind) == (kind == result) }
  }

  length = max(@box.right - @box.left, @box.bottom - @box.top) + 1
  if @size == 1 {
    :point
  } else if @size <= max_cluster_size {
    :cluster
  } else if length >= min_line_length and @size <= max_line_thickness * length {
    :line
  } else {
    :blob
  }
}

pub spec fn Defect.is_made_of(self, one: Defect, other: Defect) -> Bool {
  @size == one.size + other.size
    and @first
      == (if (other.first.y, other.first.x) < (one.first.y, one.first.x) {
        other.first
      } else {
        one.first
      })
    and @box.left == min(one.box.left, other.box.left)
    and @box.top == min(one.box.top, other.box.top)
    and @box.right == max(one.box.right, other.box.right)
    and @box.bottom == max(one.box.bottom, other.box.bottom)
    and @levels.least == min(one.levels.least, other.levels.least)
    and @levels.greatest == max(one.levels.greatest, other.levels.greatest)
    and @levels.sum == one.levels.sum + other.levels.sum
}

// Returns the defect that has the cells of both. They mustn't have any in common.
pub fn merged(one: Defect, other: Defect) -> Defect {
  Defect {
    size: one.size + other.size,
    first: if is_earlier(other.first, one.first) { other.first } else { one.first },
    box: Bounds {
      left: min(one.box.left, other.box.left),
      top: min(one.box.top, other.box.top),
      right: max(one.box.right, other.box.right),
      bottom: max(one.box.bottom, other.box.bottom),
    },
    levels: Levels {
      least: min(one.levels.least, other.levels.least),
      greatest: max(one.levels.greatest, other.levels.greatest),
      sum: one.levels.sum + other.levels.sum,
    },
  }
}

pub spec fn Defect.is_run(self, first: Cell, levels: [u8]) -> Bool {
  @size == levels.size
    and @first == first
    and @box.left == first.x
    and @box.right == first.x + levels.size - 1
    and @box.top == first.y
    and @box.bottom == first.y
    and @levels.sum == levels.sum()
    and levels.has(@levels.least)
    and levels.has(@levels.greatest)
    and every level in levels { @levels.least <= level <= @levels.greatest }
}

// Returns the defect that's a run of marked cells in one row, which have these levels.
pub fn of_run(first: Cell, levels: [u8]) -> Defect {
  require not levels.is_empty()
  claim result.is_run(first, levels)

  var least = levels[0], greatest = levels[0], sum = 0
  for level in levels {
    least = min(least, level)
    greatest = max(greatest, level)
    sum += level
  }

  Defect {
    size: levels.size,
    first,
    box: Bounds { left: first.x, top: first.y, right: first.x + levels.size - 1, bottom: first.y },
    levels: Levels { least, greatest, sum },
  }
}

// The order of a report's list: largest first, and equal ones by their first cells, row by row.
pub spec fn outranks(one: Defect, other: Defect) -> Bool {
  if one.size != other.size { return one.size > other.size }
  if one.first.y != other.first.y { return one.first.y < other.first.y }
  one.first.x < other.first.x
}

pub fn is_listed_before(one: Defect, other: Defect) -> Bool {
  claim result == outranks(one, other)

  one.size > other.size or (one.size == other.size and is_earlier(one.first, other.first))
}

fn is_earlier(one: Cell, other: Cell) -> Bool {
  one.y < other.y or (one.y == other.y and one.x < other.x)
}
