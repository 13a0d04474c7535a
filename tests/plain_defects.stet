// A defect report at its plainest, by flooding from one cell after another, for tests to compare
// the package with. It shares only the report's types with the package, and must stay that way.

import ../src/defect { Bounds, Defect, Levels }
import ../src/grid { Cell }
import ../src/report { Counts, DefectReport }

// `is_marked` and `levels` have an item for each cell, row by row.
pub fn report(
  width: Int,
  is_marked: [Bool],
  levels: [u8],
  gap: Int,
  area: Bounds? = none,
) -> DefectReport {
  height = is_marked.size / width
  var is_left = copy is_marked, defects = List<Defect>(), listed = List<Defect>()
  for start in 0..is_marked.size {
    if not is_left[start] { continue }
    is_left[start] = false
    var cells: List<Cell> = [Cell { x: start % width, y: start / width }], next = 0
    while next < cells.size {
      cell = cells[next]
      next += 1
      for y in max(cell.y - gap - 1, 0)..=min(cell.y + gap + 1, height - 1) {
        for x in max(cell.x - gap - 1, 0)..=min(cell.x + gap + 1, width - 1) {
          if is_left[y * width + x] { cells.push(Cell { x, y }) }
          is_left[y * width + x] = false
        }
      }
    }

    defect = measure(cells, cells.map(cell => Int(levels[cell.y * width + cell.x])))
    defects.push(defect)
    if cells.any(cell => is_in(cell, area)) { listed.push(defect) }
  }

  // They were found in the order of their first cells, and the sort is stable.
  listed.sort_by(defect => -defect.size)
  DefectReport {
    defects: listed,
    marked: is_marked.count(each => each),
    counts: count_kinds(defects),
  }
}

fn is_in(cell: Cell, area: Bounds?) -> Bool {
  Bounds { left, top, right, bottom } = area else return true
  left <= cell.x <= right and top <= cell.y <= bottom
}

fn measure(cells: [Cell], levels: [Int]) -> Defect {
  (left, right) = ends(cells.map(cell => cell.x))
  (top, bottom) = ends(cells.map(cell => cell.y))
  (least, greatest) = ends(levels)
  Defect {
    size: cells.size,
    first: cells[0],
    box: Bounds { left, top, right, bottom },
    levels: Levels { least: u8(least), greatest: u8(greatest), sum: levels.sum() },
  }
}

fn ends(numbers: [Int]) -> (Int, Int) {
  sorted = numbers.sorted()
  (sorted[0], sorted[sorted.size - 1])
}

fn count_kinds(defects: [Defect]) -> Counts {
  larger = defects.filter(defect => defect.size > 15)
  lines = larger.count(defect => {
    side = max(defect.box.right + 1 - defect.box.left, defect.box.bottom + 1 - defect.box.top)
    side >= 16 and defect.size <= 4 * side
  })

  Counts {
    points: defects.count(defect => defect.size == 1),
    clusters: defects.count(defect => 2 <= defect.size <= 15),
    lines,
    blobs: larger.size - lines,
  }
}
