import random
import ../tests/plain_defects
import ../tests/samples
import ./defect { Bounds }

// The runs are cut short at random, as the seams between tiles cut them.
fn grouped(
  width: Int,
  is_marked: [Bool],
  levels: [u8],
  gap: Gap,
  area: Area?,
  seed: Int = 0,
) -> DefectReport {
  var rng = random.new(seed), grouper = Grouper(width, gap, none, area), start = 0
  while start < is_marked.size {
    var end = start + 1
    if is_marked[start] {
      while end % width != 0 and is_marked[end] and rng.below(4) != 0 { end += 1 }
      grouper.add(Cell { x: start % width, y: start / width }, levels[start..end])
    }

    start = end
  }

  grouper.finish()
}

fn sizes_in(picture: [Str], gap: Gap, area: Area? = none) -> List<Int> {
  is_marked = picture.join("").bytes.map(byte => byte == 'X')
  report = grouped(picture[0].size, is_marked, List.filled(is_marked.size, 0), gap, area)
  report.defects.map(defect => defect.size)
}

test "arms that only meet lower down are one defect" {
  expect sizes_in(["X.X.X.X", "X.X.X.X", "X..X..X", "X.....X", ".XXXXX."], 0) == [13, 5]
}

test "a cell joins what's within its own radius, and not what's within a defect's box" {
  corner = ["XXXXX", "X....", "X....", "X..X.", "X...."]
  expect sizes_in(corner, 1) == [9, 1]
  expect sizes_in(corner, 2) == [10]
}

test "nothing joins around an edge" {
  expect sizes_in(["X..X", "X...", "....", "X..X"], 0) == [2, 1, 1, 1]
}

test "an area lists a defect for one of its cells, and not for its box or its gaps" {
  picture = ["X.X.X.X", "X.X.X.X", "X..X..X", "X.....X", ".XXXXX."]
  (x, y) = (each(0..7), each(0..5))
  is_inner = 2 <= x <= 4 and y <= 2
  cell = Bounds { left: x, top: y, right: x, bottom: y }
  is_marked = picture[y][x] == 'X'
  expect sizes_in(picture, 0, cell)
    == if not is_marked { [] } else if is_inner { [5] } else { [13] }
  expect sizes_in(picture, 1, cell) == if is_marked { [18] } else { [] }
}

// The grids are tall, so that defects are closed on the way, and the marks are about as dense as it
// takes for defects to start running into each other.
test "random marks are grouped as they are by flooding" (seed: u32) {
  var rng = random.new(seed)
  (width, height, gap) = (1 + rng.below(30), 1 + rng.below(90), [0, 0, 1, 2, 5][rng.below(5)])
  percent = 1 + rng.below(100 / (gap + 1).pow(2) + 8)
  is_marked = List.filled_by(width * height, _ => rng.below(100) < percent)
  levels = List.filled_by(width * height, _ => u8(rng.below(256)))
  expect grouped(width, is_marked, levels, gap, none, seed)
    == plain_defects.report(width, is_marked, levels, gap)

  area = samples.area(edit rng, width, height)
  expect grouped(width, is_marked, levels, gap, area, seed)
    == plain_defects.report(width, is_marked, levels, gap, area)
}

test "the labels don't grow with the marks" {
  var grouper = Grouper(10, 0, 3, none)
  for y in 0..400 by 2 {
    for x in 0..10 by 2 {
      grouper.add(Cell { x, y }, [255])
      expect grouper.parts.label_count() <= 20
    }
  }

  expect grouper.finish().counts.points == 1000
}
