import ../instruction { assemble }
import ../pixelarray { Cell, Grid, inspect }
import ../tests/samples { noise }

const width = 66
const height = 5
const all_cells = List.filled_by(width * height, i => Cell { x: i % width, y: i / width })

fn neighbors(cell: Cell) -> List<Cell> {
  [(0, -1), (1, 0), (0, 1), (-1, 0)]
    .map(((dx, dy)) => Cell { x: cell.x + dx, y: cell.y + dy })
    .filter(next => 0 <= next.x < width and 0 <= next.y < height)
}

fn level(frame: [u8], cell: Cell) -> Int { frame[cell.y * width + cell.x] }

test "stuck pixels are those that stand out from all of their neighbors" (
  seed: u32,
  kind: Stuck,
  margin: u8,
) {
  frame = noise(width * height, seed)
  var program = List<Instruction>()
  find_stuck_pixels(edit program, kind, margin)
  sign = if kind is :bright { 1 } else { -1 }
  expect inspect(assemble(program), Grid(width, height, frame), 100).marked == all_cells.filter(
    cell => neighbors(cell).all(next => sign * (level(frame, cell) - level(frame, next)) > margin)
  )
}

test "bright pixels are those above the level, and earlier marks stay" {
  chosen = each(0..256)
  frame = List.filled_by(width * height, i => u8.wrap(i))
  var program: List<Instruction> = [
    :activate(Formula(a & b, own(0), own(3))),
    :store(mark, Formula(one)),
  ]
  find_bright_pixels(edit program, u8(chosen))
  report = inspect(assemble(program), Grid(width, height, frame), 100)
  expect report.marked
    == all_cells.filter(cell => level(frame, cell) > chosen or level(frame, cell) & 9 == 9)
}

test "stains are what a flood from their cores reaches" (seed: u32, core: u8, fringe: u8) {
  frame = noise(width * height, seed)
  var stained = Set<Cell>(), waiting = all_cells.filter(cell => level(frame, cell) < core)
  while waiting.pop() is some(cell) {
    if level(frame, cell) >= fringe or stained.has(cell) { continue }
    stained.add(cell)
    waiting.append(neighbors(cell))
  }

  var program = List<Instruction>()
  find_stains(edit program, core, fringe)
  report = inspect(assemble(program), Grid(width, height, frame), 10_000)
  expect report.marked == all_cells.filter(cell => stained.has(cell))
}
