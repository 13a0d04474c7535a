import ../instruction { assemble }
import ../pixelarray { Cell, Grid, Machine }
import ./frames

test "a faint line is marked from end to end, if it has a strong pixel" {
  has_reference = each(false, true)
  var frame = frames.clean(70, 9, 1)
  for x in 0..70 { frame.brightness[4 * 70 + x] += 27 }
  frame.brightness[4 * 70 + 9] = 255
  var machine = Machine(Grid(70, 9, frame.brightness))
  machine.load(Grid(70, 9, frames.clean(70, 9, 2).brightness), reference)
  _ = machine.run(assemble(whole_program(has_reference)), 1000)
  marked = machine.cells_with(mark)
  for x in 0..70 { expect marked.has(Cell { x, y: 4 }) }
  expect marked.all(cell => 0 < cell.y < 8)
}
