import random
import ../src/array
import ../src/controller
import ../src/frame { Copied }
import ../src/grid { Cell, Grid }
import ./plain
import ./samples

const widths = [1, 2, 7, 55, 56, 57, 60, 61, 63, 64, 65, 112, 127, 128, 129, 200]

// The wide grids have seams between tiles, and the narrow ones have seams between bands.
test "random programs do just what they do on the plain machine" (seed: u32) {
  var rng = random.new(seed)
  width = widths[rng.below(widths.size)]
  height = 1 + rng.below(if width < 10 { 260 } else { 6 })
  brightness = samples.frame(edit rng, width * height)
  var cells = array.holding(Grid(width, height, brightness))
  if rng.below(2) == 0 { cells.always_take_shortcuts() }
  var model = plain.Machine(width, height, brightness)
  for program in [
    samples.looping_program(edit rng),
    samples.program(edit rng, 30),
    samples.program(edit rng, 10),
    samples.expose_flags,
  ] {
    border = rng.below(2) == 1
    max_cycles = 3 + rng.below(60)
    cycles = some(controller.run(program, edit cells, max_cycles, border)) catch _ { none }
    expect cycles == model.run(program, max_cycles, border)
    for start in 0..48 by 8 { expect cells.read(start) == model.read(start) }

    // A grid is loaded into inactive cells too.
    if rng.below(4) == 0 {
      bytes = samples.frame(edit rng, width * height)
      start = rng.below(41)
      cells.load(start, () => Copied(Grid(width, height, bytes)))
      model.load(bytes, start)
    }
  }

  bit = rng.below(4)
  var marked = List<Cell>()
  for i, cell in model.cells {
    if cell.memory[bit] { marked.push(Cell { x: i % width, y: i / width }) }
  }

  expect cells.cells_with(bit) == marked
}
