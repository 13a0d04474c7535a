// Checks the built package at full size and on real threads, which the other tests don't get.

import parallel
import random
import ../bench/frames
import ../bench/inspection
import ../demo/routines
import ../instruction { Instruction, assemble }
import ../pixelarray { Cell, Grid, Machine, inspect, mark }
import ../src/array
import ../src/controller
import ../tests/plain
import ../tests/samples

fn main() {
  // An 8K panel, one that's a pixel narrower, and the two thinnest shapes.
  for (width, height) in [(7680, 4320), (7679, 4320), (100_001, 40), (40, 100_001)] {
    find_planted_defects(width, height)
  }

  for seed in 0..8 { compare_with_plain(seed) }
  _ = parallel.filled_by(200, seed => compare_across_tiles(seed))
  for has_reference in [false, true] { compare_inspection(has_reference) }
}

// There's a stuck pixel in each corner, and a dark scratch that runs down from the top, where its
// only core is. It's long enough to cross several seams between the bands of a wide panel.
fn find_planted_defects(width: Int, height: Int) {
  var frame = List.filled(width * height, u8(195))
  scratch = List.filled_by(40, y => Cell { x: width / 2, y })
  bright = [Cell { x: 0, y: 0 }, Cell { x: width - 1, y: height - 1 }]
  dark = [Cell { x: width - 1, y: 0 }, Cell { x: 0, y: height - 1 }]
  for cell in scratch {
    frame[cell.y * width + cell.x] = if cell.y == 0 { 65 } else { 100 }
  }

  for cell in bright { frame[cell.y * width + cell.x] = 255 }
  for cell in dark { frame[cell.y * width + cell.x] = 140 }
  planted = (scratch + bright + dark).sorted_by(cell => (cell.y, cell.x))

  var program = List<Instruction>()
  routines.find_stuck_pixels(edit program, :bright, 40)
  routines.find_stuck_pixels(edit program, :dark, 40)
  routines.find_stains(edit program, 70, 125)
  report = inspect(assemble(program), Grid(width, height, frame), 100_000)
  if report.marked != planted { panic("the marks are wrong at {width} by {height}") }

  // The loop of four words runs once for each pixel that the stain gains, and once more to see it
  // stop.
  if report.cycles != program.size + 4 * (scratch.size - 1) {
    panic("{report.cycles} cycles is wrong at {width} by {height}")
  }
}

// Each of these grids has enough bands for several threads to work on it at the same time.
fn compare_with_plain(seed: Int) {
  var rng = random.new(seed)
  (width, height) = [(1, 20_000), (65, 5000), (640, 900), (1283, 450)][seed % 4]
  frame = samples.frame(edit rng, width * height)
  var machine = Machine(Grid(width, height, frame)), model = plain.Machine(width, height, frame)
  for program in [samples.program(edit rng, 40), samples.expose_flags] {
    border = rng.below(2) == 1
    cycles = some(machine.run(assemble(program), 60, border)) catch _ { none }
    if cycles != model.run(program, 60, border) { panic("the cycles differ for seed {seed}") }
    for start in 0..48 by 8 {
      if machine.read(start) != model.read(start) { panic("the memory differs for seed {seed}") }
    }
  }
}

// These grids have tiles that meet at corners, and the programs loop and take shortcuts.
fn compare_across_tiles(seed: Int) {
  var rng = random.new(seed)
  (width, height) = (57 + rng.below(130), 121 + rng.below(130))
  frame = samples.panel(edit rng, width, height)
  var cells = array.holding(Grid(width, height, frame)), model = plain.Machine(width, height, frame)
  if seed % 4 != 0 { cells.always_take_shortcuts() }
  for program in [
    samples.looping_program(edit rng),
    samples.program(edit rng, 20),
    samples.expose_flags,
  ] {
    (border, max_cycles) = (rng.below(2) == 1, 10 + rng.below(80))
    cycles = some(controller.run(program, edit cells, max_cycles, border)) catch _ { none }
    if cycles != model.run(program, max_cycles, border) {
      panic("the cycles differ for seed {seed}")
    }

    for bit in 0..6 {
      if cells.cells_with(bit) != model_cells(model, bit) { panic("a bit differs for seed {seed}") }
    }
  }

  for start in 0..48 by 8 {
    if cells.read(start) != model.read(start) { panic("the memory differs for seed {seed}") }
  }
}

// The production lot's routines, on a frame that has enough tiles to take a shortcut by itself.
fn compare_inspection(has_reference: Bool) {
  (width, height) = (10_800, 30)
  frame = frames.faulty(width, height, has_line: false, seed: 1).brightness
  good = frames.clean(width, height, 2).brightness
  program = inspection.whole_program(has_reference)
  var machine = Machine(Grid(width, height, frame)), model = plain.Machine(width, height, frame)
  machine.load(Grid(width, height, good), inspection.reference)
  model.load(good, inspection.reference)
  if machine.run(assemble(program), 9999) != model.run(program, 9999, false) {
    panic("the lot's cycles differ")
  }

  marked = model_cells(model, mark)
  if marked.size < 1000 or machine.cells_with(mark) != marked { panic("the lot's marks differ") }
  for start in 0..48 by 8 {
    if machine.read(start) != model.read(start) { panic("the lot's memory differs") }
  }

  if not has_reference
      and inspect(assemble(program), Grid(width, height, frame), 9999).marked != marked {
    panic("inspect's marks differ")
  }
}

fn model_cells(model: plain.Machine, bit: Int) -> List<Cell> {
  var cells = List<Cell>()
  for i, cell in model.cells {
    if cell.memory[bit] { cells.push(Cell { x: i % model.width, y: i / model.width }) }
  }

  cells
}
