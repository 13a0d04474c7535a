// Checks the built package at full size and on real threads, which the other tests don't get.

import parallel
import random
import ../bench/frames
import ../bench/inspection
import ../demo/routines
import ../instruction { Instruction, assemble }
import ../pixelarray { Cell, Grid, inspect, mark }
import ../tests/samples
import ../tests/twins { Twins }

fn main() {
  // An 8K panel, one that's a pixel narrower, and the two thinnest shapes.
  for (width, height) in [(7680, 4320), (7679, 4320), (100_001, 40), (40, 100_001)] {
    find_planted_defects(width, height)
  }

  for seed in 0..8 {
    compare_across_threads(seed) catch failure { panic("across threads, seed {seed}: {failure}") }
  }

  _ = parallel.filled_by(200, seed => {
    compare_across_tiles(seed) catch failure { panic("across tiles, seed {seed}: {failure}") }
  })

  for has_reference in [false, true] { compare_inspection(has_reference) }
}

// There's a stuck pixel in each corner, and a dark scratch that runs down from the top, where its
// only core is. It's long enough to cross several seams between the bands of a wide panel.
fn find_planted_defects(width: Int, height: Int) {
  var frame = List.filled(width * height, u8(195))
  scratch = List.filled_by(40, y => Cell { x: width / 2, y })
  bright = [Cell { x: 0, y: 0 }, Cell { x: width - 1, y: height - 1 }]
  dark = [Cell { x: width - 1, y: 0 }, Cell { x: 0, y: height - 1 }]
  for cell in scratch {
    frame[cell.y * width + cell.x] = if cell.y == 0 { 65 } else { 100 }
  }

  for cell in bright { frame[cell.y * width + cell.x] = 255 }
  for cell in dark { frame[cell.y * width + cell.x] = 140 }
  planted = (scratch + bright + dark).sorted_by(cell => (cell.y, cell.x))

  var program = List<Instruction>()
  routines.find_stuck_pixels(edit program, :bright, 40)
  routines.find_stuck_pixels(edit program, :dark, 40)
  routines.find_stains(edit program, 70, 125)
  report = inspect(assemble(program), Grid(width, height, frame), 100_000)
  if report.marked != planted { panic("the marks are wrong at {width} by {height}") }

  // The loop of four words runs once for each pixel that the stain gains, and once more to see it
  // stop.
  if report.cycles != program.size + 4 * (scratch.size - 1) {
    panic("{report.cycles} cycles is wrong at {width} by {height}")
  }
}

// Each of these grids has enough bands for several threads to work on it at the same time.
fn compare_across_threads(seed: Int) {
  var rng = random.new(seed)
  (width, height) = [(1, 20_000), (65, 5000), (640, 900), (1283, 450)][seed % 4]
  var both = Twins(width, height, samples.frame(edit rng, width * height))
  program = samples.program(edit rng, 40)
  _ = both.run(program, 60, border: rng.below(2) == 1)
  both.compare_flags()
}

// These grids have tiles that meet at corners, and the programs loop and take shortcuts.
fn compare_across_tiles(seed: Int) {
  var rng = random.new(seed)
  (width, height) = (57 + rng.below(130), 121 + rng.below(130))
  var both = Twins(width, height, samples.panel(edit rng, width, height))
  if seed % 4 != 0 { both.machine.cells.always_take_shortcuts() }
  for program in [samples.looping_program(edit rng), samples.program(edit rng, 20)] {
    (border, max_cycles) = (rng.below(2) == 1, 10 + rng.below(80))
    _ = both.run(program, max_cycles, border)
  }

  both.compare_flags()
}

// The production lot's routines, on a frame that has enough tiles to take a shortcut by itself.
fn compare_inspection(has_reference: Bool) {
  (width, height) = (10_800, 30)
  frame = frames.faulty(width, height, has_line: false, seed: 1).brightness
  program = inspection.whole_program(has_reference)
  var both = Twins(width, height, frame)
  both.load(frames.clean(width, height, 2).brightness, inspection.reference)
  if both.run(program, 9999) is none { panic("the lot's program ran out of cycles") }

  marked = both.machine.cells_with(mark)
  if marked.size < 1000 { panic("the lot's program marked too little") }
  if not has_reference
      and inspect(assemble(program), Grid(width, height, frame), 9999).marked != marked {
    panic("inspect's marks differ")
  }

  both.compare_flags()
}
