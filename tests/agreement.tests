import random
import ./samples
import ./twins { Twins }

const widths = [1, 2, 7, 55, 56, 57, 60, 61, 63, 64, 65, 112, 127, 128, 129, 200]

// The wide grids have seams between tiles, and the narrow ones have seams between bands.
test "random programs do just what they do on the plain machine" (seed: u32) {
  var rng = random.new(seed)
  width = widths[rng.below(widths.size)]
  height = 1 + rng.below(if width < 10 { 260 } else { 6 })
  var both = Twins(width, height, samples.frame(edit rng, width * height))
  if rng.below(2) == 0 { both.machine.cells.always_take_shortcuts() }
  for program in [
    samples.looping_program(edit rng),
    samples.program(edit rng, 30),
    samples.program(edit rng, 10),
  ] {
    (border, max_cycles) = (rng.below(2) == 1, 3 + rng.below(60))
    expect both.run(program, max_cycles, border) succeeds

    // A grid is loaded into inactive cells too.
    if rng.below(4) == 0 {
      both.load(samples.frame(edit rng, width * height), rng.below(41))
    }
  }

  expect both.compare_flags() succeeds
}
