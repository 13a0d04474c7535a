// Times the emulator on panels of the usual sizes, and on some that are tiny or thin.

import random
import ../demo/routines
import ../instruction { Formula, Instruction, assemble, north, own, south }
import ../pixelarray { Grid, Machine, inspect, mark }
import ../tests/plain
import ../truth { a, b, carry, majority }

fn main() {
  var stuck = List<Instruction>(), stains = List<Instruction>()
  routines.find_stuck_pixels(edit stuck, :bright, 40)
  routines.find_stuck_pixels(edit stuck, :dark, 40)
  routines.find_stains(edit stains, 70, 125)

  // In these two, every cell is busy. Each instruction of `ripple` needs the last one's whole
  // result. Both end with a response, since work that nothing reads is never done.
  add = List.filled_by(
    8,
    i => Instruction.store_and_carry(
      8 + i,
      Formula(a ^ b ^ carry, own(i), own(8 + i)),
      majority(a, b, carry),
    ),
  )

  sums = [Instruction.set_counter(50)] + add + [:repeat(1), :jump_if_any(Formula(a, own(15)), 11)]
  ripple: List<Instruction> = [
    :set_counter(200),
    :store(0, Formula(a ^ b, north(0), south(0))),
    :repeat(1),
    :jump_if_any(Formula(a, own(0)), 4),
  ]

  // These two ask for a response on every pass. In `storm` every tile keeps changing, and a pass of
  // `leaps` follows too many links to be run in rounds.
  storm = [ripple[0], ripple[1], :jump_if_none(Formula(a, own(0)), 4), :repeat(1)]
  leaps = [Instruction.set_counter(40)]
    + List.filled(5, ripple[1])
    + [:jump_if_none(Formula(a, own(0)), 8), :repeat(1)]

  programs = [
    ("stuck", assemble(stuck)),
    ("stains", assemble(stains)),
    ("sums", assemble(sums)),
    ("ripple", assemble(ripple)),
    ("storm", assemble(storm)),
    ("leaps", assemble(leaps)),
  ]

  for (width, height) in [
    (8, 8),
    (320, 240),
    (1920, 1080),
    (3840, 2160),
    (7680, 4320),
    (1, 100_000),
    (100_000, 1),
  ] {
    frame = stained_frame(width, height)
    grid = Grid(width, height, frame)
    Console.print("{width} by {height}")
    time("load", () => Machine(grid).run(assemble([:halt]), 1))
    time("read back", () => if Machine(grid).read(0) == frame {
      0
    } else {
      panic("the frame changed")
    })

    for (name, words) in programs { time(name, () => inspect(words, grid, 100_000).cycles) }
    time("stepping", () => {
      var machine = Machine(grid), cycles = 0
      for word in assemble(stuck) {
        cycles += machine.run([word], 1)
        _ = machine.cells_with(mark)
      }

      cycles
    })

    if width * height <= 1920 * 1080 {
      time("plain stuck", () => {
        var model = plain.Machine(width, height, frame)
        model.run(stuck, 100_000, false) else panic("the routine has no loops")
      })
    }
  }
}

// A noisy gray frame, with one stain whose radius is a twentieth of the height.
fn stained_frame(width: Size, height: Size) -> List<u8> {
  var rng = random.new(1)
  radius = height / 20
  List.filled_by(width * height, i => {
    (dx, dy) = (i % width - width / 3, i / width - height / 2)
    distance = dx * dx + dy * dy
    u8(
      rng.below(10)
        + if distance == 0 { 30 } else if distance < radius * radius { 100 } else { 195 }
    )
  })
}

// Prints the best of several runs, each of which includes loading the frame.
fn time<E>(name: Str, work: fn() -> Int fails E) fails E {
  began = Clock.monotonic()
  var best = 24h, cycles = 0
  while Clock.monotonic() - began < 500ms {
    start = Clock.monotonic()
    cycles = work()
    best = min(best, Clock.monotonic() - start)
  }

  milliseconds = (best.float_seconds() * 1000.0).to_fixed(3)
  Console.print("  {name.pad_end(12)}{milliseconds.pad_start(10)} ms, {cycles} cycles")
}
