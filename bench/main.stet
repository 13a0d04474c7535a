// Times the emulator on panels of the usual sizes, and on some that are tiny or thin.

import random
import ../demo/routines
import ../instruction { Formula, Instruction, assemble, north, own, south }
import ../pixelarray { Grid, Machine, inspect, mark }
import ../tests/plain
import ../truth { a, b, carry, majority }

const sizes = [
  (8, 8),
  (320, 240),
  (1920, 1080),
  (3840, 2160),
  (7680, 4320),
  (1, 100_000),
  (100_000, 1),
]

const max_cycles = 100_000

fn main() {
  for (width, height) in sizes {
    frame = stained_frame(width, height)
    grid = Grid(width, height, frame)
    Console.print("{width} by {height}")
    time_loading(grid)
    time_inspection("stuck", stuck(), grid)
    time_inspection("stains", stains(), grid)
    time_inspection("sums", sums(), grid)
    time_inspection("ripple", ripple(), grid)
    time_inspection("storm", storm(), grid)
    time_inspection("leaps", leaps(), grid)
    time_stepping(grid)
    if width * height <= 1920 * 1080 { time_plain_machine(grid) }
  }
}

fn stuck() -> List<Instruction> {
  var program = List<Instruction>()
  routines.find_stuck_pixels(edit program, :bright, 40)
  routines.find_stuck_pixels(edit program, :dark, 40)
  program
}

fn stains() -> List<Instruction> {
  var program = List<Instruction>()
  routines.find_stains(edit program, 70, 125)
  program
}

// Every cell adds its brightness to a total, 50 times. Like `ripple`, it ends with a response,
// since work that nothing reads is never done.
fn sums() -> List<Instruction> {
  add = List.filled_by(8, place => {
    sum = Formula(a ^ b ^ carry, own(place), own(8 + place))
    Instruction.store_and_carry(8 + place, sum, majority(a, b, carry))
  })

  [Instruction.set_counter(50)] + add + [:repeat(1), :jump_if_any(Formula(a, own(15)), 11)]
}

// It keeps every cell changing, and each one needs the last one's whole result.
const stir = Instruction.store(0, Formula(a ^ b, north(0), south(0)))
const has_lowest_bit = Formula(a, own(0))

// A loop that only counts its passes.
fn ripple() -> List<Instruction> {
  [:set_counter(200), stir, :repeat(1), :jump_if_any(has_lowest_bit, 4)]
}

// It asks for a response on every pass, so it's run in rounds, but no tile ever sleeps.
fn storm() -> List<Instruction> {
  [:set_counter(200), stir, :jump_if_none(has_lowest_bit, 4), :repeat(1)]
}

// It asks for a response on every pass too, but follows too many links to be run in rounds.
fn leaps() -> List<Instruction> {
  [Instruction.set_counter(40)]
    + List.filled(5, stir)
    + [:jump_if_none(has_lowest_bit, 8), :repeat(1)]
}

fn time_loading(grid: Grid) {
  time("load", () => Machine(grid).run(assemble([:halt]), 1))
  time("read back", () => {
    if Machine(grid).read(0) != grid.brightness { panic("the frame changed") }
    0
  })
}

fn time_inspection(name: Str, program: [Instruction], grid: Grid) {
  words = assemble(program)
  time(name, () => inspect(words, grid, max_cycles).cycles)
}

// Runs one word at a time, and lists the marks after each.
fn time_stepping(grid: Grid) {
  program = stuck()
  time("stepping", () => {
    var machine = Machine(grid), cycles = 0
    for word in assemble(program) {
      cycles += machine.run([word], 1)
      _ = machine.cells_with(mark)
    }

    cycles
  })
}

fn time_plain_machine(grid: Grid) {
  program = stuck()
  time("plain stuck", () => {
    var model = plain.Machine(grid.width, grid.height, grid.brightness)
    model.run(program, max_cycles, false) else panic("the routine has no loops")
  })
}

// A noisy gray frame, with one stain whose radius is a twentieth of the height.
fn stained_frame(width: Size, height: Size) -> List<u8> {
  var rng = random.new(1)
  radius = height / 20
  List.filled_by(width * height, i => {
    (dx, dy) = (i % width - width / 3, i / width - height / 2)
    distance = dx * dx + dy * dy
    u8(
      rng.below(10)
        + if distance == 0 { 30 } else if distance < radius * radius { 100 } else { 195 }
    )
  })
}

// Prints the best of several runs, each of which includes loading the frame.
fn time<E>(name: Str, work: fn() -> Int fails E) fails E {
  began = Clock.monotonic()
  var best = 24h, cycles = 0
  while Clock.monotonic() - began < 500ms {
    start = Clock.monotonic()
    cycles = work()
    best = min(best, Clock.monotonic() - start)
  }

  milliseconds = (best.float_seconds() * 1000.0).to_fixed(3)
  Console.print("  {name.pad_end(12)}{milliseconds.pad_start(10)} ms, {cycles} cycles")
}
