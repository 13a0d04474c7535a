// A loop is run ahead of the controller, on a guess at its steps. In these programs the guess is
// nearly right, or the loop is one that random programs seldom make.

import ../instruction { Formula, Instruction, east, own, west }
import ../src/array
import ../src/controller
import ../src/grid { Grid }
import ../truth { a, b, carry, one, zero }
import ./twins { Twins }

// Runs a program on one row of cells, and on the plain machine.
fn compare(pixels: [u8], program: [Instruction], max_cycles: Size) {
  var both = Twins(pixels.size, 1, pixels)
  expect both.run(program, max_cycles) succeeds
  expect both.compare_flags() succeeds
}

// One cell is set, some way before a seam.
const speck = List.filled_by(80, x => u8(x == 45))

const move = Instruction.store(0, Formula(a, west(0)))

// Asks for a response, and goes on to `next` whatever it is.
fn ask(next: Int) -> Instruction { :jump_if_any(Formula(a, own(0)), next) }

test "a loop whose border changes partway is run with the new one" {
  program: List<Instruction> = [
    :set_counter(each(3..8)),
    move,
    ask(3),
    :repeat(1),
    :set_border(true),
    :jump(0),
  ]
  compare(speck, program, 70)
}

test "a loop that takes another branch of the same length does that branch's steps" {
  program: List<Instruction> = [
    :set_counter(each(3..8)),
    move,
    ask(3),
    :repeat(1),
    :store(0, Formula(a, east(0))),
    :jump(2),
  ]

  compare(speck, program, 50)
}

test "a loop may be cut short at any cycle, and keeps the activity that it had just set" {
  program: List<Instruction> = [
    move,
    :activate(Formula(a, own(0))),
    :set_carry(Formula(~carry)),
    ask(4),
    :activate(Formula(one)),
    ask(6),
    :jump(0),
  ]

  compare(speck, program, each(14..64))
}

test "a change that's only in the activity flags keeps a tile awake" {
  // Each pass moves the flags one cell along, by way of a bit that it clears again.
  program: List<Instruction> = [
    :activate(Formula(a, own(0))),
    :store(1, Formula(one)),
    :activate(Formula(one)),
    :store(2, Formula(a, west(1))),
    :store(1, Formula(zero)),
    :activate(Formula(a, own(2))),
    :store(2, Formula(zero)),
    :jump_if_any(Formula(one), 1),
  ]

  compare(speck, program, each(100, 300))
}

test "a change in any one of a loop's many variables keeps a tile awake" {
  moving = each(0..8)
  var program = List.filled_by(8, bit => {
    Instruction.store(
      bit,
      if bit == moving { Formula(a, west(bit)) } else { Formula(a & b, own(bit), own(moving)) },
    )
  })

  program.extend([:jump_if_any(Formula(a, own(moving)), 0)])
  compare(speck.map(pixel => pixel << moving), program, 9 * 20)
}

test "a pass that leaves every bit clear is still a change" {
  // Ones move up a line of bits and off its end, and bit 8 is only set a pass after they've gone.
  length = each(1..6)
  var program = List.filled_by(length, bit => Instruction.store(bit, Formula(one)))
  program.push(:store(8, Formula(~a, own(length - 1))))
  for bit in reverse 1..length { program.push(:store(bit, Formula(a, own(bit - 1)))) }
  program.extend([:store(0, Formula(zero)), :jump_if_none(Formula(a, own(8)), length)])
  compare([0, 0], program, 99)
}

test "a loop may ask for as many responses as a round has room for, or more" {
  asks = each(7..11)
  program = [move] + List.filled_by(asks, i => ask(i + 2)) + [:jump_if_any(Formula(a, own(0)), 0)]
  compare(speck, program, 500)
}

test "a loop that asks for no response loses none of its steps, however long it runs" {
  count: List<Instruction> = [
    :set_counter(700),
    :store(2, Formula(a ^ (b & carry), own(2), own(1))),
    :store_and_carry(1, Formula(a ^ carry, own(1)), ~carry),
    :store(3, Formula(a ^ b, own(3), own(2))),
    :repeat(1),
  ]

  compare([0, 2, 4, 6], count, 9999)
}

test "a lone cell's response is seen from the last of many tiles" {
  width = 56 * 150
  var pixels = List.filled(width, u8(0b10))
  pixels[width - 9] = 0b11

  // Every cell blinks, so that no tile sleeps, and the speck leaves the grid after nine moves.
  program: List<Instruction> = [
    move,
    :store(1, Formula(~a, own(1))),
    :jump_if_any(Formula(a, own(0)), 0),
  ]
  var cells = array.borrowing(Grid(width, 1, pixels))
  expect controller.run(program, edit cells, 99, false) == 9 * 3
}
