// The routines that a production lot is run through. They leave the defects marked.

import ../demo/routines { digit, find_stuck_pixels }
import ../instruction { Formula, Instruction, Link, Operand, east, north, own, south, west }
import ../pixelarray { mark }
import ../truth { Table, a, b, carry, majority, one, zero }

// Where the caller loads the reference frame.
pub const reference = 8

// What a panel shows when there's no reference frame to say so.
pub const gray: u8 = 150

// Where the routines leave each pixel's difference from the reference, in eight bits.
pub const deviation = 16

const row_sum = 24   // Ten bits.
const area_sum = 34  // Twelve bits.
const faint = 46

// Each routine is a whole program, and they're run in order.
pub fn each_routine(has_reference: Bool) -> List<List<Instruction>> {
  List.filled_by(routine_count, number => {
    var program = List<Instruction>()
    add_routine(edit program, number, has_reference)
    program
  })
}

// The same routines as one program.
pub fn whole_program(has_reference: Bool) -> List<Instruction> {
  var program = List<Instruction>()
  for number in 0..routine_count { add_routine(edit program, number, has_reference) }
  program
}

const routine_count = 5

fn add_routine(edit program: List<Instruction>, number: Int, has_reference: Bool) {
  match number {
    0 => subtract(edit program, has_reference)
    1 => add_up_neighborhood(edit program)
    2 => for kind in routines.Stuck.all { find_stuck_pixels(edit program, kind, 40) }
    3 => classify(edit program)
    else => grow(edit program)
  }
}

// deviation = |pixel - reference|
fn subtract(edit program: List<Instruction>, has_reference: Bool) {
  program.extend([:activate(Formula(one)), :set_carry(Formula(one))])
  for place in 0..8 {
    negated = if has_reference { ~b } else { ~digit(gray, place) }
    difference = Formula(a ^ negated ^ carry, own(place), own(reference + place))
    program.push(:store_and_carry(deviation + place, difference, majority(a, negated, carry)))
  }

  program.extend([:activate(Formula(~carry)), :set_carry(Formula(one))])
  for bit in deviation..deviation + 8 {
    program.push(:store_and_carry(bit, Formula(~a ^ carry, own(bit)), ~a & carry))
  }
}

// area_sum = the deviations of three by three cells
fn add_up_neighborhood(edit program: List<Instruction>) {
  program.extend([:set_border(false), :activate(Formula(one))])
  add(edit program, row_sum, west(deviation), 8, east(deviation), 8)
  add(edit program, row_sum, own(row_sum), 9, own(deviation), 8)
  add(edit program, area_sum, north(row_sum), 10, south(row_sum), 10)
  add(edit program, area_sum, own(area_sum), 11, own(row_sum), 10)
}

// Each operand is the lowest bit of a number, and the first number is at least as long.
fn add(
  edit program: List<Instruction>,
  sum: Int,
  first: Operand,
  first_bits: Int,
  second: Operand,
  second_bits: Int,
) {
  program.push(:set_carry(Formula(zero)))
  for place in 0..first_bits {
    addend: Table = if place < second_bits { b } else { zero }
    formula = Formula(a ^ addend ^ carry, higher(first, place), higher(second, place))
    program.push(:store_and_carry(sum + place, formula, majority(a, addend, carry)))
  }

  program.push(:store(sum + first_bits, Formula(carry)))
}

fn higher(operand: Operand, places: Int) -> Operand {
  Operand { ..operand, bit: operand.bit + places }
}

// A cell is faint if it or its neighborhood deviates a little. It's marked as strong if its
// neighborhood deviates a lot, and no less than those of its four neighbors.
fn classify(edit program: List<Instruction>) {
  program.extend([:set_border(false), :activate(Formula(one))])
  set_carry_if_above(edit program, deviation, 8, 10)
  program.push(:store(faint, Formula(carry)))
  set_carry_if_above(edit program, area_sum, 12, 90)
  program.push(:store(faint, Formula(a | carry, own(faint))))

  is_peak = row_sum
  program.push(:store(is_peak, Formula(one)))
  for link in [Link.north, :east, :south, :west] {
    program.push(:set_carry(Formula(one)))
    for bit in area_sum..area_sum + 12 {
      program.push(:set_carry(Formula(majority(a, ~b, carry), own(bit), Operand { link, bit })))
    }

    program.push(:store(is_peak, Formula(a & carry, own(is_peak))))
  }

  set_carry_if_above(edit program, area_sum, 12, 400)
  program.push(:store(mark, Formula(a | (b & carry), own(mark), own(is_peak))))
}

fn set_carry_if_above(edit program: List<Instruction>, start: Int, bits: Int, level: Int) {
  program.push(:set_carry(Formula(zero)))
  for place in 0..bits {
    limit = digit(level, place)
    program.push(:set_carry(Formula(majority(a, ~limit, carry), own(start + place))))
  }
}

// The marks spread through the faint cells, until none responds that it has just been marked.
fn grow(edit program: List<Instruction>) {
  program.extend([:set_border(false), :activate(Formula(a, own(faint)))])
  again = program.size
  program.extend([
    :set_carry(Formula(a | b, north(mark), south(mark))),
    :set_carry(Formula(a | b | carry, east(mark), west(mark))),
    :store_and_carry(mark, Formula(a | carry, own(mark)), carry & ~a),
    :jump_if_any(Formula(carry), again),
  ])
}
