// The routines that a production lot is run through. They leave the defects marked.
//
// They're here to be timed, and not copied: they can miss a bright pair of pixels, or a bright row.

import ../demo/routines { Stuck, digit, find_stuck_pixels, set_carry_if, spread }
import ../instruction { Formula, Instruction, Link, Operand, east, north, own, south, west }
import ../pixelarray { mark }
import ../truth { Table, a, b, carry, majority, one, zero }

// Where the caller loads the reference frame.
pub const reference = 8

// What a panel shows when there's no reference frame to say so.
pub const gray: u8 = 150

// Where the routines leave each pixel's difference from the reference, in eight bits.
pub const deviation = 16

const row_sum = 24   // Ten bits.
const area_sum = 34  // Twelve bits.
const faint = 46

// They're run in this order.
type Routine = subtract | add_up_neighborhood | find_stuck_pixels | classify | spread_marks

// Each routine as a whole program of its own.
pub fn each_routine(has_reference: Bool) -> List<List<Instruction>> {
  Routine.all.map(routine => {
    var program = List<Instruction>()
    add_routine(edit program, routine, has_reference)
    program
  })
}

// The same routines as one program.
pub fn whole_program(has_reference: Bool) -> List<Instruction> {
  var program = List<Instruction>()
  for routine in Routine.all { add_routine(edit program, routine, has_reference) }
  program
}

fn add_routine(edit program: List<Instruction>, routine: Routine, has_reference: Bool) {
  match routine {
    :subtract => subtract(edit program, has_reference)
    :add_up_neighborhood => add_up_neighborhood(edit program)
    :find_stuck_pixels => for kind in Stuck.all { find_stuck_pixels(edit program, kind, 40) }
    :classify => classify(edit program)
    :spread_marks => spread_marks(edit program)
  }
}

// deviation = |pixel - reference|
fn subtract(edit program: List<Instruction>, has_reference: Bool) {
  program.extend([:activate(Formula(one)), :set_carry(Formula(one))])
  for place in 0..8 {
    negated = if has_reference { ~b } else { ~digit(gray, place) }
    difference = Formula(a ^ negated ^ carry, own(place), own(reference + place))
    program.push(:store_and_carry(deviation + place, difference, majority(a, negated, carry)))
  }

  program.extend([:activate(Formula(~carry)), :set_carry(Formula(one))])
  for bit in deviation..deviation + 8 {
    program.push(:store_and_carry(bit, Formula(~a ^ carry, own(bit)), ~a & carry))
  }
}

// area_sum = the deviations of three by three cells
fn add_up_neighborhood(edit program: List<Instruction>) {
  program.extend([:set_border(false), :activate(Formula(one))])
  add(edit program, row_sum, west(deviation), 8, east(deviation), 8)
  add(edit program, row_sum, own(row_sum), 9, own(deviation), 8)
  add(edit program, area_sum, north(row_sum), 10, south(row_sum), 10)
  add(edit program, area_sum, own(area_sum), 11, own(row_sum), 10)
}

// Each operand is the lowest bit of a number, and the first number is at least as long.
fn add(
  edit program: List<Instruction>,
  sum: Int,
  first: Operand,
  first_bits: Int,
  second: Operand,
  second_bits: Int,
) {
  program.push(:set_carry(Formula(zero)))
  for place in 0..first_bits {
    addend: Table = if place < second_bits { b } else { zero }
    formula = Formula(a ^ addend ^ carry, higher(first, place), higher(second, place))
    program.push(:store_and_carry(sum + place, formula, majority(a, addend, carry)))
  }

  program.push(:store(sum + first_bits, Formula(carry)))
}

fn higher(operand: Operand, places: Int) -> Operand {
  Operand { ..operand, bit: operand.bit + places }
}

// A cell is faint if it or its neighborhood deviates a little. It's marked as strong if its
// neighborhood deviates a lot, and no less than those of its four neighbors.
fn classify(edit program: List<Instruction>) {
  program.extend([:set_border(false), :activate(Formula(one))])
  set_carry_if(edit program, :above, 10, start: deviation)
  program.push(:store(faint, Formula(carry)))
  set_carry_if(edit program, :above, 90, start: area_sum, bits: 12)
  program.push(:store(faint, Formula(a | carry, own(faint))))

  is_peak = row_sum
  program.push(:store(is_peak, Formula(one)))
  for link in [Link.north, :east, :south, :west] {
    program.push(:set_carry(Formula(one)))
    for bit in area_sum..area_sum + 12 {
      program.push(:set_carry(Formula(majority(a, ~b, carry), own(bit), Operand { link, bit })))
    }

    program.push(:store(is_peak, Formula(a & carry, own(is_peak))))
  }

  set_carry_if(edit program, :above, 400, start: area_sum, bits: 12)
  program.push(:store(mark, Formula(a | (b & carry), own(mark), own(is_peak))))
}

// The marks spread through the faint cells.
fn spread_marks(edit program: List<Instruction>) {
  program.extend([:set_border(false), :activate(Formula(a, own(faint)))])
  spread(edit program, mark)
}
