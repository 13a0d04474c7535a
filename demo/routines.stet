// Three defect-finding routines, to copy and change. Each appends its instructions to a program,
// and marks what it finds. All expect the brightness in bits 0 to 7.

import ../instruction { Bit, Formula, Instruction, Link, Operand, east, north, own, south, west }
import ../pixelarray { mark }
import ../truth { Table, a, b, carry, majority, one, zero }

// The memory that the routines use for themselves.
const limit = 8  // Eight bits, from here on.
const in_stain = 16

pub type Stuck = bright | dark

// Marks each pixel that's brighter, or darker, than all four of its neighbors by more than
// `margin`.
pub fn find_stuck_pixels(edit program: List<Instruction>, kind: Stuck, margin: u8) {
  // A dark pixel is a bright one in the negative. The border is as far from the defect as it can
  // be, so that a pixel on an edge is judged by its real neighbors alone.
  (pixel, border) = if kind is :bright { (b, false) } else { (~b, true) }
  program.extend([:set_border(border), :activate(Formula(one)), :set_carry(Formula(one))])

  // limit = pixel - margin. The carry ends up set if that isn't negative.
  for place in 0..8 {
    negated = ~digit(margin, place)
    difference = Formula(pixel ^ negated ^ carry, b: own(place))
    program.push(:store_and_carry(limit + place, difference, majority(pixel, negated, carry)))
  }

  // A cell that fails a test becomes inactive. It then keeps its carry of zero, and so stays out.
  program.push(:activate(Formula(carry)))
  for link in [Link.north, :east, :south, :west] {
    // carry = limit > neighbor
    program.push(:set_carry(Formula(zero)))
    for place in 0..8 {
      neighbor = Operand { link, bit: place }
      program.push(:set_carry(Formula(majority(a, ~pixel, carry), own(limit + place), neighbor)))
    }

    program.push(:activate(Formula(carry)))
  }

  program.push(:store(mark, Formula(one)))
}

// Marks each pixel that's brighter than `level`, whatever its neighbors show.
pub fn find_bright_pixels(edit program: List<Instruction>, level: u8) {
  program.push(:activate(Formula(one)))
  set_carry_if(edit program, :above, level)
  program.push(:store(mark, Formula(a | carry, own(mark))))
}

// Marks each connected patch of pixels that are darker than `fringe`, if one of them is also darker
// than `core`. A faint shadow with no core is left alone.
pub fn find_stains(edit program: List<Instruction>, core: u8, fringe: u8) {
  program.extend([:set_border(false), :activate(Formula(one))])
  set_carry_if(edit program, :below, min(core, fringe))
  program.push(:store(in_stain, Formula(carry)))
  set_carry_if(edit program, :below, fringe)
  program.push(:activate(Formula(carry)))
  spread(edit program, in_stain)
  program.push(:store(mark, Formula(a | b, own(mark), own(in_stain))))
}

// Spreads a bit through the active cells, until none responds that it has just gained it.
pub fn spread(edit program: List<Instruction>, bit: Bit) {
  again = program.size
  program.append(grow_once(bit))
  program.push(:jump_if_any(Formula(carry), again))
}

// Sets a bit in each active cell that has a neighbor with it, and leaves the carry set in those
// that have just gained it. It follows one link each way.
pub fn grow_once(bit: Bit) -> List<Instruction> {
  [
    :set_carry(Formula(a | b, north(bit), south(bit))),
    :set_carry(Formula(a | b | carry, east(bit), west(bit))),
    :store_and_carry(bit, Formula(a | carry, own(bit)), carry & ~a),
  ]
}

pub type Comparison = above | below

// Sets each active cell's carry to whether a number in its memory is above a level, or below it.
// The number is the brightness, unless you say where another starts and how many bits it has.
pub fn set_carry_if(
  edit program: List<Instruction>,
  comparison: Comparison,
  level: Int,
  start: Bit = 0,
  bits: Size = 8,
) {
  program.push(:set_carry(Formula(zero)))
  for place in 0..bits {
    table = match comparison {
      :above => majority(a, ~digit(level, place), carry)
      :below => majority(~a, digit(level, place), carry)
    }

    program.push(:set_carry(Formula(table, own(start + place))))
  }
}

// A number that every cell needs is broadcast inside the truth tables, a bit at a time.
pub fn digit(number: Int, place: Int) -> Table {
  if (number >> place) & 1 == 1 { one } else { zero }
}
