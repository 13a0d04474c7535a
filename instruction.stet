// The machine's instructions, and the 64-bit words that stand for them.
//
// Written in hexadecimal, a word is O_TT_LAA_LBB_XXXXXXX:
//
//   O        the opcode
//   TT       a formula's truth table
//   LAA      its operand a: a link, and then a memory bit
//   LBB      its operand b
//   XXXXXXX  the argument, which is an address, a count, a border value or a place to store
//
// The fields that an instruction doesn't use are zero.

pub module

must not panic

part src/proofs/instruction

import ./src/logic { depends_on, look_up }
import ./truth { Table }

pub const memory_bits = 48

// One of a cell's memory bits.
pub type Bit = Int where 0 <= it < memory_bits

// The position of a word in a program. The program's size is an address too, and ends the run.
pub type Address = Int where 0 <= it < 1 << 28

pub type Count = Int where 0 <= it < 1 << 28

// North is the row above, and west is the column to the left.
pub type Link = own | north | east | south | west

// A memory bit of the cell itself, or of one of its neighbors.
pub data Operand { link: Link, bit: Bit }

pub fn own(bit: Bit) -> Operand { Operand { link: :own, bit } }
pub fn north(bit: Bit) -> Operand { Operand { link: :north, bit } }
pub fn east(bit: Bit) -> Operand { Operand { link: :east, bit } }
pub fn south(bit: Bit) -> Operand { Operand { link: :south, bit } }
pub fn west(bit: Bit) -> Operand { Operand { link: :west, bit } }

// What each cell computes. An operand can be left out if none of its instruction's tables
// depends on it.
pub data Formula { table: Table, a: Operand?, b: Operand? }

pub fn Formula.new(table: Table, a: Operand? = none, b: Operand? = none) -> Formula {
  Formula { table, a, b }
}

// A formula has just the operands that it was given, so `encode` can see which were left out.
pub proof fn operands_are_as_given(table: Table, first: Operand, second: Operand) {
  claim Formula(table) == Formula { table, a: none, b: none }
  claim Formula(table, first) == Formula { table, a: first, b: none }
  claim Formula(table, b: second) == Formula { table, a: none, b: second }
  claim Formula(table, first, second) == Formula { table, a: first, b: second }
}

// A word always has two operands, so this takes the place of one that was left out.
internal const filler = own(0)

pub type Instruction =
  | halt
  // Each active cell stores the formula's value in a memory bit.
  | store(Bit, Formula)
  // Each active cell sets its carry to the formula's value.
  | set_carry(Formula)
  // Does both at once. The second table gives the new carry, from the same three inputs.
  | store_and_carry(Bit, Formula, Table)
  // Every cell, active or not, becomes active if the formula is true, and inactive if it isn't.
  | activate(Formula)
  // A cell responds if it's active and the formula is true.
  | jump_if_any(Formula, Address)
  | jump_if_none(Formula, Address)
  | jump(Address)
  | set_counter(Count)
  // Takes one from the controller's counter unless it's zero, and jumps if it's still above zero.
  | repeat(Address)
  // Chooses what a link reads where it leads off the grid.
  | set_border(Bool)

pub type OperandName = a | b

// One of an instruction's tables depends on an operand that its formula left out. `at` is the
// instruction's position, if it was in a list.
pub data MissingOperand { operand: OperandName, at: Size? = none }

MissingOperand is Shown {
  fn text(self) -> Text {
    which = if @at is some(at) { "instruction {at}" } else { "the instruction" }
    "{which} depends on operand {@operand.name}, which was left out"
  }
}

// Returns the program words for a list of instructions, unless `encode` refuses one.
pub fn assemble(instructions: [Instruction]) -> List<u64> fails MissingOperand {
  claim succeeds == every each in instructions { not lacks(each, :a) and not lacks(each, :b) }
  claim if fails MissingOperand { operand, at } {
    at is some(position) and position < instructions.size and lacks(instructions[position], operand)
  }

  claim if succeeds {
    result.size == instructions.size
      and every at, word in result { decode(word) == filled_in(instructions[at]) }
  }

  var words = List<u64>()
  for at, each in instructions {
    word = encode(each) catch missing { fail MissingOperand { ..missing, at } }
    words.push(word)
  }

  words
}

// Refuses an instruction if either of its tables depends on an operand that was left out.
pub fn encode(instruction: Instruction) -> u64 fails MissingOperand {
  claim fails == (lacks(instruction, :a) or lacks(instruction, :b))
  claim if fails MissingOperand { operand, .. } { lacks(instruction, operand) }
  claim if succeeds { decode(result) == filled_in(instruction) }

  // No bit that the caller didn't name can change what a cell computes.
  claim if succeeds {
    every formula in formulas(instruction) { formula.ignores_unnamed_bits() }
  }

  match instruction {
    :halt => 0
    :store(bit, formula) => join(0x1, formula, bit)
    :set_carry(formula) => join(0x2, formula, 0)
    :store_and_carry(bit, formula, table) => {
      formula.check_operands_for(table)
      join(0x3, formula, Int(table) * 256 + bit)
    }
    :activate(formula) => join(0x4, formula, 0)
    :jump_if_any(formula, address) => join(0x5, formula, address)
    :jump_if_none(formula, address) => join(0x6, formula, address)
    :jump(address) => join(0x7, no_formula, address)
    :set_counter(count) => join(0x8, no_formula, count)
    :repeat(address) => join(0x9, no_formula, address)
    :set_border(border) => join(0xa, no_formula, Int(border))
  }
}

// Returns none for a word that isn't exactly some instruction's. Stray bits in an unused field mean
// that the word is damaged or meant for another machine, so its other fields can't be trusted.
pub fn decode(word: u64) -> Instruction? {
  formula = try decode_formula(word)
  argument = Int(word & 0xfff_ffff)
  match word >> 60 {
    0x0 if word == 0 => :halt
    0x1 => :store(try Bit.of(argument), formula)
    0x2 if argument == 0 => :set_carry(formula)
    0x3 => :store_and_carry(try Bit.of(argument % 256), formula, try u8.of(argument / 256))
    0x4 if argument == 0 => :activate(formula)
    0x5 => :jump_if_any(formula, argument)
    0x6 => :jump_if_none(formula, argument)
    0x7 if formula == no_formula => :jump(argument)
    0x8 if formula == no_formula => :set_counter(argument)
    0x9 if formula == no_formula => :repeat(argument)
    0xa if formula == no_formula and argument <= 1 => :set_border(argument == 1)
    else => none
  }
}

// No two words stand for the same instruction, so no bit of a word is ignored.
pub proof fn every_bit_counts(word: u64) {
  claim if decode(word) is some(instruction) { encode(instruction) == word }
}

const no_formula = Formula(truth.zero, filler, filler)

type Opcode = Int where 0 <= it < 16

fn join(opcode: Opcode, formula: Formula, argument: Address) -> u64 fails MissingOperand {
  formula.check_operands_for(formula.table)
  (u64(opcode) << 60)
    | (u64(formula.table) << 52)
    | (encode_operand(formula.a else filler) << 40)
    | (encode_operand(formula.b else filler) << 28)
    | u64(argument)
}

// A table that depended on the filler would read bit 0, whose noise gives marks that look real.
fn Formula.check_operands_for(self, table: Table) fails MissingOperand {
  claim fails == ((@a is none and matters(table, :a)) or (@b is none and matters(table, :b)))
  claim if fails MissingOperand { operand, .. } { matters(table, operand) }

  if @a is none and depends_on(table, 0) { fail MissingOperand { operand: :a } }
  if @b is none and depends_on(table, 1) { fail MissingOperand { operand: :b } }
}

fn encode_operand(operand: Operand) -> u64 { u64(Int(operand.link) * 256 + operand.bit) }

fn decode_formula(word: u64) -> Formula? {
  Formula {
    table: u8.wrap(word >> 52),
    a: try decode_operand((word >> 40) & 0xfff),
    b: try decode_operand((word >> 28) & 0xfff),
  }
}

fn decode_operand(field: u64) -> Operand? {
  Operand { link: try Link.all.get(Int(field >> 8)), bit: try Bit.of(field & 0xff) }
}
