// What the controller broadcasts to the cells.

import ../instruction { Bit, Formula, Instruction, Operand, filler, memory_bits }
import ../truth { Table }
import ./logic { depends_on }

// A register is one bit of every cell's state. The memory bits come first.
pub const carry_flag = memory_bits
pub const activity_flag = memory_bits + 1
pub const register_count = memory_bits + 2

// Has a bit for each register.
pub type RegisterSet = u64

pub fn only(register: Int) -> RegisterSet { RegisterSet(1) << register }

// Every cell works out the table for the operands, and the effect says what becomes of its value.
pub data Step { table: Table, a: Operand, b: Operand, effect: Effect, border: Bool }

pub type Effect = store(Bit) | set_carry | store_and_carry(Bit, Table) | activate | respond

// An operand that makes no difference is dropped, so that its link takes up no room in a margin.
pub fn Step.new(formula: Formula, effect: Effect, border: Bool) -> Step {
  var step = Step { table: formula.table, a: filler, b: filler, effect, border }
  if step.uses_input(0) { step.a = formula.a else filler }
  if step.uses_input(1) { step.b = formula.b else filler }
  step
}

// Whether either of its tables depends on one of their three inputs.
fn Step.uses_input(self, position: Int) -> Bool {
  require 0 <= position < 3

  depends_on(@table, position)
    or (@effect is :store_and_carry(_, table) and depends_on(table, position))
}

// Returns none for an instruction that only the controller carries out.
pub fn Step.of(instruction: Instruction, border: Bool) -> Step? {
  match instruction {
    :store(bit, formula) => Step(formula, :store(bit), border)
    :set_carry(formula) => Step(formula, :set_carry, border)
    :store_and_carry(bit, formula, table) => Step(formula, :store_and_carry(bit, table), border)
    :activate(formula) => Step(formula, :activate, border)
    :jump_if_any(formula, _) | :jump_if_none(formula, _) => Step(formula, :respond, border)
    :halt | :jump(_) | :set_counter(_) | :repeat(_) | :set_border(_) => none
  }
}

// The registers on which what the step does depends.
pub fn Step.reads(self) -> RegisterSet {
  var reads: RegisterSet = if @effect is :activate { 0 } else { only(activity_flag) }
  for position, register in [Int(@a.bit), @b.bit, carry_flag] {
    if @uses_input(position) { reads |= only(register) }
  }

  reads
}

pub fn Step.writes(self) -> RegisterSet {
  match @effect {
    :store(bit) => only(bit)
    :set_carry => only(carry_flag)
    :store_and_carry(bit, _) => only(bit) | only(carry_flag)
    :activate => only(activity_flag)
    :respond => 0
  }
}
