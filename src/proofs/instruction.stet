// The terms in which `encode` says what becomes of an operand that was left out.

part of instruction

// All that an instruction has a cell compute.
spec fn formulas(instruction: Instruction) -> [Formula] {
  match instruction {
    :store(_, formula) | :set_carry(formula) | :activate(formula) => [formula]
    :jump_if_any(formula, _) | :jump_if_none(formula, _) => [formula]
    :store_and_carry(_, formula, table) => [formula, Formula { ..formula, table }]
    :halt | :jump(_) | :set_counter(_) | :repeat(_) | :set_border(_) => []
  }
}

// Whether an operand was left out, though one of the instruction's tables depends on it.
spec fn lacks(instruction: Instruction, operand: OperandName) -> Bool {
  any formula in formulas(instruction) {
    (if operand is :a { formula.a } else { formula.b }) is none and matters(formula.table, operand)
  }
}

// Whether changing an operand alone changes a table's value, for some other operand and carry.
spec fn matters(table: Table, operand: OperandName) -> Bool {
  matters_when(table, operand, false, false)
    or matters_when(table, operand, false, true)
    or matters_when(table, operand, true, false)
    or matters_when(table, operand, true, true)
}

spec fn matters_when(table: Table, operand: OperandName, other: Bool, carry: Bool) -> Bool {
  match operand {
    :a => look_up(table, false, other, carry) != look_up(table, true, other, carry)
    :b => look_up(table, other, false, carry) != look_up(table, other, true, carry)
  }
}

// Whatever is read for an operand that was left out, the value is the same as if nothing had been.
spec fn Formula.ignores_unnamed_bits(self) -> Bool {
  every a: Bool {
    every b: Bool {
      every carry: Bool {
        look_up(@table, a, b, carry)
          == look_up(@table, a and @a is not none, b and @b is not none, carry)
      }
    }
  }
}

// The same instruction, with `own(0)` for each operand that was left out.
fn filled_in(instruction: Instruction) -> Instruction {
  match instruction {
    :store(bit, formula) => :store(bit, formula.filled_in())
    :set_carry(formula) => :set_carry(formula.filled_in())
    :store_and_carry(bit, formula, table) => :store_and_carry(bit, formula.filled_in(), table)
    :activate(formula) => :activate(formula.filled_in())
    :jump_if_any(formula, address) => :jump_if_any(formula.filled_in(), address)
    :jump_if_none(formula, address) => :jump_if_none(formula.filled_in(), address)
    :halt | :jump(_) | :set_counter(_) | :repeat(_) | :set_border(_) => instruction
  }
}

fn Formula.filled_in(self) -> Formula { Formula(@table, @a else own(0), @b else own(0)) }
