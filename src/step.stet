// What the controller broadcasts to the cells.

import ../instruction { Bit, Formula, Operand }
import ../truth { Table }

// Every cell works out the formula, and the effect says what becomes of its value.
pub data Step { formula: Formula, effect: Effect }

pub type Effect = store(Bit) | set_carry | store_and_carry(Bit, Table) | activate | respond

// The operands that come from another row, which may be in another band.
pub fn Step.vertical_operands(self) -> List<Operand> {
  [@formula.a, @formula.b].filter(operand => operand.link is :north | :south)
}
