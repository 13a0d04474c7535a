// What the controller broadcasts to the cells.

import ../instruction { Bit, Formula }
import ../truth { Table }

// Every cell works out the formula, and the effect says what becomes of its value.
pub data Step { formula: Formula, effect: Effect, border: Bool }

pub type Effect = store(Bit) | set_carry | store_and_carry(Bit, Table) | activate | respond
