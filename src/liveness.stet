// Guesses which registers are worth storing when the array has to compute.
//
// A register that isn't stored keeps its gates, and is computed if it's ever read. So a bad guess
// costs time or memory, and never changes an answer.

import ../instruction { Instruction }
import ../truth
import ./step { RegisterSet, Step }

// For each word of a program, returns the registers that it or a later word reads before they're
// overwritten.
pub fn live_registers(program: [Instruction]) -> List<RegisterSet> {
  accesses = find_accesses(program)
  var live = List.filled(program.size + 1, RegisterSet(0))

  // The second sweep carries what a loop's first words read around to its last ones.
  for _ in 0..2 {
    for at, current in reverse program {
      later = match current {
        :halt => 0
        :jump(to) => live[to]
        :jump_if_any(_, to) | :jump_if_none(_, to) | :repeat(to) => live[at + 1] | live[to]
        :store(_, _) | :set_carry(_) | :store_and_carry(_, _, _) | :activate(_) => live[at + 1]
        :set_counter(_) | :set_border(_) => live[at + 1]
      }

      live[at] = accesses[at].reads | (later & ~accesses[at].overwrites)
    }
  }

  live
}

data Access { reads: RegisterSet = 0, overwrites: RegisterSet = 0 }

// A store only overwrites a register if every cell is active. That's assumed from the start of the
// program, and then judged by the nearest `activate` above.
fn find_accesses(program: [Instruction]) -> List<Access> {
  var all_are_active = true
  program.map(current => {
    step = Step.of(current, false) else return Access {}
    if step.effect is :activate { all_are_active = step.table == truth.one }
    overwrites = all_are_active or step.effect is :activate
    Access { reads: step.reads(), overwrites: if overwrites { step.writes() } else { 0 } }
  })
}
