// What the controller broadcasts to the cells.

import ../instruction { Bit, Formula, Operand }
import ../truth { Table }

// Every cell works out the formula, and the effect says what becomes of its value.
pub data Step { formula: Formula, effect: Effect }

pub type Effect = store(Bit) | set_carry | store_and_carry(Bit, Table) | activate | respond

// Whether this step reads, from another row, the bit that an earlier one writes.
fn Step.waits_for(self, earlier: Step) -> Bool {
  match earlier.effect {
    :store(bit) | :store_and_carry(bit, _) => {
      (is_vertical(@formula.a) and @formula.a.bit == bit)
        or (is_vertical(@formula.b) and @formula.b.bit == bit)
    }
    :set_carry | :activate | :respond => false
  }
}

// A band has whole rows, so only these links can lead into another band.
fn is_vertical(operand: Operand) -> Bool { operand.link is :north | :south }

// A run of steps that one band can finish before the next band starts, while its planes are still
// in the cache. That's so if no step needs another row's bit that an earlier step has written.
pub type Batch {
  pub readonly border: Bool,
  pub readonly steps: List<Step> = [],
  // The steps' north and south operands, without repeats.
  pub readonly vertical_operands: List<Operand> = [],
  pub readonly activates: Bool = false,
}
  claim every later in 0..@steps.size {
    every earlier in 0..later { not @steps[later].waits_for(@steps[earlier]) }
  }

// This only bounds the memory that a long loop takes. A full batch is run, and another is begun.
const max_batch_steps = 128

pub fn Batch.new(border: Bool) -> Batch { Batch { border } }

// Returns false, and changes nothing, if the step has to wait for the next batch.
pub fn Batch.add(edit self, step: Step) -> Bool {
  claim @steps == if result { old @steps + [step] } else { old @steps }
  claim if (old @steps).is_empty() { result }

  if @steps.size >= max_batch_steps or @steps.any(earlier => step.waits_for(earlier)) {
    return false
  }

  @steps.push(step)
  if step.effect is :activate { @activates = true }
  for operand in [step.formula.a, step.formula.b] {
    if is_vertical(operand) { @vertical_operands.push_unique(operand) }
  }

  true
}
