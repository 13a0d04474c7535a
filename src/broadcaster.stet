// Carries the controller's steps to the array, and notices when they've begun to go around a loop.
//
// What it notices is only a guess at the steps to come. Each is checked against the guess, and the
// loop ends at the first segment that differs.

import ./array { Array }
import ./frame { Frame }
import ./history { History }
import ./repetition { Repetition }
import ./step { RegisterSet, Step }

pub type Broadcaster {
  // The steps since the last response, and what's live at each.
  pending: List<Step> = [],
  live: List<RegisterSet> = [],
  history: History = History(),
  repetition: Repetition? = none,
}

// This only bounds the memory that a loop without responses takes.
const max_pending = 1024

pub fn Broadcaster.new() -> Broadcaster { Broadcaster {} }

// Returns whether any cell responded to the step, which is at the address `at` in the program.
pub fn Broadcaster.send(
  edit self,
  step: Step,
  at: Int,
  live: RegisterSet,
  edit cells: Array<any Frame>,
) -> Bool {
  @pending.push(step)
  @live.push(live)
  if step.effect is :respond { return @respond(at, edit cells) }
  if @pending.size > max_pending { _ = @catch_up(edit cells) }
  false
}

fn Broadcaster.respond(edit self, at: Int, edit cells: Array<any Frame>) -> Bool {
  @history.add(at, @pending)
  if @repetition is none {
    for pass in @history.guesses() {
      @repetition = cells.begin_loop(pass)
      if @repetition is not none { break }
    }
  }

  if edit @repetition is some(repetition) and repetition.segments[repetition.position] == @pending {
    @pending.clear()
    @live.clear()
    @history.note_loop()
    responded = cells.continue_loop(edit repetition)
    if cells.quieter_pass(edit repetition) is some(pass) {
      _ = @catch_up(edit cells)
      @repetition = cells.begin_loop(pass)
    }

    return responded
  }

  @catch_up(edit cells)
}

// Brings the array up to date, and returns whether any cell responded to the last step.
pub fn Broadcaster.catch_up(edit self, edit cells: Array<any Frame>) -> Bool {
  if @repetition.take() is some(repetition) { cells.end_loop(repetition, @live.first() else 0) }
  var responded = false
  for i, step in @pending { responded = cells.broadcast(step, @live[i]) }
  @pending.clear()
  @live.clear()
  responded
}
