// Carries the controller's steps to the array, and notices when they've begun to go around a loop.
//
// What it notices is only a guess at the steps to come. Each is checked against the guess, and the
// loop ends at the first segment that differs.

import ./array { Array }
import ./frame { Frame }
import ./history { History }
import ./repetition { Repetition }
import ./step { RegisterSet, Step }

pub type Broadcaster {
  // The steps since the last response, and what's live at each.
  pending: List<Step> = [],
  live: List<RegisterSet> = [],
  history: History = History(),
  repetition: Repetition? = none,
}

// A longer stretch is sent on to the array, which ends any loop. That bounds the memory that
// `pending` takes. README.md promises that a fast loop may have this many steps before each
// response, so it mustn't be lowered.
const max_steps_before_response = 1024

pub fn Broadcaster.new() -> Broadcaster { Broadcaster {} }

// Returns whether any cell responded to the step, which is at the address `at` in the program.
pub fn Broadcaster.send(
  edit self,
  step: Step,
  at: Int,
  live: RegisterSet,
  edit cells: Array<any Frame>,
) -> Bool {
  @pending.push(step)
  @live.push(live)
  if step.effect is :respond { return @respond(at, edit cells) }
  if @pending.size > max_steps_before_response { _ = @catch_up(edit cells) }
  false
}

// The pending steps are now a whole segment. A loop runs it if one can, and otherwise the array
// takes its steps one by one.
fn Broadcaster.respond(edit self, at: Int, edit cells: Array<any Frame>) -> Bool {
  @history.add(at, @pending)
  if @repetition is none { @begin_guessed_loop(edit cells) }
  responded = @continue_loop(edit cells) else return @catch_up(edit cells)
  @change_to_quieter_pass(edit cells)
  responded
}

// Begins the likeliest loop that can be run in rounds, if there is one.
fn Broadcaster.begin_guessed_loop(edit self, edit cells: Array<any Frame>) {
  for pass in @history.guesses() {
    @repetition = cells.begin_loop(pass)
    if @repetition is not none { return }
  }
}

// Has the loop run the pending segment, and returns whether any cell responded. Returns none if
// there's no loop, or it expects other steps.
fn Broadcaster.continue_loop(edit self, edit cells: Array<any Frame>) -> Bool? {
  edit repetition = @repetition else return none
  if not repetition.expects(@pending) { return none }
  responded = cells.continue_loop(edit repetition)
  @clear_pending()
  @history.note_loop()
  responded
}

// Begins the loop again with another pass, if it has found one that lets more tiles sleep.
fn Broadcaster.change_to_quieter_pass(edit self, edit cells: Array<any Frame>) {
  edit repetition = @repetition else return
  pass = cells.quieter_pass(edit repetition) else return
  @end_loop(edit cells)
  @repetition = cells.begin_loop(pass)
}

fn Broadcaster.end_loop(edit self, edit cells: Array<any Frame>) {
  if @repetition.take() is some(repetition) { cells.end_loop(repetition, @live.first() else 0) }
}

// Brings the array up to date, and returns whether any cell responded to the last step.
pub fn Broadcaster.catch_up(edit self, edit cells: Array<any Frame>) -> Bool {
  @end_loop(edit cells)
  var responded = false
  for i, step in @pending { responded = cells.broadcast(step, @live[i]) }
  @clear_pending()
  responded
}

fn Broadcaster.clear_pending(edit self) {
  @pending.clear()
  @live.clear()
}
