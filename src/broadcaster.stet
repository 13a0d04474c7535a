// Carries the controller's steps to the array, and notices when they've begun to go around a loop.
//
// What it notices is only a guess at the steps to come. Each is checked against the guess, and the
// loop ends at the first segment that differs.

import ./array { Array }
import ./frame { Frame }
import ./repetition { Repetition, Segment, max_segments }
import ./step { RegisterSet, Step }

pub type Broadcaster {
  // The steps since the last response, and what's live at each.
  pending: List<Step> = [],
  live: List<RegisterSet> = [],
  // The last few segments, oldest first.
  history: List<Sent> = [],
  repetition: Repetition? = none,
}

// `at` is the address of the word that asked for the response.
type Sent { at: Int, segment: Segment }

// This only bounds the memory that a loop without responses takes.
const max_pending = 1024

pub fn Broadcaster.new() -> Broadcaster { Broadcaster {} }

// Returns whether any cell responded to the step, which is at the address `at` in the program.
pub fn Broadcaster.send(
  edit self,
  step: Step,
  at: Int,
  live: RegisterSet,
  edit cells: Array<any Frame>,
) -> Bool {
  @pending.push(step)
  @live.push(live)
  if step.effect is :respond { return @respond(at, edit cells) }
  if @pending.size >= max_pending { _ = @catch_up(edit cells) }
  false
}

fn Broadcaster.respond(edit self, at: Int, edit cells: Array<any Frame>) -> Bool {
  if @repetition is none and @history.find_last_where(sent => sent.at == at) is some(last) {
    var segments = @history[last + 1..].map(sent => sent.segment)
    segments.insert(0, @pending)
    @repetition = cells.begin_loop(segments)
    @history.clear()
  }

  if edit @repetition is some(repetition) and repetition.segments[repetition.position] == @pending {
    @pending.clear()
    @live.clear()
    return cells.continue_loop(edit repetition)
  }

  if @history.size == max_segments { @history.remove(0) }
  @history.push(Sent { at, segment: @pending })
  @catch_up(edit cells)
}

// Brings the array up to date, and returns whether any cell responded to the last step.
pub fn Broadcaster.catch_up(edit self, edit cells: Array<any Frame>) -> Bool {
  if @repetition.take() is some(repetition) { cells.end_loop(repetition, @live.first() else 0) }
  var responded = false
  for i, step in @pending { responded = cells.broadcast(step, @live[i]) }
  @pending.clear()
  @live.clear()
  responded
}
