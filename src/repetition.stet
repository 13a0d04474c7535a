// Runs a loop that the controller keeps going around, on just the tiles where something is
// changing.
//
// If one pass through the loop changes nothing within a margin of a tile, the next passes can't
// change the tile or its responses, until they've followed a margin's worth of links. So the loop
// is run in rounds of that many passes, and a round only visits the tiles that are near a change.
//
// A round is computed ahead of the controller, and is only stored once the controller has gone
// through all of it.

import ../truth { a, b, carry }
import ./frame { Frame }
import ./graph { Graph, Value, all_zeros }
import ./job { Job, Results }
import ./registers { Registers }
import ./step { RegisterSet, Step, only, register_count }
import ./store { Store }
import ./tiling { margin }

// Steps of which the last, and no other, asks for a response.
pub type Segment = List<Step>

// The most that a pass may have, so that a tile's responses in one round fit in a word.
pub const max_segments = 8

// Returns the registers that a pass reads, and those that it writes.
pub fn reads_and_writes(pass: [Segment]) -> (RegisterSet, RegisterSet) {
  var reads: RegisterSet = 0, writes: RegisterSet = 0
  for segment in pass {
    for step in segment {
      (reads, writes) = (reads | step.reads(), writes | step.writes())
    }
  }

  (reads, writes)
}

// A register that the loop writes, and the plane that it's kept in once a round has been stored.
pub data Variable { register: Int, plane: Int }

pub type Repetition {
  // One pass through the loop.
  pub readonly segments: List<Segment>,
  // How many of them the controller has sent in this pass.
  pub readonly position: Int = 0,
  body: Body,
  // The job for the next round, and its number of passes.
  job: Job,
  passes: Int = 1,
  // The passes in every round but the first, which has one, since it may visit the whole grid.
  full_passes: Int,
  has_stored: Bool = false,
  // The tiles that the next round visits.
  awake: List<Int>,
  // For each tile, a bit for each response that it gave in its last pass.
  last_responses: List<u8>,
  // For each segment, how many of the tiles that aren't awake respond to it.
  sleeping_responders: List<Int>,
  round: Round? = none,
  // How many tiles its rounds have visited, and how many that has to be for `quieter_pass` to look.
  pub readonly visits: Int = 0,
  visits_to_look: Int,
}

// A quieter pass is first looked for when the rounds have cost as much as visiting the whole grid
// this many times, and then less and less often, so that looking adds little to a busy loop.
const grids_to_look = 4

// `responses` has a bit for each segment of each pass. `sent` counts the controller's whole passes.
type Round { results: List<Results>, responses: u64, sent: Int = 0 }

// The loop as gates. `registers` is the state after any pass, with each variable in its plane.
type Body {
  steps: List<Step>,
  variables: List<Variable>,
  // The variables whose values matter to the next pass.
  watched: List<Int>,
  gates: Graph,
  registers: Registers,
}
  claim @registers.add_up(@gates)

pub type Start =
  | begun(Repetition)
  // A single pass follows too many links for a tile's margin.
  | too_many_links
  // A pass would fit, but for the links in the gates that its variables start from.
  | needs_room

pub fn Repetition.begin(
  edit store: Store<any Frame>,
  gates: Graph,
  registers: Registers,
  segments: [Segment],
) -> Start {
  require 1 <= segments.size <= max_segments
  proved require registers.add_up(gates)

  (_, writes) = reads_and_writes(segments)
  var body = Body { steps: segments.flatten(), variables: [], watched: [], gates, registers }
  for register in 0..register_count {
    if writes & only(register) == 0 { continue }
    plane = store.new_id()
    body.variables.push(Variable { register, plane })
    body.registers.set(register, body.gates.add(:plane(plane)))
  }

  one_pass = (body.unroll(body.registers, 1) else return :too_many_links).round_job()
  body.watched = body.variables
    .filter(variable => one_pass.compiled.planes.any(fetch => fetch.plane == variable.plane))
    .map(variable => variable.register)

  first = body.unroll(registers, 1) else return :needs_room
  job = first.round_job()
  :begun(Repetition {
    full_passes: body.most_passes(),
    body,
    awake: store.busy_tiles(first.gates, job.outputs),
    job,
    last_responses: List.filled(store.tiling.count(), 0),
    sleeping_responders: List.filled(segments.size, 0),
    visits_to_look: grids_to_look * store.tiling.count(),
    segments,
  })
}

// Some passes as gates: the variables that they leave, the cells that respond to each of their
// segments, and the cells that the last pass changed.
type Unrolled { gates: Graph, variables: List<Value>, responses: List<Value>, changed: Value }

fn Unrolled.round_job(self) -> Job {
  Job(@gates, kept: @variables, tested: @responses, located: @changed)
}

fn Body.unroll(self, start: Registers, passes: Int) -> Unrolled? {
  proved require start.add_up(@gates)

  var gates = copy @gates, registers = copy start, before = start.values, responses = List<Value>()
  for _ in 0..passes {
    before = registers.values
    if not @add_pass(edit gates, edit registers, edit responses) { return none }
  }

  var changed = all_zeros
  for register in @watched {
    changed =
      gates.combine_own((a ^ b) | carry, [before[register], registers.values[register], changed])
  }

  variables = @variables.map(variable => registers.values[variable.register])
  Unrolled { gates, variables, responses, changed }
}

// Returns false if the pass doesn't fit in the margin.
fn Body.add_pass(
  self,
  edit gates: Graph,
  edit registers: Registers,
  edit responses: List<Value>,
) -> Bool {
  proved require registers.add_up(gates)
  claim registers.add_up(gates)

  for step in @steps {
    if registers.outreaches(gates, step) { return false }
    responders = registers.apply(edit gates, step)
    if step.effect is :respond { responses.push(responders) }
  }

  true
}

fn Body.most_passes(self) -> Int {
  var gates = copy @gates, registers = copy @registers, responses = List<Value>(), passes = 0
  while passes < margin and @add_pass(edit gates, edit registers, edit responses) { passes += 1 }
  passes
}

// Passes that start from the variables' planes, as all but the first do.
fn Body.later_passes(self, passes: Int) -> Unrolled {
  @unroll(@registers, passes) else panic("this many passes were found to fit")
}

// Whether these are the steps of the loop's next segment.
pub fn Repetition.expects(self, steps: [Step]) -> Bool { @segments[@position] == steps }

// Carries out the next segment, and returns whether any cell responded to it.
pub fn Repetition.respond(edit self, edit store: Store<any Frame>) -> Bool {
  if @round is none { @round = @compute_round(store) }
  edit round = @round else panic("it was just computed")
  responded = (round.responses >> (round.sent * @segments.size + @position)) & 1 == 1
  @position += 1
  if @position == @segments.size {
    @position = 0
    round.sent += 1
    if round.sent == @passes { @end_round(edit store) }
  }

  responded
}

fn Repetition.compute_round(edit self, store: Store<any Frame>) -> Round {
  @visits += @awake.size
  results = store.run(@job, @awake)
  var responses = u64(0)
  for part in results {
    for tested in part.tested { responses |= tested }
  }

  for segment, responders in @sleeping_responders {
    if responders == 0 { continue }
    for pass in 0..@passes { responses |= u64(1) << (pass * @segments.size + segment) }
  }

  Round { results, responses }
}

fn Repetition.end_round(edit self, edit store: Store<any Frame>) {
  var round = @round.take() else panic("a round has to be computed before it ends")
  @store_variables(edit store, edit round.results)

  // Every tile that was visited goes to sleep, and then those that are near a change wake up.
  var woken = List<Int>(), next = 0
  for part in round.results {
    for i, tested in part.tested {
      tile = @awake[next]
      next += 1
      @last_responses[tile] = u8(tested >> ((@passes - 1) * @segments.size))
      @count_responses(tile, 1)
      if part.located[i] is some(sides) { store.tiling.add_nearby(tile, sides, edit woken) }
    }
  }

  woken.sort()
  woken.dedup()
  for tile in woken { @count_responses(tile, -1) }
  @awake = woken
  if not @has_stored {
    @job = @body.later_passes(@full_passes).round_job()
    (@passes, @has_stored) = (@full_passes, true)
  }
}

fn Repetition.count_responses(edit self, tile: Int, change: Int) {
  responses = @last_responses[tile]
  for segment, edit responders in @sleeping_responders {
    if (responses >> segment) & 1 == 1 { responders += change }
  }
}

fn Repetition.store_variables(self, edit store: Store<any Frame>, edit results: [Results]) {
  store.put(@body.variables.map(variable => variable.plane), @awake, edit results)
}

// The steps alone can't tell one pass from two that are alike. But if each of the two flips a bit,
// only their pair lets the tiles sleep. So now and then, this tries every pass that would give the
// same steps, and returns one if it changes less than half as many tiles.
pub fn Repetition.quieter_pass(edit self, store: Store<any Frame>) -> List<Segment>? {
  // It only looks between rounds, when the planes have all that the controller has sent.
  if @round is not none or @visits < @visits_to_look { return none }
  @visits_to_look = 4 * @visits

  var best: List<Segment>? = none, to_beat = (try @tiles_changed_by(@segments, store)).ceil_div(2)
  for size in 1..=max_segments {
    shift = size % @segments.size
    if size == @segments.size or @segments[shift..] + @segments[..shift] != @segments { continue }
    pass = List.filled_by(size, i => copy @segments[i % @segments.size])
    changed = @tiles_changed_by(pass, store) else break
    if changed < to_beat { (best, to_beat) = (pass, changed) }
  }

  best
}

// Returns none if the pass follows too many links.
fn Repetition.tiles_changed_by(self, pass: [Segment], store: Store<any Frame>) -> Int? {
  body = Body { ..@body, steps: pass.flatten() }
  unrolled = try body.unroll(body.registers, 1)
  results = store.run(Job(unrolled.gates, tested: [unrolled.changed]), @awake)
  results.sum(part => part.tested.count(tested => tested != 0))
}

// Stores the whole passes that the controller has sent. Returns the variables, or none of them if
// there wasn't a whole pass.
pub fn Repetition.finish(take self, edit store: Store<any Frame>) -> List<Variable> {
  if @round is some(round) and round.sent > 0 {
    sent = @body.later_passes(round.sent)
    var results = store.run(Job(sent.gates, kept: sent.variables), @awake)
    @store_variables(edit store, edit results)
  }

  if @has_stored { take @body.variables } else { [] }
}
