// Turns the gates that some values need into a kernel, in the order in which the program made them.

import ../truth { Table, a, b, carry }
import ./graph { Gate, Graph, Input, NodeId, Reach, Value, substitute }
import ./kernel { At, Operation, address }

pub data Kernel {
  // The nth of these frames is split into the eight slots from 8n.
  frames: List<Int> = [],
  planes: List<Fetch> = [],
  operations: List<Operation> = [],
  // Where each of the values ends up.
  outputs: List<Output> = [],
  // The masks that its observations need, which are never overwritten.
  regions: List<Region> = [],
  observations: Int = 0,
  slot_count: Int = 0,
}

// The cells on the grid for which a value with this reach is right.
pub data Region { reach: Reach, at: At }

// Asks for a node to be observed, in the cells of a region.
pub data Observation { node: NodeId, reach: Reach }

// A plane's id is none for zeros.
pub data Fetch { plane: Int?, at: At, needs_margin: Bool }

pub data Output { at: At, is_negated: Bool }

// No node may be observed twice.
pub fn compile(graph: Graph, values: [Value], observations: [Observation] = []) -> Kernel {
  var compiler = Compiler { usage: List.filled(graph.nodes.size, Usage {}) }
  for observation in observations {
    compiler.usage[observation.node] = Usage { readers: 1, needs_margin: true }
  }

  gates = compiler.find_uses(graph, values)
  compiler.place_sources(graph)
  compiler.place_regions(observations)
  for observation in observations {
    if graph.nodes[observation.node] is not :gate(_) { compiler.observe(observation.node) }
  }

  var next = 0
  while next < gates.size {
    (first, second) = (gates[next], gates.get(next + 1))
    if second is some(following) and compiler.emit_adder(first, following) {
      next += 2
    } else {
      if not (second is some(following) and compiler.emit_aside(first, following.gate)) {
        compiler.emit_gate(first)
      }

      next += 1
    }
  }

  compiler.save_held(0)
  compiler.kernel.outputs = values.map(value => Output {
    at: address(compiler.slot_of(value.node)),
    is_negated: value.is_negated,
  })

  take compiler.kernel
}

// What the compiler knows about a node.
type Usage {
  // How many gates have yet to read it. An output counts too, and never gives its slot back.
  readers: Int = 0,
  // It's read through a link, or something that's computed from it is.
  needs_margin: Bool = false,
  slot: Int? = none,
  // The border that its slot is exposed with.
  border: Bool? = none,
  // Its observation's mask and number.
  observation: (At, u32)? = none,
}

type Compiler {
  usage: List<Usage>,
  kernel: Kernel = Kernel {},
  free_slots: List<Int> = [],
  // The node whose window is in the vector registers.
  held: NodeId? = none,
}

type Needed { id: NodeId, gate: Gate }

// Counts each node's readers, and returns the gates that have any.
fn Compiler.find_uses(edit self, graph: Graph, values: [Value]) -> List<Needed> {
  for value in values { @usage[value.node].readers += 1 }
  var gates = List<Needed>()
  for id, node in reverse graph.nodes {
    if @usage[id].readers == 0 { continue }
    :gate(gate) = node else continue
    gates.push(Needed { id: NodeId(id), gate })
    needs_margin = @usage[id].needs_margin
    for input in gate.used() {
      edit usage = @usage[input.node]
      usage.readers += 1
      if needs_margin or input.link is not :own { usage.needs_margin = true }
    }
  }

  gates.reverse()
  gates
}

// Gives a slot to each frame's bit and each plane that's read.
fn Compiler.place_sources(edit self, graph: Graph) {
  for id, node in graph.nodes {
    if node is :frame(frame, place) and @usage[id].readers > 0 {
      @kernel.frames.push_unique(frame)
      @usage[id].slot = 8 * (@kernel.frames.find(frame) else panic("it was just added")) + place
    }
  }

  @kernel.slot_count = 8 * @kernel.frames.size
  for id, node in graph.nodes {
    if @usage[id].readers == 0 { continue }
    plane: Int? = match node {
      :zeros => none
      :plane(number) => number
      :frame(_, _) | :gate(_) => continue
    }

    at = @give_slot(NodeId(id))
    @kernel.planes.push(Fetch { plane, at, needs_margin: @usage[id].needs_margin })
  }
}

fn Compiler.place_regions(edit self, observations: [Observation]) {
  @kernel.observations = observations.size
  for number, observation in observations {
    reach = observation.reach
    mask = @kernel.regions.first_where(region => region.reach == reach)?.at else {
      at = address(@kernel.slot_count)
      @kernel.slot_count += 1
      @kernel.regions.push(Region { reach, at })
      at
    }

    @usage[observation.node].observation = (mask, u32(number))
  }
}

fn Compiler.emit_gate(edit self, needed: Needed) {
  gate = needed.gate
  held_position = @hold_an_input(gate, 1)
  if gate.size > 1 {
    (table, first, second) = @operands(gate, held_position)
    @kernel.operations.push(:apply(table, first, second))
  }

  @held = needed.id
  @finish(needed)
}

// If the following gate wants the held window too, and not this gate's, emits this one so that the
// window stays held, and returns true.
fn Compiler.emit_aside(edit self, needed: Needed, following: Gate) -> Bool {
  gate = needed.gate
  held_position = @find_held(gate) else return false
  if gate.size == 1 or @find_held(following) is none { return false }
  if following.used().has(Input { node: needed.id }) { return false }
  if gate.used().any(input => input.link is not :own) { return false }

  (table, first, second) = @operands(gate, held_position)
  @kernel.operations.push(:derive(table, first, second, @give_slot(needed.id)))
  @finish(needed)
  true
}

// If two gates are the sum and the carry of the same inputs, emits them as one and returns true.
fn Compiler.emit_adder(edit self, sum: Needed, carried: Needed) -> Bool {
  if sum.gate.inputs != carried.gate.inputs or sum.gate.size != carried.gate.size { return false }

  // Neither a sum nor a carry stops being one when its inputs are put in another order.
  last = Int(sum.gate.size) - 1
  if kernel.sum_beside(rearranged(carried.gate, last)) != rearranged(sum.gate, last) {
    return false
  }

  held_position = @hold_an_input(carried.gate, 2)
  (table, first, second) = @operands(carried.gate, held_position)
  @kernel.operations.push(:add(table, first, second, @give_slot(sum.id)))
  @held = carried.id
  @finish(sum)
  @finish(carried)
  true
}

// Makes a gate's inputs ready, with one of them held, and returns that one's position. `readers` is
// the number of gates that are about to read them.
fn Compiler.hold_an_input(edit self, gate: Gate, readers: Int) -> Int {
  inputs = gate.used()
  found = @find_held(gate)
  @save_held(if found is none { 0 } else { readers })
  for input in inputs {
    if input.link is :own or @usage[input.node].border == input.border { continue }
    @kernel.operations.push(:expose(address(@slot_of(input.node)), input.border))
    @usage[input.node].border = input.border
  }

  if found is some(position) { return position }
  @kernel.operations.push(:load(@address_of(inputs[inputs.size - 1])))
  inputs.size - 1
}

fn Compiler.find_held(self, gate: Gate) -> Int? { gate.used().find(Input { node: try @held }) }

// Stores the held window if it has more readers than those that will get it from the registers.
fn Compiler.save_held(edit self, direct_readers: Int) {
  if @held is some(id) and @usage[id].slot is none and @usage[id].readers > direct_readers {
    @kernel.operations.push(:store(@give_slot(id)))
  }
}

// Returns a gate's table and its other inputs' addresses, in the form that a kernel runs fastest.
fn Compiler.operands(self, gate: Gate, held_position: Int) -> (Table, At, At) {
  table = rearranged(gate, held_position)
  first = @address_of(gate.inputs[if held_position == 0 { 1 } else { 0 }])
  if gate.size == 2 { return (table, first, first) }
  second = @address_of(gate.inputs[if held_position == 2 { 1 } else { 2 }])
  swapped = substitute(table, [b, a, carry])
  if swapped < table { (swapped, second, first) } else { (table, first, second) }
}

// A gate's table, with one input moved to the carry's position and the others kept in order.
fn rearranged(gate: Gate, held_position: Int) -> Table {
  substitute(gate.table, match held_position {
    0 => [carry, a, b]
    1 => [a, carry, b]
    else => [a, b, carry]
  })
}

// Notes that a gate has been computed.
fn Compiler.finish(edit self, needed: Needed) {
  for input in needed.gate.used() { @release(input.node) }
  @observe(needed.id)
}

fn Compiler.observe(edit self, id: NodeId) {
  (mask, number) = @usage[id].observation else return
  if id == @held { @save_held(0) }
  @kernel.operations.push(:observe(address(@slot_of(id)), mask, number))
  @release(id)
}

// Notes that a node has been read, and frees its slot if nothing else will read it.
fn Compiler.release(edit self, id: NodeId) {
  edit usage = @usage[id]
  usage.readers -= 1
  if usage.readers == 0 and usage.slot is some(slot) { @free_slots.push(slot) }
}

// The slot that was freed last is the likeliest to be in the cache.
fn Compiler.give_slot(edit self, id: NodeId) -> At {
  slot = @free_slots.pop() else @kernel.slot_count
  @kernel.slot_count = max(@kernel.slot_count, slot + 1)
  @usage[id].slot = slot
  address(slot)
}

fn Compiler.slot_of(self, id: NodeId) -> Int {
  @usage[id].slot else panic("a node was read before it was stored")
}

fn Compiler.address_of(self, input: Input) -> At { address(@slot_of(input.node), input.link) }
