// A graph says how to compute each cell's bits from the frames and planes that are stored.
//
// Steps only add gates to it. Those are computed when their values are needed, many at a time.

part proofs/graph

import ../instruction { Link }
import ../truth { Table }
import ./logic { depends_on, look_up, variables }
import ./meaning { Site, World }
import ./tiling { margin }

// A node's position in the graph. A gate comes after its inputs.
pub type NodeId = u32

// One bit for each cell.
pub data Value { node: NodeId, is_negated: Bool = false }

pub fn Value.negated_if(self, condition: Bool) -> Value {
  Value { node: @node, is_negated: @is_negated != condition }
}

pub const all_zeros = Value { node: 0 }
pub const all_ones = Value { node: 0, is_negated: true }

pub type Node =
  | zeros
  // A frame's id, and the place of a bit in its brightness.
  | frame(Int, u8)
  | plane(Int)
  | gate(Gate)

// The table uses the first `size` inputs and no others, and is false when they all are.
pub data Gate { table: Table, size: u8, inputs: [Input; 3], reach: Reach }

pub fn Gate.used(self) -> [Input] { @inputs[..@size] }

// `border` is what the link reads off the grid. It's false for a cell's own bit.
pub data Input { node: NodeId, link: Link = :own, border: Bool = false }

// For each kind of link, the most that are followed on any path from a value to what's stored.
pub type Reach = [u8; 5]

// How far east and south a link leads.
pub spec fn heading(link: Link) -> (Int, Int) {
  match link {
    :own => (0, 0)
    :north => (0, -1)
    :east => (1, 0)
    :south => (0, 1)
    :west => (-1, 0)
  }
}

// A value as a cell sees it through a link.
pub data Reading { value: Value, link: Link = :own, border: Bool = false }

pub type Graph { pub readonly nodes: List<Node> }
  claim @nodes.first() is some(:zeros)
  claim every id, node in @nodes {
    if node is :gate(gate) { is_sound(gate, id) }
  }
  // A gate's reach counts all the links behind it, and they're never more than a margin allows.
  claim every node in @nodes {
    if node is :gate(gate) {
      is_within(gate.reach, most_links) and covers(gate.reach, @nodes, gate.inputs)
    }
  }

pub const most_links: Reach = [margin; 5]

pub spec fn is_within(reach: Reach, limit: Reach) -> Bool {
  every kind in 0..5 { reach[kind] <= limit[kind] }
}

// Whether reading a node through a link makes no path longer than a limit.
pub spec fn fits(nodes: [Node], id: Int, link: Link, limit: Reach) -> Bool {
  0 <= id < nodes.size and every kind in 0..5 {
    behind = if nodes[id] is :gate(gate) { Int(gate.reach[kind]) } else { 0 }
    behind + Int(link is not :own and kind == Int(link)) <= limit[kind]
  }
}

spec fn covers(limit: Reach, nodes: [Node], inputs: [Input; 3]) -> Bool {
  every input in inputs { fits(nodes, input.node, input.link, limit) }
}

// Whether a tile's margin has room for a node to be read through a link.
pub spec fn Graph.has_room(self, id: Int, link: Link) -> Bool {
  link is :own or fits(@nodes, id, link, most_links)
}

// Whether two links read one node with different borders, which a kernel can't do.
spec fn has_clash(inputs: [Input; 3]) -> Bool {
  any first in inputs {
    any second in inputs {
      first.link is not :own
        and second.link is not :own
        and first.node == second.node
        and first.border != second.border
    }
  }
}

// Its inputs come before it, and the places that it doesn't use are empty.
spec fn is_sound(gate: Gate, id: Int) -> Bool {
  gate.size <= 3 and not has_clash(gate.inputs) and every position, input in gate.inputs {
    input.node < id
      and (position < gate.size
        or (input == Input { node: 0 } and not depends_on(gate.table, position)))
  }
}

// Whether this is an earlier graph with more nodes added.
pub spec fn Graph.extends(self, earlier: Graph) -> Bool { earlier.nodes.is_prefix_of(@nodes) }

pub fn Graph.new() -> Graph { Graph { nodes: [:zeros] } }

pub fn Graph.add(edit self, node: Node) -> Value {
  proved require if node is :gate(gate) {
    is_sound(gate, @nodes.size)
      and is_within(gate.reach, most_links)
      and covers(gate.reach, @nodes, gate.inputs)
  }

  claim @nodes == old @nodes + [node] and result.node == old @nodes.size and not result.is_negated

  @nodes.push(node)
  Value { node: NodeId(@nodes.size - 1) }
}

pub fn Graph.is_gate(self, value: Value) -> Bool { @nodes[value.node] is :gate(_) }

pub spec fn Graph.is_stored(self, value: Value) -> Bool {
  @nodes.get(value.node) is some(node) and node is not :gate(_)
}

pub fn Graph.reach(self, id: NodeId) -> Reach {
  if @nodes[id] is :gate(gate) { gate.reach } else { [0; 5] }
}

pub inline fn map_three<T: Plain, U: Plain>(items: [T; 3], f: fn(T) -> U) -> [U; 3] {
  [f(items[0]), f(items[1]), f(items[2])]
}

// Returns the table for a function of three other tables' values.
pub fn substitute(table: Table, arguments: [Table; 3]) -> Table {
  claim every a: Bool {
    every b: Bool {
      every c: Bool {
        look_up(result, a, b, c) == look_up(
          table,
          look_up(arguments[0], a, b, c),
          look_up(arguments[1], a, b, c),
          look_up(arguments[2], a, b, c),
        )
      }
    }
  } by bits

  u8.wrap(logic.apply(table, arguments[0], arguments[1], arguments[2]))
}

// Returns a table's value for three readings. Constants, negations and copies need no gate.
pub fn Graph.combine(edit self, table: Table, readings: [Reading; 3]) -> Value {
  proved require every reading in readings { @has_room(reading.value.node, reading.link) }
  claim every limit: Reach {
    if every reading in readings { fits(old @nodes, reading.value.node, reading.link, limit) } {
      fits(@nodes, result.node, :own, limit)
    }
  }

  claim @extends(old self)
  claim every site: Site {
    if site.is_in(self) { site.value(result) == site.formula(table, readings) }
  }

  var inputs = [Input { node: 0 }; 3], size = 0, arguments = [truth.zero; 3]
  for position, reading in readings {
    invariant 0 <= size <= position
    invariant every input in inputs {
      input == Input { node: 0 } or any reading in readings { input == as_input(reading) }
    }

    invariant every p in 0..position {
      not depends_on(table, p) or stands_for(arguments[p], inputs, size, readings[p])
    }

    invariant every p in position..3 { arguments[p] == truth.zero }

    if not depends_on(table, position) { continue }
    Value { node, is_negated } = reading.value
    border = reading.link is not :own and reading.border != is_negated
    input = Input { node, link: reading.link, border }
    if node != 0 or border {
      at = inputs[..size].find(input) else size
      inputs[at] = input
      size = max(size, at + 1)
      arguments[position] = variables[at]
    }

    if is_negated { arguments[position] = ~arguments[position] }
  }

  proof picks_readings(self, table, arguments, inputs, size, readings)
  @simplest(substitute(table, arguments), inputs)
}

// The same, for three of a cell's own bits.
pub fn Graph.combine_own(edit self, table: Table, values: [Value; 3]) -> Value {
  claim @extends(old self)
  claim every site: Site {
    if site.is_in(self) {
      site.value(result)
        == look_up(table, site.value(values[0]), site.value(values[1]), site.value(values[2]))
    }
  }

  @combine(table, map_three(values, value => Reading { value }))
}

// If `inner` is a gate on `first` and at most one more of a cell's own bits, returns a single gate
// for a table's value on `inner`, `first` and `second`.
pub fn Graph.absorb(edit self, table: Table, inner: Value, first: Value, second: Value) -> Value? {
  claim @extends(old self)
  claim every site: Site {
    if site.is_in(self) and result is some(single) {
      site.value(single) == look_up(table, site.value(inner), site.value(first), site.value(second))
    }
  }

  :gate(gate) = @nodes[inner.node] else return none
  position = try gate.used().find(Input { node: first.node })
  if gate.size != 2 or gate.inputs[1 - position].link is not :own { return none }

  // The new gate's inputs are the inner one's two, and then `second`.
  arguments = [
    if inner.is_negated { ~gate.table } else { gate.table },
    if first.is_negated { ~variables[position] } else { variables[position] },
    truth.carry,
  ]

  (a, b) = (Value { node: gate.inputs[0].node }, Value { node: gate.inputs[1].node })
  prove every site: Site {
    if site.is_in(self) {
      look_up(substitute(table, arguments), site.value(a), site.value(b), site.value(second))
        == look_up(table, site.value(inner), site.value(first), site.value(second))
    }
  } by {
    site.open_gate(inner.node)
    (x, y, z) = (site.value(a), site.value(b), site.value(second))
    picks_input(x, y, z)
    ignored_inputs(gate.table, x, y, z, x, y, site.input(gate.inputs[2]))
  }

  @combine_own(substitute(table, arguments), [a, b, second])
}

fn Graph.simplest(edit self, table: Table, candidates: [Input; 3]) -> Value {
  proved require every input in candidates { @has_room(input.node, input.link) }
  claim every limit: Reach {
    if covers(limit, old @nodes, candidates) { fits(@nodes, result.node, :own, limit) }
  }

  claim @extends(old self)
  claim every site: Site {
    if site.is_in(self) { site.value(result) == site.gate(table, candidates) }
  }

  var inputs = [Input { node: 0 }; 3], size = 0, arguments = [truth.zero; 3]
  for position, input in candidates {
    invariant @extends(old self) and size == used_before(table, position)
    invariant not has_clash(inputs)
    invariant every input in inputs { @has_room(input.node, input.link) }
    invariant every limit: Reach {
      if covers(limit, old @nodes, candidates) { covers(limit, @nodes, inputs) }
    }

    invariant every p in size..3 { inputs[p] == Input { node: 0 } }
    invariant every p in 0..3 {
      arguments[p]
        == if p < position and depends_on(table, p) {
          variables[used_before(table, p)]
        } else {
          truth.zero
        }
    }

    invariant every p in 0..position {
      if depends_on(table, p) {
        every site: Site {
          if site.is_in(self) {
            site.input(inputs[used_before(table, p)]) == site.input(candidates[p])
          }
        }
      }
    }

    if not depends_on(table, position) { continue }
    arguments[position] = variables[size]
    inputs[size] = if inputs[..size].any(earlier => clash(earlier, input)) {
      @through_copy(input)
    } else {
      input
    }

    size += 1
  }

  is_negated = table & 1 == 1
  spec packed = substitute(negated_if(table, is_negated), arguments)
  proof packed_table(table, arguments)
  prove every site: Site {
    if site.is_in(self) {
      (site.gate(packed, inputs) != is_negated) == site.gate(table, candidates)
    }
  } by {
    (a, b, c) = (site.input(candidates[0]), site.input(candidates[1]), site.input(candidates[2]))
    (x, y, z) = (site.input(inputs[0]), site.input(inputs[1]), site.input(inputs[2]))
    picks_input(x, y, z)
    substituted(site, table, arguments, inputs, a, b, c)
    negated_table(substitute(table, arguments), x, y, z)
  }

  if size == 0 or (size == 1 and inputs[0].link is :own) {
    return Value { node: inputs[0].node, is_negated }
  }

  node = @add_gate(substitute(if is_negated { ~table } else { table }, arguments), inputs, size)
  Value { node, is_negated }
}

// Returns an input that reads the same bits from a new node.
fn Graph.through_copy(edit self, input: Input) -> Input {
  claim result.link == input.link and result.node == old @nodes.size
  claim every limit: Reach {
    if fits(old @nodes, input.node, input.link, limit) {
      fits(@nodes, result.node, input.link, limit)
    }
  }

  claim @extends(old self)
  claim every site: Site {
    if site.is_in(self) { site.input(result) == site.input(input) }
  }

  node = @add_gate(truth.a, [Input { node: input.node }, Input { node: 0 }, Input { node: 0 }], 1)
  prove every site: Site {
    if site.is_in(self) { site.bit(node) == site.bit(input.node) }
  }

  Input { ..input, node }
}

// A window has one border at a time, so one of these two has to read a copy.
fn clash(first: Input, second: Input) -> Bool {
  first.node == second.node
    and first.border != second.border
    and first.link is not :own
    and second.link is not :own
}

fn Graph.add_gate(edit self, table: Table, inputs: [Input; 3], size: Int) -> NodeId {
  proved require 0 <= size <= 3, not has_clash(inputs)
  proved require every input in inputs { @has_room(input.node, input.link) }
  proved require every p in size..3 { inputs[p] == Input { node: 0 } and not depends_on(table, p) }
  claim @extends(old self)
  claim every site: Site {
    if site.is_in(self) { site.bit(result) == site.gate(table, inputs) }
  }

  claim result == old @nodes.size and @nodes.size == result + 1
  claim @nodes[result] is :gate(gate) and every kind in 0..5 {
    gate.reach[kind] == most_links_to(old @nodes, inputs, 3, kind)
  }

  var reach: Reach = [0; 5]
  for position, input in inputs[..size] {
    invariant every p in 0..position { inputs[p].node < @nodes.size }
    invariant every kind in 0..5 { reach[kind] == most_links_to(@nodes, inputs, position, kind) }

    for link, links in @reach(input.node) {
      is_followed = input.link is not :own and link == Int(input.link)
      reach[link] = max(reach[link], links + u8(is_followed))
    }
  }

  id = @add(:gate(Gate { table, size: u8(size), inputs, reach })).node
  prove every site: Site {
    if site.is_in(self) { site.bit(id) == site.gate(table, inputs) }
  } by {
    site.open_gate(id)
  }

  id
}

// A value that has been computed, and the plane that it's now in, or none if it's all zeros.
pub data Computed { value: Value, plane: Int? }

// Whether a world's plane has the bits of the value that was computed into it.
spec fn is_kept(world: World, computed: Computed) -> Bool {
  every site: Site {
    if site.world == world and site.is_on_grid() {
      site.value(computed.value)
        == (computed.plane is some(id) and world.ones.has((Node.plane(id), site.x, site.y)))
    }
  }
}

// Whether a value has the same bit, in every cell, as a value among some other nodes.
spec fn is_same(world: World, value: Value, nodes: [Node], other: Value) -> Bool {
  every site: Site {
    if site.world == world and site.is_on_grid() {
      site.value(value) == world.under(nodes).at(site.x, site.y).value(other)
    }
  }
}

// Puts planes in place of what has been computed, drops the nodes that none of the values needs any
// more, and renumbers the values to match.
pub fn Graph.rebuild(edit self, edit values: [Value], computed: [Computed]) {
  proved require every each in computed { each.value.node != 0 }

  // If the planes have what was computed, each value stands for the same bits as before.
  claim every world: World {
    if world.nodes == old @nodes and every each in computed { is_kept(world, each) } {
      every i, value in old values { is_same(world, value, @nodes, values[i]) }
    }
  }

  // What was computed, or stored already, has no links behind it.
  claim every i, value in old values {
    if (old self).is_stored(value) or any each in computed { each.value.node == value.node } {
      @is_stored(values[i])
    }
  }

  is_flipped = @put_planes(computed)
  var kept = Graph(), moved = List.filled(@nodes.size, all_zeros)
  needed = @needed_by(values)
  for id, is_needed in needed {
    // A copy has no more links behind it than the original, so it fits in the margin too.
    invariant kept.are_no_deeper(moved, self)
    invariant every other, value in moved { @nodes[other] is :gate(_) or kept.is_stored(value) }
    invariant every change: Change {
      if change.is_after(computed, old self, kept) { change.has_moved(needed, moved, id) }
    }

    if not is_needed { continue }
    value = kept.add_like(self, id, moved).negated_if(is_flipped[id])
    prove every change: Change {
      if change.is_after(computed, old self, kept) { change.has_copy(id, value) }
    } by {
      moves_node(change, old self, @nodes, is_flipped, computed, kept, needed, moved, id, value)
    }

    moved[id] = value
  }

  renumber(edit values, moved)
  @nodes = take kept.nodes
}

// Says for each node whether it now has the opposite bits, as it does if its negation was computed.
fn Graph.put_planes(edit self, computed: [Computed]) -> List<Bool> {
  proved require every each in computed { each.value.node != 0 }
  claim is_patched(old @nodes, @nodes, result, computed)
  claim every each in computed { @is_stored(each.value) }

  var is_flipped = List.filled(@nodes.size, false)
  for each in computed {
    @nodes[each.value.node] = if each.plane is some(id) { :plane(id) } else { :zeros }
    is_flipped[each.value.node] = each.value.is_negated
  }

  is_flipped
}

fn renumber(edit values: [Value], moved: [Value]) {
  claim every i, value in old values {
    value.node < moved.size and values[i] == moved[value.node].negated_if(value.is_negated)
  }

  for edit value in values { value = moved[value.node].negated_if(value.is_negated) }
}

// Says for each node whether any of the values is computed from it.
pub fn Graph.needed_by(self, values: [Value]) -> List<Bool> {
  claim result.size == @nodes.size
  claim every value in values { value.node < result.size and result[value.node] }
  claim every id, is_needed in result {
    if is_needed { id <= NodeId.max_value() }
  }

  claim every id, node in @nodes {
    if result[id] { has_inputs(result, node) }
  }

  var is_needed = List.filled(@nodes.size, false)
  for value in values { is_needed[value.node] = true }
  for id, node in reverse @nodes {
    if is_needed[id] and node is :gate(gate) {
      for input in gate.used() { is_needed[input.node] = true }
    }
  }

  is_needed
}

// Whether some values are plainly all zeros wherever some planes are.
pub fn Graph.are_zero_without(self, values: [Value], planes: [Int]) -> Bool {
  claim if result {
    every site: Site {
      every value in values {
        if site.world.nodes == @nodes and site.is_on_grid() and site.value(value) {
          site.can_reach_any(planes, @reach(value.node))
        }
      }
    }
  }

  var folded = Graph(), moved = List.filled(@nodes.size, all_zeros)
  needed = @needed_by(values)
  for id, is_needed in needed {
    invariant every change: Change {
      if change.is_without(planes, self, folded) { change.has_moved(needed, moved, id) }
    }

    if not is_needed or (@nodes[id] is :plane(plane) and planes.has(plane)) { continue }
    value = folded.add_like(self, id, moved)
    prove every change: Change {
      if change.is_without(planes, self, folded) { change.has_copy(id, value) }
    } by {
      keeps_node(change, self, folded, needed, moved, id, value)
    }

    moved[id] = value
  }

  prove every site: Site {
    every value in values {
      if site.world.nodes == @nodes and site.is_on_grid() and site.value(value) {
        site.can_reach_any(planes, @reach(value.node))
          or moved[value.node].negated_if(value.is_negated) != all_zeros
      }
    }
  } by {
    is_zero_far_from(site, planes, self, folded, needed, moved, value)
  }

  values.all(value => moved[value.node].negated_if(value.is_negated) == all_zeros)
}

// Adds a node of another graph, given what the nodes before it have become in this one.
pub fn Graph.add_like(edit self, source: Graph, id: Int, moved: [Value]) -> Value {
  proved require @are_no_deeper(moved, source)
  claim @extends(old self) and @is_no_deeper(result, source, id)
  claim source.nodes[id] is :gate(_) or @is_stored(result)
  claim every site: Site {
    if site.is_in(self) { site.value(result) == like(site, source.nodes[id], moved) }
  }

  match source.nodes[id] {
    :zeros => all_zeros
    :frame(_, _) | :plane(_) => @add(source.nodes[id])
    :gate(gate) => @combine(gate.table, map_three(gate.inputs, input => Reading {
      value: moved[input.node],
      link: input.link,
      border: input.border,
    }))
  }
}

// Whether a value has no more links behind it than a node of another graph.
pub spec fn Graph.is_no_deeper(self, value: Value, source: Graph, id: Int) -> Bool {
  fits(
    @nodes,
    value.node,
    :own,
    if source.nodes.get(id) is some(:gate(gate)) { gate.reach } else { [0; 5] },
  )
}

pub spec fn Graph.are_no_deeper(self, moved: [Value], source: Graph) -> Bool {
  every id, value in moved { @is_no_deeper(value, source, id) }
}
