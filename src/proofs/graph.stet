// How a gate's table is rewritten as its inputs are merged, dropped and put in order.

part of graph

spec fn negated_if(table: Table, is_negated: Bool) -> Table {
  if is_negated { ~table } else { table }
}

// A reading without its negation.
spec fn as_input(reading: Reading) -> Input {
  border = reading.link is not :own and reading.border != reading.value.is_negated
  Input { node: reading.value.node, link: reading.link, border }
}

// Whether a table over the first `size` inputs picks out a reading.
spec fn stands_for(argument: Table, inputs: [Input; 3], size: Int, reading: Reading) -> Bool {
  input = as_input(reading)
  if input.node == 0 and not input.border {
    return argument == negated_if(truth.zero, reading.value.is_negated)
  }

  any at in 0..3 {
    at < size
      and inputs[at] == input
      and argument == negated_if(variables[at], reading.value.is_negated)
  }
}

proof fn picks_input(a: Bool, b: Bool, c: Bool) {
  claim look_up(variables[0], a, b, c) == a,
    look_up(variables[1], a, b, c) == b,
    look_up(variables[2], a, b, c) == c
  claim not look_up(truth.zero, a, b, c)
}

proof fn negated_table(table: Table, a: Bool, b: Bool, c: Bool) {
  claim look_up(~table, a, b, c) == not look_up(table, a, b, c) by bits
}

proof fn picks_reading(
  site: Site,
  argument: Table,
  inputs: [Input; 3],
  size: Int,
  reading: Reading,
) {
  claim if site.world.nodes.first() is some(:zeros)
      and stands_for(argument, inputs, size, reading) {
    site.gate(argument, inputs) == site.reading(reading)
  }
}

proof fn ignored_inputs(table: Table, a: Bool, b: Bool, c: Bool, x: Bool, y: Bool, z: Bool) {
  claim if (a == x or not depends_on(table, 0))
      and (b == y or not depends_on(table, 1))
      and (c == z or not depends_on(table, 2)) {
    look_up(table, a, b, c) == look_up(table, x, y, z)
  } by bits
}

// Only the arguments on which a table depends have to be right.
proof fn substituted(
  site: Site,
  table: Table,
  arguments: [Table; 3],
  inputs: [Input; 3],
  a: Bool,
  b: Bool,
  c: Bool,
) {
  claim if (site.gate(arguments[0], inputs) == a or not depends_on(table, 0))
      and (site.gate(arguments[1], inputs) == b or not depends_on(table, 1))
      and (site.gate(arguments[2], inputs) == c or not depends_on(table, 2)) {
    site.gate(substitute(table, arguments), inputs) == look_up(table, a, b, c)
  }

  ignored_inputs(
    table,
    site.gate(arguments[0], inputs),
    site.gate(arguments[1], inputs),
    site.gate(arguments[2], inputs),
    a,
    b,
    c,
  )
}

proof fn picks_readings(
  graph: Graph,
  table: Table,
  arguments: [Table; 3],
  inputs: [Input; 3],
  size: Int,
  readings: [Reading; 3],
) {
  require every p in 0..3 {
    not depends_on(table, p) or stands_for(arguments[p], inputs, size, readings[p])
  }

  claim every site: Site {
    if site.is_in(graph) {
      site.gate(substitute(table, arguments), inputs) == site.formula(table, readings)
    }
  } by {
    // Each argument that matters picks out its own reading.
    picks_reading(site, arguments[0], inputs, size, readings[0])
    picks_reading(site, arguments[1], inputs, size, readings[1])
    picks_reading(site, arguments[2], inputs, size, readings[2])
    (a, b, c) = (site.reading(readings[0]), site.reading(readings[1]), site.reading(readings[2]))
    substituted(site, table, arguments, inputs, a, b, c)
  }
}

// How many of the inputs before this position a table depends on.
spec fn used_before(table: Table, position: Int) -> Int {
  Int(position > 0 and depends_on(table, 0))
    + Int(position > 1 and depends_on(table, 1))
    + Int(position > 2 and depends_on(table, 2))
}

// What's left of a table once the inputs that it uses have been moved to the front.
proof fn packed_table(table: Table, arguments: [Table; 3]) {
  spec packed = substitute(negated_if(table, table & 1 == 1), arguments)
  spec size = used_before(table, 3)

  require arguments[0] == if depends_on(table, 0) { truth.a } else { 0 }
  require arguments[1]
    == if not depends_on(table, 1) { 0 } else if depends_on(table, 0) { truth.b } else { truth.a }
  require arguments[2]
    == if not depends_on(table, 2) {
      0
    } else if used_before(table, 2) == 0 {
      truth.a
    } else if used_before(table, 2) == 1 {
      truth.b
    } else {
      truth.carry
    }

  claim packed == negated_if(substitute(table, arguments), table & 1 == 1) by bits
  claim if size == 0 { packed == truth.zero } by bits
  claim if size == 1 { packed == truth.a } by bits
  claim if size == 2 { not depends_on(packed, 2) } by bits
}

// The links of one kind on the longest path from a gate through its first few inputs.
spec fn most_links_to(nodes: [Node], inputs: [Input; 3], count: Int, kind: Int) -> Int {
  first = if count > 0 { links_to(nodes, inputs[0], kind) } else { 0 }
  second = if count > 1 { links_to(nodes, inputs[1], kind) } else { 0 }
  third = if count > 2 { links_to(nodes, inputs[2], kind) } else { 0 }
  max(max(first, second), third)
}

spec fn links_to(nodes: [Node], input: Input, kind: Int) -> Int {
  behind = if nodes.get(input.node) is some(:gate(gate)) and 0 <= kind < 5 {
    Int(gate.reach[kind])
  } else {
    0
  }

  behind + Int(input.link is not :own and kind == Int(input.link))
}

spec fn has_inputs(needed: [Bool], node: Node) -> Bool {
  if node is :gate(gate) {
    every position, input in gate.inputs { position >= gate.size or needed.get(input.node) == true }
  } else {
    true
  }
}

// A node's bit, if it reads the values that its inputs have become.
spec fn like(site: Site, node: Node, moved: [Value]) -> Bool {
  match node {
    :zeros => false
    :frame(_, _) | :plane(_) => site.world.ones.has((node, site.x, site.y))
    :gate(gate) => look_up(
      gate.table,
      moved_input(site, gate.inputs[0], moved),
      moved_input(site, gate.inputs[1], moved),
      moved_input(site, gate.inputs[2], moved),
    )
  }
}

spec fn moved_input(site: Site, input: Input, moved: [Value]) -> Bool {
  site.reading(Reading {
    value: moved.get(input.node) else all_zeros,
    link: input.link,
    border: input.border,
  })
}

// A world, and the nodes that its own are being copied to.
spec data Change { world: World, nodes: List<Node> }

// Whether a value among the new nodes has the bits of one of the old ones.
spec fn Change.has_copy(self, id: Int, value: Value) -> Bool {
  0 <= id <= NodeId.max_value() and is_same(@world, Value { node: NodeId(id) }, @nodes, value)
}

spec fn Change.has_moved(self, needed: [Bool], moved: [Value], done: Int) -> Bool {
  every id, is_needed in needed {
    if id < done and is_needed { id < moved.size and @has_copy(id, moved[id]) }
  }
}

// Whether it leads from one graph to another, in a world whose planes have what was computed.
spec fn Change.is_after(self, computed: [Computed], source: Graph, target: Graph) -> Bool {
  @world.nodes == source.nodes
    and target.nodes.is_prefix_of(@nodes)
    and every each in computed { is_kept(@world, each) }
}

// A copy of a node has its bits, if the copies of its inputs do.
proof fn Change.copies_node(
  self,
  source: Graph,
  needed: [Bool],
  moved: [Value],
  id: Int,
  x: Int,
  y: Int,
) {
  require @world.nodes == source.nodes, @world.has(x, y), 0 <= id < source.nodes.size
  require has_inputs(needed, source.nodes[id]), @has_moved(needed, moved, id)
  claim @world.at(x, y).bit(id) == like(@world.under(@nodes).at(x, y), source.nodes[id], moved)

  (before, after) = (@world.at(x, y), @world.under(@nodes).at(x, y))
  if source.nodes[id] is :gate(gate) {
    before.open_gate(id)
    prove every position, input in gate.inputs {
      if position < gate.size { before.input(input) == moved_input(after, input, moved) }
    } by {
      prove is_same(@world, Value { node: input.node }, @nodes, moved[input.node])
      next = before.neighbor(input.link)
      prove if next.is_on_grid() {
        next.value(Value { node: input.node })
          == after.neighbor(input.link).value(moved[input.node])
      }
    }

    ignored_inputs(
      gate.table,
      before.input(gate.inputs[0]),
      before.input(gate.inputs[1]),
      before.input(gate.inputs[2]),
      moved_input(after, gate.inputs[0], moved),
      moved_input(after, gate.inputs[1], moved),
      moved_input(after, gate.inputs[2], moved),
    )
  }
}

// Each node is as it was, or stands for one of the computed values.
spec fn is_patched(
  before: [Node],
  after: [Node],
  is_flipped: [Bool],
  computed: [Computed],
) -> Bool {
  after.size == before.size and is_flipped.size == before.size and every id, node in after {
    (node == before[id] and not is_flipped[id]) or any each in computed {
      each.value.node == id
        and each.value.is_negated == is_flipped[id]
        and node == if each.plane is some(plane) { Node.plane(plane) } else { :zeros }
    }
  }
}

proof fn moves_node(
  change: Change,
  source: Graph,
  patched: [Node],
  is_flipped: [Bool],
  computed: [Computed],
  kept: Graph,
  needed: [Bool],
  moved: [Value],
  id: Int,
  value: Value,
) {
  require change.world.nodes == source.nodes,
    kept.nodes.is_prefix_of(change.nodes),
    0 <= id < source.nodes.size,
    id <= NodeId.max_value()
  require is_patched(source.nodes, patched, is_flipped, computed),
    every each in computed { is_kept(change.world, each) }
  require has_inputs(needed, patched[id]), change.has_moved(needed, moved, id)
  require every site: Site {
    if site.is_in(kept) {
      (site.value(value) != is_flipped[id]) == like(site, patched[id], moved)
    }
  }

  claim change.has_copy(id, value)

  prove every site: Site {
    if site.world == change.world and site.is_on_grid() {
      site.bit(id) == change.world.under(change.nodes).at(site.x, site.y).value(value)
    }
  } by {
    if patched[id] == source.nodes[id] and not is_flipped[id] {
      change.copies_node(source, needed, moved, id, site.x, site.y)
    }
  }
}

// Whether it leads from one graph to another, in a world where some planes are all zeros.
spec fn Change.is_without(self, planes: [Int], source: Graph, target: Graph) -> Bool {
  @world.nodes == source.nodes
    and target.nodes.is_prefix_of(@nodes)
    and every one in @world.ones { not is_in_any(one.0, planes) }
}

spec fn is_in_any(node: Node, planes: [Int]) -> Bool { node is :plane(id) and planes.has(id) }

proof fn keeps_node(
  change: Change,
  source: Graph,
  kept: Graph,
  needed: [Bool],
  moved: [Value],
  id: Int,
  value: Value,
) {
  require change.world.nodes == source.nodes,
    kept.nodes.is_prefix_of(change.nodes),
    0 <= id < source.nodes.size,
    id <= NodeId.max_value()
  require has_inputs(needed, source.nodes[id]), change.has_moved(needed, moved, id)
  require every site: Site {
    if site.is_in(kept) { site.value(value) == like(site, source.nodes[id], moved) }
  }

  claim change.has_copy(id, value)

  moves_node(
    change,
    source,
    source.nodes,
    source.nodes.map(_ => false),
    [],
    kept,
    needed,
    moved,
    id,
    value,
  )
}

// A cell that's out of some planes' reach has the bit that it would have if they were all zeros.
proof fn is_zero_far_from(
  site: Site,
  planes: [Int],
  source: Graph,
  folded: Graph,
  needed: [Bool],
  moved: [Value],
  value: Value,
) {
  require site.world.nodes == source.nodes,
    site.is_on_grid(),
    needed.size == source.nodes.size,
    moved.size == needed.size
  require value.node < needed.size,
    needed[value.node],
    moved[value.node].negated_if(value.is_negated) == all_zeros
  require every change: Change {
    if change.is_without(planes, source, folded) { change.has_moved(needed, moved, needed.size) }
  }

  claim site.can_reach_any(planes, source.reach(value.node)) or not site.value(value)

  if not site.can_reach_any(planes, source.reach(value.node)) {
    ones = site.world.ones.filter(one => not is_in_any(one.0, planes))
    change = Change { world: World { ..site.world, ones }, nodes: folded.nodes }
    prove is_same(change.world, Value { node: value.node }, folded.nodes, moved[value.node])
    site.only_reads_within_reach(source, value.node, source.reach(value.node), ones)
  }
}
