// How a gate's table is rewritten as its inputs are merged, dropped and put in order.

part of graph

spec fn negated_if(table: Table, is_negated: Bool) -> Table {
  if is_negated { ~table } else { table }
}

// A reading without its negation.
spec fn as_input(reading: Reading) -> Input {
  border = reading.link is not :own and reading.border != reading.value.is_negated
  Input { node: reading.value.node, link: reading.link, border }
}

// Whether a table over the first `size` inputs picks out a reading.
spec fn stands_for(argument: Table, inputs: [Input; 3], size: Int, reading: Reading) -> Bool {
  input = as_input(reading)
  if input.node == 0 and not input.border {
    return argument == negated_if(truth.zero, reading.value.is_negated)
  }

  any at in 0..3 {
    at < size
      and inputs[at] == input
      and argument == negated_if(variables[at], reading.value.is_negated)
  }
}

proof fn picks_input(a: Bool, b: Bool, c: Bool) {
  claim look_up(variables[0], a, b, c) == a,
    look_up(variables[1], a, b, c) == b,
    look_up(variables[2], a, b, c) == c
  claim not look_up(truth.zero, a, b, c)
}

proof fn negated_table(table: Table, a: Bool, b: Bool, c: Bool) {
  claim look_up(~table, a, b, c) == not look_up(table, a, b, c) by bits
}

proof fn picks_reading(
  site: Site,
  argument: Table,
  inputs: [Input; 3],
  size: Int,
  reading: Reading,
) {
  claim if site.world.nodes.first() is some(:zeros)
      and stands_for(argument, inputs, size, reading) {
    site.gate(argument, inputs) == site.reading(reading)
  }

  prove if site.world.nodes.first() is some(:zeros) {
    (site.input(as_input(reading)) != reading.value.is_negated) == site.reading(reading)
  }

  picks_input(site.input(inputs[0]), site.input(inputs[1]), site.input(inputs[2]))
}

proof fn ignored_inputs(table: Table, a: Bool, b: Bool, c: Bool, x: Bool, y: Bool, z: Bool) {
  claim if (a == x or not depends_on(table, 0))
      and (b == y or not depends_on(table, 1))
      and (c == z or not depends_on(table, 2)) {
    look_up(table, a, b, c) == look_up(table, x, y, z)
  } by bits
}

// Only the arguments on which a table depends have to be right.
proof fn substituted(
  site: Site,
  table: Table,
  arguments: [Table; 3],
  inputs: [Input; 3],
  a: Bool,
  b: Bool,
  c: Bool,
) {
  claim if (site.gate(arguments[0], inputs) == a or not depends_on(table, 0))
      and (site.gate(arguments[1], inputs) == b or not depends_on(table, 1))
      and (site.gate(arguments[2], inputs) == c or not depends_on(table, 2)) {
    site.gate(substitute(table, arguments), inputs) == look_up(table, a, b, c)
  }

  ignored_inputs(
    table,
    site.gate(arguments[0], inputs),
    site.gate(arguments[1], inputs),
    site.gate(arguments[2], inputs),
    a,
    b,
    c,
  )
}

// How many of the inputs before this position a table depends on.
spec fn used_before(table: Table, position: Int) -> Int {
  Int(position > 0 and depends_on(table, 0))
    + Int(position > 1 and depends_on(table, 1))
    + Int(position > 2 and depends_on(table, 2))
}

// What's left of a table once the inputs that it uses have been moved to the front.
proof fn packed_table(table: Table, arguments: [Table; 3]) {
  spec packed = substitute(negated_if(table, table & 1 == 1), arguments)
  spec size = used_before(table, 3)

  require arguments[0] == if depends_on(table, 0) { truth.a } else { 0 }
  require arguments[1]
    == if not depends_on(table, 1) { 0 } else if depends_on(table, 0) { truth.b } else { truth.a }
  require arguments[2]
    == if not depends_on(table, 2) {
      0
    } else if used_before(table, 2) == 0 {
      truth.a
    } else if used_before(table, 2) == 1 {
      truth.b
    } else {
      truth.carry
    }

  claim packed == negated_if(substitute(table, arguments), table & 1 == 1) by bits
  claim if size == 0 { packed == truth.zero } by bits
  claim if size == 1 { packed == truth.a } by bits
  claim if size == 2 { not depends_on(packed, 2) } by bits
}

// The links of one kind on the longest path from a gate through its first few inputs.
spec fn most_links_to(nodes: [Node], inputs: [Input; 3], count: Int, kind: Int) -> Int {
  first = if count > 0 { links_to(nodes, inputs[0], kind) } else { 0 }
  second = if count > 1 { links_to(nodes, inputs[1], kind) } else { 0 }
  third = if count > 2 { links_to(nodes, inputs[2], kind) } else { 0 }
  max(max(first, second), third)
}

spec fn links_to(nodes: [Node], input: Input, kind: Int) -> Int {
  behind = if nodes.get(input.node) is some(:gate(gate)) and 0 <= kind < 5 {
    Int(gate.reach[kind])
  } else {
    0
  }

  behind + Int(input.link is not :own and kind == Int(input.link))
}
