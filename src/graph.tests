import ../truth { a, b, carry, majority }

// Planes 0, 1 and 2 hold every combination of three bits, so a value's bits make a table.
fn Graph.table_of(self, value: Value) -> Table {
  table = match @nodes[value.node] {
    :zeros | :frame(_, _) => truth.zero
    :plane(id) => variables[id]
    :gate(gate) =>
      substitute(gate.table, map_three(gate.inputs, each => @table_of(Value { node: each.node })))
  }

  if value.is_negated { ~table } else { table }
}

fn with_planes() -> Graph {
  var graph = Graph()
  for id in 0..3 { _ = graph.add(:plane(id)) }
  graph
}

fn own(node: NodeId) -> Reading { Reading { value: Value { node } } }

test "a combination has its table's value, whatever is constant, negated or repeated" (
  table: u8,
  choices: [(u8, Bool); 3],
) {
  var graph = with_planes()
  values = map_three(choices, ((node, is_negated)) => Value { node: node % 4, is_negated })
  combined = graph.combine_own(table, values)
  expect graph.table_of(combined) == substitute(table, map_three(values, v => graph.table_of(v)))
  if graph.nodes[combined.node] is :gate(gate) {
    expect gate.size > 1 and gate.table & 1 == 0
    for position in 0..3 {
      expect depends_on(gate.table, position) == (position < gate.size)
    }
  }
}

test "constants, negations and copies need no gate" {
  var graph = with_planes()
  expect graph.combine(a ^ b, [own(1), own(1), own(2)]) == all_zeros
  expect graph.combine(~a | b, [own(2), own(0), own(3)]) == Value { node: 2, is_negated: true }
  lit_border = Reading { value: all_ones, link: :west, border: true }
  expect graph.combine(a, [lit_border, own(0), own(0)]) == all_ones
  expect graph.nodes.size == 4
  expect graph.is_gate(graph.combine(a, [Reading { ..lit_border, border: false }, own(0), own(0)]))
}

test "a gate never reads one node with two borders" {
  var graph = with_planes()
  above = Reading { value: Value { node: 1 }, link: :north }
  below = Reading { value: Value { node: 1, is_negated: true }, link: :south }
  :gate(gate) = graph.nodes[graph.combine(a & b, [above, below, own(0)]).node] else panic("no gate")
  expect gate.inputs[0].node != gate.inputs[1].node
}

test "reach counts the links in each direction, back to what's stored" {
  var graph = with_planes(), value = Value { node: 1 }, passed = List<Value>()
  for link in [Link.north, :east, :north, :own] {
    value = graph.combine(a | b, [Reading { value, link }, own(2), own(0)])
    passed.push(value)
  }

  expect graph.reach(value.node) == [0, 2, 1, 0, 0]
  var values = [value]
  graph.rebuild(edit values, [Computed { value: passed[1], plane: 7 }])
  expect graph.reach(values[0].node) == [0, 1, 0, 0, 0]
}

test "only the nodes that are needed are kept" {
  var graph = with_planes()
  _ = graph.combine(majority(a, b, carry), [own(1), own(2), own(3)])
  var values = [graph.combine(~(a & b), [own(2), own(3), own(0)]), all_ones]
  graph.rebuild(edit values, [])
  expect graph.nodes.size == 4
  expect values.map(value => graph.table_of(value)) == [~(b & carry), truth.one]
}

test "a computed value is read from its plane, whichever way round it was stored" {
  var graph = with_planes()
  inner = graph.combine(each(a & b, ~(a & b)), [own(1), own(2), own(0)])
  var values = [inner, graph.combine(a & ~b, [Reading { value: inner }, own(1), own(0)])]
  (plane, table) = each<(Int?, Table)>((2, carry), (none, truth.zero))
  graph.rebuild(edit values, [Computed { value: inner, plane }])
  expect values.map(value => graph.table_of(value)) == [table, table & ~a]
}

test "a gate on two bits is absorbed into one that reads one of them" (
  inner_table: u8,
  table: u8,
  is_negated: Bool,
) {
  var graph = with_planes()
  inner = graph.combine(inner_table, [own(1), own(2), own(0)])
  (first, second) = (Value { node: each(1, 2), is_negated }, Value { node: 3 })
  absorbed = graph.absorb(table, inner, first, second)
  expect (absorbed is not none) == graph.is_gate(inner)
  if absorbed is some(single) {
    tables = map_three([inner, first, second], value => graph.table_of(value))
    expect graph.table_of(single) == substitute(table, tables)
    expect not graph.needed_by([single])[inner.node]
  }
}
