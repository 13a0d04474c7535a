// What a graph's nodes stand for, one cell at a time. Only claims use this module. It mustn't share
// its logic with the engine, or one slip could change both.

import ../instruction { Link }
import ../truth { Table }
import ./graph { Graph, Input, Node, Reach, Reading, Value, fits, heading }
import ./logic { look_up }

// A grid of any size, with anything in its frames and planes. `ones` has the cells that are set.
pub spec data World { width: Int, height: Int, ones: List<(Node, Int, Int)>, nodes: List<Node> }

pub spec fn World.has(self, x: Int, y: Int) -> Bool { 0 <= x < @width and 0 <= y < @height }

pub spec fn World.at(self, x: Int, y: Int) -> Site { Site { world: self, x, y } }

// The same grid, frames and planes, under another graph's nodes.
pub spec fn World.under(self, nodes: [Node]) -> World { World { ..self, nodes } }

// One cell of a world. So a claim about every site covers all grids, contents and cells.
pub spec data Site { world: World, x: Int, y: Int }

// Whether the world's nodes are this graph's, and then any that may be added to it later.
pub spec fn Site.is_in(self, graph: Graph) -> Bool { graph.nodes.is_prefix_of(@world.nodes) }

pub spec fn Site.is_on_grid(self) -> Bool { @world.has(@x, @y) }

pub spec fn Site.neighbor(self, link: Link) -> Site {
  Site { world: @world, x: @x + heading(link).0, y: @y + heading(link).1 }
}

// Whether a link leads off the grid, and so reads the border.
pub spec fn Site.is_at_edge(self, link: Link) -> Bool {
  link is not :own and not @neighbor(link).is_on_grid()
}

// A node's bit in this cell.
pub spec fn Site.bit(self, id: Int) -> Bool {
  opaque

  decreases (max(id, 0), 1)

  node = @world.nodes.get(id) else return false
  match node {
    :zeros => false
    :frame(_, _) | :plane(_) => @world.ones.has((node, @x, @y))
    :gate(gate) => look_up(
      gate.table,
      @earlier(id, gate.inputs[0]),
      @earlier(id, gate.inputs[1]),
      @earlier(id, gate.inputs[2]),
    )
  }
}

// An input of the gate at `id`. In a Graph it always comes earlier.
spec fn Site.earlier(self, id: Int, input: Input) -> Bool {
  decreases (max(id, 0), 0)

  if input.node >= id { return false }
  if @is_at_edge(input.link) { input.border } else { @neighbor(input.link).bit(input.node) }
}

pub spec fn Site.value(self, value: Value) -> Bool { @bit(value.node) != value.is_negated }

pub spec fn Site.reading(self, reading: Reading) -> Bool {
  if reading.link is :own { return @value(reading.value) }
  if @is_at_edge(reading.link) {
    reading.border
  } else {
    @neighbor(reading.link).value(reading.value)
  }
}

pub spec fn Site.input(self, input: Input) -> Bool {
  if input.link is :own { return @bit(input.node) }
  if @is_at_edge(input.link) { input.border } else { @neighbor(input.link).bit(input.node) }
}

pub spec fn Site.gate(self, table: Table, inputs: [Input; 3]) -> Bool {
  look_up(table, @input(inputs[0]), @input(inputs[1]), @input(inputs[2]))
}

pub spec fn Site.formula(self, table: Table, readings: [Reading; 3]) -> Bool {
  look_up(table, @reading(readings[0]), @reading(readings[1]), @reading(readings[2]))
}

// A gate's bit is its table's entry for its inputs.
pub proof fn Site.open_gate(self, id: Int) {
  claim if @world.nodes.get(id) is some(:gate(gate))
      and every input in gate.inputs { input.node < id } {
    @bit(id) == @gate(gate.table, gate.inputs)
  }
}

pub proof fn Site.open_source(self, id: Int) {
  about @bit(id)
  claim if @world.nodes.get(id) is some(:zeros) { not @bit(id) }
  claim if @world.nodes.get(id) is some(node) and node is :frame(_, _) | :plane(_) {
    @bit(id) == @world.ones.has((node, @x, @y))
  }
}

// Whether a cell of the grid is no more links away than a reach allows.
pub spec fn Site.can_reach(self, x: Int, y: Int, reach: Reach) -> Bool {
  @world.has(x, y)
    and @x - reach[Int(Link.west)] <= x <= @x + reach[Int(Link.east)]
    and @y - reach[Int(Link.north)] <= y <= @y + reach[Int(Link.south)]
}

// Whether any of some planes is set within reach.
pub spec fn Site.can_reach_any(self, planes: [Int], reach: Reach) -> Bool {
  any one in @world.ones {
    one.0 is :plane(id) and planes.has(id) and @can_reach(one.1, one.2, reach)
  }
}

// A node's bit only depends on what's stored within its reach. No reach is more than a margin, so
// a tile's window has all that its own cells depend on.
pub proof fn Site.only_reads_within_reach(
  self,
  graph: Graph,
  id: Int,
  reach: Reach,
  ones: [(Node, Int, Int)],
) {
  require @is_in(graph), @is_on_grid(), fits(graph.nodes, id, :own, reach)
  require @sees_the_same(ones, reach)
  decreases id
  claim @bit(id) == World { ..@world, ones }.at(@x, @y).bit(id)

  if graph.nodes[id] is :gate(gate) {
    other = World { ..@world, ones }.at(@x, @y)
    @open_gate(id)
    other.open_gate(id)
    prove every input in gate.inputs { @input(input) == other.input(input) } by {
      if not @is_at_edge(input.link) {
        behind = graph.reach(input.node)
        @neighbor(input.link).only_reads_within_reach(graph, input.node, behind, ones)
      }
    }
  }
}

pub spec fn Site.sees_the_same(self, ones: [(Node, Int, Int)], reach: Reach) -> Bool {
  every one in @world.ones + ones {
    if @can_reach(one.1, one.2, reach) { @world.ones.has(one) == ones.has(one) }
  }
}
