// Makes a shorter kernel for the ordinary tiles of a grid.
//
// Most tiles of a panel have no defect. In them many gates are all zeros or all ones, such as the
// high bits of a difference, or the cells that passed a threshold, and much of a routine then
// follows without being computed. A few tiles are sampled to find those gates, and the short kernel
// assumes their values. It also observes each one that it relies on, and a tile in which any of
// them is wrong gets the full kernel. So the samples decide the speed, and never the answer.

import ../truth { Table }
import ./compiler { Kernel, Observation, compile }
import ./graph { Gate, Graph, NodeId, Value, all_ones, all_zeros, substitute }
import ./kernel { Seen }
import ./logic { depends_on, variables }

// The kernel's outputs are right for each tile in which it sees just what's expected.
pub data Shortcut { compiled: Kernel, expected: List<Seen> }

// Observes every node that some values need.
pub fn survey(gates: Graph, values: [Value]) -> List<Observation> {
  var observations = List<Observation>()
  for id, is_needed in gates.needed_by(values) {
    if is_needed and id > 0 {
      observations.push(Observation { node: NodeId(id), reach: gates.reach(NodeId(id)) })
    }
  }

  observations
}

// Returns what a survey saw in the ordinary tiles among some samples. Leaving out the least uniform
// samples makes the short kernel shorter, but tiles like them will need the full one too.
pub fn usually_seen(take samples: List<List<Seen>>) -> List<Seen> {
  require not samples.is_empty()

  samples.sort_by(sample => count_mixed(sample))
  var merged = copy samples[0], best = List<Seen>(), least_work = Int.max_value()
  for i, sample in samples {
    for k, edit seen in merged {
      seen = Seen { zero: seen.zero | sample[k].zero, one: seen.one | sample[k].one }
    }

    // A few samples can easily agree by chance, so most of them have to be kept.
    left_out = samples.size - 1 - i
    work = count_mixed(merged) * samples.size + merged.size * left_out
    if 3 * left_out <= samples.size and work <= least_work {
      (best, least_work) = (copy merged, work)
    }
  }

  best
}

fn count_mixed(sample: [Seen]) -> Int { sample.count(seen => seen.zero & seen.one) }

// `usual` has what's usually seen by each of the survey's observations.
pub fn Shortcut.new(
  gates: Graph,
  values: [Value],
  surveyed: [Observation],
  usual: [Seen],
) -> Shortcut {
  var short = Graph(), folded = List.filled(gates.nodes.size, all_zeros)

  // Where a node's value is an assumption, this is what has to be observed to check it.
  var actual = List<Value?>.filled(gates.nodes.size, none)
  for number, observation in surveyed {
    // An assumption only takes links away, so the short graph fits in the margin too.
    invariant short.are_no_deeper(folded, gates)

    first_new = short.nodes.size
    value = short.add_like(gates, observation.node, folded)
    seen = usual[number]
    if seen.zero != seen.one and value.node >= first_new {
      folded[observation.node] = if seen.one { all_ones } else { all_zeros }
      actual[observation.node] = value
    } else {
      folded[observation.node] = value
    }
  }

  var is_relied_on = List.filled(gates.nodes.size, false)
  var checks = List<Observation>(), expected = List<Seen>()
  for value in values { is_relied_on[value.node] = true }
  for observation in reverse surveyed {
    if not is_relied_on[observation.node] { continue }
    if actual[observation.node] is some(checked) {
      // The short graph doesn't know about links that led to an assumption, so the reach is the
      // full one's.
      checks.push(Observation { node: checked.node, reach: observation.reach })
      is_one = folded[observation.node].is_negated != checked.is_negated
      expected.push(Seen { zero: not is_one, one: is_one })
    }

    if gates.nodes[observation.node] is :gate(gate) {
      rely_on_inputs(gate, folded, edit is_relied_on)
    }
  }

  outputs = values.map(value => folded[value.node].negated_if(value.is_negated))
  Shortcut { compiled: compile(short, outputs, checks), expected }
}

// Marks the inputs that have to be right for a gate to be. Where one constant decides the matter,
// as a zero does for an `and`, the other inputs needn't be checked or even computed.
fn rely_on_inputs(gate: Gate, folded: [Value], edit is_relied_on: [Bool]) {
  var arguments = variables
  for position, input in gate.used() {
    value = folded[input.node]
    if value.node == 0 and (input.link is :own or input.border == value.is_negated) {
      arguments[position] = if value.is_negated { truth.one } else { truth.zero }
    }
  }

  // An input that's let off goes back to being unknown, so that two can't let each other off.
  for position, input in reverse gate.used() {
    var without = arguments
    without[position] = variables[position]
    if depends_on(substitute(gate.table, without), position) {
      is_relied_on[input.node] = true
    } else {
      arguments = without
    }
  }
}
