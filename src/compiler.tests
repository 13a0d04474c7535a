import random
import ../truth { majority, zero }
import ./graph { Reading }
import ./kernel
import ./window { slot_bytes }

// Each plane is filled with one byte, and its id is that byte.
fn output_bytes(compiled: Kernel) -> List<u8> {
  var slots = List.filled(compiled.slot_count * slot_bytes, u8(0)), seen = List<kernel.Seen>()
  for fetch in compiled.planes {
    slots[fetch.at..][..window.window_bytes].fill(u8(fetch.plane else 0))
  }

  kernel.run(compiled.operations, edit slots, none, edit seen)
  compiled.outputs.map(out => if out.is_negated { ~slots[out.at] } else { slots[out.at] })
}

test "a kernel computes the values of any graph" (seed: u32) {
  var rng = random.new(seed), gates = Graph(), made = List<(Value, u8)>()
  for byte in [a, b, carry] { made.push((gates.add(:plane(byte)), byte)) }
  for _ in 0..12 {
    inputs =
      graph.map_three([3, 6, 20], back => made[made.size - 1 - rng.below(min(back, made.size))])
    addend = [b, ~b, zero][rng.below(3)]
    adder = [a ^ addend ^ carry, majority(a, addend, carry)]
    for table in if rng.below(2) == 0 { adder } else { [u8(rng.below(256)), u8(rng.below(256))] } {
      value = gates.combine_own(table, graph.map_three(inputs, input => input.0))
      made.push((value, substitute(table, graph.map_three(inputs, input => input.1))))
    }
  }

  wanted = made.filter(_ => rng.below(4) == 0)
  expect output_bytes(compile(gates, wanted.map(each => each.0))) == wanted.map(each => each.1)
}

test "a carry ripples through a sum without being stored" {
  var gates = Graph(), carried = graph.all_zeros, sums = List<Value>()
  for place in 0..8 {
    inputs = [gates.add(:frame(0, u8(place))), gates.add(:frame(1, u8(place))), carried]
    sums.push(gates.combine_own(a ^ b ^ carry, inputs))
    carried = gates.combine_own(majority(a, b, carry), inputs)
  }

  compiled = compile(gates, sums + [carried])
  expect compiled.operations.size == 10
  expect compiled.operations.count(operation => operation is :add(_, _, _, _)) == 8
  expect compiled.frames == [0, 1] and compiled.slot_count == 17
}

test "a plane's margin is only fetched if a link leads to it" {
  var gates = Graph()
  planes = graph.map_three([0, 1, 2], id => gates.add(:plane(id)))
  both = gates.combine_own(a & b, planes)
  own = Reading { value: planes[2] }
  linked = gates.combine(a | b, [Reading { value: both, link: :east }, own, own])
  expect compile(gates, [linked]).planes.map(fetch => fetch.needs_margin) == [true, true, false]
}
