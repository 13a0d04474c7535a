import random
import ../truth { a, b, carry }
import ./kernel
import ./window { slot_bytes, window_bytes }

const zeros = Seen { zero: true }
const ones = Seen { one: true }
const mixed = Seen { zero: true, one: true }

// Each plane is filled with one of the bytes. Returns a byte of each output, and what was seen.
fn try_on(compiled: Kernel, bytes: [u8]) -> (List<u8>, List<Seen>) {
  var slots = List.filled(compiled.slot_count * slot_bytes, u8(0xff))
  var seen = List.filled(compiled.observations, Seen {})
  for fetch in compiled.planes {
    slots[fetch.at..][..window_bytes].fill(if fetch.plane is some(id) { bytes[id] } else { 0 })
  }

  kernel.run(compiled.operations, edit slots, none, edit seen)
  (compiled.outputs.map(out => if out.is_negated { ~slots[out.at] } else { slots[out.at] }), seen)
}

test "a shortcut is right wherever its checks pass, however wrong its assumptions are" (seed: u32) {
  var rng = random.new(seed), gates = Graph()
  var made = List.filled_by(4, id => gates.add(:plane(id)))
  for _ in 0..6 {
    table = [a & b, a | b, a & b & carry, a ^ b, (a & b) | carry, u8(rng.below(256))][rng.below(6)]
    made.push(gates.combine_own(table, graph.map_three([0; 3], _ => made[rng.below(made.size)])))
  }

  values = made.last_items(2)
  surveyed = survey(gates, values)
  found =
    Shortcut(gates, values, surveyed, surveyed.map(_ => [zeros, ones, mixed, mixed][rng.below(4)]))
  full = compile(gates, values)
  for cell in 0..16 {
    bytes = List.filled_by(4, id => u8(255 * ((cell >> id) & 1)))
    (outputs, seen) = try_on(found.compiled, bytes)
    if seen == found.expected { expect outputs == try_on(full, bytes).0 }
  }
}

test "a zero spares an `and` its other input, and is checked" {
  var gates = Graph()
  planes = List.filled_by(4, id => gates.add(:plane(id)))
  costly = gates.combine_own(a ^ b ^ carry, [planes[1], planes[2], planes[3]])
  both = [gates.combine_own(a & b, [planes[0], costly, costly])]
  found = Shortcut(gates, both, survey(gates, both), [zeros, mixed, mixed, mixed, zeros, zeros])
  expect found.compiled.operations is [:observe(_, _, _)] and found.expected == [zeros]
  expect try_on(found.compiled, [0, 1, 2, 3]).1 == found.expected
  expect try_on(found.compiled, [1, 1, 2, 3]).1 != found.expected
}

test "a sample with a defect is left out, unless there are many like it" {
  (defects, expected) = each((1, zeros), (3, mixed))
  samples = List.filled_by(6, i => [if i < defects { mixed } else { zeros }].list())
  expect usually_seen(samples) == [expected]
}

test "a zero that's read through a link only spares the other input if the border is zero too" {
  border = each(false, true)
  var gates = Graph()
  (first, second) = (gates.add(:plane(0)), gates.add(:plane(1)))
  other = graph.Reading { value: second }
  both = [gates.combine(a & b, [graph.Reading { value: first, link: :west, border }, other, other])]
  found = Shortcut(gates, both, survey(gates, both), [zeros, ones, mixed])
  expect found.expected.has(zeros) and found.expected.has(ones) == border
}
