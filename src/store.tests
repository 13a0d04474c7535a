import random
import ../truth { a }
import ./compiler { compile }
import ./frame { Copied }
import ./grid { Grid }
import ./graph { Reading, Value }
import ./kernel

fn noise(size: Size) -> List<u8> {
  var rng = random.new(1)
  List.filled_by(size, _ => u8(rng.below(256)))
}

test "a frame's bytes read back, at any size" {
  (width, height) =
    each((1, 1), (56, 2), (57, 3), (130, 1), (2, 120), (3, 250), (60, 124), (110, 130))
  pixels = noise(width * height)
  var store = Store<Copied>.new(Tiling(width, height)), gates = Graph()
  id = store.add_frame(Copied(Grid(width, height, pixels)))
  bits = List.filled_by(8, place => gates.add(:frame(id, u8(place))))
  expect store.bytes(compile(gates, bits)) == pixels
  negated = bits.map(bit => Value { ..bit, is_negated: true })
  expect store.bytes(compile(gates, negated)) == pixels.map(pixel => ~pixel)
}

test "a tile is only kept, or passes a test, if one of its own cells is set" {
  var pixels = List.filled(120, u8(0)), store = Store<Copied>.new(Tiling(120, 1)), gates = Graph()
  pixels[56] = 1
  lit = gates.add(:frame(store.add_frame(Copied(Grid(120, 1, pixels))), 0))
  before = gates.combine(a, [Reading { value: lit, link: :east }; 3])
  [findings] = store.run(compile(gates, [lit, before, lit]), [2, 1, 0], 1) else panic("one share")
  expect findings.kept.map(stored => stored is not none) == [false, true, false]
  expect findings.tested == [0b00, 0b10, 0b01]
}

test "what the graph doesn't have is dropped" {
  var store = Store<Copied>.new(Tiling(1, 1)), gates = Graph()
  frames = [1, 2].map(pixel => store.add_frame(Copied(Grid(1, 1, [u8(pixel)]))))
  planes = [1, 2].map(_ => store.add_plane(Plane.blank(Tiling(1, 1))))
  _ = gates.add(:frame(frames[1], 3))
  _ = gates.add(:plane(planes[0]))
  store.keep_only(gates)
  expect store.frames.keys() == [frames[1]] and store.planes.keys() == [planes[0]]
}

test "an observation only looks where its value is right" {
  // The second tile's window begins at x = 52, so its first column has no western neighbor.
  (x, is_seen) = each((50, false), (51, false), (52, true), (114, true), (115, false))
  var pixels = List.filled(200, u8(0)), store = Store<Copied>.new(Tiling(200, 1)), gates = Graph()
  pixels[x] = 1
  lit = gates.add(:frame(store.add_frame(Copied(Grid(200, 1, pixels))), 0))
  node = gates.combine(a, [Reading { value: lit, link: :west }; 3]).node
  compiled = compile(gates, [], [compiler.Observation { node, reach: gates.reach(node) }])
  var worker = store.worker(compiled)
  worker.compute(1)
  expect worker.seen == [kernel.Seen { zero: true, one: is_seen }]
}

test "values that come from a sparse plane are only computed near its cells" {
  var pixels = List.filled(500, u8(0b10))
  var store = Store<Copied>.new(Tiling(500, 1))
  var gates = Graph()
  pixels[4 * 56] = 0b11
  frame = store.add_frame(Copied(Grid(500, 1, pixels)))
  lowest_bit = gates.add(:frame(frame, 0))
  (planes, _) = store.compute(gates, [lowest_bit], 1)
  speck = Reading { value: gates.add(:plane(store.add_plane(planes[0]))) }
  lit = Reading { value: gates.add(:frame(frame, 1)) }
  every_tile = List.filled_by(9, number => number)
  (table, first, expected) = each<(u8, Reading, List<Int>)>(
    (a & truth.b, speck, [4]),
    (a & truth.b, Reading { ..speck, link: :east }, [3, 4, 5]),
    (a & truth.b, Reading { ..speck, link: :east, border: true }, every_tile),
    (~a & truth.b, speck, every_tile),
  )

  value = gates.combine(table, [first, lit, lit])
  expect store.busy_tiles(gates, [value]) == expected
}
