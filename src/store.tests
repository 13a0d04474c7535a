import random
import ../instruction { Link }
import ../tests/samples { noise }
import ../truth { a }
import ./compiler { compile }
import ./frame { Copied }
import ./grid { Grid }
import ./graph { Reading, Value }
import ./kernel

test "a frame's bytes read back, at any size" {
  (width, height) =
    each((1, 1), (56, 2), (57, 3), (130, 1), (2, 120), (3, 250), (60, 124), (110, 130))
  pixels = noise(width * height, 1)
  var store = Store<Copied>.new(Tiling(width, height)), gates = Graph()
  id = store.add_frame(Copied(Grid(width, height, pixels)))
  bits = List.filled_by(8, place => gates.add(:frame(id, u8(place))))
  expect store.bytes(compile(gates, bits)) == pixels
  negated = bits.map(bit => Value { ..bit, is_negated: true })
  expect store.bytes(compile(gates, negated)) == pixels.map(pixel => ~pixel)
}

test "a tile is only kept, or passes a test, if one of its own cells is set" {
  var pixels = List.filled(120, u8(0)), store = Store<Copied>.new(Tiling(120, 1)), gates = Graph()
  pixels[56] = 1
  lit = gates.add(:frame(store.add_frame(Copied(Grid(120, 1, pixels))), 0))
  before = gates.combine(a, [Reading { value: lit, link: :east }; 3])
  job = Job(gates, kept: [lit], tested: [before, lit])
  [results] = store.run(job, [2, 1, 0]) else panic("one share")
  expect results.kept.map(stored => stored is not none) == [false, true, false]
  expect results.tested == [0b00, 0b10, 0b01]
}

test "what the graph doesn't have is dropped" {
  var store = Store<Copied>.new(Tiling(1, 1)), gates = Graph()
  frames = [1, 2].map(pixel => store.add_frame(Copied(Grid(1, 1, [u8(pixel)]))))
  planes = [1, 2].map(_ => store.add_plane(Plane.blank(Tiling(1, 1))))
  _ = gates.add(:frame(frames[1], 3))
  _ = gates.add(:plane(planes[0]))
  store.keep_only(gates)
  expect store.frames.keys() == [frames[1]] and store.planes.keys() == [planes[0]]
}

test "an observation only looks where its value is right" {
  // The second tile's window begins at x = 52, so its first column has no western neighbor.
  (x, is_seen) = each((50, false), (51, false), (52, true), (114, true), (115, false))
  var pixels = List.filled(200, u8(0)), store = Store<Copied>.new(Tiling(200, 1)), gates = Graph()
  pixels[x] = 1
  lit = gates.add(:frame(store.add_frame(Copied(Grid(200, 1, pixels))), 0))
  node = gates.combine(a, [Reading { value: lit, link: :west }; 3]).node
  compiled = compile(gates, [], [compiler.Observation { node, reach: gates.reach(node) }])
  var worker = store.worker(compiled)
  worker.compute(1)
  expect worker.seen == [kernel.Seen { zero: true, one: is_seen }]
}

test "what's seen in a tile doesn't depend on which tile came before it" {
  // Of these nine tiles, only the middle one's window is all on the grid. The speck is in one of
  // its corners.
  (x, y) = each((52, 116), (115, 116), (52, 243), (115, 243))
  var pixels = List.filled(117 * 245, u8(0))
  pixels[y * 117 + x] = 1
  var store = Store<Copied>.new(Tiling(117, 245)), gates = Graph()
  node = gates.add(:frame(store.add_frame(Copied(Grid(117, 245, pixels))), 0)).node
  compiled = compile(gates, [], [compiler.Observation { node, reach: gates.reach(node) }])
  var worker = store.worker(compiled)
  for earlier in 0..9 {
    worker.compute(earlier)
    worker.compute(4)
    expect worker.seen == [kernel.Seen { zero: true, one: true }]
  }
}

test "values that come from a sparse plane are only computed near its cells" {
  var pixels = List.filled(500, u8(0b10))
  var store = Store<Copied>.new(Tiling(500, 1))
  var gates = Graph()
  pixels[4 * 56] = 0b11
  frame = store.add_frame(Copied(Grid(500, 1, pixels)))
  lowest_bit = gates.add(:frame(frame, 0))
  (planes, _) = store.compute(gates, [lowest_bit])
  speck = Reading { value: gates.add(:plane(store.add_plane(planes[0]))) }
  lit = Reading { value: gates.add(:frame(frame, 1)) }
  every_tile = List.filled_by(9, number => number)
  (table, first, expected) = each<(u8, Reading, List<Int>)>(
    (a & truth.b, speck, [4]),
    (a & truth.b, Reading { ..speck, link: :east }, [3, 4, 5]),
    (a & truth.b, Reading { ..speck, link: :east, border: true }, every_tile),
    (~a & truth.b, speck, every_tile),
  )

  value = gates.combine(table, [first, lit, lit])
  expect store.busy_tiles(gates, [value]) == expected
}

// A value, and its bit in each cell as it's worked out here.
type Known { value: Value, bits: List<Bool> }

fn any_reading(edit rng: random.Rng, gates: Graph, value: Value) -> Reading {
  link = Link.all[rng.below(5)]
  if gates.reach(value.node)[Int(link)] >= margin { return Reading { value } }
  Reading { value: value.negated_if(rng.below(4) == 0), link, border: rng.below(2) == 0 }
}

fn bit_read(known: Known, reading: Reading, tiling: Tiling, i: Int) -> Bool {
  (east, south) = [(0, 0), (0, -1), (1, 0), (0, 1), (-1, 0)][Int(reading.link)]
  (x, y) = (i % tiling.width + east, i / tiling.width + south)
  if x < 0 or x >= tiling.width or y < 0 or y >= tiling.height { return reading.border }
  known.bits[y * tiling.width + x] != (reading.value != known.value)
}

// Gates often read one value through several links and borders, and a sum and a carry often read
// the same values through different links.
test "a kernel computes any graph with links, across a seam and at the grid's edges" (seed: u32) {
  var rng = random.new(seed), gates = Graph()
  tiling = if rng.below(2) == 0 { Tiling(62, 3) } else { Tiling(2, 126) }
  pixels = List.filled_by(tiling.width * tiling.height, _ => u8(rng.below(256)))
  var store = Store<Copied>.new(tiling)
  frame = store.add_frame(Copied(Grid(tiling.width, tiling.height, pixels)))
  var made = List.filled_by(3, place => Known {
    value: gates.add(:frame(frame, u8(place))),
    bits: pixels.map(pixel => (pixel >> place) & 1 == 1),
  })

  for _ in 0..4 {
    sources = graph.map_three([2, 3, 3], back => made.size - 1 - rng.below(back))
    var readings = graph.map_three(sources, at => any_reading(edit rng, gates, made[at].value))
    adder = [a ^ truth.b ^ truth.carry, truth.majority(a, truth.b, truth.carry)]
    for table in if rng.below(2) == 0 { adder } else { [u8(rng.below(256)), u8(rng.below(256))] } {
      bits = List.filled_by(pixels.size, i => {
        inputs =
          graph.map_three([0, 1, 2], k => Int(bit_read(made[sources[k]], readings[k], tiling, i)))
        (table >> (inputs[0] + 2 * inputs[1] + 4 * inputs[2])) & 1 == 1
      })

      made.push(Known { value: gates.combine(table, readings), bits })
      if rng.below(3) == 0 {
        readings[1] = any_reading(edit rng, gates, made[sources[1]].value)
      }
    }
  }

  wanted = made.last_items(8)
  bytes = store.bytes(compile(gates, wanted.map(known => known.value)))
  for place, known in wanted {
    expect bytes.map(byte => (byte >> place) & 1 == 1) == known.bits
  }
}

// The planes are alike in pairs, but for a flaw, so a shortcut assumes that their differences are
// zeros. Those are then moved along links of their own.
test "a shortcut that passes its checks is right, wherever in the margin a flaw is" (seed: u32) {
  var rng = random.new(seed), gates = Graph()
  tiling = Tiling(3 * tile_width, 3 * tile_height)
  (middle, tile) = (4, tiling.tile(4))
  var pixels = List.filled(tiling.width * tiling.height, u8(0))
  for y in tile.top()..tile.top() + rows {
    for x in tile.left()..tile.left() + columns {
      pixels[y * tiling.width + x] = [u8(0b0000), 0b0011, 0b1100, 0b1111][rng.below(4)]
    }
  }

  bits = List.filled_by(4, place => gates.add(:plane(place + 1)))
  values = [0, 2].map(first => {
    var pair = [bits[first], bits[first + 1]]
    for link in any_path(edit rng, gates, pair[0]) {
      for edit value in pair { value = gates.combine(a, [Reading { value, link }; 3]) }
    }

    var flaw = gates.combine_own(a ^ truth.b, [pair[0], pair[1], all_zeros])
    for link in any_path(edit rng, gates, flaw) {
      flaw = gates.combine(a, [Reading { value: flaw, link }; 3])
    }

    flaw
  })

  surveyed = shortcut.survey(gates, values)
  (surveyor, flawless) = (compile(gates, [], surveyed), with_planes(tiling, pixels))
  var sampler = flawless.worker(surveyor)
  sampler.compute(middle)
  found = Shortcut(gates, values, surveyed, sampler.seen)
  expect not found.expected.is_empty()
  full = Job(gates, kept: values)
  var shortened = copy full
  shortened.short_way = found
  for depth in 0..2 * margin {
    for (column, row) in [
      (depth, 60),
      (columns - 1 - depth, 60),
      (30, depth),
      (30, rows - 1 - depth),
    ] {
      at = (tile.top() + row) * tiling.width + tile.left() + column
      pixels[at] ^= if rng.below(2) == 0 { 1 } else { 4 }
      flawed = with_planes(tiling, pixels)
      pixels[at] = (pixels[at] & 0b1010) / 2 * 3
      [short] = flawed.run(shortened, [middle]) else panic("one share")
      [long] = flawed.run(full, [middle]) else panic("one share")
      expect short.kept == long.kept
    }
  }
}

// Returns some links in one direction, for which the margin has room.
fn any_path(edit rng: random.Rng, gates: Graph, start: Value) -> List<Link> {
  link = Link.all[1 + rng.below(4)]
  room = margin - gates.reach(start.node)[Int(link)]
  List.filled([0, min(1, room), room, room][rng.below(4)], link)
}

// A store whose planes 1 to 4 have the pixels' four lowest bits.
fn with_planes(tiling: Tiling, pixels: [u8]) -> Store<Copied> {
  var source = Store<Grid>.new(tiling), store = Store<Copied>.new(tiling), gates = Graph()
  frame = source.add_frame(Grid(tiling.width, tiling.height, pixels) catch _ {
    panic("its size is the tiling's")
  })

  bits = List.filled_by(4, place => gates.add(:frame(frame, u8(place))))
  (planes, _) = source.compute(gates, bits)
  for plane in take planes { _ = store.add_plane(plane) }
  store
}
