import random
import ../instruction { Formula, Instruction, Link, Operand, north, own, west }
import ../tests/samples { noise }
import ../tests/twins { Twins }
import ../truth { a, b, carry, one, zero }
import ./controller

test "bytes read back as they were loaded, at any size" {
  (width, height) = each((1, 5), (56, 5), (63, 5), (64, 5), (65, 5), (130, 5), (3, 121))
  first = noise(width * height, 1)
  second = noise(width * height, 2)
  var array = holding(Grid(width, height, first))
  array.load(40, () => Copied(Grid(width, height, second)))
  expect array.read(0) == first and array.read(40) == second
  expect array.read(4) == first.map(byte => byte >> 4)
}

test "the cells that have a bit are listed row by row" {
  var brightness = List.filled(70 * 3, u8(1))
  cells = [Cell { x: 0, y: 0 }, Cell { x: 69, y: 0 }, Cell { x: 63, y: 1 }, Cell { x: 64, y: 2 }]
  for cell in cells { brightness[cell.y * 70 + cell.x] = 4 }
  array = holding(Grid(70, 3, brightness))
  expect array.cells_with(2) == cells
  expect array.cells_with(20).is_empty()
}

test "runs have the cells that have a bit, each with its own byte, across tiles and bands" {
  (width, height) = each((1, 1), (130, 3), (58, 122), (2, 370))
  var brightness = noise(width * height, 1)
  second = noise(width * height, 2)

  // A tall grid has a band with no such cells.
  for i in 0..brightness.size {
    if i / width / 120 == 2 { brightness[i] = 0 }
  }

  var array = holding(Grid(width, height, brightness)), found = List<(Cell, u8)>()
  array.load(40, () => Copied(Grid(width, height, second)))
  array.each_run(7, 40, (first, bytes) => {
    for i, byte in bytes { found.push((Cell { ..first, x: first.x + i }, byte)) }
  })

  expect found == array.cells_with(7).map(cell => (cell, second[cell.y * width + cell.x]))
}

fn Array.apply(edit self, effect: step.Effect, formula: Formula, border: Bool = false) -> Bool {
  @broadcast(Step(formula, effect, border), 0)
}

// These end on each side of a word's worth of cells, of a tile, and of a window.
const sizes = [1, 2, 56, 57, 60, 63, 64, 65, 128, 130].map(width => (width, 5))
  + [120, 121, 124, 125].map(height => (2, height))

// The bit is overwritten in place, so a cell that read too late would see a value from two cells
// away.
test "a picture moves exactly one cell along each link, and the border fills in behind it" {
  (width, height) = each(sizes)
  (link, dx, dy) =
    each((Link.north, 0, -1), (Link.east, 1, 0), (Link.south, 0, 1), (Link.west, -1, 0))
  border = each(false, true)
  before = noise(width * height, 3).map(byte => byte & 1)
  var array = holding(Grid(width, height, before))
  _ = array.apply(:store(0), Formula(a, Operand { link, bit: 0 }), border)
  expect array.read(0) == List.filled_by(width * height, i => {
    (x, y) = (i % width + dx, i / width + dy)
    if 0 <= x < width and 0 <= y < height { before[y * width + x] } else { u8(border) }
  })
}

test "an inactive cell keeps its memory and its carry" {
  before = noise(70 * 3, 4)
  var array = holding(Grid(70, 3, before))
  _ = array.apply(:set_carry, Formula(a, own(1)))
  _ = array.apply(:activate, Formula(a, own(0)))
  match each(0, 1) {
    0 => _ = array.apply(:store_and_carry(2, ~carry), Formula(~a, own(2)))
    else => {
      _ = array.apply(:store(2), Formula(~a, own(2)))
      _ = array.apply(:set_carry, Formula(~carry))
    }
  }

  _ = array.apply(:activate, Formula(one))
  _ = array.apply(:store(1), Formula(carry))
  expect array.read(0) == before.map(byte => if byte & 1 == 1 { byte ^ 0b110 } else { byte })
}

test "only an active cell responds, though its inactive neighbor can be read" {
  var array = holding(Grid(1, 2, [0b01, 0b10]))
  expect array.apply(:respond, Formula(a, own(0)))
  _ = array.apply(:activate, Formula(a, own(1)))
  expect not array.apply(:respond, Formula(a, own(0)))
  expect array.apply(:respond, Formula(a & ~b, north(0), own(0)))
  _ = array.apply(:activate, Formula(zero))
  expect not array.apply(:respond, Formula(one))
}

test "the parts of a window that are off the grid never respond or get marked" {
  width = each(1, 55, 57, 63, 65)
  var array = holding(Grid(width, 2, List.filled(width * 2, u8(1))))
  if each(false, true) { _ = array.apply(:activate, Formula(one)) }
  expect not array.apply(:respond, Formula(~a, own(0)))
  _ = array.apply(:store(9), Formula(one))
  expect array.cells_with(9).size == width * 2
}

test "a long run is computed in parts, and loses none of its steps" {
  var array = holding(Grid(2, 1, [3, 200]))
  for _ in 0..301 {
    _ = array.apply(:set_carry, Formula(zero))
    for place in 0..8 {
      sum = Formula(a ^ b ^ carry, own(place), own(8 + place))
      _ = array.apply(:store_and_carry(8 + place, truth.majority(a, b, carry)), sum)
    }

    expect array.gates.nodes.size <= 2 * max_nodes
  }

  expect array.read(8) == [u8.wrap(301 * 3), u8.wrap(301 * 200)]
}

test "frames that are loaded one after another don't pile up" {
  var array = holding(Grid(1, 1, [0])), parity = u8(0)
  overlap = each(0, 1)
  for i, pixel in noise(30, 5) {
    array.load(8 + overlap * i, () => Copied(Grid(1, 1, [pixel])))
    _ = array.apply(:store(0), Formula(a ^ b, own(0), own(8 + overlap * i)))
    parity ^= pixel & 1
    expect array.store.bits() <= register_count + max_hidden_bits
  }

  expect array.read(0) == [parity]
}

test "a response stores the live and unread registers, and the others can still be read" {
  var array = holding(Grid(4, 1, [0, 1, 2, 3]))
  for i, table in [a & b, a | b, a ^ b] {
    _ = array.apply(:store(8 + i), Formula(table, own(0), own(1)))
  }

  response = Step(Formula(a & b, own(8), own(9)), :respond, border: false)
  expect array.broadcast(response, only(9))
  expect array.registers.values[8..11].map(value => array.gates.is_gate(value))
    == [true, false, false]
  expect array.read(8) == [0b000, 0b110, 0b110, 0b011]
}

// Each pass follows too many links to be run in rounds, and a clean panel gives it nothing to
// compute.
test "a loop that moves a clean panel's marks a long way stores nothing" {
  program = [Instruction.set_counter(200)]
    + List.filled(5, Instruction.store(47, Formula(a, west(47))))
    + [:jump_if_any(Formula(a, own(47)), 8), :repeat(1)]

  var array = holding(Grid(1, 1, [0]))
  expect controller.run(program, edit array, 9999, false) == 1 + 200 * 7
  expect array.store.bits() == 8
}

// How many bits the frames and planes in the graph have for each cell.
fn Array.bits_in_graph(self) -> Int {
  var frames = Set<Int>(), planes = Set<Int>()
  for node in @gates.nodes {
    match node {
      :frame(id, _) => frames.add(id)
      :plane(id) => planes.add(id)
      :zeros | :gate(_) => {}
    }
  }

  8 * frames.size + planes.size
}

test "however long loops run, what's stored is bounded, and the graph has all of it" (seed: u32) {
  var rng = random.new(seed)
  var both = Twins(6, 6, noise(6 * 6, seed))
  for _ in 0..3 {
    (program, max_cycles) = (samples.endless_loop(edit rng), rng.below(500))
    expect both.run(program, max_cycles) is none
    array = both.machine.cells
    expect array.store.bits() == array.bits_in_graph()
    expect array.store.bits() <= register_count + max_hidden_bits
  }

  expect both.compare_flags() succeeds
}

// Bit 8 seems to be overwritten on each pass, but inactive cells keep it, so its gates lead back
// through all the earlier passes.
test "a loop in a region that an earlier run chose doesn't keep what each pass computed" {
  var array = holding(Grid(70, 1, noise(70, 6)))
  _ = controller.run([:activate(Formula(a | b, own(6), own(7)))], edit array, 1, false)
  program: List<Instruction> = [
    :set_counter(800),
    :store(8, Formula(a ^ b, own(0), west(0))),
    :store(0, Formula(a ^ b, own(8), own(1))),
    :store(8, Formula(a & b, own(0), own(2))),
    :set_carry(Formula(a, own(8))),
    :repeat(1),
  ]

  _ = controller.run(program, edit array, 9999, false)
  expect array.store.bits() <= register_count + max_hidden_bits
}

// Every cell responds, so nothing is computed but the inner loop's rounds.
test "loops that follow one another don't keep each other's results" {
  program: List<Instruction> = [
    :set_counter(4),
    :store(0, Formula(~a, own(0))),
    :jump_if_any(Formula(one), 3),
    :repeat(1),
    :store(8, Formula(a ^ b, own(8), own(0))),
    :jump(0),
  ]

  var array = holding(Grid(2, 1, [0, 1]))
  expect controller.run(program, edit array, 200 * 15, false) fails _
  expect array.store.bits() <= register_count + max_hidden_bits
}

// No run reads bit 8 after its response, so that's never stored for the response's sake.
test "runs that follow one another don't keep each other's results" {
  program: List<Instruction> = [
    :store(0, Formula(a ^ b, own(0), own(1))),
    :store(8, Formula(a ^ b, own(8), own(0))),
    :set_carry(Formula(a, own(8))),
    :set_carry(Formula(zero)),
    :jump_if_any(Formula(a, own(0)), 5),
  ]

  var array = holding(Grid(2, 1, [1, 2]))
  for _ in 0..200 { _ = controller.run(program, edit array, 5, false) }
  expect array.store.bits() <= register_count + max_hidden_bits
}
