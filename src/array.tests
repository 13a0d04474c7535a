import random
import ../instruction { Formula, Link, Operand, north, own }
import ../truth { a, b, carry, one, zero }

fn noise(size: Size, seed: Int) -> List<u8> {
  var rng = random.new(seed)
  List.filled_by(size, _ => u8(rng.below(256)))
}

test "bytes read back as they were loaded, at any width and band size" {
  width = each(1, 63, 64, 65, 130)
  first = noise(width * 5, 1)
  second = noise(width * 5, 2)
  var array = Array(Grid(width, 5, first), each(1, 4, 1000))
  array.load(Grid(width, 5, second), 40)
  expect array.read(0) == first and array.read(40) == second
  expect array.read(4) == first.map(byte => byte >> 4)
}

test "the cells that have a bit are listed row by row" {
  var brightness = List.filled(70 * 3, u8(1))
  cells = [Cell { x: 0, y: 0 }, Cell { x: 69, y: 0 }, Cell { x: 63, y: 1 }, Cell { x: 64, y: 2 }]
  for cell in cells { brightness[cell.y * 70 + cell.x] = 4 }
  array = Array(Grid(70, 3, brightness), each(2, 4, 6))
  expect array.cells_with(2) == cells
  expect array.cells_with(20).is_empty()
}

fn Array.apply(edit self, effect: step.Effect, formula: Formula, border: Bool = false) -> Bool {
  var batch = Batch(border)
  _ = batch.add(step.Step { formula, effect })
  @broadcast(batch)
}

// The bit is overwritten in place, so a cell that read too late would see a value from two cells
// away.
test "a picture moves exactly one cell along each link, and the border fills in behind it" {
  width = each(1, 2, 63, 64, 65, 128, 130)
  (link, dx, dy) =
    each((Link.north, 0, -1), (Link.east, 1, 0), (Link.south, 0, 1), (Link.west, -1, 0))
  border = each(false, true)
  before = noise(width * 5, 3).map(byte => byte & 1)
  var array = Array(Grid(width, 5, before), each(1, 4, 1000))
  _ = array.apply(:store(0), Formula(a, Operand { link, bit: 0 }), border)
  expect array.read(0) == List.filled_by(width * 5, i => {
    (x, y) = (i % width + dx, i / width + dy)
    if 0 <= x < width and 0 <= y < 5 { before[y * width + x] } else { u8(border) }
  })
}

test "an inactive cell keeps its memory and its carry" {
  before = noise(70 * 3, 4)
  var array = Array(Grid(70, 3, before), 4)
  _ = array.apply(:set_carry, Formula(a, own(1)))
  _ = array.apply(:activate, Formula(a, own(0)))
  match each(0, 1) {
    0 => _ = array.apply(:store_and_carry(2, ~carry), Formula(~a, own(2)))
    else => {
      _ = array.apply(:store(2), Formula(~a, own(2)))
      _ = array.apply(:set_carry, Formula(~carry))
    }
  }

  _ = array.apply(:activate, Formula(one))
  _ = array.apply(:store(1), Formula(carry))
  expect array.read(0) == before.map(byte => if byte & 1 == 1 { byte ^ 0b110 } else { byte })
}

test "only an active cell responds, though its inactive neighbor can be read" {
  var array = Array(Grid(1, 2, [0b01, 0b10]), 1)
  expect array.apply(:respond, Formula(a, own(0)))
  _ = array.apply(:activate, Formula(a, own(1)))
  expect not array.apply(:respond, Formula(a, own(0)))
  expect array.apply(:respond, Formula(a & ~b, north(0), own(0)))
  _ = array.apply(:activate, Formula(zero))
  expect not array.apply(:respond, Formula(one))
}

test "the spare bits at the end of a row never respond or get marked" {
  width = each(1, 63, 65)
  var array = Array(Grid(width, 2, List.filled(width * 2, u8(1))), 2)
  if each(false, true) { _ = array.apply(:activate, Formula(one)) }
  expect not array.apply(:respond, Formula(~a, own(0)))
  _ = array.apply(:store(9), Formula(one))
  expect array.cells_with(9).size == width * 2
}
