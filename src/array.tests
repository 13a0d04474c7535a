import random

fn noise(size: Size, seed: Int) -> List<u8> {
  var rng = random.new(seed)
  List.filled_by(size, _ => u8(rng.below(256)))
}

test "bytes read back as they were loaded, at any width and band size" {
  width = each(1, 63, 64, 65, 130)
  first = noise(width * 5, 1)
  second = noise(width * 5, 2)
  var array = Array(Grid(width, 5, first), each(1, 4, 1000))
  array.load(Grid(width, 5, second), 40)
  expect array.read(0) == first and array.read(40) == second
  expect array.read(4) == first.map(byte => byte >> 4)
}

test "the cells that have a bit are listed row by row" {
  var brightness = List.filled(70 * 3, u8(1))
  cells = [Cell { x: 0, y: 0 }, Cell { x: 69, y: 0 }, Cell { x: 63, y: 1 }, Cell { x: 64, y: 2 }]
  for cell in cells { brightness[cell.y * 70 + cell.x] = 4 }
  array = Array(Grid(70, 3, brightness), each(2, 4, 6))
  expect array.cells_with(2) == cells
  expect array.cells_with(20).is_empty()
}
