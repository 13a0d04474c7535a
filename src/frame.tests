import random
import ./window { has_cell }

test "a copy has the grid's bits in every window, and only stores those that vary" {
  // The left of the grid has two bits of noise, and one pixel is bright.
  var rng = random.new(1)
  var pixels =
    List.filled_by(130 * 126, i => 0x50 + u8(rng.below(if i % 130 < 40 { 4 } else { 1 })))
  pixels[123 * 130 + 115] = 0xd0
  grid = Grid(130, 126, pixels)
  copied = Copied(grid)
  :split(bands) = copied else panic("this grid isn't thin")
  expect bands.map(band => band.windows.size / window_bytes) == [4, 4]

  tile = Tile { column: each(0..3), band: each(0, 1) }
  var out = List.filled(8 * slot_bytes, u8(0x5a))
  copied.fetch(tile, edit out)
  for y in max(tile.top(), 0)..min(tile.top() + rows, 126) {
    for x in max(tile.left(), 0)..min(tile.left() + columns, 130) {
      for place in 0..8 {
        is_set = has_cell(out[place * slot_bytes..], x - tile.left(), y - tile.top())
        expect is_set == ((pixels[y * 130 + x] >> place) & 1 == 1)
      }
    }
  }
}

test "a thin grid is kept as it is" {
  (width, height) = each((1000, 1), (1, 1000))
  pixels = List.filled_by(1000, i => u8(i % 256))
  expect Copied(Grid(width, height, pixels)) is :thin(_, kept) and kept == pixels
}

// A bit that seems the same all over a window isn't stored, so each row and column has to count.
test "one odd pixel is kept, at each edge of a window and in each row of a group" {
  tile = Tile { column: 1, band: 1 }
  height = 250
  (level, odd) = each((u8(0), u8(0xff)), (u8(0xff), u8(0)))
  places = [(0, 9), (columns - 1, 9)] + [0, 1, 2, 3, rows - 2, rows - 1].map(row => (9, row))
  for (column, row) in places {
    var pixels = List.filled(120 * height, level), out = List.filled(8 * slot_bytes, u8(0))
    pixels[(tile.top() + row) * 120 + tile.left() + column] = odd
    Copied(Grid(120, height, pixels)).fetch(tile, edit out)
    expect has_cell(out, column, row) == (odd != 0)
  }
}

test "an odd pixel in the grid's last row is kept, however many rows there are" {
  height = each(60..65)
  var pixels = List.filled(50 * height, u8(0)), out = List.filled(8 * slot_bytes, u8(0))
  pixels[50 * height - 1] = 1
  tile = Tile { column: 0, band: 0 }
  copied = Copied(Grid(50, height, pixels))
  copied.fetch(tile, edit out)
  expect copied is :split(_) and has_cell(out, 49 - tile.left(), height - 1 - tile.top())
}
