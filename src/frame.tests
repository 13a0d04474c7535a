import random
import ./window { has_cell }

test "a copy has the grid's bits in every window, and only stores those that vary" {
  // The left of the grid has two bits of noise, and one pixel is bright.
  var rng = random.new(1)
  var pixels =
    List.filled_by(130 * 126, i => 0x50 + u8(rng.below(if i % 130 < 40 { 4 } else { 1 })))
  pixels[123 * 130 + 115] = 0xd0
  grid = Grid(130, 126, pixels)
  copied = Copied(grid)
  :split(bands) = copied else panic("this grid isn't thin")
  expect bands.map(band => band.windows.size / window_bytes) == [4, 4]

  tile = Tile { column: each(0..3), band: each(0, 1) }
  var out = List.filled(8 * slot_bytes, u8(0x5a))
  copied.fetch(tile, edit out)
  for y in max(tile.top(), 0)..min(tile.top() + rows, 126) {
    for x in max(tile.left(), 0)..min(tile.left() + columns, 130) {
      for place in 0..8 {
        is_set = has_cell(out[place * slot_bytes..], x - tile.left(), y - tile.top())
        expect is_set == ((pixels[y * 130 + x] >> place) & 1 == 1)
      }
    }
  }
}

test "a thin grid is kept as it is" {
  (width, height) = each((1000, 1), (1, 1000))
  pixels = List.filled_by(1000, i => u8(i % 256))
  expect Copied(Grid(width, height, pixels)) is :thin(_, kept) and kept == pixels
}
