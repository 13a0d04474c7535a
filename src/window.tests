import random

test "a patch is split into its bits and joined again, even where it hangs over the frame" {
  (width, height, left, top) = each((70, 140, 3, 5), (5, 3, -4, -4), (90, 125, 52, 116))
  var rng = random.new(1)
  pixels = List.filled_by(width * height, _ => u8(rng.below(256)))
  var split = List.filled(8 * slot_bytes, u8(0))
  split_bits(pixels, top * width + left, width, edit split)
  var windows = [[u8(0); window_bytes]; 8], joined = [u8(0); columns * rows]
  for place in 0..8 {
    windows[place].copy_from(split.chunk(place, slot_bytes)[..window_bytes])
  }

  join_bits(windows, edit joined)
  for y in max(top, 0)..min(top + rows, height) {
    for x in max(left, 0)..min(left + columns, width) {
      pixel = pixels[y * width + x]
      expect joined[(y - top) * columns + x - left] == pixel
      expect has_cell(windows[x % 8], x - left, y - top) == ((pixel >> (x % 8)) & 1 == 1)
    }
  }
}

test "a rectangle's mask has its cells, and no others" {
  mask = Rectangle { left: 4, top: 15, past_right: 9, past_bottom: 113 }.mask()
  for row in 0..rows {
    for column in 0..columns {
      expect has_cell(mask, column, row) == (4 <= column < 9 and 15 <= row < 113)
    }
  }
}

test "only the cells of a mask are tested or selected" {
  square = Rectangle { left: 0, top: 0, past_right: 20, past_bottom: 20 }.mask()
  inner = Rectangle { left: 19, top: 19, past_right: 20, past_bottom: 20 }.mask()
  across = Rectangle { left: 19, top: 19, past_right: 21, past_bottom: 20 }.mask()
  outer = Rectangle { left: 20, top: 19, past_right: 21, past_bottom: 20 }.mask()
  expect has_any(square, true, inner) and not has_any(square, false, inner)
  expect has_any(square, false, outer) and not has_any(square, true, outer)
  value = each(false, true)
  var selected = copy square
  select(square, value, across, edit selected)
  expect selected == if value { inner } else { outer }
}
