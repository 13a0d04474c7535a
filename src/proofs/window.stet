// Goes between a window's words, its bytes and its cells.

part of window

// The bits of one byte for the cells of the mask that have the given value.
pub spec fn matching_byte(window: [u8], value: Bool, mask: [u8], at: Int) -> u8 {
  byte = window.get(at) else 0
  (if value { byte } else { ~byte }) & (mask.get(at) else 0)
}

proof fn matching_bits(window: [u8], value: Bool, mask: [u8], column: Int, row: Int) {
  require 0 <= column < columns, 0 <= row < rows
  claim has_bit(matching_byte(window, value, mask, row % stripes * columns + column), row / stripes)
    == (cell_at(mask, 0, column, row) and cell_at(window, 0, column, row) == value)
}

proof fn byte_shows(window: [u8], value: Bool, mask: [u8], at: Int) {
  require 0 <= at < window_bytes, matching_byte(window, value, mask, at) != 0
  claim shows(window, value, mask)

  prove every r in 0..8 {
    if has_bit(matching_byte(window, value, mask, at), r) { shows(window, value, mask) }
  } by {
    matching_bits(window, value, mask, at % columns, stripes * r + at / columns)
  }
}

// A value shows in some cell exactly if it does in some byte.
pub proof fn shows_in_bytes(window: [u8], value: Bool, mask: [u8]) {
  claim shows(window, value, mask)
    == not every at in 0..window_bytes { matching_byte(window, value, mask, at) == 0 }

  prove every at in 0..window_bytes {
    if matching_byte(window, value, mask, at) != 0 { shows(window, value, mask) }
  } by {
    byte_shows(window, value, mask, at)
  }
}

// A byte of the rectangle's mask.
spec fn Rectangle.byte_at(self, at: Int) -> u8 {
  if at < 0
      or at >= window_bytes
      or @top < 0
      or @top > rows
      or @past_bottom < 0
      or @past_bottom > rows {
    return 0
  }

  in_rows = rows_above(@past_bottom, at / columns) & ~rows_above(@top, at / columns)
  if @left <= at % columns < @past_right { in_rows } else { 0 }
}
