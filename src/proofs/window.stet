// Goes between a window's words, its bytes and its cells.

part of window

// The bits of one byte for the cells of the mask that have the given value.
pub spec fn matching_byte(window: [u8], value: Bool, mask: [u8], at: Int) -> u8 {
  byte = window.get(at) else 0
  (if value { byte } else { ~byte }) & (mask.get(at) else 0)
}

proof fn matching_bits(window: [u8], value: Bool, mask: [u8], column: Int, row: Int) {
  require 0 <= column < columns, 0 <= row < rows
  claim has_bit(matching_byte(window, value, mask, row % stripes * columns + column), row / stripes)
    == (cell_at(mask, 0, column, row) and cell_at(window, 0, column, row) == value)

  cases row / stripes
}

proof fn lowest_bit(byte: u8) {
  claim (byte != 0) == any r in 0..8 { has_bit(byte, r) } by bits
}

proof fn byte_shows(window: [u8], value: Bool, mask: [u8], at: Int) {
  require 0 <= at < window_bytes, matching_byte(window, value, mask, at) != 0
  claim shows(window, value, mask)

  lowest_bit(matching_byte(window, value, mask, at))
  prove every r in 0..8 {
    if has_bit(matching_byte(window, value, mask, at), r) { shows(window, value, mask) }
  } by {
    matching_bits(window, value, mask, at % columns, stripes * r + at / columns)
  }
}

// A value shows in some cell exactly if it does in some byte.
pub proof fn shows_in_bytes(window: [u8], value: Bool, mask: [u8]) {
  claim shows(window, value, mask)
    == not every at in 0..window_bytes { matching_byte(window, value, mask, at) == 0 }

  prove every at in 0..window_bytes {
    if matching_byte(window, value, mask, at) != 0 { shows(window, value, mask) }
  } by {
    byte_shows(window, value, mask, at)
  }

  if every at in 0..window_bytes { matching_byte(window, value, mask, at) == 0 } {
    prove every column in 0..columns {
      every row in 0..rows {
        not (cell_at(mask, 0, column, row) and cell_at(window, 0, column, row) == value)
      }
    } by {
      matching_bits(window, value, mask, column, row)
    }
  }
}

// A byte of the rectangle's mask.
spec fn Rectangle.byte_at(self, at: Int) -> u8 {
  if at < 0 or at >= window_bytes or @top < 0 or @top > rows or @bottom < 0 or @bottom > rows {
    return 0
  }

  in_rows = rows_above(@bottom, at / columns) & ~rows_above(@top, at / columns)
  if @left <= at % columns < @right { in_rows } else { 0 }
}

proof fn byte_has_cell(rectangle: Rectangle, column: Int, row: Int) {
  require 0 <= column < columns, 0 <= row < rows
  require 0 <= rectangle.top <= rows, 0 <= rectangle.bottom <= rows
  claim has_bit(rectangle.byte_at(row % stripes * columns + column), row / stripes)
    == rectangle.has(column, row)

  (above_bottom, above_top) =
    (rows_above(rectangle.bottom, row % stripes), rows_above(rectangle.top, row % stripes))
  prove every r in 0..8 {
    has_bit(above_bottom & ~above_top, r)
      == (has_bit(above_bottom, r) and not has_bit(above_top, r))
  } by bits
}
