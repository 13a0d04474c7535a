// A window holds one bit for each cell in a patch of the grid, 64 columns wide and 128 rows high.
//
// It's kept as 16 stripes of 64 bytes. A stripe has a byte for each column, and bit r of that byte
// belongs to the row 16r + stripe. So a host word computes 64 cells, eight in each of eight
// columns. In this order a cell's eastern neighbor is one byte further on, and its southern
// neighbor is one stripe further on, so a link costs little more than a different address.

part proofs/window

import cpu/simd512
import ./logic { spread }

pub const columns = 64
pub const rows = 128
pub const stripes = 16
pub const window_bytes = stripes * columns

pub type Window = [u8; window_bytes]

// One stripe, as it's held in vector registers.
pub type Stripe = [u64; 8]
pub type Stripes = [Stripe; stripes]

// The lowest bit of each byte of a word.
pub const low_bits: u64 = 0x0101_0101_0101_0101

// A cell of the window that starts at `at`. This is what the claims on windows mean by a cell.
pub spec fn cell_at(bytes: [u8], at: Int, column: Int, row: Int) -> Bool {
  has_bit(bytes.get(at + row % stripes * columns + column) else 0, row / stripes)
}

pub spec fn byte_in(stripe: Stripe, column: Int) -> u8 {
  require 0 <= column < columns

  byte_of(stripe[column / 8], column % 8)
}

pub spec fn cell_in(held: Stripes, column: Int, row: Int) -> Bool {
  0 <= column < columns
    and 0 <= row < rows
    and has_bit(byte_in(held[row % stripes], column), row / stripes)
}

pub inline fn stripe_at(bytes: [u8], at: Int) -> Stripe {
  claim 0 <= at <= bytes.size - columns
  claim every column in 0..columns { byte_in(result, column) == bytes[at + column] }

  source = bytes[at..at + columns]
  var stripe = [u64(0); 8]
  for k in 0..8 { stripe[k] = source.load_le64(8 * k) }
  stripe
}

pub inline fn put_stripe(edit bytes: [u8], at: Int, stripe: Stripe) {
  claim 0 <= at <= bytes.size - columns
  claim every i in 0..bytes.size {
    bytes[i] == if at <= i < at + columns { byte_in(stripe, i - at) } else { (old bytes)[i] }
  }

  edit target = bytes[at..at + columns]
  for k in 0..8 { target.store_le64(8 * k, stripe[k]) }
}

pub inline fn put_stripes(edit out: [u8], held: Stripes) {
  require out.size == window_bytes
  claim every column in 0..columns {
    every row in 0..rows { cell_at(out, 0, column, row) == cell_in(held, column, row) }
  }

  for n in 0..stripes { put_stripe(edit out, n * columns, held[n]) }
}

// These two move a stripe at a time, which is quicker than a general copy.
pub inline fn copy_to(window: [u8], edit out: [u8]) {
  require window.size == window_bytes, out.size == window_bytes

  for n in 0..stripes {
    put_stripe(edit out, n * columns, stripe_at(window, n * columns))
  }
}

pub inline fn fill(edit out: [u8], value: Bool) {
  require out.size == window_bytes

  for n in 0..stripes { put_stripe(edit out, n * columns, [spread(value); 8]) }
}

pub fn has_cell(window: [u8], column: Int, row: Int) -> Bool {
  require window.size >= window_bytes, 0 <= column < columns, 0 <= row < rows
  claim result == cell_at(window, 0, column, row)

  (window[row % stripes * columns + column] >> (row / stripes)) & 1 == 1
}

// Some of a window's cells. Like a range, it stops just short of `past_right` and `past_bottom`.
pub data Rectangle { left: Int, top: Int, past_right: Int, past_bottom: Int }

pub spec fn Rectangle.has(self, column: Int, row: Int) -> Bool {
  @left <= column < @past_right and @top <= row < @past_bottom
}

// Whether a window's cells are set in a rectangle, and nowhere else.
pub spec fn is_mask_of(window: [u8], rectangle: Rectangle) -> Bool {
  every column in 0..columns {
    every row in 0..rows {
      cell_at(window, 0, column, row) == rectangle.has(column, row)
    }
  }
}

// Returns the window in which just this rectangle's cells are set.
pub simd fn Rectangle.mask(self) -> Window {
  claim is_mask_of(result, self)

  simd512.enable()
  (left, past_right) = (u8(@left), u8(@past_right))
  var window = [u8(0); window_bytes]
  for number in 0..stripes {
    invariant every at in 0..number * columns { window[at] == @byte_at(at) }

    in_rows = rows_above(@past_bottom, number) & ~rows_above(@top, number)
    for k in 0..columns {
      invariant every at in 0..number * columns + k { window[at] == @byte_at(at) }

      window[number * columns + k] = if left <= u8(k) < past_right { in_rows } else { 0 }
    }
  }

  window
}

// The bits of a stripe's bytes that belong to the rows above this one.
inline fn rows_above(row: Int, stripe: Int) -> u8 {
  require 0 <= row <= rows, 0 <= stripe < stripes
  claim every r in 0..8 { has_bit(result, r) == (stripes * r + stripe < row) }

  u8((1 << ((row - stripe + stripes - 1) / stripes)) - 1)
}

// Whether any cell of the mask has the given value in the window.
pub spec fn shows(window: [u8], value: Bool, mask: [u8]) -> Bool {
  any column in 0..columns {
    any row in 0..rows {
      cell_at(mask, 0, column, row) and cell_at(window, 0, column, row) == value
    }
  }
}

pub simd fn has_any(window: [u8], value: Bool, mask: Window) -> Bool {
  require window.size == window_bytes
  claim result == shows(window, value, mask)

  simd512.enable()
  var found = u64(0)
  for i in 0..window_bytes / 8 {
    invariant (found == 0) == every at in 0..8 * i { matching_byte(window, value, mask, at) == 0 }

    found |= matching_word(window, value, mask, 8 * i)
  }

  proof shows_in_bytes(window, value, mask)
  found != 0
}

// Sets `out` to the cells of the mask that have the given value in the window.
pub simd fn select(window: [u8], value: Bool, mask: Window, edit out: Window) {
  require window.size == window_bytes
  claim every column in 0..columns {
    every row in 0..rows {
      cell_at(out, 0, column, row)
        == (cell_at(mask, 0, column, row) and cell_at(window, 0, column, row) == value)
    }
  }

  simd512.enable()
  for i in 0..window_bytes / 8 {
    invariant every at in 0..8 * i { out[at] == matching_byte(window, value, mask, at) }

    out.store_le64(8 * i, matching_word(window, value, mask, 8 * i))
  }
}

inline fn matching_word(window: [u8], value: Bool, mask: [u8], first: Int) -> u64 {
  claim every k in 0..8 {
    byte_of(result, k) == matching_byte(window, value, mask, first + k)
  }

  claim (result == 0)
    == every at in first..first + 8 { matching_byte(window, value, mask, at) == 0 }

  word = (window.load_le64(first) ^ spread(not value)) & mask.load_le64(first)
  proof loaded_word_has_bytes(window, first)

  word
}

// A slot has a spare stripe on each side of its window, for links to reach into.
pub const slot_bytes = window_bytes + 2 * columns

// Spreads a patch of a frame over eight windows, one for each bit of brightness, which are a slot
// apart in `out`. The patch's top left corner is at `corner` in `pixels`. It may hang over the
// frame's edges, and the cells out there get arbitrary values.
pub simd fn split_bits(pixels: [u8], corner: Int, width: Size, edit out: [u8]) {
  require out.size >= 7 * slot_bytes + window_bytes

  simd512.enable()
  if corner >= 0 and corner + (rows - 1) * width + columns <= pixels.size {
    return split_whole_patch(pixels[corner..], width, edit out)
  }

  var patch = [u8(0); columns * rows]
  for row in 0..rows {
    at = corner + row * width
    (start, end) = (max(at, 0), min(at + columns, pixels.size))
    if end - start == columns {
      put_stripe(edit patch, row * columns, stripe_at(pixels, at))
    } else if start < end {
      patch[row * columns..][start - at..end - at].copy_from(pixels[start..end])
    }
  }

  split_whole_patch(patch, columns, edit out)
}

inline fn split_whole_patch(pixels: [u8], width: Size, edit out: [u8]) {
  require (rows - 1) * width + columns <= pixels.size, out.size >= 7 * slot_bytes + window_bytes

  for number in 0..stripes {
    var lines = [[u64(0); 8]; 8]
    for r in 0..8 { lines[r] = stripe_at(pixels, (stripes * r + number) * width) }
    transpose(edit lines)
    for place in 0..8 {
      put_stripe(edit out, place * slot_bytes + number * columns, lines[place])
    }
  }
}

// Undoes `split_bits`. `out` gets a byte for each cell, row by row.
pub simd fn join_bits(windows: [Window; 8], edit out: [u8; columns * rows]) {
  simd512.enable()
  for number in 0..stripes {
    var lines = [[u64(0); 8]; 8]
    for place in 0..8 { lines[place] = stripe_at(windows[place], number * columns) }
    transpose(edit lines)
    for r in 0..8 {
      put_stripe(edit out, (stripes * r + number) * columns, lines[r])
    }
  }
}

// In each column, swaps bit i of line j with bit j of line i.
inline fn transpose(edit lines: [Stripe; 8]) {
  for i in 0..4 { swap_bits(edit lines, i, 4, 0x0f * low_bits) }
  for i in 0..4 { swap_bits(edit lines, i / 2 * 4 + i % 2, 2, 0x33 * low_bits) }
  for i in 0..4 { swap_bits(edit lines, 2 * i, 1, 0x55 * low_bits) }
}

inline fn swap_bits(edit lines: [Stripe; 8], first: Int, distance: Int, lower: u64) {
  (x, y) = (lines[first], lines[first + distance])
  for k in 0..8 {
    lines[first][k] = (x[k] & lower) | ((y[k] <<% distance) & ~lower)
  }

  for k in 0..8 {
    lines[first + distance][k] = ((x[k] >> distance) & lower) | (y[k] & ~lower)
  }
}
