// A window holds one bit for each cell in a patch of the grid, 64 columns wide and 128 rows high.
//
// It's kept as 16 stripes of 64 bytes. A stripe has a byte for each column, and bit r of that byte
// belongs to the row 16r + stripe. So a host word computes 64 cells, eight in each of eight
// columns. In this order a cell's eastern neighbor is one byte further on, and its southern
// neighbor is one stripe further on, so a link costs little more than a different address.

import cpu/simd512
import ./logic { spread }

pub const columns = 64
pub const rows = 128
pub const stripes = 16
pub const window_bytes = stripes * columns

pub type Window = [u8; window_bytes]

// One stripe, as it's held in vector registers.
pub type Stripe = [u64; 8]

// The lowest bit of each byte of a word.
pub const low_bits: u64 = 0x0101_0101_0101_0101

pub inline fn stripe_at(bytes: [u8], at: Int) -> Stripe {
  source = bytes[at..at + columns]
  var stripe = [u64(0); 8]
  for k in 0..8 { stripe[k] = source.load_le64(8 * k) }
  stripe
}

pub inline fn put_stripe(edit bytes: [u8], at: Int, stripe: Stripe) {
  edit target = bytes[at..at + columns]
  for k in 0..8 { target.store_le64(8 * k, stripe[k]) }
}

// These two move a stripe at a time, which is quicker than a general copy.
pub inline fn copy_to(window: [u8], edit out: [u8]) {
  require window.size == window_bytes, out.size == window_bytes

  for n in 0..stripes {
    put_stripe(edit out, n * columns, stripe_at(window, n * columns))
  }
}

pub inline fn fill(edit out: [u8], value: Bool) {
  require out.size == window_bytes

  for n in 0..stripes { put_stripe(edit out, n * columns, [spread(value); 8]) }
}

pub fn has_cell(window: [u8], column: Int, row: Int) -> Bool {
  require window.size >= window_bytes, 0 <= column < columns, 0 <= row < rows

  (window[row % stripes * columns + column] >> (row / stripes)) & 1 == 1
}

// Some of a window's cells. The right column and the bottom row are just outside it.
pub data Rectangle { left: Int, top: Int, right: Int, bottom: Int }

// Returns the window in which just this rectangle's cells are set.
pub simd fn Rectangle.mask(self) -> Window {
  simd512.enable()
  (left, right) = (u8(@left), u8(@right))
  (above_top, above_bottom) = (rows_above[@top], rows_above[@bottom])
  var window = [u8(0); window_bytes]
  for number in 0..stripes {
    in_rows = above_bottom[number] & ~above_top[number]
    for k in 0..columns {
      window[number * columns + k] = if left <= u8(k) < right { in_rows } else { 0 }
    }
  }

  window
}

// For each row and stripe, the bits of a byte that belong to the rows above that one.
const rows_above = List.filled_by(rows + 1, row => {
  var bits = [u8(0); stripes]
  for above in 0..row { bits[above % stripes] |= u8(1) << (above / stripes) }
  bits
})

// Whether any cell of the mask has the given value in the window.
pub simd fn has_any(window: [u8], value: Bool, mask: Window) -> Bool {
  require window.size == window_bytes

  simd512.enable()
  var found = u64(0)
  for i in 0..window_bytes / 8 {
    found |= (window.load_le64(8 * i) ^ spread(not value)) & mask.load_le64(8 * i)
  }

  found != 0
}

// Sets `out` to the cells of the mask that have the given value in the window.
pub simd fn select(window: [u8], value: Bool, mask: Window, edit out: Window) {
  require window.size == window_bytes

  simd512.enable()
  for i in 0..window_bytes / 8 {
    out.store_le64(8 * i, (window.load_le64(8 * i) ^ spread(not value)) & mask.load_le64(8 * i))
  }
}

// A slot has a spare stripe on each side of its window, for links to reach into.
pub const slot_bytes = window_bytes + 2 * columns

// Spreads a patch of a frame over eight windows, one for each bit of brightness, which are a slot
// apart in `out`. The patch's top left corner is at `corner` in `pixels`. It may hang over the
// frame's edges, and the cells out there get arbitrary values.
pub simd fn split_bits(pixels: [u8], corner: Int, width: Size, edit out: [u8]) {
  require out.size >= 7 * slot_bytes + window_bytes

  simd512.enable()
  if corner >= 0 and corner + (rows - 1) * width + columns <= pixels.size {
    return split_whole_patch(pixels[corner..], width, edit out)
  }

  var patch = [u8(0); columns * rows]
  for row in 0..rows {
    at = corner + row * width
    (start, end) = (max(at, 0), min(at + columns, pixels.size))
    if end - start == columns {
      put_stripe(edit patch, row * columns, stripe_at(pixels, at))
    } else if start < end {
      patch[row * columns..][start - at..end - at].copy_from(pixels[start..end])
    }
  }

  split_whole_patch(patch, columns, edit out)
}

inline fn split_whole_patch(pixels: [u8], width: Size, edit out: [u8]) {
  require (rows - 1) * width + columns <= pixels.size, out.size >= 7 * slot_bytes + window_bytes

  for number in 0..stripes {
    var lines = [[u64(0); 8]; 8]
    for r in 0..8 { lines[r] = stripe_at(pixels, (stripes * r + number) * width) }
    transpose(edit lines)
    for place in 0..8 {
      put_stripe(edit out, place * slot_bytes + number * columns, lines[place])
    }
  }
}

// Undoes `split_bits`. `out` gets a byte for each cell, row by row.
pub simd fn join_bits(windows: [Window; 8], edit out: [u8; columns * rows]) {
  simd512.enable()
  for number in 0..stripes {
    var lines = [[u64(0); 8]; 8]
    for place in 0..8 { lines[place] = stripe_at(windows[place], number * columns) }
    transpose(edit lines)
    for r in 0..8 {
      put_stripe(edit out, (stripes * r + number) * columns, lines[r])
    }
  }
}

// In each column, swaps bit i of line j with bit j of line i.
inline fn transpose(edit lines: [Stripe; 8]) {
  for i in 0..4 { swap_bits(edit lines, i, 4, 0x0f * low_bits) }
  for i in 0..4 { swap_bits(edit lines, i / 2 * 4 + i % 2, 2, 0x33 * low_bits) }
  for i in 0..4 { swap_bits(edit lines, 2 * i, 1, 0x55 * low_bits) }
}

inline fn swap_bits(edit lines: [Stripe; 8], first: Int, distance: Int, lower: u64) {
  (x, y) = (lines[first], lines[first + distance])
  for k in 0..8 {
    lines[first][k] = (x[k] & lower) | ((y[k] <<% distance) & ~lower)
  }

  for k in 0..8 {
    lines[first + distance][k] = ((x[k] >> distance) & lower) | (y[k] & ~lower)
  }
}
