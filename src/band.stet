// A band is a few whole rows of the grid, small enough for its planes to stay in a core's cache.

import masks
import ../instruction { Bit, memory_bits }
import ./grid { Cell }
import ./planes { lane }

// The first of eight memory bits that hold a byte, lowest bit first.
pub type ByteStart = Int where 0 <= it <= memory_bits - 8

// What all the bands of a grid have in common. Its planes are as long as a full band's.
pub type Layout {
  pub readonly width: Size,
  pub readonly row_words: Size,
  pub readonly band_rows: Size,
  // The bits that belong to a cell. The others hold rubbish, so results are masked by this.
  cells: List<u64>,
  zeros: List<u64>,
} where width > 0, row_words > 0, band_rows > 0

// A band has as many rows as fit in `band_words`, and at least one.
pub fn Layout.new(width: Size, height: Size, band_words: Size) -> Layout {
  require width > 0, height > 0

  row_words = width.ceil_div(64)
  band_rows = (band_words / row_words).clamp(1, height)
  words = band_rows * row_words
  last_lane = (width - 1) % 64
  var cells = List.filled(words, u64.max_value())
  for row in 1..=band_rows { cells[row * row_words - 1] >>= 63 - last_lane }
  Layout { width, row_words, band_rows, cells, zeros: List.filled(words, u64(0)) }
}

// A plane is an empty list until it's first written, and reads as zeros. Most programs leave most
// of the memory alone, and clearing all of it would take longer than running them.
pub type Band { rows: Size, words: Size, memory: List<List<u64>> }

pub fn Band.new(layout: Layout, rows: Size) -> Band {
  Band { rows, words: rows * layout.row_words, memory: List.filled(memory_bits, List<u64>()) }
}

// Stores a byte in each cell.
pub fn Band.load(edit self, layout: Layout, bytes: [u8], start: ByteStart) {
  require bytes.size == @rows * layout.width

  edit byte_planes = @memory[start..start + 8]
  for edit plane in byte_planes { plane.grow_to(@words, 0) }
  for row in 0..@rows {
    transpose_row(bytes.chunk(row, layout.width), edit byte_planes, row * layout.row_words)
  }
}

// Appends the byte that each cell holds.
pub fn Band.read(self, layout: Layout, start: ByteStart, edit bytes: List<u8>) {
  first = bytes.size
  bytes.grow_by(@rows * layout.width, 0)
  for place in 0..8 {
    plane = @plane(layout, start + place)
    for row in 0..@rows {
      words = plane.chunk(row, layout.row_words)
      for x, edit byte in bytes[first..].chunk(row, layout.width) {
        byte |= u8(lane(words[x / 64], x % 64)) << place
      }
    }
  }
}

// Appends the cells in which a bit is set. `top` is the band's first row in the grid.
pub fn Band.find_cells(self, layout: Layout, bit: Bit, top: Int, edit found: List<Cell>) {
  for i, word in @memory[bit] {
    var left = word & layout.cells[i]
    while left != 0 {
      x = i % layout.row_words * 64 + masks.first_set_bit(left)
      found.push(Cell { x, y: top + i / layout.row_words })
      left = masks.clear_first_set_bit(left)
    }
  }
}

fn Band.plane(self, layout: Layout, bit: Bit) -> [u64] {
  if @memory[bit].is_empty() { layout.zeros[..@words] } else { @memory[bit] }
}

// Spreads a row of bytes over eight planes, starting at the word `first` of each.
simd fn transpose_row(bytes: [u8], edit byte_planes: [List<u64>], first: Size) {
  require byte_planes.size == 8

  whole_words = bytes.size / 64
  for i in 0..whole_words {
    transpose_word(bytes.chunk(i, 64), edit byte_planes, first + i)
  }

  rest = bytes[whole_words * 64..]
  if not rest.is_empty() {
    var padded = [u8(0); 64]
    padded[..rest.size].copy_from(rest)
    transpose_word(padded, edit byte_planes, first + whole_words)
  }
}

inline fn transpose_word(bytes: [u8], edit byte_planes: [List<u64>], at: Int) {
  require bytes.size == 64, byte_planes.size == 8

  for place in 0..8 {
    weight = u8(1) << place
    byte_planes[place][at] = masks.bitmask_x64(k => bytes[k] & weight != 0)
  }
}
