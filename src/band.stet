// A band is a few whole rows of the grid, small enough for its planes to stay in a core's cache.

import masks
import ../instruction { Bit, Operand, memory_bits }
import ./grid { Cell }
import ./planes
import ./step { Batch, Step }

// The first of eight memory bits that hold a byte, lowest bit first.
pub type ByteStart = Int where 0 <= it <= memory_bits - 8

// What all the bands of a grid have in common. Its planes are as long as a full band's.
pub type Layout {
  pub readonly width: Size,
  pub readonly row_words: Size,
  pub readonly band_rows: Size,
  // The bits that belong to a cell. The spare ones are never active, so they stay zero in memory.
  cells: List<u64>,
  first_column: List<u64>,
  last_column: List<u64>,
  zeros: List<u64>,
} where width > 0, row_words > 0, band_rows > 0

// A band has as many rows as fit in `band_words`, and at least one.
pub fn Layout.new(width: Size, height: Size, band_words: Size) -> Layout {
  require width > 0, height > 0

  row_words = width.ceil_div(64)
  band_rows = (band_words / row_words).clamp(1, height)
  words = band_rows * row_words
  last_lane = (width - 1) % 64
  zeros = List.filled(words, u64(0))
  var cells = List.filled(words, u64.max_value())
  var first_column = copy zeros, last_column = copy zeros
  for first in 0..words by row_words {
    last = first + row_words - 1
    cells[last] >>= 63 - last_lane
    first_column[first] = 1
    last_column[last] = u64(1) << last_lane
  }

  Layout { width, row_words, band_rows, cells, first_column, last_column, zeros }
}

// A plane is an empty list until it's first written, and reads as zeros. Most programs leave most
// of the memory alone, and clearing all of it would take longer than running them.
pub type Band {
  rows: Size,
  words: Size,
  memory: List<List<u64>>,
  carry: List<u64>,
  // Only bits that belong to a cell are ever set here.
  active: List<u64>,
  // No cell is active, which is true of most bands once a routine has narrowed in on its defects.
  is_idle: Bool,
}

// What a band's links read outside the band. For each of the north and south operands, `rows` has
// the row that's just above or below it.
pub data Surroundings { border: Bool, operands: [Operand], rows: [u64] }

// Planes to work in, which one band after another can reuse.
pub data Scratch {
  a: List<u64> = [],
  b: List<u64> = [],
  value: List<u64> = [],
  new_carry: List<u64> = [],
}

pub fn Band.new(layout: Layout, rows: Size) -> Band {
  words = rows * layout.row_words
  memory = List.filled(memory_bits, List<u64>())
  Band { rows, words, memory, carry: [], active: copy layout.cells[..words], is_idle: false }
}

// Whether none of a batch's steps can have any effect here.
pub fn Band.sleeps_through(self, batch: Batch) -> Bool { @is_idle and not batch.activates }

// Carries out a step, and returns whether a cell responded to it.
//
// A new plane is always computed in the scratch space, and then trades places with the old one. So
// no cell can see what another wrote in the same step.
pub fn Band.run(
  edit self,
  layout: Layout,
  step: Step,
  outside: Surroundings,
  edit scratch: Scratch,
) -> Bool {
  if @is_idle and step.effect is not :activate { return false }

  table = step.formula.table
  @fetch(layout, step.formula.a, outside, edit scratch.a)
  @fetch(layout, step.formula.b, outside, edit scratch.b)
  a = @input(layout, step.formula.a, scratch.a)
  b = @input(layout, step.formula.b, scratch.b)
  zeros = layout.zeros[..@words]
  carry = or_zeros(@carry, zeros)
  edit value = scratch.value
  resize(edit value, @words)
  match step.effect {
    :store(bit) => {
      planes.compute(table, a, b, carry, @active, @plane(layout, bit), edit value)
      swap(edit value, edit @memory[bit])
    }
    :set_carry => {
      planes.compute(table, a, b, carry, @active, carry, edit value)
      swap(edit value, edit @carry)
    }
    :store_and_carry(bit, carry_table) => {
      resize(edit scratch.new_carry, @words)
      planes.compute(table, a, b, carry, @active, @plane(layout, bit), edit value)
      planes.compute(carry_table, a, b, carry, @active, carry, edit scratch.new_carry)
      swap(edit value, edit @memory[bit])
      swap(edit scratch.new_carry, edit @carry)
    }
    :activate => {
      planes.compute(table, a, b, carry, layout.cells[..@words], zeros, edit value)
      swap(edit value, edit @active)
      @is_idle = not planes.has_any(@active)
    }
    :respond => {
      planes.compute(table, a, b, carry, @active, zeros, edit value)
      return planes.has_any(value)
    }
  }

  false
}

// If an operand is a neighbor's bit, puts its value for each cell in `buffer`.
fn Band.fetch(
  self,
  layout: Layout,
  operand: Operand,
  outside: Surroundings,
  edit buffer: List<u64>,
) {
  plane = @plane(layout, operand.bit)
  if operand.link is not :own { resize(edit buffer, @words) }
  row_words = layout.row_words
  last_row = @words - row_words
  match operand.link {
    :own => {}
    :east => planes.read_east(plane, layout.last_column[..@words], outside.border, edit buffer)
    :west => planes.read_west(plane, layout.first_column[..@words], outside.border, edit buffer)
    :north => {
      buffer[..row_words].copy_from(outside.row(operand, row_words))
      buffer[row_words..].copy_from(plane[..last_row])
    }
    :south => {
      buffer[..last_row].copy_from(plane[row_words..])
      buffer[last_row..].copy_from(outside.row(operand, row_words))
    }
  }
}

// A cell's own bit is read where it lies, without a copy.
fn Band.input(self, layout: Layout, operand: Operand, fetched: [u64]) -> [u64] {
  if operand.link is :own { @plane(layout, operand.bit) } else { fetched }
}

fn Surroundings.row(self, operand: Operand, row_words: Size) -> [u64] {
  @rows.chunk(@operands.find(operand) else panic("a row wasn't gathered for a link"), row_words)
}

pub fn Band.top_row(self, layout: Layout, bit: Bit) -> [u64] {
  @plane(layout, bit)[..layout.row_words]
}

pub fn Band.bottom_row(self, layout: Layout, bit: Bit) -> [u64] {
  @plane(layout, bit)[@words - layout.row_words..]
}

// Stores a byte in each cell.
pub fn Band.load(edit self, layout: Layout, bytes: [u8], start: ByteStart) {
  require bytes.size == @rows * layout.width

  edit byte_planes = @memory[start..start + 8]
  for edit plane in byte_planes { plane.grow_to(@words, 0) }
  for row in 0..@rows {
    transpose_row(bytes.chunk(row, layout.width), edit byte_planes, row * layout.row_words)
  }
}

// Sets `bytes` to the byte that each cell holds.
pub fn Band.read(self, layout: Layout, start: ByteStart, edit bytes: [u8]) {
  require bytes.size == @rows * layout.width

  for i in 0..@words {
    var block = [u8(0); 64]
    for place in 0..8 {
      for group, bits in @plane(layout, start + place)[i].le_bytes() {
        block.store_le64(8 * group, block.load_le64(8 * group) | (bits_as_bytes[bits] <<% place))
      }
    }

    edit cells =
      bytes.chunk(i / layout.row_words, layout.width).chunk_up_to(i % layout.row_words, 64)
    cells.copy_from(block[..cells.size])
  }
}

// For each value of eight bits, the word whose eight bytes are those bits.
const bits_as_bytes = List.filled_by(256, bits => {
  var word = u64(0)
  for place in 0..8 { word |= u64((bits >> place) & 1) << (8 * place) }
  word
})

// Appends the cells in which a bit is set. `top` is the band's first row in the grid.
pub fn Band.find_cells(self, layout: Layout, bit: Bit, top: Int, edit found: List<Cell>) {
  for i, word in @memory[bit] {
    var left = word
    while left != 0 {
      x = i % layout.row_words * 64 + masks.first_set_bit(left)
      found.push(Cell { x, y: top + i / layout.row_words })
      left = masks.clear_first_set_bit(left)
    }
  }
}

fn Band.plane(self, layout: Layout, bit: Bit) -> [u64] {
  or_zeros(@memory[bit], layout.zeros[..@words])
}

fn or_zeros(plane: [u64], zeros: [u64]) -> [u64] {
  if plane.is_empty() { zeros } else { plane }
}

fn resize(edit buffer: List<u64>, size: Size) {
  buffer.truncate(size)
  buffer.grow_to(size, 0)
}

// Spreads a row of bytes over eight planes, starting at the word `first` of each.
simd fn transpose_row(bytes: [u8], edit byte_planes: [List<u64>], first: Size) {
  require byte_planes.size == 8

  whole_words = bytes.size / 64
  for i in 0..whole_words {
    transpose_word(bytes.chunk(i, 64), edit byte_planes, first + i)
  }

  rest = bytes[whole_words * 64..]
  if not rest.is_empty() {
    var padded = [u8(0); 64]
    padded[..rest.size].copy_from(rest)
    transpose_word(padded, edit byte_planes, first + whole_words)
  }
}

inline fn transpose_word(bytes: [u8], edit byte_planes: [List<u64>], at: Int) {
  require bytes.size == 64, byte_planes.size == 8

  for place in 0..8 {
    weight = u8(1) << place
    byte_planes[place][at] = masks.bitmask_x64(k => bytes[k] & weight != 0)
  }
}
