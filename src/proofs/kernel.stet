// What the kernel's operations do to words and bytes, and what that means for cells.

part of kernel

spec fn bordered(mask: u8, cells: u8, border: Bool) -> u8 {
  if border { cells | ~mask } else { cells & mask }
}

proof fn bordered_word(mask: u64, cells: u64, border: Bool, k: Int) {
  require 0 <= k < 8
  claim byte_of(choose(mask, cells, spread(border)), k)
    == bordered(byte_of(mask, k), byte_of(cells, k), border) by bits
}

proof fn bordered_bit(mask: u8, cells: u8, border: Bool, r: Int) {
  require 0 <= r < 8

  about has_bit(bordered(mask, cells, border), r)
  claim has_bit(bordered(mask, cells, border), r)
    == if has_bit(mask, r) { has_bit(cells, r) } else { border } by bits
}

// Each bit of `lower` but its highest is one place higher in `higher`.
spec fn is_shifted(lower: u8, higher: u8) -> Bool { lower & 0x7f == higher >> 1 }

proof fn shifted_word(word: u64, k: Int) {
  require 0 <= k < 8
  claim is_shifted(byte_of(word, k), byte_of(word <<% 1, k)) by bits
  claim is_shifted(byte_of(word >> 1, k), byte_of(word, k)) by bits
}

proof fn shifted_bit(lower: u8, higher: u8, r: Int) {
  require is_shifted(lower, higher), 0 <= r < 7
  claim has_bit(lower, r) == has_bit(higher, r + 1) by bits
}

// The window is the same, and the spare stripes have the rows beyond its first and last ones.
spec fn is_wrapped(before: [u8], after: [u8]) -> Bool {
  before.size == slot_bytes
    and after.size == slot_bytes
    and (every i in columns..columns + window_bytes { after[i] == before[i] })
    and every column in 0..columns {
      is_shifted(before[stripes * columns + column], after[column])
        and is_shifted(after[(stripes + 1) * columns + column], before[columns + column])
    }
}

proof fn link_reads_neighbor(before: [u8], after: [u8], link: Link, column: Int, row: Int) {
  spec (x, y) = (column + heading(link).0, row + heading(link).1)

  require is_wrapped(before, after), 0 <= column < columns, 0 <= row < rows

  claim if 0 <= x < columns and 0 <= y < rows {
    cell_at(after, through(link, columns), column, row) == cell_at(before, columns, x, y)
  }

  if link is :north and row % stripes == 0 and row > 0 {
    shifted_bit(before[stripes * columns + column], after[column], row / stripes - 1)
  }

  if link is :south and row % stripes == stripes - 1 and row < rows - 1 {
    shifted_bit(after[(stripes + 1) * columns + column], before[columns + column], row / stripes)
  }

  cases link
}
