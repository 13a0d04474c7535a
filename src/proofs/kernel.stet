// What the kernel's operations do to words and bytes, and what that means for cells.

part of kernel

spec fn table_byte(table: Table, x: u8, y: u8, z: u8) -> u8 {
  opaque

  u8.wrap(apply(table, x, y, z))
}

proof fn table_word(table: Table, x: u64, y: u64, z: u64, k: Int) {
  require 0 <= k < 8
  claim byte_of(apply(table, x, y, z), k)
    == table_byte(table, byte_of(x, k), byte_of(y, k), byte_of(z, k)) by bits
}

proof fn table_bit(table: Table, x: u8, y: u8, z: u8, r: Int) {
  require 0 <= r < 8

  about has_bit(table_byte(table, x, y, z), r)
  claim has_bit(table_byte(table, x, y, z), r)
    == look_up(table, has_bit(x, r), has_bit(y, r), has_bit(z, r)) by bits
}

// The byte at `i` of a table's value.
spec fn result_byte(table: Table, slots: [u8], a: Int, b: Int, held: Held, i: Int) -> u8 {
  if i < 0 or i >= window_bytes { return 0 }
  table_byte(
    table,
    slots.get(a + i) else 0,
    slots.get(b + i) else 0,
    byte_in(held[i / columns], i % columns),
  )
}

// These two are `holds_table` and `has_table` when only the first stripes are done.
spec fn holds_stripes(
  done: Int,
  after: Held,
  table: Table,
  slots: [u8],
  a: Int,
  b: Int,
  held: Held,
) -> Bool {
  every n in 0..stripes {
    if n < done {
      every column in 0..columns {
        byte_in(after[n], column) == result_byte(table, slots, a, b, held, n * columns + column)
      }
    } else {
      after[n] == held[n]
    }
  }
}

spec fn has_stripes(
  done: Int,
  after: [u8],
  to: Int,
  table: Table,
  slots: [u8],
  a: Int,
  b: Int,
  held: Held,
) -> Bool {
  is_same_outside(slots, after, to, done * columns)
    and (overlaps(to, a) or overlaps(to, b) or every i in 0..done * columns {
      after.get(to + i) == result_byte(table, slots, a, b, held, i)
    })
}

proof fn all_stripes_are_held(after: Held, table: Table, slots: [u8], a: Int, b: Int, held: Held) {
  claim if holds_stripes(stripes, after, table, slots, a, b, held) {
    holds_table(after, table, slots, a, b, held)
  } by {
    prove every column in 0..columns {
      every row in 0..rows {
        cell_in(after, column, row) == table_cell(table, slots, a, b, held, column, row)
      }
    }
  }
}

proof fn all_stripes_are_stored(
  after: [u8],
  to: Int,
  table: Table,
  slots: [u8],
  a: Int,
  b: Int,
  held: Held,
) {
  claim if has_stripes(stripes, after, to, table, slots, a, b, held) {
    has_table(after, to, table, slots, a, b, held)
  } by {
    prove overlaps(to, a) or overlaps(to, b) or every column in 0..columns {
      every row in 0..rows {
        cell_at(after, to, column, row) == table_cell(table, slots, a, b, held, column, row)
      }
    } by {
      if not overlaps(to, a) and not overlaps(to, b) {
        prove every column in 0..columns {
          every row in 0..rows {
            cell_at(after, to, column, row) == table_cell(table, slots, a, b, held, column, row)
          }
        }
      }
    }
  }
}

spec fn is_blank(stripe: Stripe) -> Bool {
  every k in 0..8 { stripe[k] == 0 }
}

proof fn blank_bytes(stripe: Stripe) {
  claim is_blank(stripe) == every column in 0..columns { byte_in(stripe, column) == 0 }
}

proof fn matching_word(cells: u64, value: Bool, mask: u64, k: Int) {
  require 0 <= k < 8
  claim byte_of(mask & (cells ^ spread(not value)), k)
    == (if value { byte_of(cells, k) } else { ~byte_of(cells, k) }) & byte_of(mask, k) by bits
}

spec fn bordered(mask: u8, cells: u8, border: Bool) -> u8 {
  if border { cells | ~mask } else { cells & mask }
}

proof fn bordered_bit(mask: u8, cells: u8, border: Bool, r: Int) {
  require 0 <= r < 8

  about has_bit(bordered(mask, cells, border), r)
  claim has_bit(bordered(mask, cells, border), r)
    == if has_bit(mask, r) { has_bit(cells, r) } else { border } by bits
}

// Each bit of `lower` but its highest is one place higher in `higher`.
spec fn is_shifted(lower: u8, higher: u8) -> Bool { lower & 0x7f == higher >> 1 }

proof fn shifted_word(word: u64, k: Int) {
  require 0 <= k < 8
  claim is_shifted(byte_of(word, k), byte_of(word <<% 1, k)) by bits
  claim is_shifted(byte_of(word >> 1, k), byte_of(word, k)) by bits
}

// The window is the same, and the spare stripes have the rows beyond its first and last ones.
spec fn is_wrapped(before: [u8], after: [u8]) -> Bool {
  before.size == slot_bytes
    and after.size == slot_bytes
    and (every i in columns..columns + window_bytes { after[i] == before[i] })
    and every column in 0..columns {
      is_shifted(before[stripes * columns + column], after[column])
        and is_shifted(after[(stripes + 1) * columns + column], before[columns + column])
    }
}

proof fn shifted_bit(lower: u8, higher: u8, r: Int) {
  require is_shifted(lower, higher), 0 <= r < 7
  claim has_bit(lower, r) == has_bit(higher, r + 1) by bits
}

// East and west are a byte away, and north and south a stripe, which may be a spare one.
proof fn link_reads_neighbor(before: [u8], after: [u8], link: Link, column: Int, row: Int) {
  spec (x, y) = (column + heading(link).0, row + heading(link).1)

  require is_wrapped(before, after), 0 <= column < columns, 0 <= row < rows

  claim if 0 <= x < columns and 0 <= y < rows {
    cell_at(after, through(link, columns), column, row) == cell_at(before, columns, x, y)
  }

  if link is :north and row % stripes == 0 and row > 0 {
    shifted_bit(before[stripes * columns + column], after[column], row / stripes - 1)
  }

  if link is :south and row % stripes == stripes - 1 and row < rows - 1 {
    shifted_bit(after[(stripes + 1) * columns + column], before[columns + column], row / stripes)
  }

  cases link
}
