// A kernel is a list of operations on whole windows, which is run once for each tile.
//
// The windows are in slots, which are small enough to stay in the fastest cache. One more is held
// in the vector registers, so that a carry can ripple through a number without being stored.

part proofs/kernel

import cpu/simd512
import ../instruction { Link }
import ../truth { Table }
import ./graph { heading }
import ./logic { apply, choose, look_up, spread }
import ./window {
  Stripe, Window, byte_in, cell_at, cell_in, columns, put_stripe, rows, shows, matching_byte,
  slot_bytes, stripe_at, stripes, window_bytes,
}

// Where a window starts among the slots' bytes.
pub type At = u32

// Where a link reads the window that starts at `at`.
spec fn through(link: Link, at: Int) -> Int { at + heading(link).0 + heading(link).1 * columns }

// The window that a link reads from a slot.
pub fn address(slot: Int, link: Link = :own) -> At {
  claim result == through(link, slot * slot_bytes + columns)

  offset = match link {
    :own => 0
    :north => -columns
    :east => 1
    :south => columns
    :west => -1
  }

  At(slot * slot_bytes + columns + offset)
}

pub type Operation =
  | load(At)
  | store(At)
  // Replaces the held window with a table's value, whose inputs are two windows and the held one.
  | apply(Table, At, At)
  // Stores that value at the third address instead, and goes on holding the same window.
  | derive(Table, At, At, At)
  // Applies a table that `sum_beside` knows, and stores that sum at the third address.
  | add(Table, At, At, At)
  // Makes a slot's window ready for links to read, with this value for the cells off the grid.
  | expose(At, Bool)
  // Looks at a window's cells that are set in a second one, and notes what it sees under a number.
  | observe(At, At, u32)

// Which values some cells have.
pub data Seen { zero: Bool = false, one: Bool = false }

const full_sum = truth.a ^ truth.b ^ truth.carry
const half_sum = truth.a ^ truth.carry

// If a table gives the carry of an addition or a subtraction, returns the table for its sum.
pub fn sum_beside(table: Table) -> Table? {
  match table {
    0x8e | 0xb2 | 0xd4 | 0xe8 => full_sum
    0x0a | 0x50 | 0xa0 | 0xfa => half_sum
    else => none
  }
}

type Held = window.Stripes

pub spec fn is_on_grid(on_grid: read Window?, column: Int, row: Int) -> Bool {
  if on_grid is some(mask) { cell_at(mask, 0, column, row) } else { true }
}

// `on_grid` has the window's cells that are on the grid. It's none if they all are.
pub simd fn run(
  operations: [Operation],
  edit slots: [u8],
  on_grid: read Window?,
  edit seen: [Seen],
) {
  simd512.enable()
  var held = [[u64(0); 8]; stripes]
  for operation in operations {
    perform(operation, edit slots, on_grid, edit seen, edit held)
  }
}

inline fn perform(
  operation: Operation,
  edit slots: [u8],
  on_grid: read Window?,
  edit seen: [Seen],
  edit held: Held,
) {
  claim match operation {
    :load(from) =>
      holds_table(held, truth.a, old slots, from, from, old held) and slots == old slots
    :store(to) =>
      has_table(slots, to, truth.carry, old slots, to, to, old held) and held == old held
    :apply(table, a, b) =>
      holds_table(held, table, old slots, a, b, old held) and slots == old slots
    :derive(table, a, b, to) =>
      has_table(slots, to, table, old slots, a, b, old held) and held == old held
    :add(table, a, b, to) => sum_beside(table) is some(sum)
      and has_table(slots, to, sum, old slots, a, b, old held)
      and (overlaps(to, a)
        or overlaps(to, b)
        or holds_table(held, table, old slots, a, b, old held))
    :expose(at, border) => is_exposed(old slots, slots, at, border, on_grid)
      and is_same_outside(old slots, slots, at - columns, slot_bytes)
      and held == old held
    :observe(at, mask, number) => slots == old slots
      and held == old held
      and number < seen.size
      and at + window_bytes <= slots.size
      and mask + window_bytes <= slots.size
      and seen[number].zero
        == shows(slots[at..][..window_bytes], false, slots[mask..][..window_bytes])
      and seen[number].one
        == shows(slots[at..][..window_bytes], true, slots[mask..][..window_bytes])
  }

  match operation {
    :load(from) => update(truth.a, edit slots, from, from, none, edit held)
    :store(to) => store(edit slots, to, held)
    :apply(table, a, b) => apply_table(table, edit slots, a, b, none, edit held)
    :derive(table, a, b, to) => apply_table(table, edit slots, a, b, Size(to), edit held)
    :add(table, a, b, to) => add(table, edit slots, a, b, to, edit held)
    :expose(at, border) => expose(edit slots[at - columns..][..slot_bytes], border, on_grid)
    :observe(at, mask, number) =>
      seen[number] = observe(slots[at..][..window_bytes], slots[mask..][..window_bytes])
  }
}

// A table's value for one cell of the windows at `a` and `b`, and of the held one.
spec fn table_cell(
  table: Table,
  slots: [u8],
  a: Int,
  b: Int,
  held: Held,
  column: Int,
  row: Int,
) -> Bool {
  look_up(
    table,
    cell_at(slots, a, column, row),
    cell_at(slots, b, column, row),
    cell_in(held, column, row),
  )
}

spec fn holds_table(after: Held, table: Table, slots: [u8], a: Int, b: Int, held: Held) -> Bool {
  opaque

  every column in 0..columns {
    every row in 0..rows {
      cell_in(after, column, row) == table_cell(table, slots, a, b, held, column, row)
    }
  }
}

// Only the window at `to` has changed. It has the table's value, unless it partly covers an input.
spec fn has_table(
  after: [u8],
  to: Int,
  table: Table,
  slots: [u8],
  a: Int,
  b: Int,
  held: Held,
) -> Bool {
  opaque

  is_same_outside(slots, after, to, window_bytes)
    and (overlaps(to, a) or overlaps(to, b) or every column in 0..columns {
      every row in 0..rows {
        cell_at(after, to, column, row) == table_cell(table, slots, a, b, held, column, row)
      }
    })
}

spec fn overlaps(first: Int, second: Int) -> Bool {
  first != second and -window_bytes < first - second < window_bytes
}

spec fn is_same_outside(before: [u8], after: [u8], at: Int, size: Int) -> Bool {
  after.size == before.size
    and every i in 0..after.size { at <= i < at + size or after[i] == before[i] }
}

// Through each link, each cell of the window at `at` reads what its neighbor had before, or the
// border if that's off the grid. It says nothing of a link that leaves the window.
spec fn is_exposed(
  before: [u8],
  after: [u8],
  at: Int,
  border: Bool,
  on_grid: read Window?,
) -> Bool {
  every link: Link {
    every column in 0..columns {
      every row in 0..rows {
        (x, y) = (column + heading(link).0, row + heading(link).1)
        if 0 <= x < columns and 0 <= y < rows {
          cell_at(after, through(link, at), column, row)
            == if is_on_grid(on_grid, x, y) { cell_at(before, at, x, y) } else { border }
        }
      }
    }
  }
}

// Each arm is compiled for its own table, which AVX-512 does in one instruction. They're the tables
// that use the held window and `a`, are false when all their inputs are, and aren't made smaller by
// swapping `a` and `b`. Any function can be put in that form. The others work too, but more slowly.
inline fn apply_table(
  table: Table,
  edit slots: [u8],
  a: Size,
  b: Size,
  to: Size?,
  edit held: Held,
) {
  claim if to is some(at) {
    has_table(slots, at, table, old slots, a, b, old held) and held == old held
  } else {
    holds_table(held, table, old slots, a, b, old held) and slots == old slots
  }

  match table {
    0x0a => update(0x0a, edit slots, a, b, to, edit held)
    0x50 => update(0x50, edit slots, a, b, to, edit held)
    0x5a => update(0x5a, edit slots, a, b, to, edit held)
    0xa0 => update(0xa0, edit slots, a, b, to, edit held)
    0xfa => update(0xfa, edit slots, a, b, to, edit held)
    0x02 => update(0x02, edit slots, a, b, to, edit held)
    0x06 => update(0x06, edit slots, a, b, to, edit held)
    0x08 => update(0x08, edit slots, a, b, to, edit held)
    0x0e => update(0x0e, edit slots, a, b, to, edit held)
    0x10 => update(0x10, edit slots, a, b, to, edit held)
    0x12 => update(0x12, edit slots, a, b, to, edit held)
    0x16 => update(0x16, edit slots, a, b, to, edit held)
    0x18 => update(0x18, edit slots, a, b, to, edit held)
    0x1a => update(0x1a, edit slots, a, b, to, edit held)
    0x1e => update(0x1e, edit slots, a, b, to, edit held)
    0x20 => update(0x20, edit slots, a, b, to, edit held)
    0x24 => update(0x24, edit slots, a, b, to, edit held)
    0x26 => update(0x26, edit slots, a, b, to, edit held)
    0x28 => update(0x28, edit slots, a, b, to, edit held)
    0x2a => update(0x2a, edit slots, a, b, to, edit held)
    0x2c => update(0x2c, edit slots, a, b, to, edit held)
    0x2e => update(0x2e, edit slots, a, b, to, edit held)
    0x32 => update(0x32, edit slots, a, b, to, edit held)
    0x34 => update(0x34, edit slots, a, b, to, edit held)
    0x36 => update(0x36, edit slots, a, b, to, edit held)
    0x38 => update(0x38, edit slots, a, b, to, edit held)
    0x3a => update(0x3a, edit slots, a, b, to, edit held)
    0x3e => update(0x3e, edit slots, a, b, to, edit held)
    0x60 => update(0x60, edit slots, a, b, to, edit held)
    0x62 => update(0x62, edit slots, a, b, to, edit held)
    0x68 => update(0x68, edit slots, a, b, to, edit held)
    0x6a => update(0x6a, edit slots, a, b, to, edit held)
    0x6e => update(0x6e, edit slots, a, b, to, edit held)
    0x70 => update(0x70, edit slots, a, b, to, edit held)
    0x72 => update(0x72, edit slots, a, b, to, edit held)
    0x76 => update(0x76, edit slots, a, b, to, edit held)
    0x78 => update(0x78, edit slots, a, b, to, edit held)
    0x7a => update(0x7a, edit slots, a, b, to, edit held)
    0x7e => update(0x7e, edit slots, a, b, to, edit held)
    0x80 => update(0x80, edit slots, a, b, to, edit held)
    0x82 => update(0x82, edit slots, a, b, to, edit held)
    0x86 => update(0x86, edit slots, a, b, to, edit held)
    0x8a => update(0x8a, edit slots, a, b, to, edit held)
    0x8e => update(0x8e, edit slots, a, b, to, edit held)
    0x90 => update(0x90, edit slots, a, b, to, edit held)
    0x92 => update(0x92, edit slots, a, b, to, edit held)
    0x96 => update(0x96, edit slots, a, b, to, edit held)
    0x98 => update(0x98, edit slots, a, b, to, edit held)
    0x9a => update(0x9a, edit slots, a, b, to, edit held)
    0x9e => update(0x9e, edit slots, a, b, to, edit held)
    0xa2 => update(0xa2, edit slots, a, b, to, edit held)
    0xa4 => update(0xa4, edit slots, a, b, to, edit held)
    0xa6 => update(0xa6, edit slots, a, b, to, edit held)
    0xa8 => update(0xa8, edit slots, a, b, to, edit held)
    0xac => update(0xac, edit slots, a, b, to, edit held)
    0xae => update(0xae, edit slots, a, b, to, edit held)
    0xb0 => update(0xb0, edit slots, a, b, to, edit held)
    0xb2 => update(0xb2, edit slots, a, b, to, edit held)
    0xb4 => update(0xb4, edit slots, a, b, to, edit held)
    0xb6 => update(0xb6, edit slots, a, b, to, edit held)
    0xb8 => update(0xb8, edit slots, a, b, to, edit held)
    0xba => update(0xba, edit slots, a, b, to, edit held)
    0xbc => update(0xbc, edit slots, a, b, to, edit held)
    0xbe => update(0xbe, edit slots, a, b, to, edit held)
    0xe0 => update(0xe0, edit slots, a, b, to, edit held)
    0xe2 => update(0xe2, edit slots, a, b, to, edit held)
    0xe6 => update(0xe6, edit slots, a, b, to, edit held)
    0xe8 => update(0xe8, edit slots, a, b, to, edit held)
    0xea => update(0xea, edit slots, a, b, to, edit held)
    0xf2 => update(0xf2, edit slots, a, b, to, edit held)
    0xf6 => update(0xf6, edit slots, a, b, to, edit held)
    0xf8 => update(0xf8, edit slots, a, b, to, edit held)
    0xfe => update(0xfe, edit slots, a, b, to, edit held)
    else => update(table, edit slots, a, b, to, edit held)
  }
}

// Stores a table's value at `to`, or holds it if that's none.
inline fn update(table: Table, edit slots: [u8], a: Size, b: Size, to: Size?, edit held: Held) {
  require a + window_bytes <= slots.size, b + window_bytes <= slots.size
  require (to else 0) + window_bytes <= slots.size
  claim if to is some(at) {
    has_table(slots, at, table, old slots, a, b, old held) and held == old held
  } else {
    holds_table(held, table, old slots, a, b, old held) and slots == old slots
  }

  for n in 0..stripes {
    invariant if to is some(at) {
      has_stripes(n, slots, at, table, old slots, a, b, old held) and held == old held
    } else {
      holds_stripes(n, held, table, old slots, a, b, old held) and slots == old slots
    }

    (x, y) = (stripe_at(slots, a + n * columns), stripe_at(slots, b + n * columns))
    value = apply_to_stripes(table, x, y, held[n])
    if to is some(at) { put_stripe(edit slots, at + n * columns, value) } else { held[n] = value }
  }

  proof all_stripes_are_held(held, table, old slots, a, b, old held)
  proof all_stripes_are_stored(slots, to else 0, table, old slots, a, b, old held)
}

inline fn apply_to_stripes(table: Table, x: Stripe, y: Stripe, z: Stripe) -> Stripe {
  claim every column in 0..columns {
    byte_in(result, column)
      == table_byte(table, byte_in(x, column), byte_in(y, column), byte_in(z, column))
  }

  var value = [u64(0); 8]
  for k in 0..8 { value[k] = apply(table, x[k], y[k], z[k]) }
  prove every column in 0..columns {
    byte_in(value, column)
      == table_byte(table, byte_in(x, column), byte_in(y, column), byte_in(z, column))
  } by {
    table_word(table, x[column / 8], y[column / 8], z[column / 8], column % 8)
  }

  value
}

inline fn store(edit slots: [u8], to: Size, held: Held) {
  claim has_table(slots, to, truth.carry, old slots, to, to, held)

  edit target = slots[to..][..window_bytes]
  for n in 0..stripes {
    invariant every i in 0..n * columns { target[i] == byte_in(held[i / columns], i % columns) }

    put_stripe(edit target, n * columns, held[n])
  }
}

inline fn add(table: Table, edit slots: [u8], a: Size, b: Size, to: Size, edit held: Held) {
  claim sum_beside(table) is some(sum) and has_table(slots, to, sum, old slots, a, b, old held)
  claim overlaps(to, a) or overlaps(to, b) or holds_table(held, table, old slots, a, b, old held)

  match table {
    0x8e => add_with(0x8e, full_sum, edit slots, a, b, to, edit held)
    0xb2 => add_with(0xb2, full_sum, edit slots, a, b, to, edit held)
    0xd4 => add_with(0xd4, full_sum, edit slots, a, b, to, edit held)
    0xe8 => add_with(0xe8, full_sum, edit slots, a, b, to, edit held)
    0x0a => add_with(0x0a, half_sum, edit slots, a, b, to, edit held)
    0x50 => add_with(0x50, half_sum, edit slots, a, b, to, edit held)
    0xa0 => add_with(0xa0, half_sum, edit slots, a, b, to, edit held)
    0xfa => add_with(0xfa, half_sum, edit slots, a, b, to, edit held)
    else => panic("only a carry's table has a sum")
  }
}

inline fn add_with(
  table: Table,
  sum_table: Table,
  edit slots: [u8],
  a: Size,
  b: Size,
  to: Size,
  edit held: Held,
) {
  require a + window_bytes <= slots.size, b + window_bytes <= slots.size
  require to + window_bytes <= slots.size
  claim has_table(slots, to, sum_table, old slots, a, b, old held)
  claim overlaps(to, a) or overlaps(to, b) or holds_table(held, table, old slots, a, b, old held)

  for n in 0..stripes {
    invariant has_stripes(n, slots, to, sum_table, old slots, a, b, old held)
    invariant overlaps(to, a)
      or overlaps(to, b)
      or holds_stripes(n, held, table, old slots, a, b, old held)

    (x, y) = (stripe_at(slots, a + n * columns), stripe_at(slots, b + n * columns))
    sum = apply_to_stripes(sum_table, x, y, held[n])
    held[n] = apply_to_stripes(table, x, y, held[n])
    put_stripe(edit slots, to + n * columns, sum)
  }

  proof all_stripes_are_held(held, table, old slots, a, b, old held)
  proof all_stripes_are_stored(slots, to, sum_table, old slots, a, b, old held)
}

inline fn expose(edit slot: [u8], border: Bool, on_grid: read Window?) {
  require slot.size == slot_bytes
  claim is_exposed(old slot, slot, columns, border, on_grid)

  if on_grid is some(mask) { fill_border(edit slot, border, mask) }
  spec filled = slot
  wrap_rows(edit slot)

  // Once the rows wrap around, each link is only another address.
  prove every link: Link {
    every column in 0..columns {
      every row in 0..rows {
        (x, y) = (column + heading(link).0, row + heading(link).1)
        if 0 <= x < columns and 0 <= y < rows {
          cell_at(slot, through(link, columns), column, row) == cell_at(filled, columns, x, y)
        }
      }
    }
  } by {
    link_reads_neighbor(filled, slot, link, column, row)
  }
}

inline fn fill_border(edit slot: [u8], border: Bool, mask: Window) {
  require slot.size == slot_bytes
  claim every column in 0..columns {
    every row in 0..rows {
      cell_at(slot, columns, column, row)
        == if cell_at(mask, 0, column, row) {
          cell_at(old slot, columns, column, row)
        } else {
          border
        }
    }
  }

  for n in 0..stripes {
    invariant every i in 0..window_bytes {
      slot[columns + i]
        == if i < n * columns {
          bordered(mask[i], (old slot)[columns + i], border)
        } else {
          (old slot)[columns + i]
        }
    }

    stripe = with_border(stripe_at(slot, (n + 1) * columns), border, stripe_at(mask, n * columns))
    put_stripe(edit slot, (n + 1) * columns, stripe)
  }
}

inline fn with_border(cells: Stripe, border: Bool, mask: Stripe) -> Stripe {
  claim every column in 0..columns {
    byte_in(result, column) == bordered(byte_in(mask, column), byte_in(cells, column), border)
  }

  var stripe = cells
  for k in 0..8 { stripe[k] = choose(mask[k], stripe[k], spread(border)) }

  stripe
}

// The rows just above the first stripe's are in the last one, a bit lower in their bytes. A bit
// that's shifted into the next byte is only read by a row at the edge of the window.
inline fn wrap_rows(edit slot: [u8]) {
  require slot.size == slot_bytes
  claim is_wrapped(old slot, slot)

  var above = stripe_at(slot, stripes * columns), below = stripe_at(slot, columns)
  spec (last, first) = (above, below)
  for k in 0..8 { (above[k], below[k]) = (above[k] <<% 1, below[k] >> 1) }
  prove every column in 0..columns {
    is_shifted(byte_in(last, column), byte_in(above, column))
      and is_shifted(byte_in(below, column), byte_in(first, column))
  } by {
    shifted_word(last[column / 8], column % 8)
    shifted_word(first[column / 8], column % 8)
  }

  put_stripe(edit slot, 0, above)
  put_stripe(edit slot, (stripes + 1) * columns, below)
}

inline fn observe(cells: [u8], mask: [u8]) -> Seen {
  claim result.zero == shows(cells, false, mask) and result.one == shows(cells, true, mask)

  var zeros = [u64(0); 8], ones = [u64(0); 8]
  for n in 0..stripes {
    invariant is_blank(zeros)
      == every at in 0..n * columns { matching_byte(cells, false, mask, at) == 0 }
    invariant is_blank(ones)
      == every at in 0..n * columns { matching_byte(cells, true, mask, at) == 0 }

    add_matches(edit zeros, cells, false, mask, n * columns)
    add_matches(edit ones, cells, true, mask, n * columns)
  }

  // A value shows in some cell exactly if it does in some byte.
  proof {
    window.shows_in_bytes(cells, false, mask)
    window.shows_in_bytes(cells, true, mask)
  }

  Seen { zero: has_bits(zeros), one: has_bits(ones) }
}

inline fn add_matches(edit found: Stripe, cells: [u8], value: Bool, mask: [u8], first: Int) {
  claim is_blank(found)
    == (is_blank(old found)
      and every at in first..first + columns { matching_byte(cells, value, mask, at) == 0 })

  (stripe, is_wanted) = (stripe_at(cells, first), stripe_at(mask, first))
  var matches = [u64(0); 8]
  for k in 0..8 { matches[k] = is_wanted[k] & (stripe[k] ^ spread(not value)) }
  prove every at in first..first + columns {
    byte_in(matches, at - first) == matching_byte(cells, value, mask, at)
  } by {
    matching_word(stripe[(at - first) / 8], value, is_wanted[(at - first) / 8], (at - first) % 8)
  }

  proof blank_bytes(matches)
  for k in 0..8 { found[k] |= matches[k] }
}

inline fn has_bits(stripe: Stripe) -> Bool {
  claim result == not is_blank(stripe)

  var bits = u64(0)
  for k in 0..8 { bits |= stripe[k] }
  bits != 0
}
