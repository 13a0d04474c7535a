// A kernel is a list of operations on whole windows, which is run once for each tile.
//
// The windows are in slots, which are small enough to stay in the fastest cache. One more is held
// in the vector registers, so that a carry can ripple through a number without being stored.

import cpu/simd512
import ../instruction { Link }
import ../truth { Table }
import ./logic { apply, choose }
import ./window {
  Stripe, Window, columns, put_stripe, slot_bytes, spread, stripe_at, stripes, window_bytes,
}

// Where a window starts among the slots' bytes.
pub type At = u32

// The window that a link reads from a slot.
pub fn address(slot: Int, link: Link = :own) -> At {
  offset = match link {
    :own => 0
    :north => -columns
    :east => 1
    :south => columns
    :west => -1
  }

  At(slot * slot_bytes + columns + offset)
}

pub type Operation =
  | load(At)
  | store(At)
  // Replaces the held window with a table's value, whose inputs are two windows and the held one.
  | apply(Table, At, At)
  // Does the same for a table that `sum_beside` knows, and stores that sum at the third address.
  | add(Table, At, At, At)
  // Makes a slot's window ready for links to read, with this value for the cells off the grid.
  | expose(At, Bool)
  // Looks at a window's cells that are set in a second one, and notes what it sees under a number.
  | observe(At, At, u32)

// Which values some cells have.
pub data Seen { zero: Bool = false, one: Bool = false }

const full_sum = truth.a ^ truth.b ^ truth.carry
const half_sum = truth.a ^ truth.carry

// If a table gives the carry of an addition or a subtraction, returns the table for its sum.
pub fn sum_beside(table: Table) -> Table? {
  match table {
    0x8e | 0xb2 | 0xd4 | 0xe8 => full_sum
    0x0a | 0x50 | 0xa0 | 0xfa => half_sum
    else => none
  }
}

type Held = [Stripe; stripes]

// `on_grid` has the window's cells that are on the grid. It's none if they all are.
pub simd fn run(
  operations: [Operation],
  edit slots: [u8],
  on_grid: read Window?,
  edit seen: [Seen],
) {
  simd512.enable()
  var held = [[u64(0); 8]; stripes]
  for operation in operations {
    match operation {
      :load(from) => update(truth.a, slots, from, from, edit held)
      :store(to) => {
        edit target = slots[to..][..window_bytes]
        for n in 0..stripes { put_stripe(edit target, n * columns, held[n]) }
      }
      :apply(table, a, b) => apply_table(table, slots, a, b, edit held)
      :add(table, a, b, to) => add(table, edit slots, a, b, to, edit held)
      :expose(at, border) => expose(edit slots[at - columns..][..slot_bytes], border, on_grid)
      :observe(at, mask, number) =>
        seen[number] = observe(slots[at..][..window_bytes], slots[mask..][..window_bytes])
    }
  }
}

// Each arm is compiled for its own table, which AVX-512 does in one instruction. They're the tables
// that use the held window and `a`, are false when all their inputs are, and aren't made smaller by
// swapping `a` and `b`. Any function can be put in that form. The others work too, but more slowly.
inline fn apply_table(table: Table, slots: [u8], a: Size, b: Size, edit held: Held) {
  match table {
    0x0a => update(0x0a, slots, a, b, edit held)
    0x50 => update(0x50, slots, a, b, edit held)
    0x5a => update(0x5a, slots, a, b, edit held)
    0xa0 => update(0xa0, slots, a, b, edit held)
    0xfa => update(0xfa, slots, a, b, edit held)
    0x02 => update(0x02, slots, a, b, edit held)
    0x06 => update(0x06, slots, a, b, edit held)
    0x08 => update(0x08, slots, a, b, edit held)
    0x0e => update(0x0e, slots, a, b, edit held)
    0x10 => update(0x10, slots, a, b, edit held)
    0x12 => update(0x12, slots, a, b, edit held)
    0x16 => update(0x16, slots, a, b, edit held)
    0x18 => update(0x18, slots, a, b, edit held)
    0x1a => update(0x1a, slots, a, b, edit held)
    0x1e => update(0x1e, slots, a, b, edit held)
    0x20 => update(0x20, slots, a, b, edit held)
    0x24 => update(0x24, slots, a, b, edit held)
    0x26 => update(0x26, slots, a, b, edit held)
    0x28 => update(0x28, slots, a, b, edit held)
    0x2a => update(0x2a, slots, a, b, edit held)
    0x2c => update(0x2c, slots, a, b, edit held)
    0x2e => update(0x2e, slots, a, b, edit held)
    0x32 => update(0x32, slots, a, b, edit held)
    0x34 => update(0x34, slots, a, b, edit held)
    0x36 => update(0x36, slots, a, b, edit held)
    0x38 => update(0x38, slots, a, b, edit held)
    0x3a => update(0x3a, slots, a, b, edit held)
    0x3e => update(0x3e, slots, a, b, edit held)
    0x60 => update(0x60, slots, a, b, edit held)
    0x62 => update(0x62, slots, a, b, edit held)
    0x68 => update(0x68, slots, a, b, edit held)
    0x6a => update(0x6a, slots, a, b, edit held)
    0x6e => update(0x6e, slots, a, b, edit held)
    0x70 => update(0x70, slots, a, b, edit held)
    0x72 => update(0x72, slots, a, b, edit held)
    0x76 => update(0x76, slots, a, b, edit held)
    0x78 => update(0x78, slots, a, b, edit held)
    0x7a => update(0x7a, slots, a, b, edit held)
    0x7e => update(0x7e, slots, a, b, edit held)
    0x80 => update(0x80, slots, a, b, edit held)
    0x82 => update(0x82, slots, a, b, edit held)
    0x86 => update(0x86, slots, a, b, edit held)
    0x8a => update(0x8a, slots, a, b, edit held)
    0x8e => update(0x8e, slots, a, b, edit held)
    0x90 => update(0x90, slots, a, b, edit held)
    0x92 => update(0x92, slots, a, b, edit held)
    0x96 => update(0x96, slots, a, b, edit held)
    0x98 => update(0x98, slots, a, b, edit held)
    0x9a => update(0x9a, slots, a, b, edit held)
    0x9e => update(0x9e, slots, a, b, edit held)
    0xa2 => update(0xa2, slots, a, b, edit held)
    0xa4 => update(0xa4, slots, a, b, edit held)
    0xa6 => update(0xa6, slots, a, b, edit held)
    0xa8 => update(0xa8, slots, a, b, edit held)
    0xac => update(0xac, slots, a, b, edit held)
    0xae => update(0xae, slots, a, b, edit held)
    0xb0 => update(0xb0, slots, a, b, edit held)
    0xb2 => update(0xb2, slots, a, b, edit held)
    0xb4 => update(0xb4, slots, a, b, edit held)
    0xb6 => update(0xb6, slots, a, b, edit held)
    0xb8 => update(0xb8, slots, a, b, edit held)
    0xba => update(0xba, slots, a, b, edit held)
    0xbc => update(0xbc, slots, a, b, edit held)
    0xbe => update(0xbe, slots, a, b, edit held)
    0xe0 => update(0xe0, slots, a, b, edit held)
    0xe2 => update(0xe2, slots, a, b, edit held)
    0xe6 => update(0xe6, slots, a, b, edit held)
    0xe8 => update(0xe8, slots, a, b, edit held)
    0xea => update(0xea, slots, a, b, edit held)
    0xf2 => update(0xf2, slots, a, b, edit held)
    0xf6 => update(0xf6, slots, a, b, edit held)
    0xf8 => update(0xf8, slots, a, b, edit held)
    0xfe => update(0xfe, slots, a, b, edit held)
    else => update(table, slots, a, b, edit held)
  }
}

inline fn update(table: Table, slots: [u8], a: Size, b: Size, edit held: Held) {
  (first, second) = (slots[a..][..window_bytes], slots[b..][..window_bytes])
  for n in 0..stripes {
    (x, y) = (stripe_at(first, n * columns), stripe_at(second, n * columns))
    for k in 0..8 { held[n][k] = apply(table, x[k], y[k], held[n][k]) }
  }
}

inline fn add(table: Table, edit slots: [u8], a: Size, b: Size, to: Size, edit held: Held) {
  match table {
    0x8e => add_with(0x8e, full_sum, edit slots, a, b, to, edit held)
    0xb2 => add_with(0xb2, full_sum, edit slots, a, b, to, edit held)
    0xd4 => add_with(0xd4, full_sum, edit slots, a, b, to, edit held)
    0xe8 => add_with(0xe8, full_sum, edit slots, a, b, to, edit held)
    0x0a => add_with(0x0a, half_sum, edit slots, a, b, to, edit held)
    0x50 => add_with(0x50, half_sum, edit slots, a, b, to, edit held)
    0xa0 => add_with(0xa0, half_sum, edit slots, a, b, to, edit held)
    0xfa => add_with(0xfa, half_sum, edit slots, a, b, to, edit held)
    else => panic("only a carry's table has a sum")
  }
}

inline fn add_with(
  table: Table,
  sum_table: Table,
  edit slots: [u8],
  a: Size,
  b: Size,
  to: Size,
  edit held: Held,
) {
  require a + window_bytes <= slots.size, b + window_bytes <= slots.size
  require to + window_bytes <= slots.size

  for n in 0..stripes {
    (x, y) = (stripe_at(slots, a + n * columns), stripe_at(slots, b + n * columns))
    var sum = [u64(0); 8]
    for k in 0..8 { sum[k] = apply(sum_table, x[k], y[k], held[n][k]) }
    for k in 0..8 { held[n][k] = apply(table, x[k], y[k], held[n][k]) }
    put_stripe(edit slots, to + n * columns, sum)
  }
}

inline fn expose(edit slot: [u8], border: Bool, on_grid: read Window?) {
  require slot.size == slot_bytes

  if on_grid is some(mask) {
    for n in 0..stripes {
      var stripe = stripe_at(slot, (n + 1) * columns)
      is_on_grid = stripe_at(mask, n * columns)
      for k in 0..8 { stripe[k] = choose(is_on_grid[k], stripe[k], spread(border)) }
      put_stripe(edit slot, (n + 1) * columns, stripe)
    }
  }

  // The rows just above the first stripe's are in the last one, a bit lower in their bytes. A bit
  // that's shifted into the next byte is only read by a row at the edge of the window.
  var above = stripe_at(slot, stripes * columns), below = stripe_at(slot, columns)
  for k in 0..8 { (above[k], below[k]) = (above[k] <<% 1, below[k] >> 1) }
  put_stripe(edit slot, 0, above)
  put_stripe(edit slot, (stripes + 1) * columns, below)
}

inline fn observe(cells: [u8], mask: [u8]) -> Seen {
  var zeros = [u64(0); 8], ones = [u64(0); 8]
  for n in 0..stripes {
    (stripe, is_wanted) = (stripe_at(cells, n * columns), stripe_at(mask, n * columns))
    for k in 0..8 {
      zeros[k] |= is_wanted[k] & ~stripe[k]
      ones[k] |= is_wanted[k] & stripe[k]
    }
  }

  Seen { zero: has_bits(zeros), one: has_bits(ones) }
}

inline fn has_bits(stripe: Stripe) -> Bool {
  var bits = u64(0)
  for k in 0..8 { bits |= stripe[k] }
  bits != 0
}
