// The loops that compute 64 cells in each host word.
//
// A plane holds one bit for each cell. Each row of cells starts a new word, with its westmost cell
// in the lowest bit, so the last word of a row may have spare bits that belong to no cell.

must not panic

import cpu/simd512
import ../truth { Table }

type Lane = Int where 0 <= it < 64

// The bit that a word holds for one of its 64 cells.
inline fn lane(word: u64, number: Lane) -> Bool { (word >> number) & 1 == 1 }

// A word with the same value for all of its cells.
pub inline fn spread(value: Bool) -> u64 {
  if value { u64.max_value() } else { 0 }
}

// Sets `out` to the table's value for each cell of the mask, and to `kept` for the other cells.
pub simd fn compute(
  table: Table,
  a: [u64],
  b: [u64],
  carry: [u64],
  mask: [u64],
  kept: [u64],
  edit out: [u64],
) {
  require a.size == out.size, b.size == out.size, carry.size == out.size
  require mask.size == out.size, kept.size == out.size
  claim every i in 0..out.size {
    every n in 0..64 {
      has_bit(out[i], n)
        == if has_bit(mask[i], n) {
          look_up(table, has_bit(a[i], n), has_bit(b[i], n), has_bit(carry[i], n))
        } else {
          has_bit(kept[i], n)
        }
    }
  }

  // AVX-512 does each `choose` in one instruction. Other processors get their own version of the
  // loop.
  simd512.enable()
  for i in 0..out.size {
    out[i] = choose(mask[i], apply(table, a[i], b[i], carry[i]), kept[i])
  }
}

// Sets `out` to each cell's eastern neighbor, or to the border for the cells in `last_column`.
// Those are the only cells that could otherwise see a spare bit or the start of the next row.
pub simd fn read_east(plane: [u64], last_column: [u64], border: Bool, edit out: [u64]) {
  require out.size > 0, plane.size == out.size, last_column.size == out.size
  claim every i in 0..out.size {
    every n in 0..64 {
      has_bit(out[i], n)
        == if has_bit(last_column[i], n) { border } else { bit_at(plane, 64 * i + n + 1) }
    }
  }

  last = out.size - 1
  for i in 0..last {
    out[i] = choose(last_column[i], spread(border), next_lanes(plane[i], plane[i + 1]))
  }

  out[last] = choose(last_column[last], spread(border), next_lanes(plane[last], 0))
}

// Sets `out` to each cell's western neighbor, or to the border for the cells in `first_column`.
pub simd fn read_west(plane: [u64], first_column: [u64], border: Bool, edit out: [u64]) {
  require out.size > 0, plane.size == out.size, first_column.size == out.size
  claim every i in 0..out.size {
    every n in 0..64 {
      has_bit(out[i], n)
        == if has_bit(first_column[i], n) { border } else { bit_at(plane, 64 * i + n - 1) }
    }
  }

  out[0] = choose(first_column[0], spread(border), previous_lanes(plane[0], 0))
  for i in 1..out.size {
    out[i] = choose(first_column[i], spread(border), previous_lanes(plane[i], plane[i - 1]))
  }
}

// Whether any cell's bit is set.
pub simd fn has_any(plane: [u64]) -> Bool {
  claim result == plane.any(word => word != 0)

  for word in plane {
    if word != 0 { return true }
  }

  false
}

// Reads a plane as one long row of bits, with zeros beyond its ends.
spec fn bit_at(plane: [u64], at: Int) -> Bool {
  0 <= at < 64 * plane.size and has_bit(plane[at / 64], at % 64)
}

// What a truth table gives for one cell.
spec fn look_up(table: Table, a: Bool, b: Bool, carry: Bool) -> Bool {
  has_bit(u64(table), Int(a) + 2 * Int(b) + 4 * Int(carry))
}

// Looks up 64 cells in a table at once, by halving it for each of the three inputs.
inline fn apply(table: Table, a: u64, b: u64, carry: u64) -> u64 {
  claim every n in 0..64 {
    has_bit(result, n) == look_up(table, has_bit(a, n), has_bit(b, n), has_bit(carry, n))
  } by bits

  with_carry = choose(b, choose_entry(table, 6, a), choose_entry(table, 4, a))
  without_carry = choose(b, choose_entry(table, 2, a), choose_entry(table, 0, a))
  choose(carry, with_carry, without_carry)
}

// The table's entry at `first` for the cells where `a` is clear, and the next one where it's set.
inline fn choose_entry(table: Table, first: Int, a: u64) -> u64 {
  require 0 <= first < 7

  choose(a, spread(lane(table, first + 1)), spread(lane(table, first)))
}

inline fn choose(mask: u64, if_set: u64, if_clear: u64) -> u64 {
  claim every n in 0..64 {
    has_bit(result, n) == if has_bit(mask, n) { has_bit(if_set, n) } else { has_bit(if_clear, n) }
  } by bits

  if_clear ^ (mask & (if_set ^ if_clear))
}

inline fn next_lanes(word: u64, after: u64) -> u64 {
  claim every n in 0..64 {
    has_bit(result, n) == if n < 63 { has_bit(word, n + 1) } else { has_bit(after, 0) }
  } by bits

  (word >> 1) | (after <<% 63)
}

inline fn previous_lanes(word: u64, before: u64) -> u64 {
  claim every n in 0..64 {
    has_bit(result, n) == if n > 0 { has_bit(word, n - 1) } else { has_bit(before, 63) }
  } by bits

  (word <<% 1) | (before >> 63)
}
