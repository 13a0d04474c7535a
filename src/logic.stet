// Truth tables, applied to the 64 cells of a host word at once.

must not panic

import ../truth { Table }

type Lane = Int where 0 <= it < 64

// The bit that a word holds for one of its 64 cells.
inline fn lane(word: u64, number: Lane) -> Bool { (word >> number) & 1 == 1 }

// A word with the same value for all of its cells.
pub inline fn spread(value: Bool) -> u64 {
  if value { u64.max_value() } else { 0 }
}

// What a truth table gives for one cell.
pub spec fn look_up(table: Table, a: Bool, b: Bool, carry: Bool) -> Bool {
  has_bit(u64(table), Int(a) + 2 * Int(b) + 4 * Int(carry))
}

// Looks up 64 cells in a table at once, by halving it for each of the three inputs.
pub inline fn apply(table: Table, a: u64, b: u64, carry: u64) -> u64 {
  claim every n in 0..64 {
    has_bit(result, n) == look_up(table, has_bit(a, n), has_bit(b, n), has_bit(carry, n))
  } by bits

  with_carry = choose(b, choose_entry(table, 6, a), choose_entry(table, 4, a))
  without_carry = choose(b, choose_entry(table, 2, a), choose_entry(table, 0, a))
  choose(carry, with_carry, without_carry)
}

// The table's entry at `first` for the cells where `a` is clear, and the next one where it's set.
inline fn choose_entry(table: Table, first: Int, a: u64) -> u64 {
  require 0 <= first < 7

  choose(a, spread(lane(table, first + 1)), spread(lane(table, first)))
}

pub inline fn choose(mask: u64, if_set: u64, if_clear: u64) -> u64 {
  claim every n in 0..64 {
    has_bit(result, n) == if has_bit(mask, n) { has_bit(if_set, n) } else { has_bit(if_clear, n) }
  } by bits

  if_clear ^ (mask & (if_set ^ if_clear))
}

// The tables of the three inputs themselves.
pub const variables = [truth.a, truth.b, truth.carry]

// Whether a table's value ever depends on one of its three inputs.
pub fn depends_on(table: Table, position: Int) -> Bool {
  require 0 <= position < 3

  (table ^ (table >> (1 << position))) & ~variables[position] != 0
}
