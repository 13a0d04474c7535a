// Truth tables, which say what a cell computes from its two operands and its carry.
//
// To get a function's table, apply the function to the constants here, as in `(a ^ b) & ~carry`.

pub module

// The function's value is bit number a + 2b + 4carry of its table.
pub type Table = u8

pub const a: Table = 0b1010_1010
pub const b: Table = 0b1100_1100
pub const carry: Table = 0b1111_0000
pub const zero: Table = 0b0000_0000
pub const one: Table = 0b1111_1111

// True where at least two of the three are. It's the carry out of an addition.
pub fn majority(first: Table, second: Table, third: Table) -> Table {
  (first & second) | (first & third) | (second & third)
}

expect majority(a, b, carry) == 0b1110_1000
