import ../truth

// The low bytes of these three hold every combination of inputs, so the result is the table itself.
test "every table is applied to the cells of the mask, and to no others" {
  for table in 0..256 {
    var out = [u64(0); 2]
    a = [u64(truth.a); 2]
    b = [u64(truth.b); 2]
    carry = [u64(truth.carry); 2]
    compute(u8(table), a, b, carry, [0xff, 0x0f], [0, 0xa5f], edit out)
    expect out == [u64(table), 0xa50 | u64(table % 16)]
  }
}

// These planes have two rows of 66 cells, with all of their spare bits set in the first row.
test "east crosses words, but doesn't reach spare bits or the next row" {
  plane: [u64; 4] = [0b110, ~u64(0b10), 0b1, 0b10]
  last_column: [u64; 4] = [0, 0b10, 0, 0b10]
  border = each(false, true)
  var out = [u64(0); 4]
  read_east(plane, last_column, border, edit out)
  edge: u64 = if border { 0b10 } else { 0 }
  expect [out[0], out[1] & 0b11, out[2], out[3] & 0b11] == [(1 << 63) | 0b11, edge, 0, edge | 1]
}

test "west crosses words, but doesn't reach the row before" {
  plane: [u64; 4] = [(1 << 63) | 0b10, ~u64(0b11), 0b1, 0b1]
  first_column: [u64; 4] = [1, 0, 1, 0]
  border = each(false, true)
  var out = [u64(0); 4]
  read_west(plane, first_column, border, edit out)
  edge: u64 = if border { 1 } else { 0 }
  expect [out[0], out[1] & 0b11, out[2], out[3] & 0b11] == [0b100 | edge, 1, 0b10 | edge, 0b10]
}

expect has_any([0, 0, 1 << 63]) and not has_any([0, 0, 0])
