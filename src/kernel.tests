import ./window { Rectangle, has_cell, rows }

fn filled_slots(bytes: [u8]) -> List<u8> { bytes.flat_map(byte => List.filled(slot_bytes, byte)) }

fn window_in(slots: [u8], slot: Int) -> [u8] { slots[address(slot)..][..window_bytes] }

// The inputs hold every combination of three bits, so the result is the table itself.
test "every table is applied, and a carry's table also stores its sum" {
  for number in 0..256 {
    table = u8(number)
    var slots = filled_slots([truth.a, truth.b, truth.carry, 0, 0]), seen = List<Seen>()
    (a, b, carry, result, sum) = (address(0), address(1), address(2), address(3), address(4))
    run([:load(carry), :apply(table, a, b), :store(result)], edit slots, none, edit seen)
    expect window_in(slots, 3) == [table; window_bytes]

    run([:load(carry), :derive(table, a, b, sum), :store(result)], edit slots, none, edit seen)
    expect window_in(slots, 3) == [truth.carry; window_bytes]
    expect window_in(slots, 4) == [table; window_bytes]

    some(sum_table) = sum_beside(table) else continue
    run([:load(carry), :add(table, a, b, sum), :store(carry)], edit slots, none, edit seen)
    expect window_in(slots, 2) == [table; window_bytes]
    expect window_in(slots, 4) == [sum_table; window_bytes]
  }
}

test "a link reads the neighbor, or the border where that's off the grid" {
  (link, dx, dy) =
    each((Link.north, 0, -1), (Link.east, 1, 0), (Link.south, 0, 1), (Link.west, -1, 0))
  border = each(false, true)
  on_grid = Rectangle { left: 4, top: 4, past_right: 41, past_bottom: 99 }.mask()
  var slots = List.filled_by(2 * slot_bytes, i => u8(i * i / 7 % 256)), seen = List<Seen>()
  before = copy window_in(slots, 0)
  run(
    [:expose(address(0), border), :load(address(0, link)), :store(address(1))],
    edit slots,
    on_grid,
    edit seen,
  )
  for row in 1..rows - 1 {
    for column in 1..columns - 1 {
      (x, y) = (column + dx, row + dy)
      expected = if has_cell(on_grid, x, y) { has_cell(before, x, y) } else { border }
      expect has_cell(window_in(slots, 1), column, row) == expected
    }
  }
}

test "only the cells of a mask are observed" {
  (cells, expected) = each(
    (u8(0b1100), Seen { zero: true }),
    (u8(0b0011), Seen { one: true }),
    (u8(0b0010), Seen { zero: true, one: true }),
  )

  var slots = filled_slots([cells, 0b0011]), seen = [Seen {}; 2]
  run([:observe(address(0), address(1), 1)], edit slots, none, edit seen)
  expect seen == [Seen {}, expected]
}
