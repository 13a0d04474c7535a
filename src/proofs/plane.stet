// How the bytes of a nearby tile land in a window.

part of plane

// A byte of a stripe that `overlap` has moved.
spec fn moved_byte(other: Window, number: Int, east: Int, column: Int) -> u8 {
  from = column - east * tile_width
  if 0 <= from < columns { other.get(number * columns + from) else 0 } else { 0 }
}

// What a tile that's this far away adds to a byte of a window.
spec fn added_byte(other: Window, east: Int, south: Int, number: Int, column: Int) -> u8 {
  if south == 0 {
    moved_byte(other, number, east, column)
  } else if south < 0 {
    if number < margin { moved_byte(other, last_rows + number, east, column) >> 7 } else { 0 }
  } else {
    if number >= last_rows + margin {
      moved_byte(other, number - last_rows, east, column) <<% 7
    } else {
      0
    }
  }
}

spec fn has_added(
  after: Stripes,
  before: Stripes,
  other: Window,
  east: Int,
  south: Int,
  done: Int,
) -> Bool {
  every number in 0..stripes {
    every column in 0..columns {
      byte_in(after[number], column)
        == byte_in(before[number], column)
          | if number < done { added_byte(other, east, south, number, column) } else { 0 }
    }
  }
}

spec fn moved_bits(byte: u8, south: Int) -> u8 {
  if south == 0 { byte } else if south < 0 { byte >> 7 } else { byte <<% 7 }
}

proof fn merged_bit(byte: u8, other: u8, r: Int) {
  require 0 <= r < 8
  claim has_bit(byte | other, r) == (has_bit(byte, r) or has_bit(other, r)) by bits
  claim has_bit(other >> 7, r) == (r == 0 and has_bit(other, 7)) by bits
  claim has_bit(other <<% 7, r) == (r == 7 and has_bit(other, 0)) by bits
}

// Whether a nearby tile's window has a cell set at this place in ours.
spec fn shared_cell(other: Window, east: Int, south: Int, column: Int, row: Int) -> Bool {
  is_shared(column, row, east, south)
    and cell_at(other, 0, column - east * tile_width, row - south * tile_height)
}

spec fn Plane.has_nearby_cell(
  self,
  tiling: Tiling,
  tile: Tile,
  east: Int,
  south: Int,
  column: Int,
  row: Int,
) -> Bool {
  opaque

  0 <= tile.column + east < tiling.across
    and 0 <= tile.band + south < tiling.bands
    and @tiles.get((tile.band + south) * tiling.across + tile.column + east) is some(some(other))
    and shared_cell(other.value, east, south, column, row)
}

// Of the nine tiles, only the one that owns a cell can have it set.
proof fn Plane.one_tile_has_it(self, tiling: Tiling, tile: Tile, column: Int, row: Int) {
  spec (x, y) = (tile.column * tile_width - margin + column, tile.band * tile_height - margin + row)
  spec owner_east = Int(column >= columns - margin) - Int(column < margin)
  spec owner_south = Int(row >= rows - margin) - Int(row < margin)

  require @has_blank_margins(), 0 <= column < columns, 0 <= row < rows

  claim every east in -1..=1 {
    every south in -1..=1 {
      @has_nearby_cell(tiling, tile, east, south, column, row)
        == (east == owner_east and south == owner_south and @has_cell(tiling, x, y))
    }
  }
}

proof fn added_cell(
  after: Stripes,
  before: Stripes,
  other: Window,
  east: Int,
  south: Int,
  column: Int,
  row: Int,
) {
  require -1 <= east <= 1, -1 <= south <= 1, 0 <= column < columns, 0 <= row < rows
  require has_blank_margin(other), has_added(after, before, other, east, south, stripes)
  claim cell_in(after, column, row)
    == (cell_in(before, column, row) or shared_cell(other, east, south, column, row))

  (number, r) = (row % stripes, row / stripes)
  merged_bit(byte_in(before[number], column), added_byte(other, east, south, number, column), r)
  merged_bit(0, moved_byte(other, number - south * (tile_height - 7 * stripes), east, column), r)
  prove has_bit(added_byte(other, east, south, number, column), r)
    == shared_cell(other, east, south, column, row)
}
