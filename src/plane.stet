// A plane stores one bit for each cell of the grid.

part proofs/plane

import masks
import cpu/simd512
import ./grid { Cell }
import ./tiling { Sides, Tile, Tiling, is_shared, margin, tile_height, tile_width }
import ./window {
  Stripe, Stripes, Window, byte_in, cell_at, cell_in, rows, columns, low_bits, stripe_at, stripes,
  window_bytes,
}

// A tile's window, in which only the tile's own cells are ever set. It's none if they're all zero,
// as they mostly are once a routine has narrowed in on its defects.
pub type Stored = Box<Window>?

pub spec fn has_blank_margin(cells: Window) -> Bool {
  every column in 0..columns {
    every row in 0..rows {
      if cell_at(cells, 0, column, row) {
        margin <= column < columns - margin and margin <= row < rows - margin
      }
    }
  }
}

pub data Plane { tiles: List<Stored> }

pub fn Plane.blank(tiling: Tiling) -> Plane {
  Plane { tiles: List.filled_by(tiling.count(), _ => none) }
}

pub fn Plane.is_blank(self) -> Bool { @tiles.all(stored => stored is none) }

// Whether so few tiles have any cell set that it's worth listing them.
pub fn Plane.is_sparse(self) -> Bool {
  4 * @tiles.count(stored => stored is not none) <= @tiles.size
}

pub spec fn Plane.has_tile(self, number: Int) -> Bool { @tiles.get(number) is some(some(_)) }

pub spec fn Plane.is_surrounded(self, tiling: Tiling, sides: Sides, tiles: [Int]) -> Bool {
  every number in 0..@tiles.size {
    if @has_tile(number) { tiling.has_nearby(number, sides, tiles) }
  }
}

// Adds to a list each tile in which a cell is set, and its neighbors on some sides.
pub fn Plane.surround(self, tiling: Tiling, sides: Sides, edit tiles: List<Int>) {
  claim @is_surrounded(tiling, sides, tiles)
  claim every earlier in old tiles { tiles.has(earlier) }

  for number, stored in @tiles {
    if stored is not none { tiling.add_nearby(number, sides, edit tiles) }
  }
}

// The plane's bit for a cell, which is in the tile that owns it. It's false beyond the tiles.
spec fn Plane.has_cell(self, tiling: Tiling, x: Int, y: Int) -> Bool {
  0 <= x < tiling.across * tile_width
    and 0 <= y < tiling.bands * tile_height
    and @tiles.get(tiling.owner(x, y)) is some(some(stored))
    and cell_at(stored.value, 0, margin + x % tile_width, margin + y % tile_height)
}

spec fn Plane.has_blank_margins(self) -> Bool {
  every stored in @tiles {
    if stored is some(cells) { has_blank_margin(cells.value) }
  }
}

// Sets `out` to a tile's window. The margin is left as zeros unless it's wanted.
pub simd fn Plane.fetch(self, tiling: Tiling, tile: Tile, with_margin: Bool, edit out: [u8]) {
  require out.size == window_bytes

  // With its margin, the window has each cell from the tile that owns it, across seams and corners.
  claim every column in 0..columns {
    every row in 0..rows {
      is_own = margin <= column < columns - margin and margin <= row < rows - margin
      (x, y) = (tile.column * tile_width - margin + column, tile.band * tile_height - margin + row)
      if @has_blank_margins() {
        cell_at(out, 0, column, row) == ((with_margin or is_own) and @has_cell(tiling, x, y))
      }
    }
  }

  simd512.enable()
  var cells = [[u64(0); 8]; stripes]
  @overlay(tiling, tile, 0, 0, edit cells)
  if with_margin {
    @overlay(tiling, tile, -1, -1, edit cells)
    @overlay(tiling, tile, 0, -1, edit cells)
    @overlay(tiling, tile, 1, -1, edit cells)
    @overlay(tiling, tile, -1, 0, edit cells)
    @overlay(tiling, tile, 1, 0, edit cells)
    @overlay(tiling, tile, -1, 1, edit cells)
    @overlay(tiling, tile, 0, 1, edit cells)
    @overlay(tiling, tile, 1, 1, edit cells)
  }

  prove every column in 0..columns {
    every row in 0..rows {
      is_own = margin <= column < columns - margin and margin <= row < rows - margin
      (x, y) = (tile.column * tile_width - margin + column, tile.band * tile_height - margin + row)
      if @has_blank_margins() {
        cell_in(cells, column, row) == ((with_margin or is_own) and @has_cell(tiling, x, y))
      }
    }
  } by {
    prove not cell_in([[0; 8]; stripes], column, row)
    @one_tile_has_it(tiling, tile, column, row)
  }

  window.put_stripes(edit out, cells)
}

// The stripe in which a tile's last rows begin.
const last_rows = tile_height % stripes

// Adds the cells of a nearby tile, where they're in this tile's window.
inline fn Plane.overlay(
  self,
  tiling: Tiling,
  tile: Tile,
  east: Int,
  south: Int,
  edit cells: Stripes,
) {
  proved require -1 <= east <= 1, -1 <= south <= 1
  claim every column in 0..columns {
    every row in 0..rows {
      if @has_blank_margins() {
        cell_in(cells, column, row)
          == (cell_in(old cells, column, row)
            or @has_nearby_cell(tiling, tile, east, south, column, row))
      }
    }
  }

  some(other) = @tiles[tiling.beside(tile, east, south) else return] else return
  add_cells(other.value, east, south, edit cells)
  prove if @has_blank_margins() {
    every column in 0..columns {
      every row in 0..rows {
        cell_in(cells, column, row)
          == (cell_in(old cells, column, row) or shared_cell(other.value, east, south, column, row))
      }
    }
  } by {
    prove every column in 0..columns {
      every row in 0..rows {
        cell_in(cells, column, row)
          == (cell_in(old cells, column, row) or shared_cell(other.value, east, south, column, row))
      }
    } by {
      added_cell(cells, old cells, other.value, east, south, column, row)
    }
  }
}

inline fn add_cells(other: Window, east: Int, south: Int, edit cells: Stripes) {
  proved require -1 <= east <= 1, -1 <= south <= 1
  claim has_added(cells, old cells, other, east, south, stripes)

  if south == 0 {
    for n in 0..stripes { cells[n] = merged(cells[n], overlap(other, n, east), south) }
  } else if south < 0 {
    for row in 0..margin {
      invariant has_added(cells, old cells, other, east, south, row)

      cells[row] = merged(cells[row], overlap(other, last_rows + row, east), south)
    }
  } else {
    for row in margin..2 * margin {
      invariant has_added(cells, old cells, other, east, south, last_rows + row)

      cells[last_rows + row] = merged(cells[last_rows + row], overlap(other, row, east), south)
    }
  }
}

// The top rows of a window are in the lowest bit of their bytes, and the bottom rows in the
// highest.
inline fn merged(stripe: Stripe, other: Stripe, south: Int) -> Stripe {
  proved require -1 <= south <= 1
  claim every column in 0..columns {
    byte_in(result, column) == byte_in(stripe, column) | moved_bits(byte_in(other, column), south)
  }

  var both = stripe
  for k in 0..8 { both[k] |= moved_rows(other[k], south) }

  both
}

inline fn moved_rows(word: u64, south: Int) -> u64 {
  if south == 0 {
    word
  } else if south < 0 {
    (word >> 7) & low_bits
  } else {
    (word & low_bits) <<% 7
  }
}

// A stripe of a nearby tile, moved into this tile's columns. A margin is half a word wide, so two
// windows overlap by a word, of which each has its own cells in one half and zeros in the other.
inline fn overlap(other: Window, number: Int, east: Int) -> Stripe {
  proved require -1 <= east <= 1
  claim every column in 0..columns {
    byte_in(result, column) == moved_byte(other, number, east, column)
  }

  if east == 0 { return stripe_at(other, number * columns) }
  (from, to) = if east < 0 { (7, 0) } else { (0, 7) }
  word = other.load_le64(number * columns + 8 * from)
  proof loaded_word_has_bytes(other, number * columns + 8 * from)
  var stripe = [u64(0); 8]
  for k in 0..8 {
    stripe[k] = if k == to { word } else { 0 }
  }

  stripe
}

// Returns the cells that are set, row by row.
pub fn Plane.cells(self, tiling: Tiling) -> List<Cell> {
  var found = List<Cell>()
  found.reserve_exact(count_cells(@tiles))
  for band in 0..tiling.bands {
    list_cells(@tiles.chunk(band, tiling.across), band, edit found)
  }

  found
}

simd fn count_cells(tiles: [Stored]) -> Int {
  simd512.enable()
  var count = 0
  for tile in tiles {
    some(stored) = tile else continue
    for i in 0..window_bytes / 8 { count += stored.value.load_le64(8 * i).count_ones() }
  }

  count
}

simd fn list_cells(tiles: [Stored], band: Int, edit found: List<Cell>) {
  simd512.enable()

  // Defects come in runs, and a run's cells are written several at a time.
  each_run(tiles, band, run => {
    for x in run.first.x..run.first.x + run.size { found.push(Cell { x, y: run.first.y }) }
  })
}

// Some cells that are set, side by side in one row of one tile.
pub data Run { first: Cell, size: Int }

// Returns a band's runs, row by row.
pub simd fn Plane.runs(self, tiling: Tiling, band: Int) -> List<Run> {
  simd512.enable()
  var runs = List<Run>()
  each_run(@tiles.chunk(band, tiling.across), band, run => runs.push(run))
  runs
}

inline fn each_run(tiles: [Stored], band: Int, visit: fn(Run)) {
  var occupied = List<(Int, [u8])>()
  for column, tile in tiles {
    if tile is some(stored) {
      occupied.push((Tile { column, band }.left(), stored.value[..]))
    }
  }

  top = Tile { column: 0, band }.top()
  for row in margin..margin + tile_height {
    (y, weight) = (top + row, u8(1) << (row / stripes))
    for (left, bytes) in occupied {
      line = bytes.chunk(row % stripes, columns)
      var rest = masks.bitmask_x64(k => line[k] & weight != 0)
      for _ in 0..(rest & ~(rest >> 1)).count_ones() {
        later = clear_first_run(rest)
        first = Cell { x: left + masks.first_set_bit(rest), y }
        visit(Run { first, size: (rest ^ later).count_ones() })
        rest = later
      }
    }
  }
}

// Filling in the zeros below the run, and adding one, carries through the whole of it.
inline fn clear_first_run(mask: u64) -> u64 { mask & ((mask | (mask - 1)) +% 1) }
