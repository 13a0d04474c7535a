// A plane stores one bit for each cell of the grid.

import masks
import cpu/simd512
import ./grid { Cell }
import ./tiling { Sides, Tile, Tiling, margin, tile_height }
import ./window { Stripe, Window, columns, low_bits, put_stripe, stripe_at, stripes, window_bytes }

// A tile's window, in which only the tile's own cells are ever set. It's none if they're all zero,
// as they mostly are once a routine has narrowed in on its defects.
pub type Stored = Box<Window>?

pub data Plane { tiles: List<Stored> }

pub fn Plane.blank(tiling: Tiling) -> Plane {
  Plane { tiles: List.filled_by(tiling.count(), _ => none) }
}

pub fn Plane.is_blank(self) -> Bool { @tiles.all(stored => stored is none) }

// Whether so few tiles have any cell set that it's worth listing them.
pub fn Plane.is_sparse(self) -> Bool {
  4 * @tiles.count(stored => stored is not none) <= @tiles.size
}

pub spec fn Plane.has_tile(self, number: Int) -> Bool { @tiles.get(number) is some(some(_)) }

pub spec fn Plane.is_surrounded(self, tiling: Tiling, sides: Sides, tiles: [Int]) -> Bool {
  every number in 0..@tiles.size {
    if @has_tile(number) { tiling.has_nearby(number, sides, tiles) }
  }
}

// Adds to a list each tile in which a cell is set, and its neighbors on some sides.
pub fn Plane.surround(self, tiling: Tiling, sides: Sides, edit tiles: List<Int>) {
  claim @is_surrounded(tiling, sides, tiles)
  claim every earlier in old tiles { tiles.has(earlier) }

  for number, stored in @tiles {
    invariant every done in 0..number {
      if @has_tile(done) { tiling.has_nearby(done, sides, tiles) }
    }

    invariant every earlier in old tiles { tiles.has(earlier) }

    if stored is not none { tiling.add_nearby(number, sides, edit tiles) }
  }
}

// Sets `out` to a tile's window. The margin is left as zeros unless it's wanted.
pub simd fn Plane.fetch(self, tiling: Tiling, tile: Tile, with_margin: Bool, edit out: [u8]) {
  require out.size == window_bytes

  simd512.enable()
  var cells = [[u64(0); 8]; stripes]
  @overlay(tiling, tile, 0, 0, edit cells)
  if with_margin {
    @overlay(tiling, tile, -1, -1, edit cells)
    @overlay(tiling, tile, 0, -1, edit cells)
    @overlay(tiling, tile, 1, -1, edit cells)
    @overlay(tiling, tile, -1, 0, edit cells)
    @overlay(tiling, tile, 1, 0, edit cells)
    @overlay(tiling, tile, -1, 1, edit cells)
    @overlay(tiling, tile, 0, 1, edit cells)
    @overlay(tiling, tile, 1, 1, edit cells)
  }

  for n in 0..stripes { put_stripe(edit out, n * columns, cells[n]) }
}

// The stripe in which a tile's last rows begin.
const last_rows = tile_height % stripes

// Adds the cells of a nearby tile, where they're in this tile's window. The top rows of a window
// are in the lowest bit of their bytes, and the bottom rows in the highest.
inline fn Plane.overlay(
  self,
  tiling: Tiling,
  tile: Tile,
  east: Int,
  south: Int,
  edit cells: [Stripe; stripes],
) {
  some(other) = @tiles[tiling.beside(tile, east, south) else return] else return
  if south == 0 {
    for n in 0..stripes {
      stripe = overlap(other.value, n, east)
      for k in 0..8 { cells[n][k] |= stripe[k] }
    }
  } else if south < 0 {
    for row in 0..margin {
      stripe = overlap(other.value, last_rows + row, east)
      for k in 0..8 { cells[row][k] |= (stripe[k] >> 7) & low_bits }
    }
  } else {
    for row in margin..2 * margin {
      stripe = overlap(other.value, row, east)
      for k in 0..8 { cells[last_rows + row][k] |= (stripe[k] & low_bits) <<% 7 }
    }
  }
}

// A stripe of a nearby tile, moved into this tile's columns. A margin is half a word wide, so two
// windows overlap by a word, of which each has its own cells in one half and zeros in the other.
inline fn overlap(other: Window, number: Int, east: Int) -> Stripe {
  if east == 0 { return stripe_at(other, number * columns) }
  (from, to) = if east < 0 { (7, 0) } else { (0, 7) }
  word = other.load_le64(number * columns + 8 * from)
  var stripe = [u64(0); 8]
  for k in 0..8 {
    stripe[k] = if k == to { word } else { 0 }
  }

  stripe
}

// Returns the cells that are set, row by row.
pub fn Plane.cells(self, tiling: Tiling) -> List<Cell> {
  var found = List<Cell>()
  found.reserve_exact(count_cells(@tiles))
  for band in 0..tiling.bands {
    list_cells(@tiles.chunk(band, tiling.across), band, edit found)
  }

  found
}

simd fn count_cells(tiles: [Stored]) -> Int {
  simd512.enable()
  var count = 0
  for tile in tiles {
    some(stored) = tile else continue
    for i in 0..window_bytes / 8 { count += stored.value.load_le64(8 * i).count_ones() }
  }

  count
}

simd fn list_cells(tiles: [Stored], band: Int, edit found: List<Cell>) {
  simd512.enable()
  var occupied = List<(Int, [u8])>()
  for column, tile in tiles {
    if tile is some(stored) {
      occupied.push((Tile { column, band }.left(), stored.value[..]))
    }
  }

  top = Tile { column: 0, band }.top()
  for row in margin..margin + tile_height {
    weight = u8(1) << (row / stripes)
    for (left, bytes) in occupied {
      line = bytes.chunk(row % stripes, columns)
      var rest = masks.bitmask_x64(k => line[k] & weight != 0)

      // Defects come in runs, and a run's cells are written several at a time.
      for _ in 0..(rest & ~(rest >> 1)).count_ones() {
        later = clear_first_run(rest)
        first = left + masks.first_set_bit(rest)
        for x in first..first + (rest ^ later).count_ones() { found.push(Cell { x, y: top + row }) }
        rest = later
      }
    }
  }
}

// Filling in the zeros below the run, and adding one, carries through the whole of it.
inline fn clear_first_run(mask: u64) -> u64 { mask & ((mask | (mask - 1)) +% 1) }
