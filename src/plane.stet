// A plane stores one bit for each cell of the grid.

import masks
import cpu/simd512
import ./grid { Cell }
import ./tiling { Tile, Tiling, margin, tile_height }
import ./window { Window, columns, low_bits, stripes, window_bytes }

// A tile's window, in which only the tile's own cells are ever set. It's none if they're all zero,
// as they mostly are once a routine has narrowed in on its defects.
pub type Stored = Box<Window>?

pub data Plane { tiles: List<Stored> }

pub fn Plane.blank(tiling: Tiling) -> Plane {
  Plane { tiles: List.filled_by(tiling.count(), _ => none) }
}

pub fn Plane.is_blank(self) -> Bool { @tiles.all(stored => stored is none) }

// Whether so few tiles have any cell set that it's worth listing them.
pub fn Plane.is_sparse(self) -> Bool {
  4 * @tiles.count(stored => stored is not none) <= @tiles.size
}

// Sets `out` to a tile's own cells, with zeros around them.
pub fn Plane.fetch(self, number: Int, edit out: [u8]) {
  if @tiles[number] is some(stored) { out.copy_from(stored.value) } else { out.fill(0) }
}

// Adds the cells of the margin to what `fetch` gave.
pub simd fn Plane.fetch_margin(self, tiling: Tiling, tile: Tile, edit out: [u8]) {
  require out.size == window_bytes

  simd512.enable()
  for south in -1..=1 {
    if @stored_beside(tiling, tile, 0, south) is some(other) and south != 0 {
      for k in 0..8 { overlay(other, k, south, edit out, k) }
    }

    // A margin is half a word wide, and the other half of a neighbor's word is its own empty
    // margin.
    if @stored_beside(tiling, tile, -1, south) is some(other) {
      overlay(other, 7, south, edit out, 0)
    }

    if @stored_beside(tiling, tile, 1, south) is some(other) {
      overlay(other, 0, south, edit out, 7)
    }
  }
}

inline fn Plane.stored_beside(self, tiling: Tiling, tile: Tile, east: Int, south: Int) -> [u8]? {
  if @tiles[try tiling.beside(tile, east, south)] is some(stored) { stored.value[..] } else { none }
}

// The stripe in which a tile's last rows begin.
const last_rows = tile_height % stripes

// Adds one word of each stripe of a neighbor's window, in the rows where it overlaps this one. The
// top rows of a window are in the lowest bit of their bytes, and the bottom rows in the highest.
inline fn overlay(other: [u8], from: Int, south: Int, edit out: [u8], to: Int) {
  require other.size == window_bytes, out.size == window_bytes, 0 <= from < 8, 0 <= to < 8

  if south == 0 {
    for stripe in 0..stripes { add_bits(edit out, stripe, to, word(other, stripe, from)) }
  } else if south < 0 {
    for row in 0..margin {
      add_bits(edit out, row, to, (word(other, last_rows + row, from) >> 7) & low_bits)
    }
  } else {
    for row in margin..2 * margin {
      add_bits(edit out, last_rows + row, to, (word(other, row, from) & low_bits) <<% 7)
    }
  }
}

inline fn word(bytes: [u8], stripe: Int, k: Int) -> u64 {
  bytes.load_le64(stripe * columns + 8 * k)
}

inline fn add_bits(edit bytes: [u8], stripe: Int, k: Int, bits: u64) {
  bytes.store_le64(stripe * columns + 8 * k, word(bytes, stripe, k) | bits)
}

// Returns the cells that are set, row by row.
pub fn Plane.cells(self, tiling: Tiling) -> List<Cell> {
  var found = List<Cell>()
  found.reserve_exact(count_cells(@tiles))
  for band in 0..tiling.bands {
    list_cells(@tiles.chunk(band, tiling.across), band, edit found)
  }

  found
}

simd fn count_cells(tiles: [Stored]) -> Int {
  simd512.enable()
  var count = 0
  for tile in tiles {
    some(stored) = tile else continue
    for i in 0..window_bytes / 8 { count += stored.value.load_le64(8 * i).count_ones() }
  }

  count
}

simd fn list_cells(tiles: [Stored], band: Int, edit found: List<Cell>) {
  simd512.enable()
  var occupied = List<(Int, [u8])>()
  for column, tile in tiles {
    if tile is some(stored) {
      occupied.push((Tile { column, band }.left(), stored.value[..]))
    }
  }

  top = Tile { column: 0, band }.top()
  for row in margin..margin + tile_height {
    weight = u8(1) << (row / stripes)
    for (left, bytes) in occupied {
      line = bytes.chunk(row % stripes, columns)
      var rest = masks.bitmask_x64(k => line[k] & weight != 0)

      // Defects come in runs. The margin is clear, so adding a run's lowest bit can't overflow.
      while rest != 0 {
        first = masks.first_set_bit(rest)
        carried = rest + (u64(1) << first)
        for x in left + first..left + masks.first_set_bit(carried) {
          found.push(Cell { x, y: top + row })
        }

        rest &= carried
      }
    }
  }
}
