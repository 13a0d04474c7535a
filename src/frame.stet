// The frames that cells are loaded from. `inspect` borrows a Grid, and a Machine has a copy.

import parallel
import cpu/simd512
import ./grid { Grid }
import ./tiling { Tile, Tiling }
import ./window { columns, rows, slot_bytes, window_bytes }

pub trait Frame {
  // Puts each bit of a tile's brightness in a window. Those are a slot apart in `out`.
  fetch(self, tile: Tile, edit out: [u8])

  // Starts to bring this many tiles, from this one eastward, into the cache.
  prefetch(self, tile: Tile, count: Int)
}

fn split_tile(pixels: [u8], width: Size, tile: Tile, edit out: [u8]) {
  window.split_bits(pixels, tile.top() * width + tile.left(), width, edit out)
}

const cache_line = 64

// The caller's own grid will do, as long as it outlives the array.
pub Grid is Frame {
  fn fetch(self, tile: Tile, edit out: [u8]) { split_tile(@brightness, @width, tile, edit out) }

  // Memory is read much faster along the rows than down one window after another.
  fn prefetch(self, tile: Tile, count: Int) {
    right = Tile { ..tile, column: tile.column + count }.left() + columns
    for y in max(tile.top(), 0)..min(tile.top() + rows, @height) {
      for x in tile.left()..right by cache_line { @brightness.prefetch(y * @width + x) }
    }
  }
}

pub type Copied =
  // A bit that's the same all over a window isn't stored, and on a plain background that's true of
  // several.
  | split(List<Band>)
  // The width and the pixels of a grid that's so thin that its windows would be mostly empty.
  | thin(Size, List<u8>)

pub type Band { patches: List<Patch>, windows: List<u8> }

// Its windows are from `first` on. `common` has the bits that are set in all of its pixels.
type Patch { first: Int, varying: u8, common: u8 }

pub fn Copied.new(grid: Grid) -> Copied {
  tiling = Tiling(grid.width, grid.height)
  if 4 * grid.brightness.size < tiling.count() * columns * rows {
    return :thin(grid.width, copy grid.brightness)
  }

  :split(parallel.filled_by(tiling.bands, band => copy_band(grid, tiling, band)))
}

simd fn copy_band(grid: Grid, tiling: Tiling, band: Int) -> Band {
  simd512.enable()
  top = Tile { column: 0, band }.top()
  var in_all = List.filled(grid.width, u8(0xff)), in_any = List.filled(grid.width, u8(0))
  pixels = grid.brightness[max(top, 0) * grid.width..min(top + rows, grid.height) * grid.width]
  find_common_bits(pixels, edit in_all, edit in_any)

  var count = 0
  patches = List.filled_by(tiling.across, column => {
    left = Tile { column, band }.left()
    var common = u8(0xff), present = u8(0)
    for x in max(left, 0)..min(left + columns, grid.width) {
      common &= in_all[x]
      present |= in_any[x]
    }

    patch = Patch { first: count, varying: common ^ present, common }
    count += patch.varying.count_ones()
    patch
  })

  var windows = List<u8>(), split = List.filled(8 * slot_bytes, u8(0))
  windows.reserve_exact(count * window_bytes)
  for column, patch in patches {
    if patch.varying == 0 { continue }
    grid.fetch(Tile { column, band }, edit split)
    for place in 0..8 {
      if (patch.varying >> place) & 1 == 1 {
        windows.extend(split[place * slot_bytes..][..window_bytes])
      }
    }
  }

  Band { patches, windows }
}

// For each column, clears the bits that some row lacks in `in_all`, and sets those that some row
// has in `in_any`.
simd fn find_common_bits(pixels: [u8], edit in_all: [u8], edit in_any: [u8]) {
  require in_all.size > 0, in_any.size == in_all.size

  simd512.enable()
  width = in_all.size
  last = pixels.size / width - 1
  for y in 0..=last by 4 {
    (a, b) = (pixels.chunk(y, width), pixels.chunk(min(y + 1, last), width))
    (c, d) = (pixels.chunk(min(y + 2, last), width), pixels.chunk(min(y + 3, last), width))
    for x in 0..width {
      in_all[x] &= a[x] & b[x] & c[x] & d[x]
      in_any[x] |= a[x] | b[x] | c[x] | d[x]
    }
  }
}

pub Copied is Frame {
  fn fetch(self, tile: Tile, edit out: [u8]) {
    match self {
      :split(bands) => fetch_patch(bands[tile.band], tile.column, edit out)
      :thin(width, pixels) => split_tile(pixels, width, tile, edit out)
    }
  }

  // It's read in order, which the processor foresees by itself.
  fn prefetch(self, _tile: Tile, _count: Int) {}
}

simd fn fetch_patch(band: Band, column: Int, edit out: [u8]) {
  simd512.enable()
  patch = band.patches[column]
  var next = patch.first
  for place in 0..8 {
    edit slot = out[place * slot_bytes..][..window_bytes]
    if (patch.varying >> place) & 1 == 1 {
      window.copy_to(band.windows.chunk(next, window_bytes), edit slot)
      next += 1
    } else {
      window.fill(edit slot, (patch.common >> place) & 1 == 1)
    }
  }
}
