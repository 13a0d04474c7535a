// The whole array of cells, kept as a stack of bands.

import ../instruction { Bit }
import ./band { Band, ByteStart, Layout }
import ./grid { Cell, Grid }

pub type Array {
  pub readonly width: Size,
  pub readonly height: Size,
  layout: Layout,
  bands: List<Band>,
}

// Every cell starts with its brightness in bits 0 to 7, and zeros in the rest of its memory.
pub fn Array.new(grid: Grid, band_words: Size) -> Array {
  layout = Layout(grid.width, grid.height, band_words)
  var bands = List<Band>()
  for top in 0..grid.height by layout.band_rows {
    bands.push(Band(layout, min(layout.band_rows, grid.height - top)))
  }

  var array = Array { width: grid.width, height: grid.height, layout, bands }
  array.load(grid, 0)
  array
}

pub fn Array.load(edit self, grid: Grid, start: ByteStart) {
  require grid.width == @width, grid.height == @height

  band_cells = @layout.band_rows * @width
  for number, edit band in @bands {
    band.load(@layout, grid.brightness.chunk_up_to(number, band_cells), start)
  }
}

pub fn Array.read(self, start: ByteStart) -> List<u8> {
  var bytes = List<u8>()
  for band in @bands { band.read(@layout, start, edit bytes) }
  bytes
}

pub fn Array.cells_with(self, bit: Bit) -> List<Cell> {
  var found = List<Cell>()
  for number, band in @bands {
    band.find_cells(@layout, bit, number * @layout.band_rows, edit found)
  }

  found
}
