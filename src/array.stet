// The whole array of cells, kept as a stack of bands.

import parallel
import ../instruction { Bit }
import ./band { Band, ByteStart, Layout, Scratch, Surroundings }
import ./grid { Cell, Grid }
import ./planes
import ./step { Batch }

pub type Array {
  pub readonly width: Size,
  pub readonly height: Size,
  layout: Layout,
  bands: List<Band>,
}

// Every cell starts with its brightness in bits 0 to 7, and zeros in the rest of its memory and its
// carry. All are active.
pub fn Array.new(grid: Grid, band_words: Size) -> Array {
  layout = Layout(grid.width, grid.height, band_words)
  var bands = List<Band>()
  for top in 0..grid.height by layout.band_rows {
    bands.push(Band(layout, min(layout.band_rows, grid.height - top)))
  }

  var array = Array { width: grid.width, height: grid.height, layout, bands }
  array.load(grid, 0)
  array
}

// Has every cell carry out a batch of steps, and returns whether any cell responded to one of them.
pub fn Array.broadcast(edit self, batch: Batch) -> Bool {
  // The rows that cross between bands are copied before any band writes, so that the bands can then
  // run in any order.
  seams = parallel.filled_by(@bands.size, number => @gather_seams(number, batch))
  responses = parallel.map_parts(edit @bands, @shares(), (share, edit bands) => {
    var scratch = Scratch {}, responded = false
    for i, edit band in bands {
      rows = seams[share * bands_per_share + i]
      outside = Surroundings { border: batch.border, operands: batch.vertical_operands, rows }
      for step in batch.steps {
        if band.run(@layout, step, outside, edit scratch) { responded = true }
      }
    }

    responded
  })

  responses.has(true)
}

// A thread takes this many bands at a time, and makes one Scratch for them all.
const bands_per_share = 4

// The bounds of each thread's share of the bands.
fn Array.shares(self) -> List<Int> {
  List.filled_by(
    @bands.size.ceil_div(bands_per_share) + 1,
    i => min(i * bands_per_share, @bands.size),
  )
}

// For each of a batch's north and south operands, copies the row that a band reads from outside
// itself.
fn Array.gather_seams(self, number: Int, batch: Batch) -> List<u64> {
  var rows = List<u64>()
  if @bands[number].sleeps_through(batch) { return rows }

  rows.reserve(batch.vertical_operands.size * @layout.row_words)
  for operand in batch.vertical_operands {
    if operand.link is :north and number > 0 {
      rows.extend(@bands[number - 1].bottom_row(@layout, operand.bit))
    } else if operand.link is :south and number + 1 < @bands.size {
      rows.extend(@bands[number + 1].top_row(@layout, operand.bit))
    } else {
      rows.grow_by(@layout.row_words, planes.spread(batch.border))
    }
  }

  rows
}

pub fn Array.load(edit self, grid: Grid, start: ByteStart) {
  require grid.width == @width, grid.height == @height

  band_cells = @layout.band_rows * @width
  @bands.parallel_each((number, edit band) => {
    band.load(@layout, grid.brightness.chunk_up_to(number, band_cells), start)
  })
}

pub fn Array.read(self, start: ByteStart) -> List<u8> {
  band_cells = @layout.band_rows * @width
  var bytes = List.filled(@width * @height, u8(0))
  bytes.parallel_chunks(band_cells, (first, edit part) => {
    @bands[first / band_cells].read(@layout, start, edit part)
  })

  bytes
}

pub fn Array.cells_with(self, bit: Bit) -> List<Cell> {
  var found = List<Cell>()
  for number, band in @bands {
    band.find_cells(@layout, bit, number * @layout.band_rows, edit found)
  }

  found
}
