// Holds the frames and planes that a graph starts from, and runs kernels over them.

import arrays
import parallel
import ./compiler { Kernel }
import ./graph { Graph }
import ./grid { Grid }
import ./kernel { address, slot_bytes }
import ./plane { Plane, Stored }
import ./tiling { Sides, Tile, Tiling, margin, rims, tile_height, tile_width }
import ./window { Rectangle, Window, columns, rows, window_bytes }

// A frame stays as bytes, since splitting a patch into bits costs no more than fetching eight
// planes. Each band has a copy of the rows that its windows cover.
type Frame { bands: List<List<u8>> }

pub type Store {
  pub readonly tiling: Tiling,
  frames: Map<Int, Frame> = Map(),
  planes: Map<Int, Plane> = Map(),
  next_id: Int = 0,
}

pub fn Store.new(tiling: Tiling) -> Store { Store { tiling } }

// Returns the new frame's id.
pub fn Store.add_frame(edit self, grid: Grid) -> Int {
  require grid.width == @tiling.width, grid.height == @tiling.height

  @next_id += 1
  @frames[@next_id] = Frame {
    bands: parallel.filled_by(@tiling.bands, band => copy band_rows(grid, band)),
  }

  @next_id
}

fn band_rows(grid: Grid, band: Int) -> [u8] {
  top = Tile { column: 0, band }.top()
  grid.brightness[max(top, 0) * grid.width..min(top + rows, grid.height) * grid.width]
}

// Returns the new plane's id.
pub fn Store.add_plane(edit self, take plane: Plane) -> Int {
  @next_id += 1
  @planes[@next_id] = plane
  @next_id
}

// How many bits are stored for each cell, at most.
pub fn Store.bits(self) -> Int { 8 * @frames.size + @planes.size }

// Drops the frames and planes that aren't in the graph.
pub fn Store.keep_only(edit self, graph: Graph) {
  var ids = List<Int>()
  for node in graph.nodes {
    match node {
      :frame(id, _) | :plane(id) => ids.push(id)
      :zeros | :gate(_) => {}
    }
  }

  @frames.retain((id, _) => ids.has(id))
  @planes.retain((id, _) => ids.has(id))
}

// What a kernel made of some tiles. Its first outputs are kept, and the others are only tested.
pub data Findings {
  // Each tile's kept outputs, one tile after another.
  kept: List<Stored> = [],
  // For each tile, a bit for each tested output, which is set if that's true of any of its cells.
  tested: List<u64> = [],
  // If it was asked for, where the last output is true in each tile, or none if it's nowhere.
  located: List<Sides?> = [],
}

// A thread takes tiles that are about this many operations' work at a time.
const share_operations = 6000

// What it costs to fetch or keep a window, in operations.
const transfer_cost = 4

// Runs a kernel on each of the tiles. The findings are in their order, in several parts.
pub fn Store.run(
  self,
  compiled: Kernel,
  tiles: [Int],
  kept_outputs: Int,
  locate_last: Bool = false,
) -> List<Findings> {
  transfers = 8 * compiled.frames.size + compiled.planes.size + compiled.outputs.size
  share = 1 + share_operations / (compiled.operations.size + transfer_cost * transfers + 1)
  parallel.filled_by(tiles.size.ceil_div(share), number => {
    var worker = Worker(self, compiled), findings = Findings {}
    for tile in tiles.chunk_up_to(number, share) {
      worker.compute(tile)
      var tested = u64(0)
      for output in 0..compiled.outputs.size {
        if output < kept_outputs {
          findings.kept.push(worker.keep(output))
        } else if locate_last and output == compiled.outputs.size - 1 {
          findings.located.push(worker.locate(output))
        } else if worker.has_any(output) {
          tested |= u64(1) << (output - kept_outputs)
        }
      }

      findings.tested.push(tested)
    }

    findings
  })
}

// Runs a kernel on every tile. Returns a plane for each kept output, and whether any of the others
// is true of any cell.
pub fn Store.run_everywhere(self, compiled: Kernel, kept_outputs: Int) -> (List<Plane>, Bool) {
  tiles = List.filled_by(@tiling.count(), number => number)
  var findings = @run(compiled, tiles, kept_outputs)
  planes = List.filled_by(kept_outputs, output => {
    var plane = Plane.blank(@tiling)
    move_output(edit findings, output, tiles, edit plane)
    plane
  })

  (planes, findings.any(part => part.tested.any(tested => tested != 0)))
}

// Moves the outputs that `run` kept for some tiles into planes, one for each output.
pub fn Store.put(edit self, planes: [Int], tiles: [Int], edit findings: [Findings]) {
  for output, id in planes { move_output(edit findings, output, tiles, edit @planes[id]) }
}

fn move_output(edit findings: [Findings], output: Int, tiles: [Int], edit plane: Plane) {
  var next = 0
  for edit part in findings {
    outputs = part.kept.size / part.tested.size
    for i in 0..part.tested.size {
      plane.tiles[tiles[next]] = part.kept[i * outputs + output].take()
      next += 1
    }
  }
}

// Returns a byte for each cell, row by row, whose bits are a kernel's eight outputs.
pub fn Store.bytes(self, compiled: Kernel) -> List<u8> {
  width = @tiling.width
  var bytes = List.filled(width * @tiling.height, u8(0))
  bytes.parallel_chunks(tile_height * width, (first, edit part) => {
    var worker = Worker(self, compiled)
    var places = [[u8(0); window_bytes]; 8], patch = [u8(0); columns * rows]
    band = first / (tile_height * width)
    for column in 0..@tiling.across {
      worker.compute(band * @tiling.across + column)
      for place in 0..8 { worker.select(place, edit places[place]) }
      window.join_bits(places, edit patch)
      for y in 0..part.size / width {
        edit line = part.chunk(y, width).chunk_up_to(column, tile_width)
        line.copy_from(patch[(margin + y) * columns + margin..][..line.size])
      }
    }
  })

  bytes
}

// Runs a kernel on one tile after another.
type Worker {
  tiling: Tiling,
  compiled: read Kernel,
  frames: List<read Frame>,
  planes: List<read Plane?>,
  slots: List<u8>,
  on_grid: Mask = Mask {},
  own_cells: Mask = Mask {},
}

// Most tiles have the same masks as the one before.
type Mask {
  rectangle: Rectangle = Rectangle { left: 0, top: 0, right: 0, bottom: 0 },
  cells: Window = [0; window_bytes],
}

fn Mask.set(edit self, rectangle: Rectangle) {
  if rectangle != @rectangle { (@rectangle, @cells) = (rectangle, rectangle.mask()) }
}

const whole_window = Rectangle { left: 0, top: 0, right: columns, bottom: rows }

fn Worker.new(store: Store, compiled: Kernel) -> Worker {
  Worker {
    tiling: store.tiling,
    compiled,
    frames: compiled.frames.map(id => store.frames[id]),
    planes: compiled.planes.map(fetch => store.planes.get(try fetch.plane)),
    slots: List.filled(compiled.slot_count * slot_bytes, 0),
  }
}

fn Worker.compute(edit self, number: Int) {
  tile = @tiling.tile(number)
  for i, frame in @frames {
    corner = min(tile.top(), 0) * @tiling.width + tile.left()
    window.split_bits(
      frame.bands[tile.band],
      corner,
      @tiling.width,
      edit @slots[address(8 * i)..],
      slot_bytes,
    )
  }

  for i, fetch in @compiled.planes {
    edit slot = @slots[fetch.at..][..window_bytes]
    some(source) = @planes[i] else {
      slot.fill(0)
      continue
    }

    source.fetch(number, edit slot)
    if fetch.needs_margin { source.fetch_margin(@tiling, tile, edit slot) }
  }

  on_grid = @tiling.on_grid(tile)
  if on_grid == whole_window {
    kernel.run(@compiled.operations, edit @slots, none)
  } else {
    @on_grid.set(on_grid)
    kernel.run(@compiled.operations, edit @slots, @on_grid.cells)
  }

  @own_cells.set(@tiling.own_cells(tile))
}

// Whether an output is true of any of the tile's own cells.
fn Worker.has_any(self, number: Int) -> Bool {
  output = @compiled.outputs[number]
  window.has_any(@slots[output.at..][..window_bytes], not output.is_negated, @own_cells.cells)
}

fn Worker.locate(self, number: Int) -> Sides? {
  if not @has_any(number) { return none }
  output = @compiled.outputs[number]
  cells = @slots[output.at..][..window_bytes]
  [north, east, south, west] =
    arrays.map(rims, rim => window.has_any(cells, not output.is_negated, rim))
  Sides { north, east, south, west }
}

fn Worker.select(self, number: Int, edit out: Window) {
  output = @compiled.outputs[number]
  window.select(
    @slots[output.at..][..window_bytes],
    not output.is_negated,
    @own_cells.cells,
    edit out,
  )
}

fn Worker.keep(self, number: Int) -> Stored {
  if not @has_any(number) { return none }
  var cells = Box.of([u8(0); window_bytes])
  @select(number, edit cells.value)
  cells
}
