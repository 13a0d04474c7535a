// Runs a kernel on one tile after another, and reads its outputs.

import ../instruction { Link }
import ./compiler { Kernel }
import ./frame { Frame }
import ./graph { Reach, heading }
import ./kernel { Seen, address }
import ./plane { Plane, Stored }
import ./tiling { Sides, Tile, Tiling, is_shared, margin, tile_height, tile_width }
import ./window { Rectangle, Window, cell_at, columns, is_mask_of, rows, slot_bytes, window_bytes }

pub type Worker<F: Frame> {
  tiling: Tiling,
  compiled: read Kernel,
  frames: List<read F>,
  planes: List<read Plane?>,
  slots: List<u8>,
  // What the kernel's observations saw in the last tile.
  pub readonly seen: List<Seen>,
  on_grid: Mask = Mask {},
  own_cells: Mask = Mask {},
}
  claim every column in 0..columns {
    every row in 0..rows {
      if @own_cells.rectangle.has(column, row) {
        margin <= column < columns - margin and margin <= row < rows - margin
      }
    }
  }

// Most tiles have the same masks as the one before.
type Mask {
  rectangle: Rectangle = Rectangle { left: 0, top: 0, past_right: 0, past_bottom: 0 },
  cells: Window = [0; window_bytes],
}
  claim is_mask_of(@cells, @rectangle)

fn Mask.set(edit self, rectangle: Rectangle) {
  claim @rectangle == rectangle

  if rectangle != @rectangle { (@rectangle, @cells) = (rectangle, rectangle.mask()) }
}

const whole_window = Rectangle { left: 0, top: 0, past_right: columns, past_bottom: rows }

// `frames` and `planes` are the ones that the kernel lists.
pub fn Worker.new(
  tiling: Tiling,
  compiled: Kernel,
  take frames: List<read F>,
  take planes: List<read Plane?>,
) -> Worker<F> {
  Worker {
    tiling,
    compiled,
    frames,
    planes,
    slots: List.filled(compiled.slot_count * slot_bytes, 0),
    seen: List.filled(compiled.observations, Seen {}),
  }
}

const max_prefetched = 24

// Starts to bring the first few of some tiles into the cache, for as long as they follow one
// another in a band. Returns how many that was.
pub fn Worker.prefetch(self, tiles: [Int]) -> Int {
  first = @tiling.tile(tiles[0])
  limit = min(min(tiles.size, max_prefetched), @tiling.across - first.column)
  var count = 1
  while count < limit and tiles[count] == tiles[0] + count { count += 1 }
  for frame in @frames { frame.prefetch(first, count) }
  count
}

// Whether `has_any`, `locate`, `select` and `keep` now look at just this tile's own cells.
spec fn Worker.is_at(self, tile: Tile) -> Bool {
  every column in 0..columns {
    every row in 0..rows {
      @own_cells.rectangle.has(column, row) == @tiling.is_own(tile, column, row)
    }
  }
}

pub fn Worker.compute(edit self, number: Int) {
  claim if number >= 0 { @is_at(@tiling.tile(number)) }

  tile = @tiling.tile(number)
  for i, frame in @frames { frame.fetch(tile, edit @slots[address(8 * i)..]) }
  for i, fetch in @compiled.planes {
    edit slot = @slots[fetch.at..][..window_bytes]
    if @planes[i] is some(source) {
      source.fetch(@tiling, tile, fetch.needs_margin, edit slot)
    } else {
      slot.fill(0)
    }
  }

  @run_kernel(tile)
  @own_cells.set(@tiling.own_cells(tile))
}

fn Worker.run_kernel(edit self, tile: Tile) {
  // The kernel is told exactly which of the window's cells are off the grid, at any width.
  claim kernel.run.calls.size == 1
  claim before kernel.run(_, _, mask, _) {
    every column in 0..columns {
      every row in 0..rows {
        kernel.is_on_grid(mask, column, row)
          == (old @tiling).has(tile.left() + column, tile.top() + row)
      }
    }
  }

  on_grid = @tiling.on_grid(tile)
  if on_grid != @on_grid.rectangle {
    @on_grid.set(on_grid)
    for region in @compiled.regions {
      @slots[region.at..][..window_bytes].copy_from(unspoiled(on_grid, region.reach).mask())
    }
  }

  edge: read Window? = if on_grid == whole_window { none } else { @on_grid.cells }
  kernel.run(@compiled.operations, edit @slots, edge, edit @seen)
}

// Whether no link leaves the window, on any path with this reach that starts from a cell.
spec fn stays_in_window(reach: Reach, column: Int, row: Int) -> Bool {
  every link in Link.all {
    (east, south) = heading(link)
    links = Int(reach[Int(link)])
    0 <= column + links * east < columns and 0 <= row + links * south < rows
  }
}

// The part of a rectangle in which a value is right, after the links that led to it.
fn unspoiled(on_grid: Rectangle, reach: Reach) -> Rectangle {
  claim every column in 0..columns {
    every row in 0..rows {
      result.has(column, row) == (on_grid.has(column, row) and stays_in_window(reach, column, row))
    }
  }

  Rectangle {
    left: max(on_grid.left, Int(reach[Int(Link.west)])),
    top: max(on_grid.top, Int(reach[Int(Link.north)])),
    past_right: min(on_grid.past_right, columns - reach[Int(Link.east)]),
    past_bottom: min(on_grid.past_bottom, rows - reach[Int(Link.south)]),
  }
}

// Whether a place in the window has one of the tile's own cells, of which an output is true.
spec fn Worker.is_true(self, number: Int, column: Int, row: Int) -> Bool {
  @compiled.outputs.get(number) is some(output)
    and @own_cells.rectangle.has(column, row)
    and cell_at(@slots, output.at, column, row) != output.is_negated
}

// Whether an output is true of any of the tile's own cells.
pub spec fn Worker.is_true_anywhere(self, number: Int) -> Bool {
  opaque

  any column in 0..columns {
    any row in 0..rows { @is_true(number, column, row) }
  }
}

pub fn Worker.has_any(self, number: Int) -> Bool {
  claim result == @is_true_anywhere(number)

  output = @compiled.outputs[number]
  window.has_any(@slots[output.at..][..window_bytes], not output.is_negated, @own_cells.cells)
}

// Returns none if an output is true of none of the tile's own cells.
pub fn Worker.locate(self, number: Int) -> Sides? {
  // The sides lead to every tile that has such a cell in its window.
  claim every column in margin..margin + tile_width {
    every row in margin..margin + tile_height {
      every east: Int {
        every south: Int {
          if @is_true(number, column, row) and is_shared(column, row, east, south) {
            result is some(sides) and sides.lead_to(east, south)
          }
        }
      }
    }
  }

  if not @has_any(number) { return none }
  var cells = [u8(0); window_bytes]
  @select(number, edit cells)
  Sides.of(cells)
}

pub fn Worker.select(self, number: Int, edit out: Window) {
  claim every column in 0..columns {
    every row in 0..rows {
      cell_at(out, 0, column, row) == @is_true(number, column, row)
    }
  }

  output = @compiled.outputs[number]
  window.select(
    @slots[output.at..][..window_bytes],
    not output.is_negated,
    @own_cells.cells,
    edit out,
  )
}

pub fn Worker.keep(self, number: Int) -> Stored {
  claim if result is some(kept) { plane.has_blank_margin(kept.value) }
  claim every column in 0..columns {
    every row in 0..rows {
      (result is some(kept) and cell_at(kept.value, 0, column, row))
        == @is_true(number, column, row)
    }
  }

  if not @has_any(number) { return none }
  var cells = Box.of([u8(0); window_bytes])
  @select(number, edit cells.value)
  cells
}
