// Runs a kernel on one tile after another, and reads its outputs.

import ../instruction { Link }
import ./compiler { Kernel }
import ./frame { Frame }
import ./graph { Reach }
import ./kernel { Seen, address }
import ./plane { Plane, Stored }
import ./tiling { Sides, Tiling, rims }
import ./window { Rectangle, Window, columns, rows, slot_bytes, window_bytes }

pub type Worker<F: Frame> {
  tiling: Tiling,
  compiled: read Kernel,
  frames: List<read F>,
  planes: List<read Plane?>,
  slots: List<u8>,
  // What the kernel's observations saw in the last tile.
  pub readonly seen: List<Seen>,
  on_grid: Mask = Mask {},
  own_cells: Mask = Mask {},
}

// Most tiles have the same masks as the one before.
type Mask {
  rectangle: Rectangle = Rectangle { left: 0, top: 0, right: 0, bottom: 0 },
  cells: Window = [0; window_bytes],
}

fn Mask.set(edit self, rectangle: Rectangle) {
  if rectangle != @rectangle { (@rectangle, @cells) = (rectangle, rectangle.mask()) }
}

const whole_window = Rectangle { left: 0, top: 0, right: columns, bottom: rows }

// `frames` and `planes` are the ones that the kernel lists.
pub fn Worker.new(
  tiling: Tiling,
  compiled: Kernel,
  take frames: List<read F>,
  take planes: List<read Plane?>,
) -> Worker<F> {
  Worker {
    tiling,
    compiled,
    frames,
    planes,
    slots: List.filled(compiled.slot_count * slot_bytes, 0),
    seen: List.filled(compiled.observations, Seen {}),
  }
}

// Says that these tiles, which follow one another in a band, are about to be computed.
pub fn Worker.prefetch(self, first: Int, count: Int) {
  for frame in @frames { frame.prefetch(@tiling.tile(first), count) }
}

pub fn Worker.compute(edit self, number: Int) {
  tile = @tiling.tile(number)
  for i, frame in @frames { frame.fetch(tile, edit @slots[address(8 * i)..]) }
  for i, fetch in @compiled.planes {
    edit slot = @slots[fetch.at..][..window_bytes]
    if @planes[i] is some(source) {
      source.fetch(@tiling, tile, fetch.needs_margin, edit slot)
    } else {
      slot.fill(0)
    }
  }

  on_grid = @tiling.on_grid(tile)
  if on_grid != @on_grid.rectangle {
    @on_grid.set(on_grid)
    for region in @compiled.regions {
      @slots[region.at..][..window_bytes].copy_from(unspoiled(on_grid, region.reach).mask())
    }
  }

  edge: read Window? = if on_grid == whole_window { none } else { @on_grid.cells }
  kernel.run(@compiled.operations, edit @slots, edge, edit @seen)
  @own_cells.set(@tiling.own_cells(tile))
}

// The part of a rectangle in which a value is right, after the links that led to it.
fn unspoiled(on_grid: Rectangle, reach: Reach) -> Rectangle {
  Rectangle {
    left: max(on_grid.left, Int(reach[Int(Link.west)])),
    top: max(on_grid.top, Int(reach[Int(Link.north)])),
    right: min(on_grid.right, columns - reach[Int(Link.east)]),
    bottom: min(on_grid.bottom, rows - reach[Int(Link.south)]),
  }
}

pub fn Worker.output_count(self) -> Int { @compiled.outputs.size }

// Whether an output is true of any of the tile's own cells.
pub fn Worker.has_any(self, number: Int) -> Bool {
  output = @compiled.outputs[number]
  window.has_any(@slots[output.at..][..window_bytes], not output.is_negated, @own_cells.cells)
}

pub fn Worker.locate(self, number: Int) -> Sides? {
  if not @has_any(number) { return none }
  var cells = [u8(0); window_bytes]
  @select(number, edit cells)
  Sides {
    north: window.has_any(cells, true, rims[0]),
    east: window.has_any(cells, true, rims[1]),
    south: window.has_any(cells, true, rims[2]),
    west: window.has_any(cells, true, rims[3]),
  }
}

pub fn Worker.select(self, number: Int, edit out: Window) {
  output = @compiled.outputs[number]
  window.select(
    @slots[output.at..][..window_bytes],
    not output.is_negated,
    @own_cells.cells,
    edit out,
  )
}

pub fn Worker.keep(self, number: Int) -> Stored {
  if not @has_any(number) { return none }
  var cells = Box.of([u8(0); window_bytes])
  @select(number, edit cells.value)
  cells
}
