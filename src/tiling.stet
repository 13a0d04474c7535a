// Cuts a grid into tiles, which are numbered row by row. A row of tiles is a band.
//
// A tile is computed in a window that also has a margin of the cells around it. Each link that's
// followed spoils one more line at an edge of the window, so a tile can run on its own until it has
// followed `margin` links in the same direction.

import ./window { Rectangle, Window, cell_at, columns, rows }

pub const margin = 4
pub const tile_width = columns - 2 * margin
pub const tile_height = rows - 2 * margin

pub type Tiling {
  pub readonly width: Size,
  pub readonly height: Size,
  pub readonly across: Size,
  pub readonly bands: Size,
} where width > 0, height > 0, across > 0, bands > 0
  // The tiles cover the grid, and none is wholly off it.
  claim (@across - 1) * tile_width < @width <= @across * tile_width
  claim (@bands - 1) * tile_height < @height <= @bands * tile_height

pub fn Tiling.new(width: Size, height: Size) -> Tiling {
  require width > 0, height > 0
  claim result.width == width and result.height == height

  Tiling { width, height, across: width.ceil_div(tile_width), bands: height.ceil_div(tile_height) }
}

pub fn Tiling.count(self) -> Int { @across * @bands }

pub spec fn Tiling.has(self, x: Int, y: Int) -> Bool { 0 <= x < @width and 0 <= y < @height }

// The number of the tile that a cell of the grid belongs to.
pub spec fn Tiling.owner(self, x: Int, y: Int) -> Int { y / tile_height * @across + x / tile_width }

pub fn Tiling.every_tile(self) -> List<Int> {
  claim every x: Int {
    every y: Int {
      if @has(x, y) { result.has(@owner(x, y)) }
    }
  }

  tiles = List.filled_by(@count(), number => number)
  prove every x: Int {
    every y: Int {
      if @has(x, y) { tiles.get(@owner(x, y)) == @owner(x, y) }
    }
  }

  tiles
}

// A tile's position among the others.
pub data Tile { column: Int, band: Int }

pub fn Tiling.tile(self, number: Int) -> Tile {
  claim if 0 <= number < @across * @bands {
    0 <= result.column < @across
      and 0 <= result.band < @bands
      and result.band * @across + result.column == number
  }

  Tile { column: number % @across, band: number / @across }
}

// Where in the grid the tile's window starts, which is outside it for the first column and band.
pub fn Tile.left(self) -> Int { @column * tile_width - margin }
pub fn Tile.top(self) -> Int { @band * tile_height - margin }

// The number of the tile that's this far from another, if the grid has one there.
pub fn Tiling.beside(self, tile: Tile, east: Int, south: Int) -> Int? {
  (column, band) = (tile.column + east, tile.band + south)
  if 0 <= column < @across and 0 <= band < @bands { band * @across + column } else { none }
}

// The part of a tile's window that's on the grid.
pub fn Tiling.on_grid(self, tile: Tile) -> Rectangle {
  claim every column in 0..columns {
    every row in 0..rows {
      result.has(column, row) == @has(tile.left() + column, tile.top() + row)
    }
  }

  Rectangle {
    left: max(-tile.left(), 0),
    top: max(-tile.top(), 0),
    past_right: min(@width - tile.left(), columns),
    past_bottom: min(@height - tile.top(), rows),
  }
}

// Whether a place in a tile's window has a cell of the grid that belongs to that tile.
pub spec fn Tiling.is_own(self, tile: Tile, column: Int, row: Int) -> Bool {
  (x, y) = (tile.column * tile_width - margin + column, tile.band * tile_height - margin + row)
  @has(x, y) and x / tile_width == tile.column and y / tile_height == tile.band
}

// The part of a tile's window that has its own cells.
pub fn Tiling.own_cells(self, tile: Tile) -> Rectangle {
  claim if tile.column >= 0 and tile.band >= 0 {
    every column: Int {
      every row: Int { result.has(column, row) == @is_own(tile, column, row) }
    }
  }

  Rectangle {
    left: margin,
    top: margin,
    past_right: min(@width - tile.left(), columns - margin),
    past_bottom: min(@height - tile.top(), rows - margin),
  }
}

// No cell is left out, and none is in two tiles.
pub proof fn each_cell_has_one_tile(tiling: Tiling, x: Int, y: Int, number: Size) {
  require tiling.has(x, y), 0 <= number < tiling.across * tiling.bands

  spec tile = tiling.tile(number)
  claim 0 <= tiling.owner(x, y) < tiling.across * tiling.bands
  claim tiling.is_own(tile, x - tile.left(), y - tile.top()) == (number == tiling.owner(x, y))
}

// Says on which sides some of a tile's cells are in its neighbors' margins.
pub data Sides { north: Bool, east: Bool, south: Bool, west: Bool }

// Whether they lead to the tile that's this far away. Two sides lead to the corner between them.
pub spec fn Sides.lead_to(self, east: Int, south: Int) -> Bool {
  (east == 0 or (east == 1 and @east) or (east == -1 and @west))
    and (south == 0 or (south == 1 and @south) or (south == -1 and @north))
}

// Whether a place in one tile's window is also in the window of the tile that's this far away.
pub spec fn is_shared(column: Int, row: Int, east: Int, south: Int) -> Bool {
  0 <= column - east * tile_width < columns and 0 <= row - south * tile_height < rows
}

const whole_tile = Rectangle {
  left: margin,
  top: margin,
  past_right: columns - margin,
  past_bottom: rows - margin,
}

// The cells of a tile that are in a neighbor's margin, to the north, east, south and west.
const rims: [Window; 4] = [
  Rectangle { ..whole_tile, past_bottom: 2 * margin }.mask(),
  Rectangle { ..whole_tile, left: columns - 2 * margin }.mask(),
  Rectangle { ..whole_tile, top: rows - 2 * margin }.mask(),
  Rectangle { ..whole_tile, past_right: 2 * margin }.mask(),
]

// Returns the sides on which a neighbor can see any of a tile's cells that are set.
pub fn Sides.of(cells: Window) -> Sides {
  claim every column in margin..margin + tile_width {
    every row in margin..margin + tile_height {
      every east: Int {
        every south: Int {
          if cell_at(cells, 0, column, row) and is_shared(column, row, east, south) {
            result.lead_to(east, south)
          }
        }
      }
    }
  }

  Sides {
    north: window.has_any(cells, true, rims[0]),
    east: window.has_any(cells, true, rims[1]),
    south: window.has_any(cells, true, rims[2]),
    west: window.has_any(cells, true, rims[3]),
  }
}

// Whether a list has a tile, and each of the grid's tiles that some sides lead to from there.
pub spec fn Tiling.has_nearby(self, number: Int, sides: Sides, tiles: [Int]) -> Bool {
  every south in -1..=1 {
    every east in -1..=1 {
      (column, band) = (number % @across + east, number / @across + south)
      if sides.lead_to(east, south) and 0 <= column < @across and 0 <= band < @bands {
        tiles.has(band * @across + column)
      }
    }
  }
}

// Such a list has the tile of each cell that's within a margin of the first one, on those sides.
pub proof fn Tiling.is_nearby(
  self,
  x: Int,
  y: Int,
  to_x: Int,
  to_y: Int,
  sides: Sides,
  tiles: [Int],
) {
  require @has(x, y), @has(to_x, to_y), @has_nearby(@owner(x, y), sides, tiles)
  require -margin * Int(sides.west) <= to_x - x <= margin * Int(sides.east)
  require -margin * Int(sides.north) <= to_y - y <= margin * Int(sides.south)
  claim tiles.has(@owner(to_x, to_y))
}

// Adds a tile to a list, with its neighbors on some sides, and those at the corners between them.
pub fn Tiling.add_nearby(self, number: Int, sides: Sides, edit tiles: List<Int>) {
  claim every earlier in old tiles { tiles.has(earlier) }
  claim if number >= 0 { @has_nearby(number, sides, tiles) }

  tile = @tile(number)
  for south in -Int(sides.north)..=Int(sides.south) {
    for east in -Int(sides.west)..=Int(sides.east) {
      if @beside(tile, east, south) is some(nearby) { tiles.push(nearby) }
    }
  }
}
