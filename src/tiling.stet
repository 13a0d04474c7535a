// Cuts a grid into tiles, which are numbered row by row. A row of tiles is a band.
//
// A tile is computed in a window that also has a margin of the cells around it. Each link that's
// followed spoils one more line at an edge of the window, so a tile can run on its own until it has
// followed `margin` links in the same direction.

import ./window { Rectangle, Window, columns, rows }

pub const margin = 4
pub const tile_width = columns - 2 * margin
pub const tile_height = rows - 2 * margin

pub type Tiling {
  pub readonly width: Size,
  pub readonly height: Size,
  pub readonly across: Size,
  pub readonly bands: Size,
} where width > 0, height > 0, across > 0, bands > 0

pub fn Tiling.new(width: Size, height: Size) -> Tiling {
  require width > 0, height > 0

  Tiling { width, height, across: width.ceil_div(tile_width), bands: height.ceil_div(tile_height) }
}

pub fn Tiling.count(self) -> Int { @across * @bands }

// A tile's position among the others.
pub data Tile { column: Int, band: Int }

pub fn Tiling.tile(self, number: Int) -> Tile {
  Tile { column: number % @across, band: number / @across }
}

// Where in the grid the tile's window starts, which is outside it for the first column and band.
pub fn Tile.left(self) -> Int { @column * tile_width - margin }
pub fn Tile.top(self) -> Int { @band * tile_height - margin }

// The number of the tile that's this far from another, if the grid has one there.
pub fn Tiling.beside(self, tile: Tile, east: Int, south: Int) -> Int? {
  (column, band) = (tile.column + east, tile.band + south)
  if 0 <= column < @across and 0 <= band < @bands { band * @across + column } else { none }
}

// The part of a tile's window that's on the grid.
pub fn Tiling.on_grid(self, tile: Tile) -> Rectangle {
  Rectangle {
    left: max(-tile.left(), 0),
    top: max(-tile.top(), 0),
    right: min(@width - tile.left(), columns),
    bottom: min(@height - tile.top(), rows),
  }
}

// The part of a tile's window that has its own cells.
pub fn Tiling.own_cells(self, tile: Tile) -> Rectangle {
  Rectangle {
    left: margin,
    top: margin,
    right: min(@width - tile.left(), columns - margin),
    bottom: min(@height - tile.top(), rows - margin),
  }
}

// Says on which sides some of a tile's cells are in its neighbors' margins.
pub data Sides { north: Bool, east: Bool, south: Bool, west: Bool }

const whole_tile = Rectangle {
  left: margin,
  top: margin,
  right: columns - margin,
  bottom: rows - margin,
}

// The cells of a tile that are in a neighbor's margin, to the north, east, south and west.
pub const rims: [Window; 4] = [
  Rectangle { ..whole_tile, bottom: 2 * margin }.mask(),
  Rectangle { ..whole_tile, left: columns - 2 * margin }.mask(),
  Rectangle { ..whole_tile, top: rows - 2 * margin }.mask(),
  Rectangle { ..whole_tile, right: 2 * margin }.mask(),
]

// Visits a tile, its neighbors on some sides, and those at the corners between them.
pub fn Tiling.each_nearby(self, number: Int, sides: Sides, visit: fn(Int)) {
  tile = @tile(number)
  for south in -Int(sides.north)..=Int(sides.south) {
    for east in -Int(sides.west)..=Int(sides.east) {
      if @beside(tile, east, south) is some(nearby) { visit(nearby) }
    }
  }
}
