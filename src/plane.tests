import ./tiling { tile_width }
import ./window { has_cell, rows }

fn plane_of(tiling: Tiling, cells: [Cell]) -> Plane {
  var plane = Plane.blank(tiling)
  for cell in cells {
    tile = Tile { column: cell.x / tile_width, band: cell.y / tile_height }
    edit stored = plane.tiles[tile.band * tiling.across + tile.column]
    if stored is none { stored = Box.of([u8(0); window_bytes]) }
    row = cell.y - tile.top()
    if edit stored is some(bytes) {
      bytes.value[row % stripes * columns + cell.x - tile.left()] |= u8(1) << (row / stripes)
    }
  }

  plane
}

fn is_speck(x: Int, y: Int) -> Bool { (x * x + 7 * y * y + x * y) % 5 < 2 }

fn specks(width: Int, height: Int) -> List<Cell> {
  List
    .filled_by(width * height, i => Cell { x: i % width, y: i / width })
    .filter(cell => is_speck(cell.x, cell.y))
}

test "a window's margin has the cells of all eight neighbors, and zeros off the grid" {
  tiling = Tiling(2 * tile_width + 3, 2 * tile_height + 5)
  plane = plane_of(tiling, specks(tiling.width, tiling.height))
  for number in 0..tiling.count() {
    tile = tiling.tile(number)
    var out = [u8(0xff); window_bytes]
    plane.fetch(tiling, tile, true, edit out)
    on_grid = tiling.on_grid(tile).mask()
    for row in 0..rows {
      for column in 0..columns {
        (x, y) = (tile.left() + column, tile.top() + row)
        is_on_grid = 0 <= x < tiling.width and 0 <= y < tiling.height
        expect has_cell(on_grid, column, row) == is_on_grid
        expect has_cell(out, column, row) == (is_on_grid and is_speck(x, y))
      }
    }
  }
}

test "cells are listed row by row, across tiles and bands" {
  (width, height) = each((1, 1), (120, 3), (58, 122))
  tiling = Tiling(width, height)
  expect plane_of(tiling, specks(width, height)).cells(tiling) == specks(width, height)
  expect Plane.blank(tiling).cells(tiling).is_empty()
}
