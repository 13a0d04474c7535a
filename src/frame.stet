// The frames that cells are loaded from.
//
// A frame stays as bytes, since splitting a patch into bits costs no more than fetching eight
// planes.

import parallel
import ./grid { Grid }
import ./tiling { Tile, tile_height }
import ./window { rows }

pub trait Frame {
  // The rows of the grid that a band's windows cover.
  band_rows(self, band: Int) -> [u8]
}

// The caller's own grid will do, as long as it outlives the array.
pub Grid is Frame {
  fn band_rows(self, band: Int) -> [u8] {
    top = Tile { column: 0, band }.top()
    @brightness[max(top, 0) * @width..min(top + rows, @height) * @width]
  }
}

pub type Copied { bands: List<List<u8>> }

pub fn Copied.new(grid: Grid) -> Copied {
  Copied {
    bands: parallel.filled_by(grid.height.ceil_div(tile_height), band => copy grid.band_rows(band)),
  }
}

pub Copied is Frame {
  fn band_rows(self, band: Int) -> [u8] { @bands[band] }
}
