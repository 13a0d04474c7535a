// The pictures that go into the machine, and the positions that come out.

// Counted from the top left corner, which is (0, 0).
pub data Cell { x: Int, y: Int }

// A camera frame, with a byte of brightness for each pixel, row by row from the top.
pub type Grid { pub readonly width: Size, pub readonly height: Size, pub readonly brightness: [u8] }
  where width > 0, height > 0, brightness.size == width * height

pub data BadGrid { width: Int, height: Int, pixels: Size }

BadGrid is Shown {
  fn text(self) -> Text {
    if @width > 0 and @height > 0 {
      "a grid of {@width} by {@height} can't be made of {@pixels} pixels"
    } else {
      "a grid of {@width} by {@height} has no pixels"
    }
  }
}

// An empty grid is refused, or a frame that was lost would pass as a panel with no defects.
pub fn Grid.new(width: Int, height: Int, brightness: [u8]) -> Grid fails BadGrid {
  claim succeeds == (width > 0 and height > 0 and width * height == brightness.size)
  claim if succeeds {
    result.width == width and result.height == height and result.brightness == brightness
  }

  if width <= 0 or height <= 0 or width.checked_mul(height) != brightness.size {
    fail BadGrid { width, height, pixels: brightness.size }
  }

  Grid { width, height, brightness }
}
