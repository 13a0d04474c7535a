// Made-up camera frames of panels that show plain gray.

import random { Rng }
import ./inspection { gray }

pub data Picture { width: Int, height: Int, brightness: List<u8> }

// A good panel, which is a little darker toward its bottom. Each pixel has noise of up to 7 levels.
pub fn clean(width: Int, height: Int, seed: Int) -> Picture {
  var rng = random.new(seed)
  noise = List.filled_by(width + 65_536, _ => u8(rng.below(8) + rng.below(8)))
  var brightness = List.filled(width * height, u8(0))
  for y in 0..height {
    level = gray - 5 - u8(5 * y / height)
    row_noise = noise[rng.below(65_536)..][..width]
    for x, edit pixel in brightness.chunk(y, width) { pixel = level + row_noise[x] }
  }

  Picture { width, height, brightness }
}

// A panel with a few dozen stuck pixels, a stain or two, and perhaps a faint line.
pub fn faulty(width: Int, height: Int, has_line: Bool, seed: Int) -> Picture {
  var frame = clean(width, height, seed), rng = random.new(-seed)
  for _ in 0..1 + rng.below(2) { frame.add_stain(edit rng) }
  if has_line { frame.add_line(edit rng) }
  for _ in 0..24 + rng.below(24) {
    frame.brightness[rng.below(width * height)] = if rng.below(2) == 0 { 0 } else { 255 }
  }

  frame
}

// It's about 200 pixels across, and only strong near its middle.
fn Picture.add_stain(edit self, edit rng: Rng) {
  (middle_x, middle_y, radius) = (rng.below(@width), rng.below(@height), 90 + rng.below(21))
  for y in max(middle_y - radius, 0)..min(middle_y + radius, @height) {
    for x in max(middle_x - radius, 0)..min(middle_x + radius, @width) {
      distance = ((x - middle_x).pow(2) + (y - middle_y).pow(2)).isqrt()
      if distance < radius {
        @brightness[y * @width + x] -= u8(52 - 36 * distance / radius)
      }
    }
  }
}

// It runs along a whole row or column, and has one stuck pixel to grow from.
fn Picture.add_line(edit self, edit rng: Rng) {
  (first, stride, length) = if rng.below(2) == 0 {
    (rng.below(@height) * @width, 1, @width)
  } else {
    (rng.below(@width), @width, @height)
  }

  for i in 0..length { @brightness[first + i * stride] += 27 }
  @brightness[first + rng.below(length) * stride] = 255
}
