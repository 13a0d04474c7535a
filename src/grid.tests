test "a grid needs exactly one brightness for each pixel" {
  expect Grid(3, 2, [1, 2, 3, 4, 5, 6]) succeeds
  expect Grid(3, 2, [1, 2, 3, 4, 5]) fails BadGrid { width: 3, height: 2, pixels: 5 }
  expect Grid(3, 2, [1, 2, 3, 4, 5, 6, 7]) fails BadGrid { .. }
}

test "empty, negative and overflowing sizes are refused" {
  expect Grid(0, 5, []) fails BadGrid { .. }
  expect Grid(5, 0, []) fails BadGrid { .. }
  expect Grid(-1, -2, [1, 2]) fails BadGrid { .. }
  expect Grid(1 << 32, 1 << 32, []) fails BadGrid { .. }
}

test "a refusal says what's wrong" {
  expect "{BadGrid { width: 3, height: 2, pixels: 5 }}"
    == "a grid of 3 by 2 can't be made of 5 pixels"
  expect "{BadGrid { width: 0, height: 2, pixels: 0 }}" == "a grid of 0 by 2 has no pixels"
}
