import ../instruction { Formula, east, north, own, south, west }
import ./array
import ./grid { Cell, Grid }
import ./step { Effect }

fn step_of(effect: Effect, formula: Formula) -> Step { Step(formula, effect, border: false) }

// Bit 0 spreads through the cells that have bit 1.
const grow = [
  step_of(:set_carry, Formula(a | b, north(0), south(0))),
  step_of(:set_carry, Formula(a | b | carry, east(0), west(0))),
  step_of(:store_and_carry(0, ~a & b & carry), Formula(a | (b & carry), own(0), own(1))),
  step_of(:respond, Formula(carry)),
].list()

test "a loop may end in the middle of a round, and only the tiles near a change are awake" {
  (width, height) = each((230, 1), (1, 370))
  passes = each(0, 1, 2, 4, 5, 53, 58, 122)
  var pixels = List.filled(width * height, u8(0b10))
  pixels[0] = 0b11
  var cells = array.holding(Grid(width, height, pixels))
  var repetition = cells.begin_loop([grow]) else panic("a pass follows one link each way")
  for _ in 0..passes {
    expect cells.continue_loop(edit repetition)
    expect repetition.awake.size <= 2
  }

  cells.end_loop(repetition, 0)
  expect cells.cells_with(0) == List.filled_by(passes + 1, i => Cell { x: i % width, y: i / width })
}

test "a tile that's asleep goes on responding" {
  var pixels = List.filled(200, u8(0b10))
  (pixels[0], pixels[9], pixels[199]) = (0b11, 0, 0b110)
  var cells = array.holding(Grid(200, 1, pixels))
  has_flag = [step_of(:respond, Formula(a, own(2)))].list()
  var repetition = cells.begin_loop([grow, has_flag]) else panic("a pass follows one link each way")
  for pass in 0..20 {
    expect cells.continue_loop(edit repetition) == (pass < 8)
    expect cells.continue_loop(edit repetition)
  }

  expect repetition.awake.is_empty()
}

// A round of four passes leaves these cells as it found them, though no pass does.
test "cells that blink stay awake" {
  passes = each(8..13)
  var cells = array.holding(Grid(2, 1, [0, 1]))
  blink = [step_of(:store(0), Formula(~a, own(0))), step_of(:respond, Formula(a, own(0)))].list()
  var repetition = cells.begin_loop([blink]) else panic("a pass follows no links")
  for _ in 0..passes { expect cells.continue_loop(edit repetition) }
  cells.end_loop(repetition, 0)
  expect cells.read(0) == [u8(passes % 2), u8(1 - passes % 2)]
}

test "a pass that follows too many links isn't run in rounds" {
  var cells = array.holding(Grid(1, 1, [0]))
  expect cells.begin_loop(List.filled(margin, grow)) is not none
  expect cells.begin_loop(List.filled(margin + 1, grow)) is none
}

test "a change at a tile's corner wakes the tile that only touches that corner" {
  // The speck moves one cell to the southeast in each pass, and the first round leaves it at the
  // corner.
  var pixels = List.filled(62 * 126, u8(0))
  pixels[118 * 62 + 54] = 1
  var cells = array.holding(Grid(62, 126, pixels))
  move = [
    step_of(:store(0), Formula(a, west(0))),
    step_of(:store(0), Formula(a, north(0))),
    step_of(:respond, Formula(a, own(0))),
  ].list()

  var repetition = cells.begin_loop([move]) else panic("a pass follows one link each way")
  for _ in 0..5 { expect cells.continue_loop(edit repetition) }
  cells.end_loop(repetition, 0)
  expect cells.cells_with(0) == [Cell { x: 59, y: 123 }]
}
