// A tile is skipped when nothing near it is set or changing, and takes a shortcut when it looks
// ordinary. These tests put one defect on a plain panel, at each distance from a seam at which it
// could matter to the next tile, and work out where it has to end up without the emulator's help.

import random
import ../instruction { Formula, Instruction, Link, Operand, own }
import ../src/array
import ../src/controller
import ../src/grid { Cell, Grid }
import ../truth { a, b }

// Four tiles meet at this corner.
const corner = Cell { x: 56, y: 120 }
const width = corner.x + 24
const height = corner.y + 24

// The four sides, and then the four corners.
const headings = [(0, -1), (1, 0), (0, 1), (-1, 0), (1, -1), (1, 1), (-1, 1), (-1, -1)]

// Moves what's in a bit one cell along a heading.
fn move(bit: Int, heading: (Int, Int)) -> List<Instruction> {
  var links = List<Link>()
  if heading.0 != 0 {
    links.push(if heading.0 > 0 { :west } else { :east })
  }

  if heading.1 != 0 {
    links.push(if heading.1 > 0 { :north } else { :south })
  }

  links.map(link => Instruction.store(bit, Formula(a, Operand { link, bit })))
}

fn moves(bit: Int, heading: (Int, Int), count: Int) -> List<Instruction> {
  List.filled(count, move(bit, heading)).flatten()
}

fn Cell.moved(self, heading: (Int, Int), count: Int) -> Cell {
  Cell { x: @x + count * heading.0, y: @y + count * heading.1 }
}

// The cell from which `distance` moves along a heading just enter the next tile.
fn approach(heading: (Int, Int), distance: Int) -> Cell {
  entry = Cell { x: corner.x - Int(heading.0 < 0), y: corner.y - Int(heading.1 < 0) }
  entry.moved(heading, -distance)
}

fn panel_with(speck: Cell) -> List<u8> {
  var pixels = List.filled(width * height, u8(0))
  pixels[speck.y * width + speck.x] = 1
  pixels
}

test "a stored speck crosses a seam, on every side and from as far as the margin reaches" {
  heading = each(headings)
  for distance in 1..=6 {
    start = approach(heading, distance)
    var cells = array.holding(Grid(width, height, panel_with(start)))

    // Bit 1 is a gate, and the response turns it into a sparse plane.
    find: List<Instruction> = [
      :store(1, Formula(a & ~b, own(0), Operand { link: :west, bit: 0 })),
      :jump_if_any(Formula(a, own(0)), 2),
    ]

    _ = controller.run(find + moves(1, heading, distance), edit cells, 99, false)
    expect cells.cells_with(1) == [start.moved(heading, distance)]
  }
}

// The distances cover each place at which a round can leave the speck.
test "a speck that a loop moves wakes the next tile in time, on every side and at every speed" {
  heading = each(headings)
  speed = each(1, 2, 4)
  for distance in 13..=16 {
    start = approach(heading, distance)
    passes = 24 / speed
    pass = moves(0, heading, speed)
    lost = pass.size + 3
    program = [Instruction.set_counter(passes)]
      + pass
      + [:jump_if_none(Formula(a, own(0)), lost), :repeat(1)]

    var cells = array.holding(Grid(width, height, panel_with(start)))
    expect controller.run(program, edit cells, 999, false) == 1 + passes * (pass.size + 2)
    expect cells.cells_with(0) == [start.moved(heading, 24)]
  }
}

// Bit 0 is noise, and bit 1 is the same noise moved along, but for one flaw. So the gate that
// compares them is the only thing that a shortcut can check, and it has links of its own behind it.
test "a shortcut sees a flaw at the far edge of its margin, whichever links led to it" {
  (before, after) = (each(headings[..4]), each(headings[..4]))
  depth = each(1, 3)
  distance = if before == after { 4 - depth } else { 4 }

  // In a strip of twelve tiles, the two that can see the flaw are too few to seem ordinary.
  (across, down, flaw) = if after.0 == 0 {
    (9, 12 * corner.y, Cell { ..approach(after, distance), x: 4 })
  } else {
    (12 * corner.x, 9, Cell { ..approach(after, distance), y: 4 })
  }

  var rng = random.new(1), pixels = List.filled_by(across * down, _ => u8(rng.below(2)))
  for i in 0..across * down {
    cell = Cell { x: i % across, y: i / across }
    Cell { x, y } = cell.moved(before, -depth)
    arrives = 0 <= x < across and 0 <= y < down and pixels[y * across + x] & 1 == 1
    pixels[i] |= u8(arrives != (cell == flaw)) << 1
  }

  var cells = array.holding(Grid(across, down, pixels))
  cells.always_take_shortcuts()
  program = moves(0, before, depth)
    + [:store(2, Formula(a ^ b, own(0), own(1)))]
    + moves(2, after, distance)

  _ = controller.run(program, edit cells, 99, false)
  expect cells.cells_with(2) == [flaw.moved(after, distance)]
}
