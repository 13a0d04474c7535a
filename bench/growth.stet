// Loops that spread the marks from the cells with bit 7 through those with bit 6, and 8K frames on
// which they take thousands of passes while little changes.

import ../demo/routines
import ../instruction { Formula, Instruction, own }
import ../pixelarray { mark }
import ../truth { a, b, carry, one }

const seed = Instruction.store(mark, Formula(a, own(7)))
const confine = Instruction.activate(Formula(a, own(6)))
const note = Instruction.store(20, Formula(carry))

pub const grow_marks = routines.grow_once(mark)

// It stops early if the marks reach a cell whose two lowest bits are set.
pub fn early(grows: Size) -> List<Instruction> {
  end = 6 + grows * grow_marks.size
  find_goal = Instruction.store_and_carry(20, Formula(a & b, own(0), own(1)), one)
  [seed, find_goal, confine, :jump_if_none(Formula(carry), end)]
    + List.filled(grows, grow_marks).flatten()
    + [:jump_if_any(Formula(a & b, own(mark), own(20)), end), :jump(3)]
}

// These two give the cells the same steps.
pub const flat: List<Instruction> = [seed, confine]
  + List.filled(3, grow_marks + [:jump_if_none(Formula(carry), 16)]).flatten()
  + [note, :jump(2)]

pub const nested: List<Instruction> = [seed, confine, :set_counter(3)]
  + grow_marks
  + [:jump_if_none(Formula(carry), 10), :repeat(3), note, :jump(2)]

// It asks for one response in each pass. With over four grows, it follows too many links to be
// fast.
pub fn strides(grows: Size) -> List<Instruction> {
  [seed, confine] + List.filled(grows, grow_marks).flatten() + [:jump_if_any(Formula(carry), 2)]
}

pub const width = 7680
pub const height = 4320

// A line along the top, and a mark that can't spread in most of the other tiles.
pub fn specks() -> List<u8> {
  var frame = List.filled(width * height, u8(0))
  frame[..width].fill(64)
  for y in 50..height by 100 {
    for x in 50..width by 100 { frame[y * width + x] = 192 }
  }

  frame[0] = 192
  frame
}

// One line that winds through every tile.
pub fn track() -> List<u8> {
  var frame = List.filled(width * height, u8(0))
  for y in 0..height {
    edit row = frame.chunk(y, width)
    if y % 120 == 0 { row.fill(64) }
    row[if y / 120 % 2 == 0 { width - 1 } else { 0 }] = 64
  }

  frame[0] = 192
  frame
}
