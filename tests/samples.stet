// Random frames and programs, shaped so that a mistake in the emulator is likely to show.

import random { Rng }
import ../instruction { Bit, Formula, Instruction, Link, Operand, own }
import ../src/defect { Bounds }
import ../truth { a, b, carry, majority, one, zero }

// Every byte is as likely as any other.
pub fn noise(size: Size, seed: Int) -> List<u8> {
  var rng = random.new(seed)
  List.filled_by(size, _ => u8(rng.below(256)))
}

// Bit 0 is set in just a few cells, so that a response or an active cell can be a lone one.
pub fn frame(edit rng: Rng, size: Size) -> List<u8> {
  var bytes = List.filled_by(size, _ => u8(2 * rng.below(128)))
  for _ in 0..rng.below(4) { bytes[rng.below(size)] |= 1 }
  bytes
}

// Like a panel, it's plain but for a little noise, with a few blots and specks that set bit 0.
// So most of its tiles are alike, and a shortcut that suits them is wrong for the others.
pub fn panel(edit rng: Rng, width: Size, height: Size) -> List<u8> {
  (level, noise) = (2 * rng.below(120), [1, 2, 8][rng.below(3)])
  var bytes = List.filled_by(width * height, _ => u8(level + 2 * rng.below(noise)))
  for _ in 0..rng.below(12) {
    // Half of them begin close to where tiles meet.
    var left = rng.below(width), top = rng.below(height)
    if rng.below(2) == 0 {
      (left, top) = (left / 56 * 56 + 5 - rng.below(12), top / 120 * 120 + 5 - rng.below(12))
    }

    size = [1, 1, 3, 40][rng.below(4)]
    for y in max(top, 0)..min(top + size, height) {
      for x in max(left, 0)..min(left + size, width) {
        bytes[y * width + x] = u8(2 * rng.below(128) + Int(x == left and y == top))
      }
    }
  }

  bytes
}

pub fn program(edit rng: Rng, size: Size) -> List<Instruction> {
  List.filled_by(size, at => {
    // Most jumps go forward, or few programs would get to their end.
    to = if rng.below(4) == 0 { rng.below(size + 1) } else { min(at + 1 + rng.below(3), size) }
    formula = Formula(any_table(edit rng), any_operand(edit rng), any_operand(edit rng))
    match rng.below(60) {
      0..=19 => :store(any_bit(edit rng), formula)
      20..=25 => :set_carry(formula)
      26..=35 => :store_and_carry(any_bit(edit rng), formula, any_table(edit rng))
      36..=39 => :activate(formula)
      40..=43 => :activate(Formula(one))
      44..=46 => :jump_if_any(formula, to)
      47..=49 => :jump_if_none(formula, to)
      50 => :jump(to)
      51..=52 => :set_counter(rng.below(5))
      53..=54 => :repeat(rng.below(at + 1))
      55..=58 => :set_border(rng.below(2) == 1)
      else => :halt
    }
  })
}

// A program that's mostly one loop with responses in it. Its steps tend to spread bit 0 through the
// cells that have bit 1, so that it keeps changing a few tiles while the others have settled.
pub fn looping_program(edit rng: Rng) -> List<Instruction> {
  var made = program(edit rng, rng.below(4))
  made.extend([
    :activate(Formula(one)),
    :store(1, Formula(a | b, own(1), own(2))),
    :store(1, Formula(a | b, own(1), own(3))),
    :activate(Formula(if rng.below(2) == 0 { a } else { one }, own(1))),
    :set_counter(rng.below(40)),
  ])

  start = made.size
  end = start + 1 + rng.below(8)
  for at in start..end {
    formula = Formula(any_table(edit rng), any_operand(edit rng), any_operand(edit rng))
    neighbor = Operand { link: Link.all[1 + rng.below(4)], bit: 0 }
    made.push(match rng.below(20) {
      0..=8 => :store_and_carry(0, Formula(a | b, own(0), neighbor), b & ~a)
      9 => :store(0, Formula(a, neighbor))
      10..=12 => :store(any_bit(edit rng), formula)
      13 => :set_carry(formula)
      14 => :activate(formula)
      15 => :set_border(rng.below(2) == 1)
      16 => :jump_if_none(formula, end + 1)
      else => :jump_if_any(Formula(carry), min(at + 1 + rng.below(2), end))
    })
  }

  made.push(match rng.below(4) {
    0 => :repeat(start)
    1 => :jump_if_any(Formula(a, own(0)), start)
    else => :jump_if_any(Formula(carry), start)
  })

  made.push(:store(5, Formula(a ^ carry, own(0))))
  made
}

// A loop that only ends when the cycles run out. Its links mostly lead one way, so that they add
// up. It may work on the brightness or on bits that start clear, and may ask for responses or not.
pub fn endless_loop(edit rng: Rng) -> List<Instruction> {
  (first, count) = ([0, 4, 40][rng.below(3)], [1, 3, 8][rng.below(3)])
  link = Link.all[1 + rng.below(4)]
  steps = List.filled_by(1 + rng.below(16), at => {
    (bit, other) = (first + rng.below(count), first + rng.below(count))
    neighbor = Operand { link, bit: first + rng.below(count) }
    match rng.below(12) {
      0..=2 => Instruction.store(bit, Formula(a, neighbor))
      3..=5 => :store(bit, Formula(a ^ b, neighbor, own(other)))
      6..=7 => :store_and_carry(bit, Formula(a ^ b ^ carry, neighbor, own(other)), a & b)
      8 => :store(bit, Formula(any_table(edit rng), any_operand(edit rng), neighbor))
      9 => :activate(Formula(any_table(edit rng), any_operand(edit rng), any_operand(edit rng)))
      else => :jump_if_any(Formula(a, own(bit)), at + 1)
    }
  })

  steps + [:jump(0)]
}

const usual_tables = [
  zero,
  one,
  a,
  ~a,
  carry,
  a & b,
  a & ~b,
  a | b,
  a ^ b,
  a ^ b ^ carry,
  majority(a, b, carry),
  majority(a, ~b, carry),
]

fn any_table(edit rng: Rng) -> u8 {
  if rng.below(2) == 0 { u8(rng.below(256)) } else { usual_tables[rng.below(usual_tables.size)] }
}

// Most instructions use the same few bits, so that they depend on each other.
fn any_bit(edit rng: Rng) -> Bit {
  if rng.below(5) == 0 { rng.below(48) } else { rng.below(4) }
}

fn any_operand(edit rng: Rng) -> Operand {
  link = if rng.below(3) == 0 { Link.own } else { Link.all[rng.below(5)] }
  Operand { link, bit: any_bit(edit rng) }
}

// An area that may be a single cell, cover the grid, reach beyond it on any side or lie off it.
pub fn area(edit rng: Rng, width: Int, height: Int) -> Bounds {
  (left, right) = span(edit rng, width)
  (top, bottom) = span(edit rng, height)
  Bounds { left, top, right, bottom }
}

fn span(edit rng: Rng, size: Int) -> (Int, Int) {
  end = rng.below(size + 4) - 2
  choices = [end, end + 1, rng.below(size), rng.below(size), Int.min_value(), Int.max_value()]
  other_end = choices[rng.below(choices.size)]
  (min(end, other_end), max(end, other_end))
}
