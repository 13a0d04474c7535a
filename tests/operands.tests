// A formula may leave out an operand, but only one that its instruction doesn't depend on.

import ../instruction { Formula, Instruction, MissingOperand, assemble, decode, encode }
import ../instruction { Operand, east, own, west }
import ../pixelarray { Cell, Grid, Report, inspect, mark }
import ../truth { a, b, carry, one }

fn report(marked: [(Int, Int)], cycles: Int) -> Report {
  Report { marked: marked.map(((x, y)) => Cell { x, y }), cycles }
}

test "the README's example is refused if a neighbor is forgotten" {
  is_lit = Instruction.activate(Formula(a, own(7)))
  words = assemble([is_lit, :store(mark, Formula(~(a | b), west(7), east(7)))])
  expect inspect(words, Grid(4, 2, [10, 251, 12, 9, 240, 245, 11, 231]), 9)
    == report([(1, 0), (3, 1)], 2)
  forgetful = Instruction.store(mark, Formula(~(a | b), west(7)))
  expect assemble([is_lit, forgetful]) fails MissingOperand { operand: :b, at: 1 }
}

test "one operand doesn't stand in for the other" {
  words = assemble([:store(mark, Formula(b, b: own(7)))])
  expect inspect(words, Grid(4, 1, [250, 11, 240, 10]), 9) == report([(0, 0), (2, 0)], 1)
  expect encode(:store(mark, Formula(b, own(7)))) fails MissingOperand { operand: :b, at: none }
  expect encode(:store(mark, Formula(a, b: own(7)))) fails MissingOperand { operand: :a, .. }
  expect encode(:jump_if_any(Formula(a ^ b), 0)) fails MissingOperand { .. }
}

test "the table for the new carry needs its operands too" {
  words =
    assemble([:store_and_carry(8, Formula(a, own(7), own(0)), a & b), :store(mark, Formula(carry))])
  expect inspect(words, Grid(4, 1, [250, 11, 241, 10]), 9) == report([(2, 0)], 2)
  forgetful = Instruction.store_and_carry(8, Formula(a, own(7)), a & b)
  expect encode(forgetful) fails MissingOperand { operand: :b, .. }
}

test "bit 0 can be read by naming it, and by a word that was saved" {
  word: u64 = 0x1ee003000000002f
  expect encode(:store(mark, Formula(a | b, own(3), own(0)))) == word
  expect inspect([word], Grid(4, 1, [8, 1, 0, 2]), 9) == report([(0, 0), (1, 0)], 1)
  expect decode(word) is some(decoded) and encode(decoded) == word
}

test "an operand that can't change the value may be left out, however the table was written" {
  expect encode(:store(mark, Formula(a | (b & ~b), own(7)))) == 0x1aa007000000002f
  expect encode(:activate(Formula(one))) == 0x4_ff_000_000_0000000
  expect encode(:set_carry(Formula(~carry))) == 0x2_0f_000_000_0000000
}

test "a refusal says which operand is missing, and from which instruction" {
  expect "{MissingOperand { operand: :b, at: 1 }}"
    == "instruction 1 depends on operand b, which was left out"
  expect "{MissingOperand { operand: :a }}"
    == "the instruction depends on operand a, which was left out"
}

// Each place where an instruction can have a table.
fn uses_of(formula: Formula) -> List<Instruction> {
  [
    :store(8, formula),
    :set_carry(formula),
    :store_and_carry(8, formula, carry),
    :store_and_carry(8, Formula { ..formula, table: carry }, formula.table),
    :activate(formula),
    :jump_if_any(formula, 0),
    :jump_if_none(formula, 0),
  ]
}

test "every instruction accepts just the tables that can be made of what it's given" {
  (first, second, count) = each<(Operand?, Operand?, Int)>(
    (own(0), own(0), 256),
    (own(0), none, 16),
    (none, own(0), 16),
    (none, none, 4),
  )

  place = each(0..uses_of(Formula(one)).size)
  var accepted = 0
  for table in 0..256 {
    _ = encode(uses_of(Formula(u8(table), first, second))[place]) catch _ { continue }
    accepted += 1
  }

  expect accepted == count
}

test "a formula that's made from another is judged by what it has now" {
  var formula = Formula(a, own(7))
  formula.table = a & b
  expect encode(:activate(formula)) fails MissingOperand { operand: :b, .. }
  expect encode(:activate(Formula(a, formula.b))) fails MissingOperand { operand: :a, .. }
  expect encode(:activate(Formula { ..formula, b: own(0) })) == 0x4_88_007_000_0000000
  expect encode(:activate(Formula { table: a & b, a: own(7), b: own(0) })) == 0x4_88_007_000_0000000
}

test "the first instruction that lacks an operand is the one that's named" {
  program: List<Instruction> = [:halt, :activate(Formula(b, own(1))), :activate(Formula(a))]
  said = { "{assemble(program)}" } catch missing { "{missing}" }
  expect said == "instruction 1 depends on operand b, which was left out"
}

test "a decoded instruction names both operands, even once it's edited" {
  decoded = decode(encode(:store(mark, Formula(~a, west(7)))))
  some(:store(bit, formula)) = decoded else panic("it was a store")
  expect encode(:store(bit, Formula { ..formula, table: ~(a | b) })) == 0x111407000000002f
}
