import ../instruction { east, north, own, south }
import ../truth { a, b }

test "a step only waits for a bit that it reads from another row" {
  var batch = Batch(false)
  expect batch.add(Step { formula: Formula(a, north(3)), effect: :store(3) })
  expect batch.add(Step { formula: Formula(a & b, east(3), south(4)), effect: :set_carry })
  expect batch.add(Step { formula: Formula(a, south(4)), effect: :store_and_carry(4, a) })
  expect not batch.add(Step { formula: Formula(a, north(3)), effect: :respond })
  expect not batch.add(Step { formula: Formula(b, own(0), south(4)), effect: :activate })
  expect batch.steps.size == 3 and batch.vertical_operands == [north(3), south(4)]
}
