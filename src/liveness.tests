import ../instruction { Formula, north, own }
import ../truth { a, b, carry, one }
import ./step { activity_flag, carry_flag, only }

fn set_of(registers: [Int]) -> RegisterSet { registers.sum(register => only(register)) }

test "a register is live until it's overwritten in every cell" {
  live = live_registers([
    :store(1, Formula(a, own(2), own(3))),
    :activate(Formula(a, own(1))),
    :store(4, Formula(one)),
    :activate(Formula(one)),
    :store(5, Formula(carry)),
    :store(6, Formula(a & b, north(4), own(5))),
    :halt,
    :store(7, Formula(a, own(8))),
  ])

  expect live[0] == set_of([2, 4, carry_flag, activity_flag])
}

test "what a loop reads is live all the way around it" {
  live = live_registers([
    :store(1, Formula(a | b, north(1), own(2))),
    :set_carry(Formula(a, own(3))),
    :jump_if_any(Formula(carry), 0),
  ])

  expect live[2] == set_of([1, 2, 3, carry_flag, activity_flag])
}
