import ./instruction { Formula, assemble, east, north, own, west }
import ./truth { a, b, carry, majority, one, zero }

test "a program marks cells, and takes a cycle for each instruction" {
  words =
    assemble([:store(mark, Formula(a & ~b, own(7), west(7))), :halt, :store(mark, Formula(one))])
  expect inspect(words, Grid(3, 2, [0, 200, 200, 200, 0, 200]), 100)
    == Report { marked: [Cell { x: 1, y: 0 }, Cell { x: 0, y: 1 }, Cell { x: 2, y: 1 }], cycles: 2 }
}

test "a program with no words is refused wherever it's run, and changes nothing" {
  max_cycles = each(0, 1000)
  grid = Grid(2, 1, [255, 255])
  expect inspect([], grid, max_cycles) fails BadProgram(_)
  expect find_defects([], grid, max_cycles) fails BadProgram(_)

  var machine = Machine(grid)
  _ = machine.run(assemble([:store(mark, Formula(a, west(7)))]), 1)
  expect machine.run([], max_cycles) fails BadProgram(_)
  expect machine.read(0) == [255, 255] and machine.cells_with(mark) == [Cell { x: 1, y: 0 }]
}

test "a program that only halts marks nothing, in one cycle" {
  expect inspect(assemble([:halt]), Grid(1, 1, [255]), 1) == Report { marked: [], cycles: 1 }
}

test "the caller chooses the border, and the program can change it" {
  words =
    assemble([:store(0, Formula(a, east(9))), :set_border(false), :store(1, Formula(a, east(9)))])
  border = each(false, true)
  var machine = Machine(Grid(2, 1, [0, 0]))
  _ = machine.run(words, 3, border)
  expect machine.read(0) == [0, u8(border)]
}

test "the controller branches on whether any cell responds" {
  is_lit = Formula(a, own(7))
  brightness = each(u8(0), 128)
  grid = Grid(2, 1, [0, brightness])
  unless_any = inspect(assemble([:jump_if_any(is_lit, 2), :store(mark, Formula(one))]), grid, 9)
  unless_none = inspect(assemble([:jump_if_none(is_lit, 2), :store(mark, Formula(one))]), grid, 9)
  expect (unless_any.cycles, unless_none.cycles) == if brightness == 0 { (2, 1) } else { (1, 2) }
}

test "a counted loop runs its count of times, and at least once" {
  (count, passes) = each((0, 1), (1, 1), (3, 3))
  words = assemble([:set_counter(count), :store(mark, Formula(a, west(mark))), :repeat(1)])
  report = inspect(words, Grid(5, 1, [0; 5]), 100, border: true)
  expect report.marked.size == passes and report.cycles == 1 + 2 * passes
}

test "two grids can be added, a bit at a time" (pairs: [(u8, u8); 6]) {
  first = pairs.map(pair => pair.0)
  second = pairs.map(pair => pair.1)
  var machine = Machine(Grid(3, 2, first))
  machine.load(Grid(3, 2, second), 8)
  add = List.filled_by(
    8,
    i => instruction.encode(
      :store_and_carry(i, Formula(a ^ b ^ carry, own(i), own(8 + i)), majority(a, b, carry))
    ),
  )

  expect machine.run(add, 8) == 8
  expect machine.read(0) == pairs.map(pair => pair.0 +% pair.1)
}

test "a grid of another shape isn't loaded" {
  var machine = Machine(Grid(3, 2, [1; 6]))
  expect machine.load(Grid(2, 3, [2; 6]), 0) fails WrongSize { machine: (3, 2), grid: (2, 3) }
  expect machine.load(Grid(3, 1, [2; 3]), 0) fails WrongSize { .. }
  expect machine.read(0) == [1; 6]
}

test "a damaged program changes nothing, even if the damage would never be reached" {
  start = assemble([:store(0, Formula(zero)), :halt])
  var machine = Machine(Grid(1, 1, [1]))
  expect machine.run(start + [u64.max_value()], 9) fails BadProgram.not_an_instruction(2)
  jump = each(
    instruction.Instruction.jump(4),
    :repeat(4),
    :jump_if_any(Formula(one), 4),
    :jump_if_none(Formula(one), 4),
  )

  expect machine.run(start + assemble([jump]), 9) fails BadProgram.jump_out_of_range(2)
  expect machine.read(0) == [1]
}

test "a program may use all of its cycles, and no more" {
  words = assemble([:store(0, Formula(one)), :store(1, Formula(one)), :store(2, Formula(one))])
  var machine = Machine(Grid(1, 1, [0]))
  expect machine.run(words, 2) fails OutOfCycles { max_cycles: 2, next: 2 }
  expect machine.read(0) == [0b011]
  expect machine.run(words, 3) == 3
  expect machine.run(assemble([:jump(0)]), 1000) fails OutOfCycles { max_cycles: 1000, next: 0 }
}

test "each failure says what went wrong" {
  expect "{BadProgram.not_an_instruction(2)}" == "word 2 of the program isn't an instruction"
  expect "{BadProgram.jump_out_of_range(0)}" == "word 0 of the program jumps beyond its end"
  expect "{BadProgram.empty}" == "the program is empty"
  late = OutOfCycles { max_cycles: 9, next: 4 }
  expect "{late}" == "the program was still running after max_cycles (9), at word 4"
  misfit = WrongSize { machine: (3, 2), grid: (2, 3) }
  expect "{misfit}" == "a grid of 2 by 3 doesn't fit a machine of 3 by 2"
}

test "a loop that follows many links loses none of its steps" {
  words = assemble([:set_counter(300), :store(mark, Formula(a, west(mark))), :repeat(1)])
  expect inspect(words, Grid(400, 1, [0; 400]), 601, border: true).marked.size == 300
}

test "a machine with no active cell changes nothing until it's woken" {
  var machine = Machine(Grid(1, 2, [1, 0]))
  _ = machine.run(assemble([:activate(Formula(zero)), :store(1, Formula(one))]), 2)
  expect machine.read(0) == [1, 0]
  _ = machine.run(assemble([:activate(Formula(a, north(0))), :store(1, Formula(one))]), 2)
  expect machine.read(0) == [1, 2]
}

test "inspect reads the caller's grid in place, and a machine keeps its own copy" {
  words = assemble([:store(mark, Formula(a & ~b, own(0), north(0)))])
  var frame = List.filled_by(2 * 250, i => u8(i / 6 % 2))
  var machine = Machine(Grid(2, 250, frame))
  report = inspect(words, Grid(2, 250, frame), 1)
  frame.fill(0)
  _ = machine.run(words, 1)
  expect report.marked.size == 84 and machine.cells_with(mark) == report.marked
}

test "the counter and the border don't outlast a run" {
  var machine = Machine(Grid(5, 1, [0; 5]))
  _ = machine.run(assemble([:set_counter(5), :set_border(true)]), 100)
  words = assemble([:store(mark, Formula(a, west(mark))), :repeat(0)])
  expect machine.run(words, 100) == 2
  expect machine.cells_with(mark).is_empty()
  expect machine.run(words, 100, border: true) == 2
  expect machine.cells_with(mark) == [Cell { x: 0, y: 0 }]
}

test "a load keeps the marks, carry and activity" {
  var machine = Machine(Grid(3, 1, [129, 128, 1]))
  before = assemble([
    :set_carry(Formula(a, own(0))),
    :activate(Formula(a, own(7))),
    :store(mark, Formula(one)),
  ])

  _ = machine.run(before, 100)
  machine.load(Grid(3, 1, [0, 0, 0]), 0)
  _ = machine.run(assemble([:store(0, Formula(one)), :store(1, Formula(carry))]), 100)
  expect machine.read(0) == [3, 1, 0]
  expect machine.cells_with(mark) == [Cell { x: 0, y: 0 }, Cell { x: 1, y: 0 }]
}

test "a load may overlap another, or the mark" {
  var machine = Machine(Grid(2, 1, [0xab, 0xcd]))
  machine.load(Grid(2, 1, [0x12, 0x34]), 4)
  expect machine.read(0) == [0x2b, 0x4d] and machine.read(8) == [1, 3]
  machine.load(Grid(2, 1, [127, 128]), 40)
  expect machine.cells_with(mark) == [Cell { x: 1, y: 0 }]
}

test "a refusal names the first wrong word, before any cycle is counted" {
  (too_far, damaged) = (instruction.encode(:jump(3)), u64.max_value())
  (words, message) = each<(List<u64>, Text)>(
    ([too_far, damaged], "word 0 of the program jumps beyond its end"),
    ([damaged, too_far], "word 0 of the program isn't an instruction"),
    (assemble([:halt]), "the program was still running after max_cycles (0), at word 0"),
  )

  said = { "{inspect(words, Grid(1, 1, [0]), 0)}" } catch failure { "{failure}" }
  expect said == message
}

test "damage that can't be seen is accepted" {
  grid = Grid(2, 1, [255, 0])
  words = assemble([:activate(Formula(a, own(7))), :store(mark, Formula(one))])
  expect inspect(words, grid, 100) == Report { marked: [Cell { x: 0, y: 0 }], cycles: 2 }
  expect inspect([0, words[1]], grid, 100) == Report { marked: [], cycles: 1 }
  expect inspect(words[..1], grid, 100) == Report { marked: [], cycles: 1 }
}
