// Once it's under way, a loop that meets README.md's conditions spends nothing on the still parts
// of a panel. These tests draw such loops, and count the tiles that they visit.

import random { Rng }
import ../bench/growth { grow_marks }
import ../instruction { Formula, Instruction, Link, Operand, north, own, west }
import ../pixelarray { mark }
import ../src/array
import ../src/controller
import ../src/grid { Grid }
import ../src/tiling { tile_width }
import ../truth { a, b, carry, one }
import ./twins { Twins }

test "a loop that's under way visits no more tiles on a panel with more still parts" (seed: u32) {
  var rng = random.new(seed)
  drawn = any_loop(edit rng)
  expect_sleep(drawn, still_part(edit rng))
}

test "a loop's tiles sleep though every cell counts its inner passes" {
  flip = Instruction.store(23, Formula(~a, own(23)))
  pass = grow_marks + [flip, :jump_if_any(Formula(a, own(23)), plain_start.size)]
  expect_sleep(loop_of(pass), [u8(0)] + List.filled(2 * tile_width, u8(each(0, 64))))
}

test "a loop's tiles sleep with 1,024 steps before its response" {
  notes = List.filled(1024 - grow_marks.size, Instruction.store(22, Formula(carry)))
  expect_sleep(loop_of(grow_marks + notes + [exits[2]]), List.filled(tile_width, u8(0)))
}

test "a link that a formula doesn't depend on isn't one of a pass's four" {
  ask = Instruction.jump_if_none(Formula(carry, north(mark), west(mark)), exit)
  expect_sleep(
    loop_of(List.filled(4, grow_marks).flatten() + [ask]),
    List.filled(tile_width, u8(0)),
  )
}

fn expect_sleep(drawn: Loop, still: [u8]) {
  narrow = later_visits(drawn, line(7 * tile_width) + still + still)
  expect 0 < narrow == later_visits(drawn, line(7 * tile_width) + still + still + still)
}

test "such a loop does just what it does on the plain machine, wherever it's cut short" (
  seed: u32,
) {
  var rng = random.new(seed)
  (drawn, pixels) = (any_loop(edit rng), line(70) + still_part(edit rng)[..10])
  var both = Twins(pixels.size, 1, pixels)
  expect both.run(drawn.program, rng.below(drawn.cycles_for(20))) succeeds
  expect both.compare_flags() succeeds
}

// A program whose loop goes on until its cycles run out, and the most that a pass takes.
type Loop { program: List<Instruction>, pass_cycles: Int }

fn Loop.cycles_for(self, passes: Int) -> Size { @program.size + passes * @pass_cycles }

// The tiles that are visited after the loop's first few dozen passes, in as many again.
fn later_visits(drawn: Loop, pixels: [u8]) -> Int {
  visits = [24, 48].map(passes => {
    var cells = array.borrowing(Grid(pixels.size, 1, pixels))
    expect controller.run(drawn.program, edit cells, drawn.cycles_for(passes), false) fails _
    cells.visits
  })

  visits[1] - visits[0]
}

// The marks spread along it from its first cell.
fn line(length: Size) -> List<u8> {
  List.filled_by(length, x => if x == 0 { 192 } else { 64 })
}

// No mark spreads here. It may have marks, active cells, cells for an exit to find, or none.
fn still_part(edit rng: Rng) -> List<u8> {
  palettes: List<List<u8>> = [[0], [64], [192], [0, 192], [0, 3], [0, 3, 128, 192]]
  palette = palettes[rng.below(palettes.size)]
  List.filled_by(2 * tile_width, x => if x < 6 { 0 } else { palette[rng.below(palette.size)] })
}

// Every program has a halt at this address.
const exit = 1

const plain_start: List<Instruction> = [
  :jump(exit + 1),
  :halt,
  :store(mark, Formula(a, own(7))),
  :activate(Formula(a, own(6))),
]

fn loop_of(pass: [Instruction]) -> Loop {
  Loop { program: plain_start + pass + [:jump(plain_start.size)], pass_cycles: pass.size + 1 }
}

// Every pass takes the same steps, but the program may have several copies of it, each with its
// jumps written in another way.
fn any_loop(edit rng: Rng) -> Loop {
  var program = any_start(edit rng)
  (top, pass) = (program.size, any_pass(edit rng))
  for _ in 0..[1, 1, 2, 9][rng.below(4)] { pass.write(edit rng, edit program) }
  program.push(:jump(top))

  pass_cycles = pass.head.size + pass.count * (pass.inner.size + 1) + pass.tail.size + 2
  if rng.below(4) != 0 { return Loop { program, pass_cycles } }
  Loop { program: scrambled(edit rng, program), pass_cycles: 2 * pass_cycles }
}

// The inner steps are taken `count` times.
type Pass {
  head: List<Instruction>,
  inner: List<Instruction>,
  count: Size,
  tail: List<Instruction>,
}

// It has one to four grows, and one to eight responses.
fn any_pass(edit rng: Rng) -> Pass {
  count = 1 + rng.below([4, 8][rng.below(2)])
  (grows, responses) = (rng.below(4 / count + 1), 1 + rng.below(8 / count))
  var inner = any_steps(edit rng, grows, responses)

  // A whole pass leaves this bit as it was, so it changes no part of the panel.
  if count % 2 == 0 and rng.below(2) == 0 { inner.push(:store(23, Formula(~a, own(23)))) }
  if grows > 0 and rng.below(3) == 0 { return Pass { head: [], inner, count, tail: [] } }

  more_grows = max(rng.below(5 - count * grows), Int(grows == 0))
  outer = any_steps(edit rng, more_grows, rng.below(9 - count * responses))
  if rng.below(2) == 0 {
    Pass { head: outer, inner, count, tail: [] }
  } else {
    Pass { head: [], inner, count, tail: outer }
  }
}

// Some of the inner passes are written out, and the rest are counted.
fn Pass.write(self, edit rng: Rng, edit program: List<Instruction>) {
  counted = if rng.below(2) == 0 { @count } else { rng.below(@count + 1) }
  program.extend(@head)
  for _ in counted..@count { program.extend(@inner) }
  if counted > 0 {
    again = program.size + 1
    program.append([Instruction.set_counter(counted)] + @inner + [:repeat(again)])
  }

  program.extend(@tail)
}

// Puts the words in any order, each with a jump to the one that followed it.
fn scrambled(edit rng: Rng, program: [Instruction]) -> List<Instruction> {
  var places = List.filled_by(program.size, at => 1 + 2 * at)
  rng.shuffle(edit places)
  places.push(1 + 2 * program.size)
  var words = List.filled(1 + 2 * program.size, Instruction.jump(places[0]))
  for at, word in program {
    words[places[at]] = match word {
      :jump(to) => :jump(places[to])
      :repeat(to) => :repeat(places[to])
      :jump_if_any(formula, to) => :jump_if_any(formula, places[to])
      :jump_if_none(formula, to) => :jump_if_none(formula, places[to])
      else => word
    }

    words[places[at] + 1] = :jump(places[at + 1])
  }

  words
}

// What comes before a loop may leave links that haven't been computed yet, both in bits that the
// loop writes and in bits that it only reads.
fn any_start(edit rng: Rng) -> List<Instruction> {
  var program: List<Instruction> = [
    :jump(exit + 1),
    :halt,
    :store(mark, Formula(a, own(7))),
    :store(20, Formula(a & b, own(0), own(1))),
  ]

  if rng.below(2) == 0 { program.push(exits[0]) }
  neighbor = Operand { link: Link.all[1 + rng.below(4)], bit: 5 }
  for _ in 0..rng.below(5) { program.push(:store(5, Formula(a, neighbor))) }
  program.push(:activate(Formula(a & ~b, own(6), own(5))))
  for _ in 0..rng.below(5) { program.extend(grow_marks) }
  program
}

// None of these is ever taken. Some have an answer that's known without computing anything.
const exits: List<Instruction> = [
  :jump_if_any(Formula(a & b, own(mark), own(20)), exit),
  :jump_if_any(Formula(a, own(30)), exit),
  :jump_if_none(Formula(a, own(mark)), exit),
  :jump_if_none(Formula(one), exit),
]

// They come in any order, with a few other steps among them.
fn any_steps(edit rng: Rng, grows: Size, responses: Size) -> List<Instruction> {
  var pieces = List.filled(grows, grow_marks)
  kinds = 1 + rng.below(exits.size)
  for _ in 0..responses { pieces.push([exits[rng.below(kinds)]]) }
  for _ in 0..rng.below(3) { pieces.push([:store(22, Formula(carry))]) }
  rng.shuffle(edit pieces)
  pieces.flatten()
}
