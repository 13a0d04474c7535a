// The central controller, which reads a program, broadcasts its instructions and takes its jumps.

import ../instruction { Count, Instruction, decode }
import ./array { Array }
import ./broadcaster { Broadcaster }
import ./frame { Frame }
import ./liveness { live_registers }
import ./step { RegisterSet, Step }

// A number is the position of the first word that's wrong.
pub type BadProgram = not_an_instruction(Size) | jump_out_of_range(Size) | empty

BadProgram is Shown {
  fn text(self) -> Text {
    match self {
      :not_an_instruction(at) => "word {at} of the program isn't an instruction"
      :jump_out_of_range(at) => "word {at} of the program jumps beyond its end"
      :empty => "the program is empty"
    }
  }
}

// The program hadn't ended after `max_cycles`. `next` is the word that it would have run next.
pub data OutOfCycles { max_cycles: Size, next: Size }

OutOfCycles is Shown {
  fn text(self) -> Text {
    "the program was still running after max_cycles ({@max_cycles}), at word {@next}"
  }
}

// There are words, each is an instruction, and no jump leads beyond the address that ends the
// program.
pub spec fn is_sound(words: [u64]) -> Bool {
  words.size > 0
    and every word in words { decode(word) is some(each) and target(each) <= words.size }
}

spec fn target(decoded: Instruction) -> Int {
  match decoded {
    :jump(to) | :repeat(to) | :jump_if_any(_, to) | :jump_if_none(_, to) => to
    else => 0
  }
}

// It has each word's instruction, in order, and nothing else.
pub spec fn is_program_of(program: [Instruction], words: [u64]) -> Bool {
  program.size == words.size and every at, word in words { decode(word) == program[at] }
}

// Checks the whole program, so that a damaged one is refused before any of it runs.
pub fn decode_program(words: [u64]) -> List<Instruction> fails BadProgram {
  claim succeeds == is_sound(words)
  claim if succeeds { is_program_of(result, words) }

  // A program that was lost would mark nothing, and so pass any panel.
  if words.is_empty() { fail :empty }

  var program = List<Instruction>()
  for at, word in words {
    decoded = decode(word) else fail :not_an_instruction(at)
    if not stays_within(decoded, words.size) { fail :jump_out_of_range(at) }
    program.push(decoded)
  }

  program
}

fn stays_within(decoded: Instruction, program_size: Size) -> Bool {
  match decoded {
    :jump(to) | :repeat(to) | :jump_if_any(_, to) | :jump_if_none(_, to) => to <= program_size
    :halt | :store(_, _) | :set_carry(_) | :store_and_carry(_, _, _) | :activate(_) => true
    :set_counter(_) | :set_border(_) => true
  }
}

type Controller {
  next: Size = 0,
  counter: Count = 0,
  border: Bool,
  live: List<RegisterSet>,
  broadcaster: Broadcaster,
}

// All that the controller remembers between two cycles.
spec data Place { next: Int, counter: Int, border: Bool }

spec fn Controller.place(self) -> Place {
  Place { next: @next, counter: @counter, border: @border }
}

// One cycle, as README.md's table of instructions has it.
spec fn Place.after_cycle(self, program: [Instruction], responded: Bool) -> Place {
  current = program.get(@next) else return self
  counter = match current {
    :set_counter(count) => count
    :repeat(_) => max(@counter - 1, 0)
    else => @counter
  }

  next = match current {
    :halt => program.size
    :jump(to) => to
    :jump_if_any(_, to) if responded => to
    :jump_if_none(_, to) if not responded => to
    :repeat(to) if counter > 0 => to
    else => @next + 1
  }

  Place { next, counter, border: if current is :set_border(chosen) { chosen } else { @border } }
}

// Where a run is after some cycles, given whether any cell responded in each.
spec fn place_after(program: [Instruction], border: Bool, responses: [Bool]) -> Place {
  responded = responses.last() else return Place { next: 0, counter: 0, border }
  place_after(program, border, responses[..responses.size - 1]).after_cycle(program, responded)
}

spec fn has_ended(program: [Instruction], border: Bool, responses: [Bool]) -> Bool {
  place_after(program, border, responses).next >= program.size
}

// For each cycle that has really been run, whether any cell responded.
spec fn answers() -> [Bool] { Controller.ask_cells.calls.map(call => call.result == true) }

// Runs a program until it halts or reaches its end, and returns the number of cycles that it took.
pub fn run(
  program: [Instruction],
  edit cells: Array<any Frame>,
  max_cycles: Size,
  border: Bool,
) -> Size fails OutOfCycles {
  // It never takes more cycles than it's allowed, and reports as many as it took.
  claim answers().size <= max_cycles
  claim if succeeds { result == answers().size <= max_cycles }

  // It succeeds exactly if the program has ended, and only stops short when its cycles are spent.
  claim succeeds == has_ended(program, border, answers())
  claim every n in 0..answers().size { not has_ended(program, border, answers()[..n]) }
  claim if fails OutOfCycles { next, .. } {
    answers().size == max_cycles and next == place_after(program, border, answers()).next
  }

  var controller = Controller { border, live: live_registers(program), broadcaster: Broadcaster() }
  var cycles: Size = 0
  while controller.next < program.size and cycles < max_cycles {
    invariant answers().size == cycles <= max_cycles
    invariant controller.place() == place_after(program, border, answers())
    invariant every n in 0..cycles { not has_ended(program, border, answers()[..n]) }

    responded = controller.ask_cells(program, edit cells)
    controller.advance(program, responded)
    cycles += 1
  }

  _ = controller.broadcaster.catch_up(edit cells)
  if controller.next < program.size { fail OutOfCycles { max_cycles, next: controller.next } }
  cycles
}

// Broadcasts the next instruction if it's one for the cells, and returns whether any responded.
fn Controller.ask_cells(edit self, program: [Instruction], edit cells: Array<any Frame>) -> Bool {
  claim @place() == (old self).place()

  // Each instruction for the cells is sent once, with the border that's in force.
  claim Broadcaster.send.calls.size == Int(Step.of(program[old @next], old @border) is not none)
  claim before Broadcaster.send(_, step, _, _, _) {
    Step.of(program[old @next], old @border) == step
  }

  Step.of(program[@next], @border) is some(step)
    and @broadcaster.send(step, @next, @live[@next], edit cells)
}

fn Controller.advance(edit self, program: [Instruction], responded: Bool) {
  claim @place() == (old self).place().after_cycle(program, responded)

  current = program[@next]
  @next += 1
  match current {
    :halt => @next = program.size
    :store(_, _) | :set_carry(_) | :store_and_carry(_, _, _) | :activate(_) => {}
    :jump_if_any(_, to) => if responded { @next = to }
    :jump_if_none(_, to) => if not responded { @next = to }
    :jump(to) => @next = to
    :set_counter(count) => @counter = count
    :repeat(to) => {
      if @counter > 0 { @counter -= 1 }
      if @counter > 0 { @next = to }
    }
    :set_border(border) => @border = border
  }
}
