// The central controller, which reads a program, broadcasts its instructions and takes its jumps.

import ../instruction { Count, Instruction, decode }
import ./array { Array }
import ./broadcaster { Broadcaster }
import ./frame { Frame }
import ./liveness { live_registers }
import ./step { RegisterSet, Step }

// Each case has the position of the first word that's wrong.
pub type BadProgram = not_an_instruction(Size) | jump_out_of_range(Size)

BadProgram is Shown {
  fn text(self) -> Text {
    match self {
      :not_an_instruction(at) => "word {at} of the program isn't an instruction"
      :jump_out_of_range(at) => "word {at} of the program jumps beyond its end"
    }
  }
}

// The program hadn't ended after `max_cycles`. `next` is the word that it would have run next.
pub data OutOfCycles { max_cycles: Size, next: Size }

OutOfCycles is Shown {
  fn text(self) -> Text {
    "the program was still running after max_cycles ({@max_cycles}), at word {@next}"
  }
}

// Checks the whole program, so that a damaged one is refused before any of it runs.
pub fn decode_program(words: [u64]) -> List<Instruction> fails BadProgram {
  claim succeeds == words.all(word => decode(word) is some(each) and stays_within(each, words.size))
  claim if succeeds {
    result.size == words.size and every at, word in words { decode(word) == result[at] }
  }

  var program = List<Instruction>()
  for at, word in words {
    decoded = decode(word) else fail :not_an_instruction(at)
    if not stays_within(decoded, words.size) { fail :jump_out_of_range(at) }
    program.push(decoded)
  }

  program
}

fn stays_within(decoded: Instruction, program_size: Size) -> Bool {
  match decoded {
    :jump(to) | :repeat(to) | :jump_if_any(_, to) | :jump_if_none(_, to) => to <= program_size
    :halt | :store(_, _) | :set_carry(_) | :store_and_carry(_, _, _) | :activate(_) => true
    :set_counter(_) | :set_border(_) => true
  }
}

type Controller {
  next: Size = 0,
  counter: Count = 0,
  border: Bool,
  live: List<RegisterSet>,
  broadcaster: Broadcaster,
}

// Runs a program until it halts or reaches its end, and returns the number of cycles that it took.
pub fn run(
  program: [Instruction],
  edit cells: Array<any Frame>,
  max_cycles: Size,
  border: Bool,
) -> Size fails OutOfCycles {
  claim if succeeds { result <= max_cycles }

  var controller = Controller { border, live: live_registers(program), broadcaster: Broadcaster() }
  var cycles: Size = 0
  while controller.next < program.size and cycles < max_cycles {
    controller.run_cycle(program, edit cells)
    cycles += 1
  }

  _ = controller.broadcaster.catch_up(edit cells)
  if controller.next < program.size { fail OutOfCycles { max_cycles, next: controller.next } }
  cycles
}

fn Controller.run_cycle(edit self, program: [Instruction], edit cells: Array<any Frame>) {
  current = program[@next]
  responded = Step.of(current, @border) is some(step)
    and @broadcaster.send(step, @next, @live[@next], edit cells)
  @next += 1
  match current {
    :halt => @next = program.size
    :store(_, _) | :set_carry(_) | :store_and_carry(_, _, _) | :activate(_) => {}
    :jump_if_any(_, to) => if responded { @next = to }
    :jump_if_none(_, to) => if not responded { @next = to }
    :jump(to) => @next = to
    :set_counter(count) => @counter = count
    :repeat(to) => {
      if @counter > 0 { @counter -= 1 }
      if @counter > 0 { @next = to }
    }
    :set_border(border) => @border = border
  }
}
