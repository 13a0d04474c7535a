// The demo's and the benchmarks' routines keep their words, however they're written.

import ../bench/growth
import ../bench/inspection
import ../demo/routines { Stuck, find_bright_pixels, find_stains, find_stuck_pixels }
import ../instruction { Instruction, assemble }

fn checksum(before: u64, words: [u64]) -> u64 {
  var sum = before
  for word in words { sum = (sum ^ (sum >> 32) ^ word) *% 0x100_0000_01b3 }
  sum
}

// Their tables are worked out as they run, and so is whether those depend on an operand.
test "the routines keep their words, for every margin and level" {
  var stuck = u64(0), stains = u64(0)
  for first in 0..256 {
    var program = List<Instruction>()
    for kind in Stuck.all { find_stuck_pixels(edit program, kind, u8(first)) }
    stuck = checksum(stuck, assemble(program))

    for second in 0..256 {
      program.clear()
      find_stains(edit program, u8(first), u8(second))
      stains = checksum(stains, assemble(program))
    }
  }

  expect (stuck, stains) == (2494601695805959257, 12906617961948297771)
}

fn checksum_of(programs: [List<Instruction>]) -> u64 {
  var sum = u64(0)
  for program in programs { sum = checksum(sum +% u64(program.size), assemble(program)) }
  sum
}

test "the routine for bright pixels keeps its words, for every level" {
  programs = List.filled_by(256, level => {
    var program = List<Instruction>()
    find_bright_pixels(edit program, u8(level))
    program
  })

  expect checksum_of(programs) == 3131508818221197524
}

test "the lot's routines keep their words, together and apart" {
  programs = [false, true].flat_map(has_reference => {
    inspection.each_routine(has_reference) + [inspection.whole_program(has_reference)]
  })

  expect checksum_of(programs) == 7563864221552443254
}

test "the long loops keep their words" {
  programs = [growth.flat, growth.nested]
    + [3, 4].map(grows => growth.early(grows))
    + [4, 5].map(grows => growth.strides(grows))
  expect checksum_of(programs) == 46424489879294726
}
