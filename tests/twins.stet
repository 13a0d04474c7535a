// Runs the package and the plain machine side by side.
//
// After every run and every load it compares the same things: all 48 bits of every cell, and the
// lists of cells for a few bits. A run's cycles are compared too.

import ../instruction { Bit, Formula, Instruction, assemble, own }
import ../pixelarray { ByteStart, Cell, Grid, Machine, OutOfCycles, mark }
import ../truth { a, carry, one }
import ./plain

pub data Twins { machine: Machine, model: plain.Machine }

pub type Difference = cycles | byte(ByteStart) | cells_with(Bit)

pub fn Twins.new(width: Int, height: Int, pixels: [u8]) -> Twins {
  Twins {
    machine: Machine(Grid(width, height, pixels)),
    model: plain.Machine(width, height, pixels),
  }
}

pub fn Twins.load(edit self, pixels: [u8], start: ByteStart) {
  @machine.load(Grid(@model.width, @model.height, pixels), start)
  @model.load(pixels, start)
  @compare_memory()
}

// Returns the cycles that the program took, or none if it ran out of them.
pub fn Twins.run(
  edit self,
  program: [Instruction],
  max_cycles: Size,
  border: Bool = false,
) -> Int? {
  cycles = some(@machine.run(assemble(program), max_cycles, border)) catch OutOfCycles(_) { none }
  if cycles != @model.run(program, max_cycles, border) { fail Difference.cycles }
  @compare_memory()
  cycles
}

// Brings each cell's activity and carry into its memory, where a test can see them.
const expose_flags: List<Instruction> = [
  :store(20, Formula(~a, own(20))),
  :activate(Formula(one)),
  :store(21, Formula(carry)),
]

// Compares each cell's activity and carry. That changes the cells, so a test does it last.
pub fn Twins.compare_flags(edit self) { _ = @run(expose_flags, expose_flags.size) }

// Listing cells is slow, so it's only done for the bits that programs write most.
const listed_bits: List<Bit> = [0, 1, 2, 3, 4, 5, mark]

fn Twins.compare_memory(self) {
  for start in 0..48 by 8 {
    if @machine.read(start) != @model.read(start) { fail Difference.byte(start) }
  }

  for bit in listed_bits {
    if @machine.cells_with(bit) != @model_cells(bit) { fail Difference.cells_with(bit) }
  }
}

fn Twins.model_cells(self, bit: Bit) -> List<Cell> {
  var cells = List<Cell>()
  for i, cell in @model.cells {
    if cell.memory[bit] {
      cells.push(Cell { x: i % @model.width, y: i / @model.width })
    }
  }

  cells
}
