// The machine at its plainest, one cell at a time, for tests to compare the package with.
// It shares only the instructions' types with the package, and must stay that way.

import ../instruction { Formula, Instruction, Operand }

pub data Cell { memory: [Bool; 48], carry: Bool, is_active: Bool }
pub data Machine { width: Int, height: Int, cells: List<Cell> }

pub fn Machine.new(width: Int, height: Int, brightness: [u8]) -> Machine {
  require brightness.size == width * height

  blank = Cell { memory: [false; 48], carry: false, is_active: true }
  var machine = Machine { width, height, cells: List.filled(width * height, blank) }
  machine.load(brightness, 0)
  machine
}

pub fn Machine.load(edit self, bytes: [u8], start: Int) {
  for i, byte in bytes {
    for place in 0..8 { @cells[i].memory[start + place] = (byte >> place) & 1 == 1 }
  }
}

pub fn Machine.read(self, start: Int) -> List<u8> {
  @cells.map(cell => {
    var byte = u8(0)
    for place in 0..8 { byte |= u8(cell.memory[start + place]) << place }
    byte
  })
}

// Returns the cycles that the program took, or none if it needs more than max_cycles.
pub fn Machine.run(edit self, program: [Instruction], max_cycles: Int, first_border: Bool) -> Int? {
  var at = 0, counter = 0, border = first_border, cycles = 0
  while at < program.size {
    if cycles == max_cycles { return none }
    cycles += 1
    current = program[at]
    at += 1
    match current {
      :halt => break
      :store(bit, formula) => @write_memory(bit, @values(formula, border))
      :set_carry(formula) => @write_carry(@values(formula, border))
      :store_and_carry(bit, formula, table) => {
        values = @values(formula, border)
        @write_carry(@values(Formula { ..formula, table }, border))
        @write_memory(bit, values)
      }
      :activate(formula) => for i, value in @values(formula, border) { @cells[i].is_active = value }
      :jump_if_any(formula, to) => if @responders(formula, border) > 0 { at = to }
      :jump_if_none(formula, to) => if @responders(formula, border) == 0 { at = to }
      :jump(to) => at = to
      :set_counter(count) => counter = count
      :repeat(to) => {
        counter = max(counter - 1, 0)
        if counter > 0 { at = to }
      }
      :set_border(value) => border = value
    }
  }

  cycles
}

fn Machine.write_memory(edit self, bit: Int, values: [Bool]) {
  for i, edit cell in @cells {
    if cell.is_active { cell.memory[bit] = values[i] }
  }
}

fn Machine.write_carry(edit self, values: [Bool]) {
  for i, edit cell in @cells {
    if cell.is_active { cell.carry = values[i] }
  }
}

fn Machine.responders(self, formula: Formula, border: Bool) -> Int {
  var count = 0
  for i, value in @values(formula, border) {
    if value and @cells[i].is_active { count += 1 }
  }

  count
}

fn Machine.values(self, formula: Formula, border: Bool) -> List<Bool> {
  List.filled_by(@cells.size, i => {
    // An operand that was left out reads no memory.
    a = formula.a is some(given) and @operand(i, given, border)
    b = formula.b is some(given) and @operand(i, given, border)
    (formula.table >> (Int(a) + 2 * Int(b) + 4 * Int(@cells[i].carry))) & 1 == 1
  })
}

fn Machine.operand(self, i: Int, operand: Operand, border: Bool) -> Bool {
  var x = i % @width, y = i / @width
  match operand.link {
    :own => {}
    :north => y -= 1
    :east => x += 1
    :south => y += 1
    :west => x -= 1
  }

  if x < 0 or x >= @width or y < 0 or y >= @height { return border }
  @cells[y * @width + x].memory[operand.bit]
}
