# pixelarray
An emulator for a grid of one-bit processors, one for each pixel of a display panel, on which you can try routines that find defects. Give it program words and a brightness grid, and it returns the marked cells and the number of cycles. It computes 64 cells in each host word.

Add it to a Stet project with `stet add DIR factory/pixelarray`, where DIR is this folder. This program marks each lit pixel whose neighbors to the west and east are both dark:

```stet
import factory/pixelarray { Grid, inspect, mark }
import factory/pixelarray/instruction { Formula, assemble, east, own, west }
import factory/pixelarray/truth { a, b }

fn main() {
  words = assemble([
    :activate(Formula(a, own(7))),  // Bit 7 is set where the brightness is 128 or more.
    :store(mark, Formula(~(a | b), west(7), east(7))),
  ])

  frame: List<u8> = [10, 250, 12, 9, 240, 245, 11, 230]
  report = inspect(words, Grid(4, 2, frame), max_cycles: 1000, border: false)
  for cell in report.marked { Console.print("{cell.x}, {cell.y}") }  // "1, 0" and then "3, 1"
  Console.print("{report.cycles} cycles")  // "2 cycles"
}
```

demo/routines.stet has two fuller routines to start from, for stuck pixels and for stains. To see them at work, run `stet build demo/main.stet -o tmp/demo && tmp/demo`.

## The machine
Each cell has 48 memory bits, a carry and an activity flag. It starts active, with its brightness in bits 0 to 7, lowest bit first, and everything else zero. It's marked if bit 47, which is `mark`, is set when the program ends.

A cell computes a *formula*, which is any function of two operands, `a` and `b`, and its own `carry`. An operand is a memory bit of the cell itself or of a neighbor: `own(bit)`, `north(bit)`, `east(bit)`, `south(bit)` or `west(bit)`. North is the row above. All cells read before any cell writes, and a link that leads off the grid reads the border value. An inactive cell keeps its memory and carry and never responds, though its neighbors can still read it.

| Opcode | Instruction | What it does |
|-|-|-|
| 0 | `halt` | Ends the run, as reaching the end of the program does. |
| 1 | `store(bit, formula)` | Active cells store the formula's value. |
| 2 | `set_carry(formula)` | Active cells set their carry to it. |
| 3 | `store_and_carry(bit, formula, table)` | Active cells store it, and take their new carry from a second table of the same inputs. |
| 4 | `activate(formula)` | Every cell, active or not, sets its activity flag to it. |
| 5 | `jump_if_any(formula, address)` | Jumps if any cell responds, which it does if it's active and the formula is true. |
| 6 | `jump_if_none(formula, address)` | Jumps if no cell responds. |
| 7 | `jump(address)` | Jumps. An address is a word's position from 0, or the program's size for its end. |
| 8 | `set_counter(count)` | Sets the controller's one counter, which is 0 when a run starts. |
| 9 | `repeat(address)` | Takes one from the counter unless it's 0, and jumps if it's still above 0. |
| 10 | `set_border(value)` | Replaces the border value that the caller chose, for the rest of the run. |

Every instruction takes one cycle, whatever the grid's size. Loading grids and reading results take none. A word has 64 bits, and its layout is at the top of instruction.stet.

## Calls
| Call | What it does |
|-|-|
| `Grid(width, height, brightness)` | Borrows a byte for each pixel, row by row. It fails with `BadGrid` if the sizes don't agree or there are no pixels. |
| `inspect(words, grid, max_cycles, border)` | Runs a program on a new machine. It fails with `BadProgram` if any word is damaged or jumps beyond the end, and with `OutOfCycles` if the program needs more than `max_cycles`. The border is false if you leave it out. |
| `Machine(grid)` | Makes a machine whose cells keep their state from one run to the next. |
| `machine.run(words, max_cycles, border)` | Runs a program and returns its cycles. After `OutOfCycles`, the cells are as the last cycle left them, so you can look inside a routine. |
| `machine.load(grid, start)` | Puts another grid in eight bits of every cell, such as a reference frame or the high bytes of a deeper one. It fails with `WrongSize` if its shape differs. |
| `machine.read(start)`, `machine.cells_with(bit)` | Return eight bits of each cell as bytes, or the cells in which a bit is set. |
| `instruction.assemble`, `encode` and `decode` | Convert between instructions and words. |

## Speed
The grid is cut into bands of rows that fit in a core's cache. A band runs as many instructions as it can before it needs another band's results, the bands are shared among the cores, and one with no active cell is skipped. A memory bit takes no space until it's written. Each row starts a new word, so a very narrow grid wastes most of each word.

These are the best times from bench/main.stet, on four cores with AVX-512, and include loading the frame. Without AVX-512 they're up to two and a half times as long.

| Program | 1920 × 1080 | 3840 × 2160 | 7680 × 4320 |
|-|-:|-:|-:|
| Stuck pixels, 106 cycles | 0.5 ms | 1.7 ms | 10 ms |
| Additions in every cell, 451 cycles | 3 ms | 9 ms | 51 ms |
| Stuck pixels, one cell at a time on one core | 3,600 ms | | |

## What's proved
- Every instruction's word decodes back to that instruction, and no other word does.
- A program is accepted exactly when all of its words decode and pass the test of their jump's range. One that's refused changes nothing. That the range ends at the program's end is only tested.
- The loop that applies a truth table gives each cell of its mask that cell's own entry, and gives every other cell the value that it was told to keep.
- The loops for the east and west links move each bit by exactly one cell, even between words, and give the border value to the column that they're told is the edge.
- A run that succeeds never reports more cycles than `max_cycles`.
- A grid is accepted exactly when it has pixels, and one brightness for each.

## What's only tested
Those loops are only parts of the machine. That they're given the right planes, masks and edge columns is tested, and so are the north and south links, the batching of instructions, responses, jumps, cycle counts, loading and reading. So the machine's rules as a whole are tested, and not proved: that cells read before any writes, that inactive cells keep their state and don't respond, and that edges read the border at any width.

Each of those rules has tests of its own. Thousands of random programs are also compared with a plain machine that runs one cell at a time (tests/plain.stet), at widths around the multiples of 64. test/large.stet makes that comparison on real threads, and finds planted defects on 8K panels. Indexes and sizes within bands are checked at run time.
