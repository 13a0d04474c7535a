# pixelarray
An emulator for a grid of one-bit processors, one for each pixel of a display panel, on which you can try routines that find defects. Give it program words and a brightness grid, and it returns the marked cells and the number of cycles. It computes 64 cells in each host word.

Add it to a Stet project with `stet add DIR factory/pixelarray`, where DIR is this folder. This program marks each lit pixel whose neighbors to the west and east are both dark:

```stet
import factory/pixelarray { Grid, inspect, mark }
import factory/pixelarray/instruction { Formula, assemble, east, own, west }
import factory/pixelarray/truth { a, b }

fn main() {
  words = assemble([
    :activate(Formula(a, own(7))),  // Bit 7 is set where the brightness is 128 or more.
    :store(mark, Formula(~(a | b), west(7), east(7))),
  ])

  frame: List<u8> = [10, 250, 12, 9, 240, 245, 11, 230]
  report = inspect(words, Grid(4, 2, frame), max_cycles: 1000, border: false)
  for cell in report.marked { Console.print("{cell.x}, {cell.y}") }  // "1, 0" and then "3, 1"
  Console.print("{report.cycles} cycles")  // "2 cycles"
}
```

demo/routines.stet has two fuller routines to start from, for stuck pixels and for stains. To see them at work, run `stet build demo/main.stet -o tmp/demo && tmp/demo`.

## The machine
Each cell has 48 memory bits, a carry and an activity flag. It starts active, with its brightness in bits 0 to 7, lowest bit first, and everything else zero. It's marked if bit 47, which is `mark`, is set when the program ends.

A cell computes a *formula*, which is any function of two operands, `a` and `b`, and its own `carry`. An operand is a memory bit of the cell itself or of a neighbor: `own(bit)`, `north(bit)`, `east(bit)`, `south(bit)` or `west(bit)`. North is the row above. All cells read before any cell writes, and a link that leads off the grid reads the border value. An inactive cell keeps its memory and carry and never responds, though its neighbors can still read it.

| Opcode | Instruction | What it does |
|-|-|-|
| 0 | `halt` | Ends the run, as reaching the end of the program does. |
| 1 | `store(bit, formula)` | Active cells store the formula's value. |
| 2 | `set_carry(formula)` | Active cells set their carry to it. |
| 3 | `store_and_carry(bit, formula, table)` | Active cells store it, and take their new carry from a second table of the same inputs. |
| 4 | `activate(formula)` | Every cell, active or not, sets its activity flag to it. |
| 5 | `jump_if_any(formula, address)` | Jumps if any cell responds, which it does if it's active and the formula is true. |
| 6 | `jump_if_none(formula, address)` | Jumps if no cell responds. |
| 7 | `jump(address)` | Jumps. An address is a word's position from 0, or the program's size for its end. |
| 8 | `set_counter(count)` | Sets the controller's one counter, which is 0 when a run starts. |
| 9 | `repeat(address)` | Takes one from the counter unless it's 0, and jumps if it's still above 0. |
| 10 | `set_border(value)` | Replaces the border value that the caller chose, for the rest of the run. |

Every instruction takes one cycle, whatever the grid's size. Loading grids and reading results take none. A word has 64 bits, and its layout is at the top of instruction.stet.

## Calls
| Call | What it does |
|-|-|
| `Grid(width, height, brightness)` | Borrows a byte for each pixel, row by row. It fails with `BadGrid` if the sizes don't agree or there are no pixels. |
| `inspect(words, grid, max_cycles, border)` | Runs a program on a new machine. It fails with `BadProgram` if any word is damaged or jumps beyond the end, and with `OutOfCycles` if the program needs more than `max_cycles`. The border is false if you leave it out. |
| `Machine(grid)` | Makes a machine whose cells keep their state from one run to the next. |
| `machine.run(words, max_cycles, border)` | Runs a program and returns its cycles. After `OutOfCycles`, the cells are as the last cycle left them, so you can look inside a routine. |
| `machine.load(grid, start)` | Puts another grid in eight bits of every cell, such as a reference frame or the high bytes of a deeper one. It fails with `WrongSize` if its shape differs. |
| `machine.read(start)`, `machine.cells_with(bit)` | Return eight bits of each cell as bytes, or the cells in which a bit is set. |
| `instruction.assemble`, `encode` and `decode` | Convert between instructions and words. |

## Speed
A production lot (bench/lot.stet) takes about 2.1 ms a frame on four cores with AVX-512, and 3.5 ms with AVX2. It has 200 noisy frames, mostly 4K, and runs 277 words on each for 1,300 cycles on average. Beyond the frames themselves it peaks at about 75 MB, which is for an 8K frame with its reference.

- **Instructions are compiled, and not run one by one.** They build a graph of gates (src/graph.stet), which is only computed when the controller needs a response or you ask for a result. Gates that nothing reads are never computed, though their cycles are counted.
- **A whole routine runs on one tile at a time,** in a window of 64 by 128 cells that stays in a core's fastest cache (src/kernel.stet). The tiles are shared among the cores.
- **Tiles with no defect take a shortcut** (src/shortcut.stet). A few are sampled for gates that are all zeros or all ones, and a shorter kernel assumes those. It checks them in every tile, and one that differs gets the full kernel.
- **A loop only visits the tiles where something is changing** (src/repetition.stet). That's if each pass asks for a response, and follows at most four links in any one direction.
- **Little is stored.** `inspect` reads your grid in place, a computed bit takes no space in a tile where it's all zeros, and a Machine leaves out the bits of a frame that are the same all over a window.

These are the best times from bench/main.stet, which runs `inspect` on one frame again and again.

| Program | 1920 × 1080 | 3840 × 2160 | 7680 × 4320 |
|-|-:|-:|-:|
| Stuck pixels, 106 cycles | 0.12 ms | 0.33 ms | 1.1 ms |
| A stain, 331 to 1,247 cycles | 0.13 ms | 0.6 ms | 2.1 ms |
| Additions in every cell, 452 cycles | 1 ms | 2.6 ms | 9 ms |
| A loop that changes every cell, 601 cycles | 4 ms | 15 ms | 70 ms |
| Stuck pixels, one cell at a time on one core | 3,000 ms | | |

Two things are slow. `read` and `cells_with` don't keep what they compute, so looking at a bit after every instruction repeats work: stepping through the stuck-pixel routine at 4K takes 11 ms. And a grid that's only a few cells high or wide wastes most of each window.

## What's proved
- Every instruction's word decodes back to that instruction, and no other word does.
- A program is accepted exactly when all of its words decode and pass the test of their jump's range. One that's refused changes nothing. That the range ends at the program's end is only tested.
- The function that applies a truth table to a host word gives each of its 64 cells that cell's own entry. That it's given the right table and words is only tested.
- A run that succeeds never reports more cycles than `max_cycles`.
- A grid is accepted exactly when it has pixels, and one brightness for each.

## What's only tested
The rest of the machine is tested, and not proved: the graph, the kernels, links, tiles and their margins, shortcuts, loops, responses, jumps, cycle counts, loading and reading. That includes the machine's rules: that cells read before any writes, that inactive cells keep their state and don't respond, and that edges read the border at any width.

Each of those rules has tests of its own. Random programs, with and without loops and shortcuts, are also compared with a plain machine that runs one cell at a time (tests/plain.stet), at sizes around the edges of tiles. test/large.stet makes that comparison on larger grids and real threads, and for the production lot's routines, and finds planted defects on 8K panels. Indexes and sizes within the engine are checked at run time.
