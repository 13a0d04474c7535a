# pixelarray
This package lets you try routines that find defects in display panels. It emulates an invented machine that has a one-bit processor, or *cell*, for each pixel. A controller sends every instruction to all the cells at once, and each cell can read its four neighbors through its *links*. Your program marks the cells that look wrong.

You give the package a program and a camera's frame. It returns the marked cells, or a report on the defects that they make, and the number of cycles that the program took. Only Stet programs can import it.

## From a frame to a grade
Add the package to your project with `stet add DIR factory/pixelarray`, where DIR is this folder. Then save this program as src/main.stet, and run it with `stet run src/main.stet`. It marks the pixels of brightness 128 or more, lists the defects that they make, and grades the panel.

```stet
import factory/pixelarray { Grid, find_defects, mark }
import factory/pixelarray/instruction { Formula, assemble, own }
import factory/pixelarray/truth { a }

fn main() {
  words = assemble([:store(mark, Formula(a, own(7)))])
  frame: List<u8> = [0, 200, 0, 0, 130, 255, 0, 0, 0, 0]
  found = find_defects(words, Grid(5, 2, frame), max_cycles: 1000, gap: 1)
  Console.print("{found.report.marked} cells in {found.cycles} cycle")  // "3 cells in 1 cycle"

  // "cluster of 2 at 1, 0, up to 255" and then "point of 1 at 4, 0, up to 130"
  for defect in found.report.defects {
    place = "{defect.first.x}, {defect.first.y}"
    brightest = defect.levels.greatest
    Console.print("{defect.kind().name} of {defect.size} at {place}, up to {brightest}")
  }

  // "too many: cluster". A kind that's left out has no limit, so give all four.
  match found.report.grade(points: 2, clusters: 0, lines: 0, blobs: 0) {
    :passed => Console.print("passed")
    :failed(kinds) => for kind in kinds { Console.print("too many: {kind.name}") }
  }
}
```

The machine's program has one instruction, which copies bit 7 of each cell's brightness to its `mark` bit. The frame has a byte for each pixel, row by row. Marked cells that touch make one defect, and `gap: 1` also joins those that have one pixel between them. `grade` takes the most defects that you allow of each kind.

demo/routines.stet has three fuller routines to copy, and you choose the numbers that each takes. To see them at work, run `stet build demo/main.stet -o tmp/demo && tmp/demo` in this folder.

| Routine | What it marks | What it misses |
|-|-|-|
| `find_stuck_pixels` | A pixel that's brighter, or darker, than all four of its neighbors by more than `margin` (40 in the demo). | Neighbors that are stuck at about the same level, such as a pair, a row or a patch. |
| `find_bright_pixels` | Every pixel that's brighter than `level` (235). | Anything at or below that level. |
| `find_stains` | A connected patch that's darker than `fringe` (125), if one of its pixels is darker than `core` (70). | A dim patch of any size that has no such pixel. |

### Four warnings
- **Each new panel needs a new machine.** `find_defects` and `inspect` make one for you. If you keep a `Machine` and load another frame into it, it still has the last panel's marks, carry and activity.
- **The demo's routines miss neighboring pixels that are stuck at one level from 70 to 235,** even when all three are run. On a gray panel they mark nothing for two neighboring pixels at 90, or for a whole row at 90 or 235, and that panel passes.
- **A kind that's left out of a grade has no limit.** A panel that's one great blob passes `grade(points: 2, clusters: 0)`, so give all four.
- **Some loops take 500 times as long as others, or more.** Have each pass take the same steps, ask the cells for one to eight responses, and follow at most four links each way. [Slow loops](#slow-loops) has the details.

## What's proved and what's only tested
What's *proved* has been checked by Stet's prover for every input. What's *tested* has been tried on many.

It's proved that a program that's empty, has a word that isn't an instruction or jumps beyond its end is refused, and that a run never takes more cycles than you allow. Given the marked cells, it's proved that each is counted in exactly one defect, that each defect's size, place and kind are right, and that the grade follows your limits.

**That a whole run gives the right marks and cycle count is only tested** (rule 5 in NOTES.md), and so is handing those marks to the report. The tests compare the package with a plain machine that runs one cell at a time, on random programs and frames, and find planted defects on 8K panels. Nothing is proved about speed or memory, and it isn't proved that a call never panics. [The full lists](#the-proofs-and-tests-in-full) are at the end of this page.

## The machine
Each cell has 48 memory bits, a carry and an activity flag. It starts active, with its brightness in bits 0 to 7, lowest bit first, and everything else zero. It's marked if bit 47, which is `mark`, is set when the program ends.

A cell computes a *formula*, which is any function of two operands, `a` and `b`, and its own `carry`. An operand is a memory bit of the cell itself or of a neighbor: `own(bit)`, `north(bit)`, `east(bit)`, `south(bit)` or `west(bit)`. North is the row above. All cells read before any cell writes, and a link that leads off the grid reads the border value. An inactive cell keeps its memory and carry and never responds, though its neighbors can still read it.

`Formula(table, a, b)` takes the function as a truth table, and then its operands. You may leave one out, as in `Formula(~a, own(7))` or `Formula(b, b: own(7))`, but **`assemble` refuses an instruction that depends on an operand that was left out.** A table depends on an operand if changing that operand alone can change its value, however the table was written, and both tables of `store_and_carry` count. An operand that you give is never refused. One that's left out is `none` in the Formula, and `own(0)` in the word and in what `decode` returns. So a decoded instruction names both of its operands, even if you then edit its table.

| Opcode | Instruction | What it does |
|-|-|-|
| 0 | `halt` | Ends the run, as reaching the end of the program does. |
| 1 | `store(bit, formula)` | Active cells store the formula's value. |
| 2 | `set_carry(formula)` | Active cells set their carry to it. |
| 3 | `store_and_carry(bit, formula, table)` | Active cells store it, and take their new carry from a second table of the same inputs. |
| 4 | `activate(formula)` | Every cell, active or not, sets its activity flag to it. |
| 5 | `jump_if_any(formula, address)` | Jumps if any cell responds, which it does if it's active and the formula is true. |
| 6 | `jump_if_none(formula, address)` | Jumps if no cell responds. |
| 7 | `jump(address)` | Jumps. An address is a word's position from 0, or the program's size for its end. |
| 8 | `set_counter(count)` | Sets the controller's one counter, which is 0 when a run starts. |
| 9 | `repeat(address)` | Takes one from the counter unless it's 0, and jumps if it's still above 0. |
| 10 | `set_border(value)` | Replaces the border value that the caller chose, for the rest of the run. |

An instruction that has a formula is sent to the cells, and is called a *step*. Every instruction takes one cycle, whatever the grid's size. Loading grids and reading results take none. A word has 64 bits, and its layout is at the top of instruction.stet.

## Calls
| Call | What it does |
|-|-|
| `Grid(width, height, brightness)` | Borrows a byte for each pixel, row by row. It fails with `BadGrid` if the sizes don't agree or there are no pixels. |
| `inspect(words, grid, max_cycles, border)` | Runs a program on a new machine. It fails with `BadProgram` if the program is empty, or any word isn't an instruction or jumps beyond the end, and with `OutOfCycles` if the program needs more than `max_cycles`. The border is false if you leave it out. |
| `find_defects(words, grid, max_cycles, border, gap, levels, max_listed, area)` | Runs a program as `inspect` does, and fails as it does. It returns a defect `report` on the marked cells, and the `cycles`. |
| `Machine(grid)` | Makes a machine whose cells keep their memory, carry and activity from one run to the next. |
| `machine.run(words, max_cycles, border)` | Runs a program and returns its cycles, or fails as `inspect` does. After `OutOfCycles`, the cells are as the last cycle left them, so you can look inside a routine. |
| `machine.load(grid, start)` | Puts another grid in eight bits of every cell, such as a reference frame or the high bytes of a deeper one. It fails with `WrongSize` if its shape differs. Nothing else changes, not even the marks, carry or activity. |
| `machine.read(start)`, `machine.cells_with(bit)` | Return eight bits of each cell as bytes, or the cells in which a bit is set. |
| `machine.defects(bit, gap, levels, max_listed, area)` | Returns a defect report on the cells in which a bit is set. It changes nothing and takes no cycles, and works after `OutOfCycles` too. |
| `report.grade(points, clusters, lines, blobs)` | Grades a defect report by the most defects allowed of each kind. |
| `instruction.assemble`, `encode` and `decode` | Convert between instructions and words. The first two fail with `instruction.MissingOperand`, as in "instruction 1 depends on operand b, which was left out". Its `operand` is `:a` or `:b`, and from `assemble` its `at` is the instruction's position, from 0. |

This program uses `inspect` to list each lit pixel whose neighbors to the west and east are both dark:

```stet
import factory/pixelarray { Grid, inspect, mark }
import factory/pixelarray/instruction { Formula, assemble, east, own, west }
import factory/pixelarray/truth { a, b }

fn main() {
  words = assemble([
    :activate(Formula(a, own(7))),  // Bit 7 is set where the brightness is 128 or more.
    :store(mark, Formula(~(a | b), west(7), east(7))),
  ])

  frame: List<u8> = [10, 250, 12, 9, 240, 245, 11, 230]
  report = inspect(words, Grid(4, 2, frame), max_cycles: 1000, border: false)
  for cell in report.marked { Console.print("{cell.x}, {cell.y}") }  // "1, 0" and then "3, 1"
  Console.print("{report.cycles} cycles")  // "2 cycles"
}
```

## Defect reports
A cell is marked if its bit is set, whether or not it's active. Two marked cells are *joined* if their columns differ by at most `gap` + 1, and their rows do too. The gap is from 0 to 100, and 0 if you leave it out. A *defect* is a marked cell and all that are joined to it, directly or through others. Nothing joins around the grid's edges or through the border.

| A defect's | Is |
|-|-|
| `size` | The number of its marked cells. |
| `first` | Its first cell, reading row by row. |
| `box` | Its least and greatest column and row: `left`, `top`, `right` and `bottom`. |
| `levels` | The `least`, the `greatest` and the `sum` of its cells' levels. A level is the byte in eight memory bits, as the last run or load left them. They start at the bit that you pass as `levels`, from 0 to 40, or else at bit 0. |
| `kind()` | `:point` for one cell, and `:cluster` for 2 to 15. Anything larger is a `:line` if its box's longer side is at least 16 pixels and its size is at most four times that side, and otherwise a `:blob`. |

A report's `defects` are listed largest first, and equal ones by their first cells, row by row. `marked` is the number of marked cells, and `counts` has the numbers of `points`, `clusters`, `lines` and `blobs`. With `max_listed`, the list has only its first so many, which may be 0. The numbers still cover every defect, so the grade is the same.

To look at one place, pass an `area`, as in `area: Bounds { left: 3, top: 0, right: 5, bottom: 3 }`, with `Bounds` imported from the package. All four sides are inside it, and it may reach beyond the frame or lie wholly off it. The list then has just the defects that have a marked cell there, or the first `max_listed` of those. Each is listed whole, even if most of it is outside, and its coordinates still count from the frame's corner. **`marked`, `counts` and the grade still cover the whole panel.**

`grade` returns `:passed`, or else `:failed` with each kind that's over its limit, in the order point, cluster, line, blob. A kind that you leave out has no limit.

A gap out of range, a negative limit, a bit outside the memory or an area whose least column or row is beyond its greatest stops the build if the numbers are written in the call. Otherwise the call panics before anything runs. To test a number from outside first, use `Gap.of(n)`, `Limit.of(n)`, `ByteStart.of(n)`, `instruction.Bit.of(n)` or `Area.of(bounds)`, which return none if it's out of range.

## Speed
A production lot (bench/lot.stet) takes about 2.1 ms a frame on four cores with AVX-512, and 3.5 ms with AVX2. It has 200 noisy frames, mostly 4K, and runs 277 words on each for 1,300 cycles on average. Beyond the frames themselves it peaks at about 75 MB, which is for an 8K frame with its reference.

These are the best times from bench/main.stet, which runs `inspect` on one frame again and again.

| Program | 1920 × 1080 | 3840 × 2160 | 7680 × 4320 |
|-|-:|-:|-:|
| Stuck pixels, 106 cycles | 0.12 ms | 0.33 ms | 1.1 ms |
| A stain, 331 to 1,247 cycles | 0.13 ms | 0.6 ms | 2.1 ms |
| Additions in every cell, 452 cycles | 1 ms | 2.6 ms | 9 ms |
| A loop that changes every cell, 601 cycles | 4 ms | 15 ms | 70 ms |
| Stuck pixels, one cell at a time on one core | 3,000 ms | | |

With defect reports, the lot takes about 1.2 times as long as with lists of marks, or 1.3 times with a gap of 100. These reports are on ruined 8K panels (bench/ruined.stet), and their memory includes the frame's own 33 MB.

| What's marked | Time | Peak memory |
|-|-:|-:|
| Every cell | 0.3 s | 46 MB |
| 8,294,400 points, with 3 listed | 0.4 s | 50 MB |
| The same, with a small area listed | 0.4 s | 50 MB |
| The same, with all of them listed | 0.5 to 1.1 s | 634 MB |
| Checks, stripes or noise, with a gap of 0, 1 or 100 | 0.3 to 0.9 s | up to 390 MB |

A defect that's listed takes 72 bytes, and twice that while the list is sorted, so set `max_listed` or a small `area` if a panel may be ruined. The whole frame is still grouped, so an area only saves the cost of the list.

### Slow loops
A loop is fast if each pass takes the same steps, asks for one to eight responses with at most 1,024 steps before each, and follows at most four links in any one direction. It doesn't matter how its jumps are written, or what the still parts of the panel show, and a pass may have a counted loop inside it. Such a loop visits the whole frame while it gets under way, usually a few times, and after that only the parts where something is changing.

**Any other loop** may visit the whole frame for each response, and again for every four links. Each visit takes 1 to 2 ms at 8K, so the cost is the frame's size times the number of passes, however little is changing. To keep a loop fast:
- Follow at most four links each way in a pass, and take more passes. Count those of an inner loop each time around, and those of a jump's formula.
- Ask for at most eight responses in a pass. A longer inner loop is a loop of its own, which has to get under way again whenever the outer one takes other steps.
- If a loop only counts its passes, add a response, such as `jump_if_none(Formula(one), end)`. That took 7,680 passes on the specks below from 3 s to 0.01 s.
- Choose between steps with `activate`, and not with a jump inside the loop.

These loops (bench/growth.stet) grow the marks along a line on an 8K frame. Each *grow* follows one link in each direction.

| A pass has | 7,680 pixels, among 3,311 specks | A track of 280,764 pixels |
|-|-:|-:|
| Three grows and an early exit | 0.015 s | 0.25 s |
| Three grows with a response to each, written out or counted | 0.015 to 0.025 s | 0.3 to 0.5 s |
| Four grows and a response | 0.01 s | 0.35 s |
| Five grows and a response | **4 to 6 s** | **130 to 160 s** |

### Two other things are slow
- **Many short runs repeat work.** `read` and `cells_with` don't keep what they compute, and a run doesn't know what the next will need. Stepping through the stuck-pixel routine at 4K takes 11 ms. A thousand additions at 4K take 0.5 s as one loop, 2 s as separate runs that each ask for a response, and 4 s with `cells_with` after each.
- **A grid that's only a few cells high or wide** wastes most of each window. A 4K frame's pixels in one row take about 50 times the time and 40 times the memory.

## How the engine works
AGENTS.md says how the code, the tests and the benchmarks are laid out.

- **Steps are compiled, and not run one by one.** Each step adds *gates* to a graph (src/graph.stet), where a gate is a function of up to three bits of a cell or its neighbors. The graph is only computed when the controller needs a response, you ask for a result, or it has grown too large or followed too many links. Gates that nothing needs are never computed, though their cycles are counted.
- **The grid is cut into *tiles*,** which are shared among the cores. A tile is computed in a *window* of 64 by 128 cells, which includes a *margin* of four cells on every side for its links to read. A window has 64 cells in each host word, and stays in a core's fastest cache.
- **A whole routine runs on one tile at a time.** Its gates become a *kernel*, which is a list of operations on windows (src/kernel.stet). A result that's kept becomes a *plane*, which is one stored bit for every cell.
- **Tiles with no defect take a *shortcut*** (src/shortcut.stet). A few are sampled for gates that are all zeros or all ones, and a shorter kernel assumes those. It checks them in every tile, and one that differs gets the full kernel.
- **A fast loop lets still tiles *sleep*** (src/repetition.stet). The engine guesses the loop from its last steps, and runs it in *rounds* of a few passes. A round only visits the tiles that are near a change.
- **Little is stored.** `inspect` reads your grid in place, a plane takes no space in a tile where it's all zeros, and a Machine leaves out the bits of a frame that are the same all over a window. However long it has run, a Machine keeps at most 74 bits a cell between runs, not counting the windows' margins and unused parts.
- **A report groups the marks in one pass down the grid** (src/grouper.stet). Levels are only computed in the tiles that have marks.

## The proofs and tests in full
### Proved
Each stage below is proved by itself, and the code that joins the stages isn't.

**Programs and cycles**
- `encode` and `assemble` refuse exactly the instructions that depend on an operand that was left out. They name such an operand, and `assemble` names its instruction. In one that's accepted, a missing operand can't change either table's value.
- Every instruction's word decodes back to it, with `own(0)` for a missing operand, and no other word does. What `decode` returns encodes to the same word. `assemble` keeps the order.
- A program is accepted exactly when it has words, all of them decode and no jump leads beyond its end. One that's refused changes nothing. Other damage isn't noticed: a zeroed word is a `halt`, and a program that was cut short may still run.
- The controller gets your whole program, border and `max_cycles`. Given the cells' responses, it jumps, counts, halts and sets the border as the table of instructions says, and sends one step for each instruction that's for the cells.
- A run reports just the cycles that it took, and never takes more than `max_cycles`. It succeeds exactly if the program has ended, and otherwise fails once all its cycles are spent.
- A grid is accepted, unchanged, exactly when it has pixels and one brightness for each. `load` refuses just those of another shape, and then changes nothing.

**Defect reports,** for the cells, levels, gap, limit and area that the grouping is given (`Grouper.finish`)
- Every marked cell is in exactly one defect, and two share a defect exactly when a chain of joins links them.
- A defect's size, first cell, box, levels and kind are those of just its own cells.
- A report's numbers cover every defect. Its list has just those with a marked cell in the area, if there is one, in order, or the first `max_listed` of them.
- A grade names exactly the kinds that are over their limits, in order, and is a pass exactly if there are none.

**The gates that a step is turned into** (`Registers.apply`)
- A cell computes its formula from the bits that it and its neighbors had before the step, and reads the border off the grid. The value goes just where the table of instructions says.
- An inactive cell keeps its memory and its carry. A cell responds exactly if it's active and the formula is true.
- Dropping unused gates changes no value. Nor does replacing gates with their stored results, if those were computed rightly.

**Parts of computing those gates**
- Every cell belongs to exactly one tile, and a gate only depends on stored cells within a margin's distance.
- Each operation that computes a truth table is right for the whole window, unless it's told to write partly over one of its inputs.
- Once a window has been made ready for links, each that stays in the window reads the neighbor, or the border if that's off the grid. The kernel is told exactly which cells are off the grid, at any width.
- A plane's window has the right cells from all eight neighboring tiles, if its margin is asked for and the stored tiles have blank margins, as each has when it's made.
- A tile is noted as responding exactly when the kernel's output is true of one of its own cells, and only those cells are stored.
- Outside a loop or as one starts, a tile is only skipped if all its results are zeros. When cells change in a loop, the search for nearby tiles finds every one that has such a cell in its window.
- A shortcut's check sees exactly the values in its region, which is the window's cells that are on the grid and whose links stay in the window.

### Only tested
- **Words:** that each opcode and field is where this page and instruction.stet say, and the wording of a refusal.
- **Kernels:** that their operations compute the graph's gates, make a window ready before a link reads it, and fetch a margin where it's needed.
- **Loops:** guessing their steps, which are fast, their first round, which tiles sleep and wake, and the responses of those that are asleep.
- **Shortcuts:** which gates have to be checked, and in which region.
- **The code between the stages:** that a step has its instruction's formula and border and reaches the cells, sharing tiles among threads, and gathering their results.
- **Loading and reading:** splitting frames into bits, joining them again, listing the marked cells, and giving the grouping those cells, their levels and your arguments. That it gets the cells in order is checked on every call.
- **Memory:** that only unused frames and planes are freed, and that what's kept stays within its bound.

Runs are compared with tests/plain.stet, and reports with tests/plain_defects.stet, at sizes around the edges of tiles. The scripts in test/ do that on larger grids and real threads, check the production lot, and run this page's first example. Indexes and sizes within the engine are checked at run time. The times and the memory above were measured by hand.
