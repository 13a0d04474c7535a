# Reviews

## 2027-01-07, at 26cb8a2
I found no wrong mark, cycle count or report. I found one bug, in speed.

### Bug: some ordinary loops take minutes where a fraction of a second would do
These programs spread the marks from the cells with bit 7 through those with bit 6, until none changes. Each begins with `:store(mark, Formula(a, own(7)))` and `:activate(Formula(a, own(6)))`. GROW is the first three words of the loop in `grow` (bench/inspection.stet), NOTE is `:store(20, Formula(carry))`, and `c` is `Formula(carry)`.

- **Flat:** three times GROW and `:jump_if_none(c, 16)`, and then NOTE and `:jump(2)`.
- **Nested:** `:set_counter(3)`, GROW, `:jump_if_none(c, 10)`, `:repeat(3)`, NOTE and `:jump(2)`. The cells get just the same steps as from Flat.
- **Four** and **Five:** GROW that many times, and then `:jump_if_any(c, 2)`.

Both frames are 7680 by 4320, are 192 at (0, 0), and are 0 except as follows. I called `inspect` with a `max_cycles` of 10,000,000, in an optimized build on four cores with AVX-512.

- **A line and specks:** row 0 is 64, and each cell whose column and row are both 50 more than a multiple of 100 is 192.
- **A winding track:** each row 120k is 64, for k from 0 to 35. So are the 120 cells from there down, in the last column if k is even and in column 0 if it's odd.

| Frame | Marks, from each program | Flat | Nested | Four | Five |
|-|-:|-:|-:|-:|-:|
| A line and specks | 10,991 | 0.025 s | **8.8 s** | 0.010 s | **5.0 s** |
| A winding track | 280,764 | 0.25 s | **247 s** | 0.33 s | **158 s** |

Nested should take about as long as Flat. Each pass of its outer loop takes the same steps, asks for three responses and follows three links in each direction, so README.md says that it "only visits the tiles where something is changing". It took 350 and 1,000 times as long.

Five is one of README.md's other loops, which "can take 40 times as long". It took about 500 times as long as Four, for fewer cycles. A loop with nine responses in a pass, and one that only counts its passes, took 200 to 500 times as long as the usual one, on a crack among 3,000 specks.

It only reached minutes on the track, which is far longer than any defect in the production lot. Without the specks, the line takes 0.6 s with Nested and 0.3 s with Five.

### For the owner to decide
These look deliberate, but each can let a bad panel pass with no warning. The panel was 1920 by 1080 with every cell at 255, and the routine was `:activate(Formula(a, own(7)))` and `:store(mark, Formula(one))`, which marks all of it.

1. **Should a lost or damaged program be harder to run?** Only a word that doesn't decode, or a jump beyond the end, is refused. With no words, with just the first word, with the second word zeroed (that's `halt`), or with its lowest bit flipped, `find_defects` succeeds with no marks, and the panel passes with every limit at 0. Rule 6 in NOTES.md says that a damaged program is refused, and an empty grid is refused for just this harm.
2. **Should `load` leave the last frame's activity and marks?** A machine that ran the routine on a dark frame has no active cell. After it loads the lit frame, README.md's one-word routine marks nothing. The other way around, the dark frame gets all 2,073,600 of the lit one's marks. README.md says that cells keep their state between runs, but doesn't warn against using one machine for several panels.
3. **Should README.md's example give all four limits to `grade`?** Its `grade(points: 2, clusters: 0)` passes the wholly marked panel, which is one blob. The ticket asked that a kind that's left out have no limit, but callers will copy the example.

### What I tried
- About 125,000 random sessions of six runs each, against a model of my own, with builds for AVX-512 and without it. They had loops, masks, borders, runs that were cut short and overlapping loads, on grids from 1 by 1 to about 850 by 1,700, 10,900 wide and 23,400 high. About 1,500 were large enough to take shortcuts unforced. Cycles, all 48 bits and lists of marks agreed, and so did reports with random gaps, levels, limits and areas, against tests/plain_defects.stet.
- From a new project: README.md's two examples, areas at the ends of Int's range, off the frame and back to front, the largest limit, and 32 reports from tasks at once. I ran the demo too.
- Ruined 8K panels, with limits from none to 4,000,000 and with small areas. None took over 1.1 s, and the memory was as README.md says. A small area cost no more than a limit of 3.
- Thin grids, which README.md calls slow. A 4K frame's pixels in one row, every other one marked, took 1.5 s and about 740 MB.
