# Reviews

## 2027-01-07, at 26cb8a2
I found no wrong mark, cycle count or report. I found one bug, in speed.

### Bug: some ordinary loops take minutes where a fraction of a second would do
These programs spread the marks from the cells with bit 7 through those with bit 6, until none changes. Each begins with `:store(mark, Formula(a, own(7)))` and `:activate(Formula(a, own(6)))`. GROW is the first three words of the loop in `grow` (bench/inspection.stet), NOTE is `:store(20, Formula(carry))`, and `c` is `Formula(carry)`.

- **Flat:** three times GROW and `:jump_if_none(c, 16)`, and then NOTE and `:jump(2)`.
- **Nested:** `:set_counter(3)`, GROW, `:jump_if_none(c, 10)`, `:repeat(3)`, NOTE and `:jump(2)`. The cells get just the same steps as from Flat.
- **Four** and **Five:** GROW that many times, and then `:jump_if_any(c, 2)`.

Both frames are 7680 by 4320, are 192 at (0, 0), and are 0 except as follows. I called `inspect` with a `max_cycles` of 10,000,000, in an optimized build on four cores with AVX-512.

- **A line and specks:** row 0 is 64, and each cell whose column and row are both 50 more than a multiple of 100 is 192.
- **A winding track:** each row 120k is 64, for k from 0 to 35. So are the 120 cells from there down, in the last column if k is even and in column 0 if it's odd.

| Frame | Marks, from each program | Flat | Nested | Four | Five |
|-|-:|-:|-:|-:|-:|
| A line and specks | 10,991 | 0.025 s | **8.8 s** | 0.010 s | **5.0 s** |
| A winding track | 280,764 | 0.25 s | **247 s** | 0.33 s | **158 s** |

Nested should take about as long as Flat. Each pass of its outer loop takes the same steps, asks for three responses and follows three links in each direction, so README.md says that it "only visits the tiles where something is changing". It took 350 and 1,000 times as long.

Five is one of README.md's other loops, which "can take 40 times as long". It took about 500 times as long as Four, for fewer cycles. A loop with nine responses in a pass, and one that only counts its passes, took 200 to 500 times as long as the usual one, on a crack among 3,000 specks.

It only reached minutes on the track, which is far longer than any defect in the production lot. Without the specks, the line takes 0.6 s with Nested and 0.3 s with Five.

### For the owner to decide
These look deliberate, but each can let a bad panel pass with no warning. The panel was 1920 by 1080 with every cell at 255, and the routine was `:activate(Formula(a, own(7)))` and `:store(mark, Formula(one))`, which marks all of it.

1. **Should a lost or damaged program be harder to run?** Only a word that doesn't decode, or a jump beyond the end, is refused. With no words, with just the first word, with the second word zeroed (that's `halt`), or with its lowest bit flipped, `find_defects` succeeds with no marks, and the panel passes with every limit at 0. Rule 6 in NOTES.md says that a damaged program is refused, and an empty grid is refused for just this harm.
2. **Should `load` leave the last frame's activity and marks?** A machine that ran the routine on a dark frame has no active cell. After it loads the lit frame, README.md's one-word routine marks nothing. The other way around, the dark frame gets all 2,073,600 of the lit one's marks. README.md says that cells keep their state between runs, but doesn't warn against using one machine for several panels.
3. **Should README.md's example give all four limits to `grade`?** Its `grade(points: 2, clusters: 0)` passes the wholly marked panel, which is one blob. The ticket asked that a kind that's left out have no limit, but callers will copy the example.

### What I tried
- About 125,000 random sessions of six runs each, against a model of my own, with builds for AVX-512 and without it. They had loops, masks, borders, runs that were cut short and overlapping loads, on grids from 1 by 1 to about 850 by 1,700, 10,900 wide and 23,400 high. About 1,500 were large enough to take shortcuts unforced. Cycles, all 48 bits and lists of marks agreed, and so did reports with random gaps, levels, limits and areas, against tests/plain_defects.stet.
- From a new project: README.md's two examples, areas at the ends of Int's range, off the frame and back to front, the largest limit, and 32 reports from tasks at once. I ran the demo too.
- Ruined 8K panels, with limits from none to 4,000,000 and with small areas. None took over 1.1 s, and the memory was as README.md says. A small area cost no more than a limit of 3.
- Thin grids, which README.md calls slow. A 4K frame's pixels in one row, every other one marked, took 1.5 s and about 740 MB.

## 2027-01-07, a second review, at a6e34c1
I found no wrong mark, cycle count or report. I found one more bug in speed. The code hasn't changed since the review above, so its bug and its questions are still open.

### Bug: a loop with an early exit is hundreds of times slower on a panel that gives the exit nothing to find
This routine spreads the marks as above, but stops early if they reach a cell whose two lowest bits are set. It has 15 words, with GROW and `c` as above.

| Word | Instruction |
|-|-|
| 0 | `:store(mark, Formula(a, own(7)))` |
| 1 | `:store_and_carry(20, Formula(a & b, own(0), own(1)), one)` |
| 2 | `:activate(Formula(a, own(6)))` |
| 3 | `:jump_if_none(c, 15)` |
| 4 to 12 | GROW, three times |
| 13 | `:jump_if_any(Formula(a & b, own(mark), own(20)), 15)` |
| 14 | `:jump(3)` |

I called `inspect` on the two frames above, in the same way, and on the line without its specks. Then I did so again with the cell (10, 4310) changed from 0 to 3. That cell is inactive and the marks never reach it, so the marks and the cycles are the same.

| Frame | Marks | Cycles | As it is | With that cell at 3 |
|-|-:|-:|-:|-:|
| A line alone | 7,680 | 30,724 | **4.1 s** | 0.017 s |
| A line and specks | 10,991 | 30,724 | **5.6 s** | 0.023 s |
| A winding track | 280,764 | 1,123,060 | **182 s** | 0.38 s |

The last two columns should be about the same. Each pass takes the same steps, asks for two responses and follows three links in each direction, so README.md says that the loop "only visits the tiles where something is changing". It took 240 to 480 times as long.

Unlike Nested, it has no inner loop, and whether it's slow depends on the panel, so try it separately after that bug is fixed. It's slow with four GROWs too, but not with two.

It only reached minutes on the track, but it shows on the production lot's frames too. I put words 3 to 14 in place of the lot's own loop, with the exit testing a bit that had been cleared. Six 8K frames from `frames.faulty`, each with a line, took 0.6 to 1.8 s each, against 5 to 10 ms with two GROWs.

### For the owner to decide
These look deliberate too, but each can let a bad panel pass with no warning.

4. **Should README.md say what the demo's routines miss?** It offers them "to start from, for stuck pixels and for stains". I ran the demo's program on a 1920 by 1080 panel at 195. It finds one pixel at 255. It marks nothing for two such pixels side by side, a whole row of them or a patch of 200 by 200, and the panel passes with every limit at 0. That's as the routine's comment says, since it only marks a pixel that stands out from all four neighbors. The lot's routines miss the pair and the row too, on a panel at 150.
5. **Should a decoded instruction be safe to edit?** I encoded and decoded `:store(mark, Formula(~a, west(7)))`, changed its table to `~(a | b)`, and put it in README.md's first example. It's accepted, and reads bit 0, which nobody named. On the 4 by 2 frame 10, 251, 12, 9, 240, 245, 11, 231, it marks (0, 1) and misses (1, 0) and (3, 1). That's the mistake that `MissingOperand` was added to stop. Its ticket let `decode` return `own(0)`, but rule 9 in NOTES.md makes no exception.

### What I tried
- Long lives for a machine, where the first review had six runs each: about 640 random sessions of 20 to 150 runs, against a new model of my own. The programs were made of sums, comparisons, growth and nested loops, with up to a few thousand words. Between runs I loaded frames, and copied the machine and went back to the copy. Cycles, the word at which a run was cut short, all 48 bits and the numbers of marks agreed, in builds with and without AVX-512 and with every guard kept. So did a few sessions in JavaScript and in Wasm. I couldn't build for ARM here.
- Twelve routines that an engineer might write, such as a distance map, hole filling, thinning, numbering the columns and finding each level in turn. All agreed with the model on a phone's frame. At 8K, numbering the columns took 7.6 s for 130,545 cycles, and the rest took under a second each.
- From a new project: frames of 70,001 by 70,003 and 16,384 by 300,000, which have more than 2^32 pixels, with known defects in their corners. Both were right, in under 4 s. Calls from a canceled task were right, and so were calls after others had been stopped for their time or memory. A bad limit, area or `max_cycles` that was worked out at run time was refused.
- 300,000 loads and runs on one machine peaked at 20 MB, against 18 MB for 30,000.
- 8K frames of combs, rings and diagonals, with gaps up to 100 and limits from 0 up. No report took over a second.
- Two assembled programs joined end to end. The second one's jumps aren't moved, and in my tries a run that took one ended in `OutOfCycles`.
