# Notes

## Rules that must always hold
1. Every cell reads its neighbors before any cell writes.
2. An inactive cell keeps its memory and its carry.
3. The controller sees a response exactly when an active cell responds. An inactive cell never counts.
4. A cell on an edge reads the chosen border value, whatever the grid's width. Nothing outside the grid responds or is marked.
5. Computing 64 cells in a word gives the same marks and cycle count as computing one cell at a time.
6. A program is refused before it changes anything if it has no words, a word that isn't an instruction, or a jump beyond its end. Other damage can't be seen, so every other program is accepted.
7. A run never takes more cycles than its caller allowed, and one that's cut short is never reported as finished.
8. The memory that's used has a bound that doesn't depend on the number of cycles or runs.
9. No instruction reads a memory bit that its author didn't name, in a way that can change a result. A decoded instruction counts as naming both of its operands, also after it's been edited.
10. An instruction's word never changes, and a program that's saved as words keeps its meaning.
11. Every marked cell is counted in exactly one defect, and two share a defect exactly when a chain of joins links them, on a grid of any size.
12. Asking a machine for a report changes nothing in it, and takes no cycles.
13. Limiting a report's list, to so many or to an area, changes neither its numbers nor its grade. An area lists a defect exactly if one of the defect's marked cells is in it, and lists it whole, so one that covers the frame gives the same report as no area.
14. Reports are cheap. The production lot takes at most twice as long with them as with lists of marks, and grouping any 8K frame, at any gap, takes seconds at most. A report on a small area takes about the time and memory of one that's limited to 3 defects, or less.
15. A loop that meets README.md's conditions only visits the tiles where something is changing, once it's under way, however its jumps are written and whatever the still parts of the panel show.

## Other rules
- A limit has no upper bound, whether it's for a report's list or for a kind in a grade.
- A box's sides count both of their ends, so one from column 0 to column 15 is 16 pixels long.
- If several words of a program are wrong, the refusal names the first, and comes before any cycle is counted.
- A load may overlap an earlier one, or the mark.
- If several operands are missing, the refusal names just one, from the first instruction that lacks any.
