# Notes

## Open questions
SPEC.md doesn't define the machine in detail, so these are choices that the owner may want to change.
- **Should a formula be refused if its table uses an operand that was left out?** Here that operand is `own(0)`, so `Formula(a | b, own(3))` reads bit 0 without warning.

## Rules that must always hold
1. Every cell reads its neighbors before any cell writes.
2. An inactive cell keeps its memory and its carry.
3. The controller sees a response exactly when an active cell responds. An inactive cell never counts.
4. A cell on an edge reads the chosen border value, whatever the grid's width. Nothing outside the grid responds or is marked.
5. Computing 64 cells in a word gives the same marks and cycle count as computing one cell at a time.
6. A program that's damaged is refused before it changes anything.
7. A run never takes more cycles than its caller allowed, and one that's cut short is never reported as finished.
8. The memory that's used has a bound that doesn't depend on the number of cycles or runs.

## Other rules
- A grid with no pixels is refused, since a frame that was lost mustn't pass as a panel with no defects.
- The instruction set is this package's own, and doesn't have to match another machine's.
- Only Stet programs can import the package.
