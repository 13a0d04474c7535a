// The defects that are being put together. Each run of cells starts as a part with a label of its
// own, and parts are joined until their defect is closed and goes to the report.

import graph { UnionFind }
import ./defect { Defect, merged }
import ./grid { Cell }
import ./report { DefectReport, Limit, Tally }

pub type Parts {
  // A label is a position in this list. The labels of one defect make a set, and the least of them
  // has the whole defect.
  open: List<Defect> = [],
  sets: UnionFind = UnionFind(),
  closed: Tally,
}

pub fn Parts.new(max_listed: Limit?) -> Parts { Parts { closed: Tally(max_listed) } }

pub fn Parts.label_count(self) -> Size { @open.size }

// Starts a defect with a run of cells that have these levels, and returns its label.
pub fn Parts.begin(edit self, first: Cell, levels: [u8]) -> Size {
  @open.push(defect.of_run(first, levels))
  @open.size - 1
}

// Makes one defect of two, unless they already are. Both labels then stand for it.
pub fn Parts.join(edit self, label: Size, other_label: Size) {
  (one, other) = (@sets.find(label), @sets.find(other_label))
  if @sets.union(one, other) { @open[min(one, other)] = merged(@open[one], @open[other]) }
}

// Closes the defects that are wholly above a row, and gives each of the others a single label.
// Returns what has become of each label.
pub fn Parts.close_above(edit self, row: Int) -> List<Size?> {
  var kept = List<Defect>(), moved = List<Size?>()
  for label, part in @open {
    least = @sets.find(label)
    if least != label {
      moved.push(moved[least])
    } else if part.box.bottom < row {
      moved.push(none)
      @closed.add(part)
    } else {
      moved.push(kept.size)
      kept.push(part)
    }
  }

  (@open, @sets) = (kept, UnionFind())
  moved
}

// Reports the defects that have been closed.
pub fn Parts.report(take self) -> DefectReport { (take @closed).finish() }
