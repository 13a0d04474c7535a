// The part of a panel whose defects are to be listed.

import ./defect { Bounds }

// It may reach beyond the frame, or lie wholly off it.
pub type Area = Bounds where it.left <= it.right and it.top <= it.bottom

pub fn overlaps(area: Area, box: Bounds) -> Bool {
  box.left <= area.right
    and area.left <= box.right
    and box.top <= area.bottom
    and area.top <= box.bottom
}
