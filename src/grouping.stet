// What it means for marked cells to be grouped into defects. Only claims use this module. It
// mustn't share its logic with the code, or one slip could change both.

part proofs/grouping

import ./area { Area }
import ./defect { Defect }
import ./grid { Cell }
import ./report { Finding }

pub spec data Mark { x: Int, y: Int, level: Int }

// Whether a list of marks is an earlier one, and then a run of cells that have these levels.
pub spec fn adds_run(marks: [Mark], earlier: [Mark], first: Cell, levels: [u8]) -> Bool {
  marks.size == earlier.size + levels.size
    and earlier.is_prefix_of(marks)
    and every i in earlier.size..marks.size {
      marks[i]
        == Mark { x: first.x + i - earlier.size, y: first.y, level: levels[i - earlier.size] }
    }
}

// `radius` is one more than the gap.
pub spec fn are_joined(one: Mark, other: Mark, radius: Int) -> Bool {
  -radius <= one.x - other.x <= radius and -radius <= one.y - other.y <= radius
}

// Positions in a list of marks.
pub spec data Chain { stops: List<Int> }

pub spec fn Chain.links(self, marks: [Mark], radius: Int, from: Int, to: Int) -> Bool {
  @stops.first() == from
    and @stops.last() == to
    and (every stop in @stops { 0 <= stop < marks.size })
    and every k in 1..@stops.size { are_joined(marks[@stops[k - 1]], marks[@stops[k]], radius) }
}

pub spec fn are_linked(marks: [Mark], radius: Int, from: Int, to: Int) -> Bool {
  opaque

  any chain: Chain { chain.links(marks, radius, from, to) }
}

// The defect that a mark is in. An open one goes by its label, and a closed one by its position.
pub spec type Owner = open(Int) | closed(Int)

// Whether a defect has the size, first cell, box and levels of just the marks that have one owner.
pub spec fn measures(defect: Defect, marks: [Mark], owners: [Owner], owner: Owner) -> Bool {
  opaque

  (first, box, levels) = (defect.first, defect.box, defect.levels)
  owners.size == marks.size
    and defect.size == owners.count_of(owner)
    and levels.sum == level_sum(marks, owners, owner, marks.size)
    and (every i, mark in marks {
      if owners[i] == owner { covers(defect, mark) }
    })
    and (any i, mark in marks {
      owners[i] == owner and mark.x == first.x and mark.y == first.y
    })
    and (any i, mark in marks { owners[i] == owner and mark.x == box.left })
    and (any i, mark in marks { owners[i] == owner and mark.y == box.top })
    and (any i, mark in marks { owners[i] == owner and mark.x == box.right })
    and (any i, mark in marks { owners[i] == owner and mark.y == box.bottom })
    and (any i, mark in marks { owners[i] == owner and mark.level == levels.least })
    and (any i, mark in marks { owners[i] == owner and mark.level == levels.greatest })
}

spec fn covers(defect: Defect, mark: Mark) -> Bool {
  (mark.y > defect.first.y or (mark.y == defect.first.y and mark.x >= defect.first.x))
    and defect.box.left <= mark.x <= defect.box.right
    and defect.box.top <= mark.y <= defect.box.bottom
    and defect.levels.least <= mark.level <= defect.levels.greatest
}

// The sum of the levels that one owner has among the first so many marks.
spec fn level_sum(marks: [Mark], owners: [Owner], owner: Owner, count: Int) -> Int {
  if count <= 0 or count > marks.size or count > owners.size { return 0 }
  level_sum(marks, owners, owner, count - 1)
    + if owners[count - 1] == owner { marks[count - 1].level } else { 0 }
}

// With no area, every mark is inside.
pub spec fn is_inside(mark: Mark, area: Area?) -> Bool {
  if area is some(box) {
    box.left <= mark.x <= box.right and box.top <= mark.y <= box.bottom
  } else {
    true
  }
}

// Whether any of the marks that have one owner is inside the area.
pub spec fn enters(area: Area?, marks: [Mark], owners: [Owner], owner: Owner) -> Bool {
  opaque

  owners.size == marks.size
    and any i, mark in marks { owners[i] == owner and is_inside(mark, area) }
}

// Whether two marks only share an owner if a chain of joins links them.
pub spec fn is_chained(marks: [Mark], radius: Int, owners: [Owner]) -> Bool {
  opaque

  every i, one in owners {
    every j, other in owners {
      if one == other { are_linked(marks, radius, i, j) }
    }
  }
}

// Whether any two of the first so many marks share an owner if they're joined.
pub spec fn keeps_joins(marks: [Mark], radius: Int, owners: [Owner], count: Int) -> Bool {
  owners.size == marks.size and every i, one in marks {
    every j, other in marks {
      if i < count and j < count and are_joined(one, other, radius) { owners[i] == owners[j] }
    }
  }
}

// Whether a mark of one owner is joined to a mark of another.
pub spec fn touch(marks: [Mark], radius: Int, owners: [Owner], one: Owner, other: Owner) -> Bool {
  owners.size == marks.size and any i, first in marks {
    any j, second in marks {
      owners[i] == one and owners[j] == other and are_joined(first, second, radius)
    }
  }
}

pub spec data Grouping { findings: List<Finding>, owners: List<Owner> }

// Each mark is in one of the defects, each defect measures just its own marks, and two marks share
// one exactly when a chain of joins links them. Those that have a mark in the area are wanted.
pub spec fn Grouping.is_right_for(self, marks: [Mark], radius: Int, area: Area?) -> Bool {
  opaque

  @owners.size == marks.size
    and (every owner in @owners { owner is :closed(at) and 0 <= at < @findings.size })
    and (every at, found in @findings { measures(found.defect, marks, @owners, :closed(at)) })
    and (every at, found in @findings {
      found.is_wanted == enters(area, marks, @owners, :closed(at))
    })
    and every i, one in @owners {
      every j, other in @owners { (one == other) == are_linked(marks, radius, i, j) }
    }
}
