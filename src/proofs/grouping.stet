part of grouping

// A defect's measures stay right while it has the same marks, whatever its owner is called.
pub proof fn still_measures(
  defect: Defect,
  earlier: [Mark],
  before: [Owner],
  was: Owner,
  marks: [Mark],
  owners: [Owner],
  owner: Owner,
) {
  about measures(defect, earlier, before, was), measures(defect, marks, owners, owner)

  require measures(defect, earlier, before, was)
  require earlier.is_prefix_of(marks), owners.size == marks.size, before.size == earlier.size
  require every i in 0..marks.size {
    (owners[i] == owner) == (i < earlier.size and before[i] == was)
  }

  claim measures(defect, marks, owners, owner)

  same_totals(earlier, before, was, marks, owners, owner, marks.size)
}

proof fn same_totals(
  earlier: [Mark],
  before: [Owner],
  was: Owner,
  marks: [Mark],
  owners: [Owner],
  owner: Owner,
  count: Int,
) {
  require earlier.is_prefix_of(marks), owners.size == marks.size, before.size == earlier.size
  require every i in 0..marks.size {
    (owners[i] == owner) == (i < earlier.size and before[i] == was)
  }

  require 0 <= count <= marks.size
  claim owners[..count].count_of(owner) == before[..min(count, earlier.size)].count_of(was)
  claim level_sum(marks, owners, owner, count)
    == level_sum(earlier, before, was, min(count, earlier.size))

  if count > 0 {
    same_totals(earlier, before, was, marks, owners, owner, count - 1)
  }
}

// Whether the marks of two owners have all gone to one of them, and no others have moved.
pub spec fn is_merge(
  owners: [Owner],
  before: [Owner],
  one: Owner,
  other: Owner,
  both: Owner,
) -> Bool {
  (both == one or both == other) and owners.size == before.size and every i in 0..owners.size {
    owners[i] == if before[i] == one or before[i] == other { both } else { before[i] }
  }
}

pub proof fn measures_both(
  whole: Defect,
  first: Defect,
  second: Defect,
  marks: [Mark],
  owners: [Owner],
  before: [Owner],
  one: Owner,
  other: Owner,
  both: Owner,
) {
  about measures(whole, marks, owners, both),
    measures(first, marks, before, one),
    measures(second, marks, before, other)

  require measures(first, marks, before, one), measures(second, marks, before, other)
  require one != other, is_merge(owners, before, one, other, both), whole.is_made_of(first, second)
  require before.size == marks.size

  claim measures(whole, marks, owners, both)

  added_totals(marks, owners, before, one, other, both, marks.size)
}

proof fn added_totals(
  marks: [Mark],
  owners: [Owner],
  before: [Owner],
  one: Owner,
  other: Owner,
  both: Owner,
  count: Int,
) {
  require one != other, is_merge(owners, before, one, other, both)
  require 0 <= count <= marks.size, before.size == marks.size
  claim owners[..count].count_of(both)
    == before[..count].count_of(one) + before[..count].count_of(other)
  claim level_sum(marks, owners, both, count)
    == level_sum(marks, before, one, count) + level_sum(marks, before, other, count)

  if count > 0 {
    added_totals(marks, owners, before, one, other, both, count - 1)
  }
}

pub proof fn measures_run(
  defect: Defect,
  earlier: [Mark],
  first: Cell,
  levels: [u8],
  marks: [Mark],
  owners: [Owner],
  owner: Owner,
) {
  require levels.size > 0, defect.is_run(first, levels), adds_run(marks, earlier, first, levels)
  require owners.size == marks.size
  require every i in 0..marks.size { (owners[i] == owner) == (i >= earlier.size) }
  claim measures(defect, marks, owners, owner)

  run_totals(earlier, first, levels, marks, owners, owner, marks.size)

  prove marks[earlier.size].x == first.x and marks[marks.size - 1].x == defect.box.right
}

proof fn run_totals(
  earlier: [Mark],
  first: Cell,
  levels: [u8],
  marks: [Mark],
  owners: [Owner],
  owner: Owner,
  count: Int,
) {
  require adds_run(marks, earlier, first, levels), owners.size == marks.size
  require every i in 0..marks.size { (owners[i] == owner) == (i >= earlier.size) }
  require 0 <= count <= marks.size
  claim owners[..count].count_of(owner) == max(count - earlier.size, 0)
  claim level_sum(marks, owners, owner, count) == levels[..max(count - earlier.size, 0)].sum()

  if count > 0 {
    run_totals(earlier, first, levels, marks, owners, owner, count - 1)
  }
}

// Whether a defect enters the area only depends on its marks, whatever its owner is called.
pub proof fn still_enters(
  area: Area?,
  earlier: [Mark],
  before: [Owner],
  was: Owner,
  marks: [Mark],
  owners: [Owner],
  owner: Owner,
) {
  about enters(area, earlier, before, was), enters(area, marks, owners, owner)

  require earlier.is_prefix_of(marks), owners.size == marks.size, before.size == earlier.size
  require every i in 0..marks.size {
    (owners[i] == owner) == (i < earlier.size and before[i] == was)
  }

  claim enters(area, marks, owners, owner) == enters(area, earlier, before, was)
}

pub proof fn either_enters(
  area: Area?,
  marks: [Mark],
  owners: [Owner],
  before: [Owner],
  one: Owner,
  other: Owner,
  both: Owner,
) {
  require is_merge(owners, before, one, other, both), before.size == marks.size
  claim enters(area, marks, owners, both)
    == (enters(area, marks, before, one) or enters(area, marks, before, other))
}

pub proof fn run_enters(
  area: Area?,
  earlier: [Mark],
  first: Cell,
  levels: [u8],
  marks: [Mark],
  owners: [Owner],
  owner: Owner,
) {
  require levels.size > 0, adds_run(marks, earlier, first, levels), owners.size == marks.size
  require every i in 0..marks.size { (owners[i] == owner) == (i >= earlier.size) }
  claim enters(area, marks, owners, owner)
    == if area is some(box) {
      box.top <= first.y <= box.bottom and first.x <= box.right and box.left < first.x + levels.size
    } else {
      true
    }

  // If any of the run's cells is inside, then the first that isn't left of the area is.
  skipped = if area is some(box) { max(box.left - first.x, 0) } else { 0 }
  prove if skipped < levels.size { marks[earlier.size + skipped].x == first.x + skipped }
}

pub proof fn ends_at_its_bottom(defect: Defect, marks: [Mark], owners: [Owner], owner: Owner) {
  require measures(defect, marks, owners, owner), owners.size == marks.size
  claim every i, mark in marks {
    if owners[i] == owner { mark.y <= defect.box.bottom }
  }

  claim any mark in marks { mark.y == defect.box.bottom }
}

proof fn chain_is_link(chain: Chain, marks: [Mark], radius: Int, from: Int, to: Int) {
  require chain.links(marks, radius, from, to)
  claim are_linked(marks, radius, from, to)
}

// Two chains make one, if the end of the first is joined to the start of the second.
proof fn bridge(marks: [Mark], radius: Int, from: Int, i: Int, j: Int, to: Int) {
  require 0 <= i < marks.size, 0 <= j < marks.size, are_joined(marks[i], marks[j], radius)
  require are_linked(marks, radius, from, i), are_linked(marks, radius, j, to)
  claim are_linked(marks, radius, from, to)

  prove every first: Chain {
    every second: Chain {
      if first.links(marks, radius, from, i) and second.links(marks, radius, j, to) {
        are_linked(marks, radius, from, to)
      }
    }
  } by {
    chain_is_link(Chain { stops: first.stops + second.stops }, marks, radius, from, to)
  }
}

pub proof fn chained_after_merge(
  marks: [Mark],
  radius: Int,
  owners: [Owner],
  before: [Owner],
  one: Owner,
  other: Owner,
  both: Owner,
) {
  require is_chained(marks, radius, before), touch(marks, radius, before, one, other)
  require is_merge(owners, before, one, other, both)

  claim is_chained(marks, radius, owners)

  prove every i, first in marks {
    every j, second in marks {
      every from in 0..marks.size {
        every to in 0..marks.size {
          if before[from] == before[i]
              and before[j] == before[to]
              and are_joined(first, second, radius) {
            are_linked(marks, radius, from, to)
          }
        }
      }
    }
  } by {
    bridge(marks, radius, from, i, j, to)
  }
}

proof fn linked_in_run(marks: [Mark], radius: Int, start: Int, from: Int, to: Int) {
  require 0 <= start <= from < marks.size, start <= to < marks.size, radius >= 1
  require every i in start + 1..marks.size { are_joined(marks[i - 1], marks[i], radius) }
  claim are_linked(marks, radius, from, to)
  decreases max(from - to, to - from)

  chain_is_link(Chain { stops: [to] }, marks, radius, to, to)
  if from != to {
    nearer = if from < to { to - 1 } else { to + 1 }
    linked_in_run(marks, radius, start, from, nearer)
    bridge(marks, radius, from, nearer, to, to)
  }
}

pub proof fn chained_after_run(
  marks: [Mark],
  earlier: [Mark],
  first: Cell,
  levels: [u8],
  radius: Int,
  owners: [Owner],
  before: [Owner],
) {
  require is_chained(earlier, radius, before), adds_run(marks, earlier, first, levels), radius >= 1
  require before.size == earlier.size, owners.size == marks.size, before.is_prefix_of(owners)
  require levels.size > 0
  require every i in 0..marks.size { (owners[i] == owners[earlier.size]) == (i >= earlier.size) }
  claim is_chained(marks, radius, owners)

  prove every i, one in owners {
    every j, other in owners {
      if one == other { are_linked(marks, radius, i, j) }
    }
  } by {
    if i >= earlier.size { linked_in_run(marks, radius, earlier.size, i, j) }
  }
}

// If joined marks always share an owner, so do the ends of a chain.
pub proof fn is_right(grouping: Grouping, marks: [Mark], radius: Int, area: Area?) {
  spec owners = grouping.owners

  require owners.size == marks.size, is_chained(marks, radius, owners)
  require every owner in owners { owner is :closed(at) and 0 <= at < grouping.findings.size }
  require every at, found in grouping.findings {
    measures(found.defect, marks, owners, :closed(at))
  }

  require every at, found in grouping.findings {
    found.is_wanted == enters(area, marks, owners, :closed(at))
  }

  require keeps_joins(marks, radius, owners, marks.size)

  claim grouping.is_right_for(marks, radius, area)
  claim report.defects_of(grouping.findings).sum(defect => defect.size) == marks.size

  prove every i, one in owners {
    every j, other in owners {
      every chain: Chain {
        if chain.links(marks, radius, i, j) { one == other }
      }
    }
  } by {
    has_one_owner(chain, marks, radius, owners, i, j, chain.stops.size - 1)
  }

  sizes_add_up(report.defects_of(grouping.findings), marks, owners, grouping.findings.size)
}

// Every mark is in a defect, and every defect has a mark.
pub proof fn wanted_if_inside(grouping: Grouping, marks: [Mark], radius: Int, area: Area?) {
  require grouping.is_right_for(marks, radius, area)
  claim grouping.findings.any(found => found.is_wanted) == marks.any(mark => is_inside(mark, area))
  claim if marks.all(mark => is_inside(mark, area)) {
    grouping.findings.all(found => found.is_wanted) and grouping.is_right_for(marks, radius, none)
  }

  prove every at in 0..grouping.findings.size { enters(none, marks, grouping.owners, :closed(at)) }
  prove every i, mark in marks {
    if is_inside(mark, area) {
      grouping.owners[i] is :closed(at)
        and 0 <= at < grouping.findings.size
        and enters(area, marks, grouping.owners, :closed(at))
        and grouping.findings[at].is_wanted
    }
  }
}

proof fn has_one_owner(
  chain: Chain,
  marks: [Mark],
  radius: Int,
  owners: [Owner],
  from: Int,
  to: Int,
  k: Int,
) {
  require owners.size == marks.size, keeps_joins(marks, radius, owners, marks.size)
  require chain.links(marks, radius, from, to), 0 <= k < chain.stops.size
  claim owners[chain.stops[k]] == owners[from]

  if k > 0 { has_one_owner(chain, marks, radius, owners, from, to, k - 1) }
}

proof fn sizes_add_up(defects: [Defect], marks: [Mark], owners: [Owner], count: Int) {
  require 0 <= count <= defects.size
  require every at, defect in defects { measures(defect, marks, owners, :closed(at)) }
  claim defects[..count].sum(defect => defect.size)
    == owners.count(owner => owner is :closed(at) and 0 <= at < count)

  if count > 0 { sizes_add_up(defects, marks, owners, count - 1) }
}
