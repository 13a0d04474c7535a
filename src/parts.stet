// The defects that are being put together. Each run of cells starts as a part with a label of its
// own, and parts are joined until their defect is closed and goes to the report.

import graph { UnionFind }
import ./area { Area, overlaps }
import ./defect { Defect, merged }
import ./grid { Cell }
import ./grouping { Mark, Owner, adds_run, enters, is_chained, is_merge, measures, touch }
import ./report { DefectReport, Finding, Limit, Tally }

pub type Parts {
  // A label is a position in this list. The labels of one defect make a set, and the least of them
  // has the whole defect.
  open: List<Finding> = [],
  sets: UnionFind = UnionFind(),
  pub readonly closed: Tally,
  // If there is one, a defect is only wanted if it has a cell there.
  pub readonly area: Area?,
  // Every cell that has been added, and the defect that each is in.
  pub readonly marks: ProofOnly<List<Mark>> = proof_only([]),
  pub readonly owners: ProofOnly<List<Owner>> = proof_only([]),
  pub readonly radius: ProofOnly<Int>,
}
  claim @owners.size == @marks.size and @radius >= 1
  claim is_chained(@marks, @radius, @owners)
  claim every label: Int {
    if label >= @open.size { @least(label) == label }
  }
  // Each cell is in a defect, and each defect measures just its own cells.
  claim every owner in @owners {
    match owner {
      :open(label) => 0 <= label < @open.size and @least(label) == label
      :closed(at) => 0 <= at < @closed.added.size
    }
  }
  claim every label, part in @open {
    if @least(label) == label { measures(part.defect, @marks, @owners, :open(label)) }
  }
  claim every at, whole in @closed.added { measures(whole.defect, @marks, @owners, :closed(at)) }
  // A defect is wanted exactly if one of its own cells is in the area.
  claim every label, part in @open {
    if @least(label) == label {
      part.is_wanted == enters(@area, @marks, @owners, :open(label))
    }
  }
  claim every at, whole in @closed.added {
    whole.is_wanted == enters(@area, @marks, @owners, :closed(at))
  }

spec fn Parts.least(self, label: Int) -> Int { @sets.smallest_in_set(label) }

// The defect that a label stands for.
pub spec fn Parts.owner_of(self, label: Int) -> Owner { :open(@least(label)) }

// Whether two are for the same gap and the same report.
pub spec fn Parts.has_settings_of(self, other: Parts) -> Bool {
  @radius == other.radius and @area == other.area and @closed.max_listed == other.closed.max_listed
}

pub fn Parts.new(radius: ProofOnly<Int>, max_listed: Limit?, area: Area?) -> Parts {
  proved require radius >= 1
  claim result.marks.is_empty() and result.label_count() == 0
  claim result.radius == radius and result.closed.max_listed == max_listed and result.area == area

  Parts { closed: Tally(max_listed), area, radius }
}

pub fn Parts.label_count(self) -> Size { @open.size }

// Starts a defect with a run of cells that have these levels, and returns its label.
pub fn Parts.begin(edit self, first: Cell, levels: [u8]) -> Size {
  claim adds_run(@marks, old @marks, first, levels) and (old @owners).is_prefix_of(@owners)
  claim every i, owner in @owners { (owner == @owner_of(result)) == (i >= old @marks.size) }
  claim every label in 0..result { @owner_of(label) == (old self).owner_of(label) }
  claim result == (old self).label_count() and @label_count() == result + 1
  claim @has_settings_of(old self)

  label = @open.size
  run = defect.of_run(first, levels)

  // A run fills its box, which a whole defect needn't, so the area has to be tested now.
  is_wanted = if @area is some(area) { overlaps(area, run.box) } else { true }
  @open.push(Finding { defect: run, is_wanted })
  @marks = proof_only(
    @marks
      + range_list(0, levels.size).map(k => Mark { x: first.x + k, y: first.y, level: levels[k] })
  )
  @owners = proof_only(@owners + range_list(0, levels.size).map(_ => Owner.open(label)))

  proof grouping.chained_after_run(@marks, old @marks, first, levels, @radius, @owners, old @owners)
  proof grouping.measures_run(run, old @marks, first, levels, @marks, @owners, :open(label))
  proof grouping.run_enters(@area, old @marks, first, levels, @marks, @owners, :open(label))

  label
}

// Makes one defect of two, unless they already are. Both labels then stand for it.
pub fn Parts.join(edit self, label: Size, other_label: Size) {
  spec first = (old self).owner_of(label)
  spec second = (old self).owner_of(other_label)
  proved require label < @label_count(), other_label < @label_count()
  proved require touch(@marks, @radius, @owners, @owner_of(label), @owner_of(other_label))
  claim is_merge(@owners, old @owners, first, second, @owner_of(label))
  claim every each in 0..@label_count() {
    was = (old self).owner_of(each)
    @owner_of(each) == if was == first or was == second { @owner_of(label) } else { was }
  }

  claim @marks == old @marks and @label_count() == (old self).label_count()
  claim @has_settings_of(old self)

  one = @sets.find(label)
  prove every each: Int { @sets.smallest_in_set(each) == (old self).least(each) }
  other = @sets.find(other_label)
  prove every each: Int { @sets.smallest_in_set(each) == (old self).least(each) }
  if not @sets.union(one, other) { return }
  least = min(one, other)
  @open[least] = Finding {
    defect: merged(@open[one].defect, @open[other].defect),
    is_wanted: @open[one].is_wanted or @open[other].is_wanted,
  }

  spec both = Owner.open(least)
  @owners =
    proof_only(@owners.map(each => if each == first or each == second { both } else { each }))
  proof grouping.chained_after_merge(@marks, @radius, @owners, old @owners, first, second, both)
  proof grouping.either_enters(@area, @marks, @owners, old @owners, first, second, both)
}

spec fn renamed(owner: Owner, names: [Owner]) -> Owner {
  if owner is :open(label) and 0 <= label < names.size { names[label] } else { owner }
}

// Closes the defects that are wholly above a row, and gives each of the others a single label.
// Returns what has become of each label.
pub fn Parts.close_above(edit self, row: Int) -> List<Size?> {
  claim @marks == old @marks and @has_settings_of(old self)
  claim every i, one in old @owners {
    every j, other in old @owners { (@owners[i] == @owners[j]) == (one == other) }
  }

  claim result.size == (old self).label_count()
  claim every moved in result {
    if moved is some(label) { label < @label_count() }
  }

  claim every label, moved in result {
    every i, owner in old @owners {
      if owner == (old self).owner_of(label) {
        if moved is some(new) { @owners[i] == @owner_of(new) } else { @marks[i].y < row }
      }
    }
  }

  claim if @marks.all(mark => mark.y < row) { @label_count() == 0 }

  var kept = List<Finding>(), moved = List<Size?>()
  spec before = self

  // What each label's owner is called from now on.
  spec var names = List<Owner>()
  for label, part in @open {
    invariant moved.size == label and names.size == label
    invariant every each: Int { @sets.smallest_in_set(each) == before.least(each) }
    invariant every each, name in names {
      whole = @open[before.least(each)]
      name == names[before.least(each)] and match name {
        :open(at) => moved[each] == at
          and 0 <= at < kept.size
          and kept[at] == whole
          and whole.defect.box.bottom >= row
        :closed(at) => moved[each] is none
          and before.closed.added.size <= at < @closed.added.size
          and @closed.added[at] == whole
          and whole.defect.box.bottom < row
      }
    }

    invariant every i, one in names {
      every j, other in names {
        if one == other { before.least(i) == before.least(j) }
      }
    }

    invariant every at in 0..kept.size { names.has(:open(at)) }
    invariant every at in before.closed.added.size..@closed.added.size { names.has(:closed(at)) }

    least = @sets.find(label)
    if least != label {
      spec names = names + [names[least]]
      moved.push(moved[least])
    } else if part.defect.box.bottom < row {
      spec names = names + [Owner.closed(@closed.added.size)]
      moved.push(none)
      @closed.add(part)
    } else {
      spec names = names + [Owner.open(kept.size)]
      moved.push(kept.size)
      kept.push(part)
    }
  }

  (@open, @sets) = (kept, UnionFind())
  @owners = proof_only(@owners.map(owner => renamed(owner, names)))

  prove every label, name in names {
    bottom = before.open[before.least(label)].defect.box.bottom
    (any mark in @marks { mark.y == bottom }) and every i, mark in @marks {
      if @owners[i] == name { mark.y <= bottom }
    }
  } by {
    grouping.ends_at_its_bottom(before.open[before.least(label)].defect, @marks, @owners, name)
  }

  moved
}

// Reports the defects that have been closed.
pub fn Parts.report(take self) -> DefectReport {
  claim result.is_report_of(old @closed.added, old @closed.max_listed)
  claim if old @closed.max_listed != 0 {
    result.defects.is_empty() == not (old @closed.added).any(found => found.is_wanted)
  }

  (take @closed).finish()
}
