// Counts and lists a panel's defects, and grades it by them.

import parallel
import ./defect { Defect, Kind, is_listed_before, outranks }

// The most defects to list, or to allow.
pub type Limit = Int where it >= 0

pub data DefectReport {
  // Largest first, and equal ones by their first cells, row by row.
  defects: List<Defect> = [],
  // These two cover every defect, even if the list was limited.
  marked: Int = 0,
  counts: Counts = Counts {},
}

pub data Counts { points: Int = 0, clusters: Int = 0, lines: Int = 0, blobs: Int = 0 }

// A panel that failed has each kind that's over its limit.
pub type Grade = passed | failed(List<Kind>)

// Each limit is the most defects allowed of a kind. One that's left out allows any number.
pub fn DefectReport.grade(
  self,
  points: Limit? = none,
  clusters: Limit? = none,
  lines: Limit? = none,
  blobs: Limit? = none,
) -> Grade {
  spec named = kinds_in(result)
  claim named.has(:point) == is_over(@counts.points, points)
  claim named.has(:cluster) == is_over(@counts.clusters, clusters)
  claim named.has(:line) == is_over(@counts.lines, lines)
  claim named.has(:blob) == is_over(@counts.blobs, blobs)
  claim (result is :passed) == named.is_empty()
  claim every i in 1..named.size { Int(named[i - 1]) < Int(named[i]) }

  var over = List<Kind>()
  if points is some(most) and @counts.points > most { over.push(:point) }
  if clusters is some(most) and @counts.clusters > most { over.push(:cluster) }
  if lines is some(most) and @counts.lines > most { over.push(:line) }
  if blobs is some(most) and @counts.blobs > most { over.push(:blob) }
  if over.is_empty() { :passed } else { :failed(over) }
}

spec fn kinds_in(grade: Grade) -> [Kind] {
  if grade is :failed(kinds) { kinds } else { [] }
}

spec fn is_over(count: Int, limit: Limit?) -> Bool { limit is some(most) and count > most }

// Whether a report's numbers cover all of these defects.
pub spec fn DefectReport.counts_all(self, all: [Defect]) -> Bool {
  @marked == all.sum(defect => defect.size)
    and @counts.points == all.count(defect => defect.is_a(:point))
    and @counts.clusters == all.count(defect => defect.is_a(:cluster))
    and @counts.lines == all.count(defect => defect.is_a(:line))
    and @counts.blobs == all.count(defect => defect.is_a(:blob))
}

// Whether its list has the first so many of these defects, in order. `rest` has the others.
pub spec fn DefectReport.lists_first(
  self,
  all: [Defect],
  max_listed: Limit?,
  rest: [Defect],
) -> Bool {
  @defects.size == (if max_listed is some(most) { min(most, all.size) } else { all.size })
    and is_permutation(@defects + rest, all)
    and @defects.sorted(outranks)
    and every left_out in rest {
      every listed in @defects { not outranks(left_out, listed) }
    }
}

// Every defect counts toward a report's numbers, but it's only listed if it's wanted.
pub data Finding { defect: Defect, is_wanted: Bool }

pub spec fn defects_of(findings: [Finding]) -> [Defect] { findings.map(each => each.defect) }

pub spec fn wanted_of(findings: [Finding]) -> [Defect] {
  defects_of(findings.filter(each => each.is_wanted))
}

// Makes a report from defects that come in any order.
pub type Tally {
  pub readonly max_listed: Limit?,
  report: DefectReport = DefectReport {},
  pub readonly added: ProofOnly<List<Finding>> = proof_only([]),
  pub readonly dropped: ProofOnly<List<Defect>> = proof_only([]),
}
  claim @report.counts_all(defects_of(@added))
  claim is_permutation(@report.defects + @dropped, wanted_of(@added))
  // A defect is only dropped if a full list can be made of others that it doesn't outrank.
  claim every left_out in @dropped {
    @max_listed is some(most)
      and @report.defects.count(kept => not outranks(left_out, kept)) >= most
  }

pub fn Tally.new(max_listed: Limit?) -> Tally {
  claim result.max_listed == max_listed and result.added.is_empty()

  Tally { max_listed }
}

pub fn Tally.add(edit self, finding: Finding) {
  require finding.defect.size > 0
  claim @added == old @added + [finding] and @max_listed == old @max_listed

  defect = finding.defect
  @report.marked += defect.size
  match defect.kind() {
    :point => @report.counts.points += 1
    :cluster => @report.counts.clusters += 1
    :line => @report.counts.lines += 1
    :blob => @report.counts.blobs += 1
  }

  @added = proof_only(@added + [finding])
  if not finding.is_wanted { return }
  @report.defects.push(defect)

  // A ruined panel has millions of defects, so a list that's limited is trimmed as it grows.
  if @max_listed is some(most) and @report.defects.size / 2 > most { @trim() }
}

pub spec data Rest { defects: List<Defect> }

internal spec fn DefectReport.is_report_of(self, all: [Finding], max_listed: Limit?) -> Bool {
  opaque

  @counts_all(defects_of(all))
    and any rest: Rest { @lists_first(wanted_of(all), max_listed, rest.defects) }
}

pub fn Tally.finish(take self) -> DefectReport {
  claim result.is_report_of(old @added, old @max_listed)

  @trim()
  take @report
}

fn Tally.trim(edit self) {
  claim @added == old @added and @max_listed == old @max_listed
  claim @report.lists_first(wanted_of(@added), @max_listed, @dropped)

  parallel.sort_with(edit @report.defects, is_listed_before)
  prove every left_out in @dropped {
    @max_listed is some(most)
      and most <= @report.defects.size
      and every k in 0..most { not outranks(left_out, @report.defects[k]) }
  } by {
    if @max_listed is some(most) { are_at_the_front(@report.defects, left_out, most) }
  }

  if @max_listed is some(most) and most < @report.defects.size {
    @dropped = proof_only(@report.defects[most..] + @dropped)
    @report.defects.truncate(most)
  }
}

// In a sorted list, those that a defect doesn't outrank come first.
proof fn are_at_the_front(list: [Defect], defect: Defect, count: Int) {
  require list.sorted(outranks), list.count(kept => not outranks(defect, kept)) >= count
  claim count <= list.size and every k in 0..count { not outranks(defect, list[k]) }
}
