// Counts and lists a panel's defects, and grades it by them.

import parallel
import ./defect { Defect, Kind, is_listed_before }

// The most defects to list, or to allow.
pub type Limit = Int where it >= 0

pub data DefectReport {
  // Largest first, and equal ones by their first cells, row by row.
  defects: List<Defect> = [],
  // These two cover every defect, even if the list was limited.
  marked: Int = 0,
  counts: Counts = Counts {},
}

pub data Counts { points: Int = 0, clusters: Int = 0, lines: Int = 0, blobs: Int = 0 }

// A panel that failed has each kind that's over its limit.
pub type Grade = passed | failed(List<Kind>)

// Each limit is the most defects allowed of a kind. One that's left out allows any number.
pub fn DefectReport.grade(
  self,
  points: Limit? = none,
  clusters: Limit? = none,
  lines: Limit? = none,
  blobs: Limit? = none,
) -> Grade {
  var over = List<Kind>()
  if points is some(most) and @counts.points > most { over.push(:point) }
  if clusters is some(most) and @counts.clusters > most { over.push(:cluster) }
  if lines is some(most) and @counts.lines > most { over.push(:line) }
  if blobs is some(most) and @counts.blobs > most { over.push(:blob) }
  if over.is_empty() { :passed } else { :failed(over) }
}

// Makes a report from defects that come in any order.
pub type Tally { max_listed: Limit?, report: DefectReport = DefectReport {} }

pub fn Tally.new(max_listed: Limit?) -> Tally { Tally { max_listed } }

pub fn Tally.add(edit self, defect: Defect) {
  @report.marked += defect.size
  match defect.kind() {
    :point => @report.counts.points += 1
    :cluster => @report.counts.clusters += 1
    :line => @report.counts.lines += 1
    :blob => @report.counts.blobs += 1
  }

  // A ruined panel has millions of defects, so a list that's limited is trimmed as it grows.
  @report.defects.push(defect)
  if @max_listed is some(most) and @report.defects.size / 2 > most { @trim() }
}

pub fn Tally.finish(take self) -> DefectReport {
  @trim()
  take @report
}

fn Tally.trim(edit self) {
  parallel.sort_with(edit @report.defects, is_listed_before)
  if @max_listed is some(most) and most < @report.defects.size { @report.defects.truncate(most) }
}
