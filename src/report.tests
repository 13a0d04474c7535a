import ./grid { Cell }

// Each is a run in a row of its own, and the later ones are higher up.
fn runs_of(sizes: [Int]) -> List<Defect> {
  List.filled_by(sizes.size, i => {
    defect.of_run(Cell { x: 0, y: sizes.size - i }, List.filled(sizes[i], u8(200)))
  })
}

fn report_of(defects: [Defect], max_listed: Limit?) -> DefectReport {
  var tally = Tally(max_listed)
  for defect in defects { tally.add(Finding { defect, is_wanted: true }) }
  tally.finish()
}

test "a report lists the largest defects first, and counts each kind" {
  defects = runs_of([1, 16, 2, 1])
  expect report_of(defects, none) == DefectReport {
    defects: [defects[1], defects[2], defects[3], defects[0]],
    marked: 20,
    counts: Counts { points: 2, clusters: 1, lines: 1 },
  }
}

type RunSize = Int where 1 <= it <= 20

test "a limit cuts the list short, and changes nothing else" (sizes: List<RunSize>) {
  defects = runs_of(sizes.map(size => Int(size)))
  whole = report_of(defects, none)
  for most in 0..=defects.size + 1 {
    expect report_of(defects, most)
      == DefectReport { ..whole, defects: whole.defects.first_items(most) }
  }

  expect report_of(defects, Int.max_value()) == whole
}

test "a defect that isn't wanted is counted, and takes no place in the list" {
  defects = runs_of([16, 2, 1, 1])
  (max_listed, listed) = each((none, 2), (some(1), 1), (some(0), 0))
  var tally = Tally(max_listed)
  for i, defect in defects { tally.add(Finding { defect, is_wanted: i % 2 == 1 }) }
  expect tally.report.defects.size <= 2
  expect tally.finish()
    == DefectReport { ..report_of(defects, none), defects: [defects[1], defects[3]][..listed] }
}

test "a grade names each kind that's over its own limit, in order" {
  report = DefectReport { counts: Counts { points: 4, clusters: 3, lines: 2, blobs: 1 } }
  expect report.grade() == :passed
  expect report.grade(points: 4, clusters: 3, lines: 2, blobs: 1) == :passed
  expect report.grade(points: 3, clusters: 2, lines: 1, blobs: 0)
    == :failed([:point, :cluster, :line, :blob])
  expect report.grade(points: 3) == :failed([:point])
  expect report.grade(clusters: 2) == :failed([:cluster])
  expect report.grade(points: 4, lines: 1) == :failed([:line])
  expect report.grade(blobs: 0) == :failed([:blob])
}
