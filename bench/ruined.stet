// Times the report on an 8K panel that's ruined, in each of several ways.
//
//   ruined [PATTERN GAP [MAX_LISTED | all [LEFT TOP RIGHT BOTTOM]]]
//
// With arguments it makes just one report, so that its memory can be measured.

import random { Rng }
import ../instruction { Formula, assemble, own }
import ../pixelarray { Area, Bounds, Gap, Grid, Limit, find_defects, mark }
import ../truth { a }

const width = 7680
const height = 4320

// `dots` has the most defects that a frame can have, and `checks` the most runs. `specks` has
// millions of defects of mixed sizes, and `maze` has large ones whose arms keep meeting.
type Pattern = solid | dots | checks | stripes | specks | maze

fn Pattern.has(self, x: Int, y: Int, edit rng: Rng) -> Bool {
  match self {
    :solid => true
    :dots => x % 2 == 0 and y % 2 == 0
    :checks => (x + y) % 2 == 0
    :stripes => x % 2 == 0
    :specks => rng.below(100) < 17
    :maze => rng.below(100) < 41
  }
}

fn main() {
  args = Env.args()
  if args is [name, gap, ..] {
    pattern = Pattern.from_name("{name}") else panic("there's no such pattern")
    max_listed = args.get(2)?.to_int().map(most => Limit(most))
    sides = args[min(3, args.size)..].map(side => side.to_int() else panic("a side isn't a number"))
    return time(
      pattern,
      gap.to_int() else panic("the gap isn't a number"),
      max_listed,
      area_of(sides),
    )
  }

  for pattern in Pattern.all {
    for gap in [0, 1, 100] { time(pattern, gap, none, none) }
  }
}

fn area_of(sides: [Int]) -> Area? {
  if sides.is_empty() { return none }
  [left, top, right, bottom] = sides else panic("an area has four sides")
  Bounds { left, top, right, bottom }
}

fn time(pattern: Pattern, gap: Gap, max_listed: Limit?, area: Area?) {
  var rng = random.new(1)
  frame = List.filled_by(width * height, i => 255 * u8(pattern.has(i % width, i / width, edit rng)))
  words = assemble([:store(mark, Formula(a, own(7)))])
  grid = Grid(width, height, frame)
  start = Clock.monotonic()
  found = find_defects(words, grid, 1, gap: gap, max_listed: max_listed, area: area)
  Console.print(
    "{pattern}, gap {gap}: {(Clock.monotonic() - start).ms()} ms, {found.report.counts}"
  )
}
