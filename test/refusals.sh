#!/bin/sh
# Checks that a gap, a limit or a bit that's out of range is refused, and so is an area that's back
# to front. A number that's written in the call stops the build, and any other ends the program
# before its words are even looked at.
set -eu
mkdir -p tmp

write_program() {
  cat > tmp/misuse.stet <<END
import ../pixelarray { Bounds, Grid, Machine, find_defects }

fn main() {
  args = Env.args()
  number = args[1].to_int() else panic("it needs a number")
  frame: List<u8> = [255]
  (grid, damaged) = (Grid(1, 1, frame), [u64.max_value()])
  $1
}
END
}

refused_when_built() {
  write_program "_ = $1"
  stet check tmp/misuse.stet 2>&1 | grep -q "${2:-literal-range}" || { echo "$1 was built"; exit 1; }
}

refused_when_built 'find_defects(damaged, grid, 9, gap: 101)'
refused_when_built 'find_defects(damaged, grid, 9, gap: -1)'
refused_when_built 'find_defects(damaged, grid, 9, max_listed: -1)'
refused_when_built 'find_defects(damaged, grid, 9, levels: 41)'
refused_when_built 'Machine(grid).defects(48)'
refused_when_built 'Machine(grid).defects(7).grade(lines: -1)'

for area in 'left: 3, top: 0, right: 2, bottom: 3' 'left: 0, top: 2, right: 5, bottom: 1'; do
  refused_when_built "find_defects(damaged, grid, 9, area: Bounds { $area })" 'clause of .Area'
  refused_when_built "Machine(grid).defects(7, area: Bounds { $area })" 'clause of .Area'
done

write_program 'box = Bounds { left: 0, top: 0, right: 2, bottom: 1 }
  match args[0] {
    "gap" => _ = find_defects(damaged, grid, 9, gap: number)
    "max_listed" => _ = find_defects(damaged, grid, 9, max_listed: number)
    "levels" => _ = find_defects(damaged, grid, 9, levels: number)
    "bit" => _ = Machine(grid).defects(number)
    "left" => _ = find_defects(damaged, grid, 9, area: Bounds { ..box, left: number })
    "top" => _ = Machine(grid).defects(7, area: Bounds { ..box, top: number })
    else => _ = Machine(grid).defects(7).grade(lines: number)
  }'
stet build tmp/misuse.stet --dev -o tmp/misuse

refused_when_run() {
  said=$(tmp/misuse "$1" "$2" 2>&1) && { echo "$1 $2 was accepted"; exit 1; }
  echo "$said" | grep -q "not a valid $3" || { echo "$1 $2: $said"; exit 1; }
}

refused_when_run gap 101 Gap
refused_when_run gap -1 Gap
refused_when_run max_listed -1 Limit
refused_when_run levels 41 ByteStart
refused_when_run bit 48 Bit
refused_when_run bit -1 Bit
refused_when_run lines -1 Limit
refused_when_run left 3 Area
refused_when_run top 2 Area
tmp/misuse top 1
tmp/misuse bit 47
tmp/misuse lines 0
