// Inspects a made-up panel that shows plain gray, and draws the frame and then what was found.
// It ends with the panel's defects and its grade.

import random
import ../instruction { Instruction, assemble }
import ../pixelarray { DefectReport, Grid, Report, find_defects, inspect }
import ./routines

const width = 72
const height = 14

fn whole_program() -> List<Instruction> {
  var program = List<Instruction>()
  routines.find_stuck_pixels(edit program, :bright, margin: 40)
  routines.find_stuck_pixels(edit program, :dark, margin: 40)
  routines.find_bright_pixels(edit program, level: 235)
  routines.find_stains(edit program, core: 70, fringe: 125)
  program
}

fn main() {
  (program, frame) = (whole_program(), camera_frame())
  (words, grid) = (assemble(program), Grid(width, height, frame))
  report = inspect(words, grid, max_cycles: 10_000)

  Console.print("The camera's frame, with more ink where it's darker:")
  draw(frame.map(brightness => "@#*+:. ".bytes[Int(brightness) * 7 / 256]))
  Console.print(
    "\n{program.size} words marked {report.marked.size} cells in {report.cycles} cycles:"
  )
  draw(marks(report))
  print_defects(find_defects(words, grid, max_cycles: 10_000).report)
}

fn print_defects(report: DefectReport) {
  Console.print("\nThey make {report.defects.size} defects:")
  for defect in report.defects {
    (first, box, levels) = (defect.first, defect.box, defect.levels)
    Console.print(
      "  a {defect.kind().name} of {defect.size} at ({first.x}, {first.y}), "
        + "box ({box.left}, {box.top}) to ({box.right}, {box.bottom}), "
        + "levels {levels.least} to {levels.greatest}, sum {levels.sum}"
    )
  }

  verdict = match report.grade(points: 5, clusters: 1, lines: 0, blobs: 0) {
    :passed => "passes"
    :failed(kinds) => "fails for its {kinds.map(kind => "{kind.name}s").join(", ")}"
  }

  Console.print("\nWith at most 5 points, 1 cluster, no lines and no blobs, the panel {verdict}.")
}

// The panel has a stain on its left, a harmless shadow on its right, and four stuck pixels.
fn camera_frame() -> List<u8> {
  var rng = random.new(1)
  var frame = List.filled_by(width * height, i => {
    (x, y) = (i % width, i / width)
    u8(195 + rng.below(10) - dimming(x - 18, y - 6, 160) - dimming(x - 48, y - 8, 100))
  })

  for (x, y, brightness) in [(33, 2, 255), (71, 13, 255), (0, 11, 90), (64, 3, 90)] {
    frame[y * width + x] = u8(brightness)
  }

  frame
}

// How much light a blot takes away at a distance from its center. Characters are twice as tall as
// they're wide, so this one looks round.
fn dimming(dx: Int, dy: Int, depth: Int) -> Int {
  max(0, depth - depth * (dx * dx + 4 * dy * dy) / 100)
}

fn marks(report: Report) -> List<u8> {
  var picture = List.filled(width * height, u8('.'))
  for cell in report.marked { picture[cell.y * width + cell.x] = 'X' }
  picture
}

fn draw(picture: [u8]) {
  for row in picture.chunks(width) { Console.print("|{row.utf8_lossy()}|") }
}
