fn kind_of(size: Int, width: Int, height: Int) -> Kind {
  box = Bounds { left: 7, top: 9, right: 7 + width - 1, bottom: 9 + height - 1 }
  Defect { ..of_run(Cell { x: 7, y: 9 }, [0]), size, box }.kind()
}

test kind_of {
  1, 1, 1    => :point
  2, 100, 1  => :cluster
  15, 15, 1  => :cluster
  15, 99, 1  => :cluster
  16, 16, 1  => :line
  16, 1, 16  => :line
  16, 15, 15 => :blob
  64, 4, 16  => :line
  65, 5, 16  => :blob
  65, 17, 5  => :line
}

test "two runs are measured as one defect, in either order" {
  upper = of_run(Cell { x: 5, y: 1 }, [9, 200, 30])
  lower = of_run(Cell { x: 3, y: 2 }, [255, 10])
  expect merged(upper, lower) == Defect {
    size: 5,
    first: Cell { x: 5, y: 1 },
    box: Bounds { left: 3, top: 1, right: 7, bottom: 2 },
    levels: Levels { least: 9, greatest: 255, sum: 504 },
  }

  expect merged(lower, upper) == merged(upper, lower)
}

test "the larger defect is listed first, and then the higher, and then the one to the left" {
  defects = [
    of_run(Cell { x: 9, y: 9 }, [0, 0]),
    of_run(Cell { x: 5, y: 0 }, [0]),
    of_run(Cell { x: 0, y: 3 }, [0]),
    of_run(Cell { x: 2, y: 3 }, [0]),
  ]

  (i, j) = (each(0..4), each(0..4))
  expect is_listed_before(defects[i], defects[j]) == (i < j)
}
