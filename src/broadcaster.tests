import ../instruction { Formula, own, west }
import ../truth { a }
import ./grid { Grid }

const move = Step(Formula(a, west(0)), :store(0), border: false)
const ask = Step(Formula(a, own(0)), :respond, border: false)

test "a loop begins when a response is asked for again, and ends when its steps differ" {
  var cells = array.holding(Grid(8, 1, [1, 0, 0, 0, 0, 0, 0, 0])), broadcaster = Broadcaster()
  for (moves, is_looping) in [(1, false), (1, true), (1, true), (2, false), (1, true)] {
    for _ in 0..moves { expect not broadcaster.send(move, 0, 0, edit cells) }
    expect broadcaster.send(ask, 1, 0, edit cells)
    expect (broadcaster.repetition is not none) == is_looping
  }

  _ = broadcaster.catch_up(edit cells)
  expect cells.read(0) == [0, 0, 0, 0, 0, 0, 1, 0]
}

test "a loop with two responses may end between them" {
  var cells = array.holding(Grid(8, 1, [1, 0, 0, 0, 0, 0, 0, 0])), broadcaster = Broadcaster()
  moves = each(3..8)
  for i in 0..moves {
    _ = broadcaster.send(move, 0, 0, edit cells)
    expect broadcaster.send(ask, i % 2, 0, edit cells)
  }

  expect broadcaster.repetition?.segments.size == 2
  _ = broadcaster.catch_up(edit cells)
  expect cells.cells_with(0).map(cell => cell.x) == [moves]
}
