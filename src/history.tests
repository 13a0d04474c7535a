import ../instruction { Formula, own }
import ../truth { a }
import ./step { Step }

fn ask(bit: Int) -> Segment { [Step(Formula(a, own(bit)), :respond, border: false)] }

test "an outer loop is guessed after two passes, ahead of the loop inside it" {
  var history = History()
  for bit in [1, 0, 0, 1, 0, 0] { history.add(6, ask(bit)) }
  expect history.guesses() == [[ask(0), ask(1), ask(0)], [ask(0)]]
}

test "once any pass of two kinds of segment fills the history, the first guess is right" {
  (size, addresses) = (each(1..=max_segments), each(1, 3, 99))
  for kinds in 0..1 << size {
    pass = List.filled_by(size, i => ask((kinds >> i) & 1))
    var history = History()
    for i in 0..capacity { history.add(i % addresses, pass[i % size]) }
    guess = history.guesses()[0]
    for i in 0..size * guess.size {
      expect guess[i % guess.size] == pass[(capacity - 1 + i) % size]
    }
  }
}
