// Remembers the last few segments that the controller sent, and guesses at the loop that they're
// in.

import ./repetition { Segment, max_segments }

pub type History {
  // The latest is first.
  sent: Deque<Sent> = Deque(),
  // How many of them have been sent since a loop last ran.
  loose: Int = 0,
}

// `at` is the address of the word that asked for the response.
type Sent { at: Int, segment: Segment }

// Two passes that both repeat all through this many segments would go on to give the same steps. So
// once a loop has filled the history, its guess is right, whatever its addresses are.
const capacity = 2 * max_segments

pub fn History.new() -> History { History {} }

pub fn History.add(edit self, at: Int, take segment: Segment) {
  if @sent.size == capacity { @sent.pop_back() }
  @sent.push_front(Sent { at, segment })
  @loose = min(@loose + 1, capacity)
}

// Says that the latest segment was run as part of a loop.
pub fn History.note_loop(edit self) { @loose = 0 }

// Returns passes that may begin with the latest segment, the likeliest first. An address that comes
// around again is the quickest sign of a loop, but may only be that of one inside it.
pub fn History.guesses(self) -> List<List<Segment>> {
  var sizes = List<Int>()
  if @period() is some(size) { sizes.push(size) }
  if @since_same_address() is some(size) { sizes.push_unique(size) }
  sizes.map(size => List.filled_by(size, i => copy @sent[(size - i) % size].segment))
}

fn History.since_same_address(self) -> Int? {
  for size in 1..min(@loose, max_segments + 1) {
    if @sent[size].at == @sent[0].at { return size }
  }

  none
}

// The size of the pass whose steps have been repeating for longest. It has to have been taken
// twice, and from the same address unless it fills the history.
fn History.period(self) -> Int? {
  var best: Int? = none, longest = 0
  for size in 1..=@sent.size / 2 {
    var span = size
    while span < @sent.size and @sent[span].segment == @sent[span - size].segment { span += 1 }
    if span == capacity { return size }
    if span >= 2 * size and span > longest and @sent[size].at == @sent[0].at {
      (best, longest) = (size, span)
    }
  }

  best
}
