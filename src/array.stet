// The whole array of cells.
//
// A step isn't computed when it's broadcast. It only adds gates to a graph, which are computed, a
// tile at a time, when the controller needs a response or the caller needs a result.

import ../instruction { Bit, memory_bits }
import ./compiler { Kernel, compile }
import ./frame { Copied, Frame }
import ./graph { Computed, Graph, Value, all_zeros }
import ./grid { Cell, Grid }
import ./plane { Plane }
import ./registers { Registers }
import ./repetition { Repetition, Segment, reads_and_writes }
import ./step { RegisterSet, Step, only, register_count }
import ./store { Store }
import ./tiling { Tiling }

// The first of eight memory bits that hold a byte, lowest bit first.
pub type ByteStart = Int where 0 <= it <= memory_bits - 8

pub type Array<F: Frame> {
  store: Store<F>,
  gates: Graph,
  registers: Registers,
  // Those that were written and haven't been read since. They're probably results that the caller
  // or a later run will want.
  unread: RegisterSet = 0,
  // How many tiles its runs have visited, so that tests can tell what a loop costs. Each loop adds
  // its own count as it ends, and whatever else is computed counts as visiting every tile.
  pub readonly visits: Int = 0,
}
  claim @registers.add_up(@gates)

// These bound the work and the memory that are held over. Beyond them, everything is computed. A
// stored bit is hidden if it's no longer in a register, but is kept for a gate or with its frame.
const max_nodes = 2048
const max_hidden_bits = 24

// Every cell starts active, with zeros in its memory and its carry.
pub fn Array.new(width: Size, height: Size) -> Array<F> {
  Array { store: Store(Tiling(width, height)), gates: Graph(), registers: Registers.cleared() }
}

// For tests, whose grids and programs are too small for a shortcut to pay.
pub fn Array.always_take_shortcuts(edit self) { @store.always_shortcuts = true }

pub fn Array.shape(self) -> (Int, Int) { (@store.tiling.width, @store.tiling.height) }

// Puts a frame of the array's shape in eight bits of every cell. The frame is only made once what
// it replaces has been freed.
pub fn Array.load(edit self, start: ByteStart, make_frame: fn() -> F) {
  for place in 0..8 { @registers.set(start + place, all_zeros) }
  @tidy()
  frame = @store.add_frame(make_frame())
  for place in 0..8 {
    @registers.set(start + place, @gates.add(:frame(frame, u8(place))))
  }
}

// Returns an array that has its own copy of a grid in bits 0 to 7.
pub fn holding(grid: Grid) -> Array<Copied> {
  var array = Array<Copied>.new(grid.width, grid.height)
  array.load(0, () => Copied(grid))
  array
}

// The same, but it borrows the grid.
pub fn borrowing(grid: Grid) -> Array<Grid> {
  var array = Array<Grid>.new(grid.width, grid.height)
  array.load(0, () => grid)
  array
}

// Has every cell carry out a step, and returns whether any cell responded to it. `live` has the
// registers that this step or a later one is expected to read.
pub fn Array.broadcast(edit self, step: Step, live: RegisterSet) -> Bool {
  if @gates.nodes.size >= 2 * max_nodes - 8 { @tidy() }
  if @registers.outreaches(@gates, step) {
    operands = only(step.a.bit) | only(step.b.bit)
    _ = @store_and_test(live | operands, all_zeros)
  }

  responders = @registers.apply(edit @gates, step)
  @unread = (@unread & ~step.reads()) | step.writes()
  if responders.node == 0 { return responders != all_zeros }
  @store_and_test(live, responders)
}

// Stores the wanted registers, and returns whether `tested` is true of any cell.
fn Array.store_and_test(edit self, wanted: RegisterSet, tested: Value) -> Bool {
  claim every register, value in @registers.values {
    if has_bit(wanted, register) { @gates.is_stored(value) }
  }

  // The unread registers probably share gates with these values, so it's cheaper to store them now
  // than to compute them later.
  is_true = @compute(@gates_in(wanted | @unread), tested)

  // A register that's still made of gates keeps the old planes, beside the new ones.
  @stay_in_bounds()
  is_true
}

// Returns the wanted registers' values that have yet to be computed.
fn Array.gates_in(self, wanted: RegisterSet) -> List<Value> {
  claim every value in result { value.node != 0 }
  claim every register, value in @registers.values {
    if has_bit(wanted, register) { @gates.is_stored(value) or result.has(value) }
  }

  var values = List<Value>()
  for register, value in @registers.values {
    if wanted & only(register) != 0 and @gates.is_gate(value) { values.push(value) }
  }

  values
}

// Starts to run a loop, if it's one that can be run in rounds. Until `end_loop`, the array mustn't
// be used in any other way.
pub fn Array.begin_loop(edit self, segments: [Segment]) -> Repetition? {
  (reads, writes) = reads_and_writes(segments)

  // What the loop only reads is always stored first, or every round would compute it again. What it
  // also writes can usually stay as gates for the first round to compute, which saves visiting the
  // grid. But the links in those gates count against that round's margin. If they leave no room for
  // a pass, the second try stores those registers too, since a stored bit has no links behind it.
  for wanted in [reads & ~writes, reads] {
    if not @gates_in(wanted).is_empty() { _ = @store_and_test(wanted, all_zeros) }
    match Repetition.begin(edit @store, @gates, @registers, segments) {
      :begun(repetition) => return repetition
      :too_many_links => return none
      :needs_room => continue
    }
  }

  none
}

pub fn Array.continue_loop(edit self, edit repetition: Repetition) -> Bool {
  repetition.respond(edit @store)
}

// Returns a pass with the same steps as the loop's, if it's found that more tiles would sleep.
pub fn Array.quieter_pass(self, edit repetition: Repetition) -> List<Segment>? {
  repetition.quieter_pass(@store)
}

// Brings the array up to date with all the segments that the loop was given.
pub fn Array.end_loop(edit self, take repetition: Repetition, live: RegisterSet) {
  @visits += repetition.visits
  last_steps = repetition.segments[..repetition.position].flatten()
  for variable in repetition.finish(edit @store) {
    @registers.set(variable.register, @gates.add(:plane(variable.plane)))
  }

  @tidy()
  for step in last_steps {
    if step.effect is not :respond { _ = @broadcast(step, live) }
  }
}

// Drops what no register needs, and computes the rest if there's too much of it.
fn Array.tidy(edit self) {
  @rebuild([])
  @stay_in_bounds()
}

// Computes every register if too much is held over. The graph must have just been rebuilt.
fn Array.stay_in_bounds(edit self) {
  claim every register, value in old @registers.values {
    if (old @gates).is_stored(value) { @gates.is_stored(@registers.values[register]) }
  }

  if @gates.nodes.size > max_nodes or @hidden_bits() > max_hidden_bits {
    _ = @compute(
      @registers.values.filter(value => @gates.nodes[value.node] is :gate(_) | :frame(_, _)),
      all_zeros,
    )
  }
}

fn Array.hidden_bits(self) -> Int {
  var seen = List<graph.NodeId>()
  for value in @registers.values {
    if @gates.nodes[value.node] is :frame(_, _) | :plane(_) { seen.push_unique(value.node) }
  }

  @store.bits() - seen.size
}

// Turns some values into planes, and returns whether `tested` is true of any cell.
fn Array.compute(edit self, values: [Value], tested: Value) -> Bool {
  proved require every value in values { value.node != 0 }
  claim every register, value in old @registers.values {
    if (old @gates).is_stored(value) or values.has(value) {
      @gates.is_stored(@registers.values[register])
    }
  }

  var distinct = List<Value>()
  for done, value in values {
    invariant every each in distinct { each.node != 0 }
    invariant every each in values[..done] { distinct.any(earlier => earlier.node == each.node) }

    if not distinct.any(earlier => earlier.node == value.node) { distinct.push(value) }
  }

  (planes, is_true) = if tested == all_zeros {
    @store.compute(@gates, kept: distinct)
  } else {
    @store.compute(@gates, kept: distinct, tested: [tested])
  }

  @visits += @store.tiling.count()
  var computed = List<Computed>()
  for i, plane in take planes {
    invariant computed.size == i and every k, each in computed { each.value == distinct[k] }

    id: Int? = if plane.is_blank() { none } else { @store.add_plane(plane) }
    computed.push(Computed { value: distinct[i], plane: id })
  }

  @rebuild(computed)
  is_true
}

fn Array.rebuild(edit self, computed: [Computed]) {
  proved require every each in computed { each.value.node != 0 }
  claim every register, value in old @registers.values {
    if (old @gates).is_stored(value) or any each in computed { each.value.node == value.node } {
      @gates.is_stored(@registers.values[register])
    }
  }

  var values = copy @registers.values
  @gates.rebuild(edit values, computed)
  @registers = Registers(values)
  @store.keep_only(@gates)
}

pub fn Array.read(self, start: ByteStart) -> List<u8> { @store.bytes(@byte_kernel(start)) }

pub fn Array.cells_with(self, bit: Bit) -> List<Cell> { @plane_of(bit).cells(@store.tiling) }

// Passes on each run of cells that have a bit set, row by row, with their bytes from `start`.
pub fn Array.each_run(self, bit: Bit, start: ByteStart, visit: fn(Cell, [u8])) {
  @store.each_run(@plane_of(bit), @byte_kernel(start), visit)
}

fn Array.byte_kernel(self, start: ByteStart) -> Kernel {
  compile(@gates, @registers.values[start..start + 8])
}

fn Array.plane_of(self, bit: Bit) -> Plane {
  var (planes, _) = @store.compute(@gates, [@registers.values[bit]])
  planes.remove(0)
}
