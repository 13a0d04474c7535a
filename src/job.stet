// What's wanted from each of some tiles, and the results that they give.
//
// A kernel just has a list of outputs. Only this module knows which of them is for what.

import ./compiler { Kernel, compile }
import ./frame { Frame }
import ./graph { Graph, Value }
import ./plane { Plane, Stored }
import ./shortcut { Shortcut }
import ./tiling { Sides }
import ./worker { Worker }

pub type Job {
  // The kept values, then the tested ones, and then any that's located.
  pub readonly outputs: List<Value>,
  pub readonly compiled: Kernel,
  // A kernel with the same outputs, to try first in each tile.
  pub short_way: Shortcut? = none,
  kept_count: Size,
  tested_count: Size,
  has_located: Bool,
}

// `Results` says what becomes of each of the three kinds of value.
pub fn Job.new(
  gates: Graph,
  kept: [Value] = [],
  tested: [Value] = [],
  located: Value? = none,
) -> Job {
  // Each value is the output that `Results.add` takes it for, and none is left out.
  claim result.kept_count == kept.size and result.tested_count == tested.size
  claim result.has_located == (located is not none)
  claim (kept + tested).is_prefix_of(result.outputs)
  claim result.outputs.get(kept.size + tested.size) == located

  var outputs = kept + tested
  if located is some(value) { outputs.push(value) }
  Job {
    compiled: compile(gates, outputs),
    outputs,
    kept_count: kept.size,
    tested_count: tested.size,
    has_located: located is not none,
  }
}

// Computes a tile on the shortcut's worker, and returns whether its outputs are right there.
pub fn Job.try_shortcut(self, edit worker: Worker<any Frame>, tile: Int) -> Bool {
  worker.compute(tile)
  @short_way is some(way) and worker.seen == way.expected
}

// What a job made of some tiles.
pub data Results {
  // The cells of each kept value, one tile after another.
  kept: List<Stored> = [],
  // For each tile, a bit for each tested value, which is set if that's true of any of its cells.
  tested: List<u64> = [],
  // If a value is located, where it's true in each tile, or none if it's nowhere.
  located: List<Sides?> = [],
}

// Adds the results of the tile that a worker has just computed.
pub fn Results.add(edit self, job: Job, worker: Worker<any Frame>) {
  // A tile is noted as responding exactly if an output is true of one of its own cells.
  claim @tested.size == old @tested.size + 1 and (old @tested).is_prefix_of(@tested)
  claim every bit in 0..64 {
    has_bit(@tested[old @tested.size], bit)
      == (bit < job.tested_count and worker.is_true_anywhere(job.kept_count + bit))
  }

  for output in 0..job.kept_count { @kept.push(worker.keep(output)) }

  var tested = u64(0)
  for number in 0..job.tested_count {
    invariant every bit in 0..64 {
      has_bit(tested, bit) == (bit < number and worker.is_true_anywhere(job.kept_count + bit))
    }

    if worker.has_any(job.kept_count + number) { tested |= u64(1) << number }
  }

  @tested.push(tested)
  if job.has_located {
    @located.push(worker.locate(job.kept_count + job.tested_count))
  }
}

// Moves one of the values that were kept for some tiles into a plane.
pub fn move_kept(edit results: [Results], number: Int, tiles: [Int], edit plane: Plane) {
  var next = 0
  for edit part in results {
    per_tile = part.kept.size / part.tested.size
    for i in 0..part.tested.size {
      plane.tiles[tiles[next]] = part.kept[i * per_tile + number].take()
      next += 1
    }
  }
}
