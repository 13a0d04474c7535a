// Holds the frames and planes that a graph starts from, and runs kernels over them.

import parallel
import ./compiler { Kernel, compile }
import ./frame { Frame }
import ./graph { Graph, Value, all_zeros }
import ./grid { Cell }
import ./job { Job, Results, move_kept }
import ./meaning { Site, World }
import ./plane { Plane }
import ./shortcut { Shortcut }
import ./tiling { Sides, Tiling, margin, tile_height, tile_width }
import ./window { columns, rows, window_bytes }
import ./worker { Worker }

pub type Store<F: Frame> {
  pub readonly tiling: Tiling,
  frames: Map<Int, F> = Map(),
  planes: Map<Int, Plane> = Map(),
  next_id: Int = 0,
  // Tests set this, since their grids and programs are too small for a shortcut to pay.
  pub always_shortcuts: Bool = false,
}

pub fn Store.new(tiling: Tiling) -> Store<F> { Store { tiling } }

// Returns an id that nothing is stored under yet.
pub fn Store.new_id(edit self) -> Int {
  @next_id += 1
  @next_id
}

// Returns the new frame's id.
pub fn Store.add_frame(edit self, take frame: F) -> Int {
  id = @new_id()
  @frames[id] = frame
  id
}

// Returns the new plane's id.
pub fn Store.add_plane(edit self, take plane: Plane) -> Int {
  id = @new_id()
  @planes[id] = plane
  id
}

// How many bits are stored for each cell, at most.
pub fn Store.bits(self) -> Int { 8 * @frames.size + @planes.size }

// Drops the frames and planes that aren't in the graph.
pub fn Store.keep_only(edit self, graph: Graph) {
  var ids = List<Int>()
  for node in graph.nodes {
    match node {
      :frame(id, _) | :plane(id) => ids.push(id)
      :zeros | :gate(_) => {}
    }
  }

  @frames.retain((id, _) => ids.has(id))
  @planes.retain((id, _) => ids.has(id))
}

// Runs a job on each of the tiles. The results are in their order, with a part for each share.
pub fn Store.run(self, job: Job, tiles: [Int]) -> List<Results> {
  share = tiles_per_share(job, tiles.size)
  parallel.filled_by(tiles.size.ceil_div(share), number => {
    @run_share(job, tiles.chunk_up_to(number, share))
  })
}

// A thread takes about an eighth of the tiles at a time, within these bounds on their operations.
// Each share pays for its own slots, and a large one can leave the other threads waiting.
const min_share = 400
const max_share = 12_000

fn tiles_per_share(job: Job, tile_count: Size) -> Int {
  work = work_per_tile(job.short_way?.compiled else job.compiled)
  1 + (tile_count * work / 8).clamp(min_share, max_share) / work
}

// What it costs to fetch or keep a window, in operations.
const transfer_cost = 4

fn work_per_tile(compiled: Kernel) -> Int {
  transfers = 8 * compiled.frames.size + compiled.planes.size + compiled.outputs.size
  1 + compiled.operations.size + transfer_cost * transfers
}

fn Store.run_share(self, job: Job, tiles: [Int]) -> Results {
  var full = @worker(job.compiled)
  var short = if job.short_way is some(way) { some(@worker(way.compiled)) } else { none }
  var results = Results {}, prefetched = 0
  for i, tile in tiles {
    if i == prefetched { prefetched += full.prefetch(tiles[i..]) }
    if edit short is some(worker) and job.try_shortcut(edit worker, tile) {
      results.add(job, worker)
    } else {
      full.compute(tile)
      results.add(job, full)
    }
  }

  results
}

// Computes values in every tile. Returns a plane for each of the kept ones, and whether any of the
// tested ones is true of any cell.
pub fn Store.compute(
  self,
  gates: Graph,
  kept: [Value],
  tested: [Value] = [],
) -> (List<Plane>, Bool) {
  claim result.0.size == kept.size

  var job = Job(gates, kept, tested)
  tiles = @busy_tiles(gates, job.outputs)
  if tiles.size == @tiling.count() { job.short_way = @find_shortcut(gates, job) }

  var results = @run(job, tiles)
  planes = List.filled_by(kept.size, number => {
    var plane = Plane.blank(@tiling)
    move_kept(edit results, number, tiles, edit plane)
    plane
  })

  (planes, results.any(part => part.tested.any(bits => bits != 0)))
}

// Whether a world has this store's grid, and nothing set where one of its planes has no tile.
spec fn Store.allows(self, world: World) -> Bool {
  world.width == @tiling.width and world.height == @tiling.height and every one in world.ones {
    if one.0 is :plane(id) and @planes.get(id) is some(plane) and world.has(one.1, one.2) {
      plane.has_tile(@tiling.owner(one.1, one.2))
    }
  }
}

// Returns the tiles in which any of the values may be true of a cell. If they're all zero wherever
// the sparse planes are, as when they're made from a few defects, that's only a few tiles.
pub fn Store.busy_tiles(self, gates: Graph, values: [Value]) -> List<Int> {
  // A tile is never skipped if any of the values is true of one of its cells.
  claim every site: Site {
    every value in values {
      if site.world.nodes == gates.nodes
          and @allows(site.world)
          and site.is_on_grid()
          and site.value(value) {
        result.has(@tiling.owner(site.x, site.y))
      }
    }
  }

  is_needed = gates.needed_by(values)
  var sparse = List<Int>()
  for id, node in gates.nodes {
    if is_needed[id] and node is :plane(plane) and @planes[plane].is_sparse() { sparse.push(plane) }
  }

  if values.all(value => value == all_zeros) { return [] }
  if sparse.is_empty() or not gates.are_zero_without(values, sparse) { return @tiling.every_tile() }

  is_linked = values.any(value => gates.reach(value.node) != [0; 5])
  sides = Sides { north: is_linked, east: is_linked, south: is_linked, west: is_linked }
  var tiles = List<Int>()
  for done, plane in sparse {
    invariant every id in sparse[..done] {
      @planes.get(id) is some(each) and each.is_surrounded(@tiling, sides, tiles)
    }

    @planes[plane].surround(@tiling, sides, edit tiles)
  }

  tiles.sort()
  tiles.dedup()
  prove every id in sparse {
    @planes.get(id) is some(each) and each.is_surrounded(@tiling, sides, tiles)
  }

  prove every site: Site {
    every value in values {
      if site.world.nodes == gates.nodes
          and @allows(site.world)
          and site.is_on_grid()
          and site.value(value) {
        tiles.has(@tiling.owner(site.x, site.y))
      }
    }
  } by {
    reach = gates.reach(value.node)
    prove every one in site.world.ones {
      if one.0 is :plane(id) and sparse.has(id) and site.can_reach(one.1, one.2, reach) {
        tiles.has(@tiling.owner(site.x, site.y))
      }
    } by {
      @tiling.is_nearby(one.1, one.2, site.x, site.y, sides, tiles)
    }
  }

  tiles
}

const sample_count = 12

// The next three limits are rough, and only affect speed.
//
// A sample costs several times what a tile does, since it observes every gate. So no more than one
// tile in 16 is sampled, or looking for a shortcut could cost more than it saves.
const min_tiles_to_sample = 16 * sample_count

// Fetching a frame and keeping a result or two costs about this many operations, with a shortcut or
// without. So a kernel that has fewer has little to save.
const min_operations_to_sample = 40

// A tile that fails a shortcut's checks pays for both kernels. One that saves over a quarter of the
// work still pays if a quarter of the tiles fail.
fn saves_enough(short: Kernel, full: Kernel) -> Bool {
  4 * work_per_tile(short) < 3 * work_per_tile(full)
}

// Returns none unless a shortcut is likely to repay the time that it takes to find and to try.
fn Store.find_shortcut(self, gates: Graph, job: Job) -> Shortcut? {
  if @always_shortcuts { return @sample_shortcut(gates, job.outputs) }
  if @tiling.count() < min_tiles_to_sample { return none }
  if job.compiled.operations.size < min_operations_to_sample { return none }
  found = @sample_shortcut(gates, job.outputs)
  if saves_enough(found.compiled, job.compiled) { found } else { none }
}

// Makes a shortcut from what's usually seen in a few of the tiles.
fn Store.sample_shortcut(self, gates: Graph, values: [Value]) -> Shortcut {
  count = min(sample_count, @tiling.count())
  surveyed = shortcut.survey(gates, values)
  surveyor = compile(gates, [], surveyed)
  samples = parallel.filled_by(count, number => {
    // They're spread down the grid, and scattered across it.
    band = (2 * number + 1) * @tiling.bands / (2 * count)
    column = (2 * (5 * number % sample_count) + 1) * @tiling.across / (2 * sample_count)
    var worker = @worker(surveyor)
    worker.compute(band * @tiling.across + column)
    copy worker.seen
  })

  Shortcut(gates, values, surveyed, shortcut.usually_seen(samples))
}

// Moves the values that `run` kept for some tiles into planes, one for each value. A plane whose id
// is new starts blank.
pub fn Store.put(edit self, planes: [Int], tiles: [Int], edit results: [Results]) {
  for number, id in planes {
    if not @planes.has(id) { @planes[id] = Plane.blank(@tiling) }
    move_kept(edit results, number, tiles, edit @planes[id])
  }
}

// Returns a byte for each cell, row by row, whose bits are a kernel's eight outputs.
pub fn Store.bytes(self, compiled: Kernel) -> List<u8> {
  width = @tiling.width
  var bytes = List.filled(width * @tiling.height, u8(0))
  bytes.parallel_chunks(tile_height * width, (first, edit part) => {
    @fill_band(compiled, first / (tile_height * width), _ => true, edit part)
  })

  bytes
}

// Passes on each run of a plane's cells, row by row, with the bytes that `bytes` has for them. Only
// the tiles that have such cells are computed.
pub fn Store.each_run(self, marks: Plane, compiled: Kernel, visit: fn(Cell, [u8])) {
  width = @tiling.width
  var bytes = List.filled(width * min(tile_height, @tiling.height), u8(0))
  for band in 0..@tiling.bands {
    runs = marks.runs(@tiling, band)
    if runs.is_empty() { continue }
    @fill_band(compiled, band, tile => marks.tiles[tile] is not none, edit bytes)
    for run in runs {
      visit(run.first, bytes[run.first.y % tile_height * width + run.first.x..][..run.size])
    }
  }
}

// Writes a kernel's eight outputs as bytes, row by row, for the tiles of a band that are wanted.
fn Store.fill_band(self, compiled: Kernel, band: Int, is_wanted: fn(Int) -> Bool, edit out: [u8]) {
  width = @tiling.width
  var worker = @worker(compiled)
  var places = [[u8(0); window_bytes]; 8], patch = [u8(0); columns * rows]
  for column in 0..@tiling.across {
    tile = band * @tiling.across + column
    if not is_wanted(tile) { continue }
    worker.compute(tile)
    for place in 0..8 { worker.select(place, edit places[place]) }
    window.join_bits(places, edit patch)
    for y in 0..out.size / width {
      edit line = out.chunk(y, width).chunk_up_to(column, tile_width)
      line.copy_from(patch[(margin + y) * columns + margin..][..line.size])
    }
  }
}

fn Store.worker(self, compiled: Kernel) -> Worker<F> {
  frames: List<read F> = compiled.frames.map(id => @frames[id])
  planes: List<read Plane?> = compiled.planes.map(fetch => some(@planes[try fetch.plane]))
  Worker(@tiling, compiled, frames, planes)
}
