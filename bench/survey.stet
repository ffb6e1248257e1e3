// Surveys a seafloor of a million tiles, as a caller would. It prints a digest of each pass, and
// logs where the time went. With the argument "unindexed", workers ask the plan itself for their
// blocks.
import bulkalloc { Allocator, Block, Plan, Request }
import random
import ./digest

const side = 1000
const passes = 40
const worker_count = 64
const sounding_size = 12
const resurveyed_share = 0.7

// Soundings are log-normal, so a tile averages about 980 bytes, and this is a fifth more.
const median_soundings = 50.0
const capacity = side * side * 1176

fn tile_size(edit rng: random.Rng) -> Size {
  if rng.chance(0.005) { return 0 }
  sounding_size * ((median_soundings * rng.normal().exp()).to_int() else panic("it's finite"))
}

// Returns each tile's swath. A swath is a strip of tiles along the rows, and averages 136 of
// them, so gaps of three times that put a quarter of the tiles in one.
fn lay_swaths(edit rng: random.Rng) -> List<u16?> {
  var swaths = List<u16?>(), number: u16 = 0
  while swaths.size < side * side {
    swaths.grow_by(rng.below(6 * 136), none)
    swaths.grow_by(16 + rng.below(241), number)
    number += 1
  }

  swaths.truncate(side * side)
  swaths
}

type Tile { row: u16, column: u16, swath: u16?, block: Block? = none }

fn Tile.key(self) -> Int { (Int(@row) << 32) + Int(@column) }

// `finished` has the positions of the tiles that were surveyed in this pass.
type Worker { tiles: List<Tile> = [], finished: List<u32> = [], rng: random.Rng }

// Tiles are dealt at random, so that a batch has no order for the allocator to gain from.
fn hire_workers(edit rng: random.Rng) -> List<Worker> {
  var workers = List.filled_by(worker_count, number => Worker { rng: random.stream(1, number) })
  for i, swath in lay_swaths(edit rng) {
    tile = Tile { row: u16(i / side), column: u16(i % side), swath }
    workers[rng.below(worker_count)].tiles.push(tile)
  }

  for edit worker in workers { worker.tiles.shrink_to_fit() }
  workers
}

// A tile with no block is new or was deferred, so it's always due.
fn Worker.survey(edit self, is_swath_due: [Bool]) {
  @finished.clear()
  for i, tile in @tiles {
    is_due = if tile.swath is some(n) { is_swath_due[n] } else { @rng.chance(resurveyed_share) }
    if is_due or tile.block is none { @finished.push(u32(i)) }
  }

  @rng.shuffle(edit @finished)
}

type Batch { requests: List<Request> = [], frees: List<Block> = [] }

fn Worker.submit(edit self, edit batch: Batch) {
  for i in @finished {
    edit tile = @tiles[i]
    group = tile.swath.map(number => Int(number))
    batch.requests.push(Request { key: tile.key(), size: tile_size(edit @rng), group })
    if tile.block.take() is some(block) { batch.frees.push(block) }
  }
}

fn Worker.collect(edit self, block_for: fn(Int) -> Block?) {
  for i in @finished {
    edit tile = @tiles[i]
    tile.block = block_for(tile.key())
  }
}

fn collect_blocks(edit workers: [Worker], plan: Plan, is_indexed: Bool) {
  if is_indexed {
    index = plan.index()
    workers.parallel_each((_, edit worker) => worker.collect(key => index.block(key)))
  } else {
    workers.parallel_each((_, edit worker) => worker.collect(key => plan.block(key)))
  }
}

fn write_tile(block: Block, edit bytes: [u8]) { bytes.fill(u8.wrap(block.serial)) }

fn timed<T>(edit total: Duration, work: fn() -> T) -> T {
  start = Clock.monotonic()
  answer = work()
  total += Clock.monotonic() - start
  answer
}

fn run(is_indexed: Bool) {
  var rng = random.new(1), workers = hire_workers(edit rng), batch = Batch {}
  var heap = Allocator.new(capacity), region = List.filled(capacity, u8(0))
  var planning = 0s, looking_up = 0s, filling = 0s
  for pass in 1..=passes {
    is_swath_due = List.filled_by(1 << 16, _ => rng.chance(resurveyed_share))
    workers.parallel_each((_, edit worker) => worker.survey(is_swath_due))
    rng.shuffle(edit workers)
    batch.requests.clear()
    batch.frees.clear()
    for edit worker in workers { worker.submit(edit batch) }

    plan = timed(edit planning, () => {
      heap.apply(batch.requests, batch.frees) catch _ { panic("the batch is valid") }
    })

    timed(edit looking_up, () => collect_blocks(edit workers, plan, is_indexed))
    timed(edit filling, () => {
      plan.fill(heap, edit region, write_tile) catch _ { panic("the plan is new") }
    })

    Console.print("pass {pass}: {digest.of_plan(plan)}, {heap.holes.size} holes")
  }

  Console.print("region: {digest.of_bytes(region)}")
  Log.line("apply {planning.ms()} ms, block {looking_up.ms()} ms, fill {filling.ms()} ms")
}

fn main() -> u8 {
  args = Env.args()
  if args.any(arg => arg != "unindexed") {
    Log.line("usage: survey [unindexed]")
    return 2
  }

  run(args.is_empty())
  0
}
