// Times tiny batches, and large ones that miss the allocator's shortcuts. It prints a digest of
// each case's last plan, and logs the times.
import bulkalloc { Allocator, Block, Request }
import parallel
import random
import ../tests/key_shapes { KeyShape }
import ./digest

const count = 1_000_000

type Shape =
  | hashed_keys
  | one_outlying_key
  | cube_of_keys
  | square_swaths
  | one_group
  | equal_sizes
  | all_empty

fn Shape.request(self, n: Int, edit rng: random.Rng) -> Request {
  (row, column) = (n / 1000, n % 1000)
  usual = Request { key: KeyShape.grid.key(n), size: rng.below(129) }
  match self {
    :hashed_keys => Request { ..usual, key: KeyShape.hashed.key(n) }
    :one_outlying_key => Request { ..usual, key: KeyShape.counter_with_max.key(n) }
    :cube_of_keys => Request { ..usual, key: KeyShape.cube.key(n) }
    :square_swaths => Request { ..usual, group: row / 8 * 1000 + column / 8 }
    :one_group => Request { ..usual, group: 0 }
    :equal_sizes => Request { ..usual, size: 64 }
    :all_empty => Request { ..usual, size: 0 }
  }
}

// Logs the times of the last pass, by which the heap is fragmented.
fn Shape.run(self) {
  var heap = Allocator.new(200 * count), region = List.filled(200 * count, u8(1))
  var frees = List<Block>(), rng = random.new(1)
  for pass in 1..=3 {
    var requests = List.filled_by(count, n => @request(n, edit rng))
    rng.shuffle(edit requests)
    rng.shuffle(edit frees)

    start = Clock.monotonic()
    plan = heap.apply(requests, frees)
    applied = Clock.monotonic()
    found = parallel.reduce(
      requests,
      0,
      (sum, request) => sum + Int(plan.block(request.key) is not none),
      (a, b) => a + b,
    )
    looked_up = Clock.monotonic()
    plan.fill(heap, edit region, (block, edit bytes) => bytes.fill(u8.wrap(block.serial)))
    filling = Clock.monotonic() - looked_up

    frees = plan.placed.filter(_ => rng.chance(0.7))
    if pass < 3 { continue }
    (planning, looking_up) = (applied - start, looked_up - applied)
    Log.line("{@name}: apply {planning.ms()} ms, block {looking_up.ms()}, fill {filling.ms()}")
    Console.print("{@name}: {digest.of_plan(plan)}, {found} found, {digest.of_bytes(region)}")
  }
}

// Each batch frees the blocks of the one before.
fn run_small(size: Int, hole_count: Int, batches: Int) {
  var heap = Allocator.new(1 << 40)
  var plan = heap.apply(List.filled_by(2 * hole_count, key => Request { key, size: 20 }))
  requests = List.filled_by(size, n => Request { key: -n, size: n % 30 })
  plan = heap.apply(requests, plan.placed.filter(block => block.key % 2 == 0))

  start = Clock.monotonic()
  for _ in 0..batches { plan = heap.apply(requests, plan.placed) }
  nanoseconds = 1000 * (Clock.monotonic() - start).micros() / batches
  Log.line("{size} requests, {hole_count} holes: apply {nanoseconds} ns")
  Console.print("{size} requests, {hole_count} holes: {digest.of_plan(plan)}")
}

// This many keys have more slots than the sort's entries can tell apart.
fn run_huge() {
  var heap = Allocator.new(1 << 40), rng = random.new(1)
  var requests = List.filled_by(9 * count, n => Request { key: 7 * n, size: rng.below(129) })
  rng.shuffle(edit requests)

  start = Clock.monotonic()
  plan = heap.apply(requests)
  Log.line("{requests.size} requests: apply {(Clock.monotonic() - start).ms()} ms")
  Console.print("{requests.size} requests: {digest.of_plan(plan)}")
}

fn main() {
  run_small(3, 0, 20_000)
  run_small(100, 100, 5000)
  run_small(10_000, 10_000, 100)
  run_small(3, 500_000, 20)
  for shape in Shape.all { shape.run() }
  run_huge()
}
