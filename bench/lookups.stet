// Times a lookup of each of a million keys, by an index and by the plan, for several shapes of key.
// The index's time includes making it.
import bulkalloc { Allocator, Block, Request }
import parallel
import random
import ../tests/key_shapes { KeyShape }

const count = 1_000_000
const rounds = 15

const shapes: List<KeyShape> = [
  :counter,
  :grid,
  :hashed,
  :grid_by_millions,
  :cube,
  :counter_with_outlier,
  :grid_with_outlier,
]

fn look_up(keys: [Int], block_for: pure fn(Int) -> Block?) {
  found =
    parallel.reduce(keys, 0, (sum, key) => sum + Int(block_for(key)?.key == key), (a, b) => a + b)
  if found != keys.size { panic("every key has a block") }
}

fn median_ms(work: fn()) -> Int {
  times = List.filled_by(rounds, _ => {
    start = Clock.monotonic()
    work()
    Clock.monotonic() - start
  })

  times.sorted()[rounds / 2].ms()
}

fn main() {
  var rng = random.new(1)
  for shape in shapes {
    var keys = List.filled_by(count, n => shape.key(n)), heap = Allocator.new(8 * count)
    rng.shuffle(edit keys)
    plan = heap.apply(keys.map(key => Request { key, size: 8 }))
    by_index = median_ms(() => {
      index = plan.index()
      look_up(keys, key => index.block(key))
    })

    by_plan = median_ms(() => look_up(keys, key => plan.block(key)))
    Console.print("{shape.name}: {by_index} ms by the index, {by_plan} ms by the plan")
  }
}
