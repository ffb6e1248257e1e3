// Times a lookup of each of a million keys, by an index and by the plan, for several kinds of key.
// The index's time includes making it.
import bulkalloc { Allocator, Block, Request }
import parallel
import random

const count = 1_000_000
const rounds = 15

type Keys =
  | counter
  | packed_pair
  | hashed
  | pair_by_millions
  | packed_triple
  | counter_with_outlier
  | packed_pair_with_outlier

fn Keys.key(self, n: Int) -> Int {
  (row, column) = (n / 1000, n % 1000)
  match self {
    :counter => n
    :packed_pair => (row << 32) + column
    :hashed => Int.wrap(u64(n) *% 0x9e37_79b9_7f4a_7c15)
    :pair_by_millions => row * 1_000_000 + column
    :packed_triple => ((n / 10_000) << 42) + ((n / 100 % 100) << 21) + n % 100
    :counter_with_outlier => if n == 0 { 1_000_000_000_000 } else { n }
    :packed_pair_with_outlier => if n == 0 { -1 } else { (row << 32) + column }
  }
}

fn look_up(keys: [Int], block_for: pure fn(Int) -> Block?) {
  found =
    parallel.reduce(keys, 0, (sum, key) => sum + Int(block_for(key)?.key == key), (a, b) => a + b)
  if found != keys.size { panic("every key has a block") }
}

fn median_ms(work: fn()) -> Int {
  times = List.filled_by(rounds, _ => {
    start = Clock.monotonic()
    work()
    Clock.monotonic() - start
  })

  times.sorted()[rounds / 2].ms()
}

fn main() {
  var rng = random.new(1)
  for kind in Keys.all {
    var keys = List.filled_by(count, n => kind.key(n)), heap = Allocator.new(8 * count)
    rng.shuffle(edit keys)
    plan = heap.apply(keys.map(key => Request { key, size: 8 }))
    by_index = median_ms(() => {
      index = plan.index()
      look_up(keys, key => index.block(key))
    })

    by_plan = median_ms(() => look_up(keys, key => plan.block(key)))
    Console.print("{kind.name}: {by_index} ms by the index, {by_plan} ms by the plan")
  }
}
