// Runs series of batches, and checks the rules after each.
import bulkalloc { Allocator, Block, Request }
import random
import ./audit

type Bytes = Int where 0 <= it <= 40
type Group = Int where 0 <= it <= 3
type Batch { asks: List<(Bytes, Group?)>, free_every: Int where 1 <= it <= 4 }

// Applies a batch, and returns the blocks that are then allocated.
fn apply_and_check(
  edit heap: Allocator,
  requests: [Request],
  frees: [Block],
  kept: [Block],
  edit rng: random.Rng,
) -> List<Block> {
  var twin = copy heap, shuffled_requests = copy requests, shuffled_frees = copy frees
  rng.shuffle(edit shuffled_requests)
  rng.shuffle(edit shuffled_frees)

  // The twin is sent a bad batch first, which mustn't make any difference.
  freed = rng.choice(frees)
  if freed is some(block) {
    expect twin.apply(requests, frees + [block]) fails :duplicate_free(_)
  }

  plan = heap.apply(requests, frees)
  audit.check_batch(heap, kept, requests, plan)
  audit.check_fill(heap, plan)
  expect twin.apply(shuffled_requests, shuffled_frees) == plan and twin.holes == heap.holes
  if freed is some(block) {
    expect heap.apply(requests, kept + [block]) fails :not_allocated(_)
  }

  kept + plan.placed
}

test "the rules hold for small batches" (capacity: u8, batches: List<Batch>, seed: u32) {
  var heap = Allocator.new(capacity), live = List<Block>(), rng = random.new(seed)
  for batch in batches {
    requests = List.filled_by(batch.asks.size, key => {
      (size, group) = batch.asks[key]
      Request { key, size, group }
    })

    rng.shuffle(edit live)
    count = live.size / batch.free_every
    live = apply_and_check(edit heap, requests, live[..count], live[count..], edit rng)
  }
}

test "the rules hold for batches of several chunks" {
  set_time_limit(120s)
  count = 9000
  group_share = each(0.0, 0.5)
  var heap = Allocator.new(count * each(60, 200)), live = List<Block>(), rng = random.new(1)
  for _ in 0..3 {
    requests = List.filled_by(count, key => {
      group: Int? = if rng.chance(group_share) { rng.below(count / 8) } else { none }
      Request { key, size: rng.below(if rng.chance(0.01) { 2000 } else { 100 }), group }
    })

    rng.shuffle(edit live)
    half = live.size / 2
    live = apply_and_check(edit heap, requests, live[..half], live[half..], edit rng)
  }
}
