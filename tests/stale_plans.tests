// Fills plans after later batches, which may have freed some of their blocks.
import bulkalloc { Allocator, Block, Plan, Rejection, Request, StalePlan }
import random
import ./audit
import ./helpers { ask, write_key }

// Fills the plan, and returns the block that it was refused for, if any.
fn refusal(plan: Plan, heap: Allocator, edit region: [u8]) -> Block? {
  plan.fill(heap, edit region, write_key) catch stale { return stale.block }
  none
}

test "an old plan doesn't overwrite the block that has taken its bytes" {
  var heap = Allocator.new(8), region = List.filled(8, u8(0))
  first = heap.apply([ask(1, 4), ask(2, 4)])
  second = heap.apply([ask(3, 4)], [first.placed[0]])
  second.fill(heap, edit region, write_key)
  expect region == [3, 3, 3, 3, 0, 0, 0, 0]
  expect refusal(first, heap, edit region) == first.placed[0]
  expect region == [3, 3, 3, 3, 0, 0, 0, 0]
}

test "the lowest-keyed freed block is named, though nobody has taken its bytes" {
  var heap = Allocator.new(8), region = List.filled(8, u8(0))
  plan = heap.apply([ask(1, 4), ask(2, 4)])
  for block in reverse plan.placed {
    _ = heap.apply([], [block])
    expect refusal(plan, heap, edit region) == block
  }

  expect region == [0, 0, 0, 0, 0, 0, 0, 0]
}

test "a later block with the same key and bytes doesn't revive an old plan" {
  var heap = Allocator.new(8), region = List.filled(8, u8(0))
  first = heap.apply([ask(1, 4)])
  second = heap.apply([ask(1, 4)], first.placed)
  expect second.placed[0].offset == 0
  expect refusal(first, heap, edit region) == first.placed[0]
  second.fill(heap, edit region, write_key)
  expect region == [1, 1, 1, 1, 0, 0, 0, 0]
}

test "a plan outlasts other blocks' frees and rejected batches, and can be filled again" {
  var heap = Allocator.new(8), region = List.filled(8, u8(0))
  plan = heap.apply([ask(1, 4)])
  other = heap.apply([ask(2, 2)])
  _ = heap.apply([], other.placed)
  expect heap.apply([], plan.placed + plan.placed) fails :duplicate_free(_)
  for _ in 0..2 {
    plan.fill(heap, edit region, write_key)
    expect region == [1, 1, 1, 1, 0, 0, 0, 0]
  }
}

test "a freed empty block counts, and a refusal isn't the writer's failure" {
  var heap = Allocator.new(8), region = List.filled(8, u8(0))
  plan = heap.apply([ask(1, 4), ask(2, 0)])
  _ = heap.apply([], [plan.placed[1]])

  // The writer's failure is of the package's other type, and still can't be taken for a refusal.
  expect plan.fill(heap, edit region, (block, edit _bytes) => {
    fail Rejection.not_allocated(block)
  }) fails StalePlan(stale) and stale.block == plan.placed[1]
}

test "another allocator refuses a plan, unless it has blocks that match in every field" {
  var heap = Allocator.new(8), other = Allocator.new(each(8, 9)), region = List.filled(8, u8(0))
  plan = heap.apply([ask(1, 4), ask(2, 4)])
  expect refusal(plan, other, edit region) == plan.placed[0]

  size = each(3, 4)
  _ = other.apply([ask(1, 4), ask(2, size)])
  if size == 4 {
    plan.fill(other, edit region, write_key)
    expect region == [1, 1, 1, 1, 2, 2, 2, 2]
  } else {
    expect refusal(plan, other, edit region) == plan.placed[1]
    expect region == [0, 0, 0, 0, 0, 0, 0, 0]
  }
}

test "a plan that placed nothing fills, and writes nothing" {
  var heap = Allocator.new(8), region = List.filled(8, u8(0))
  plan = heap.apply([ask(1, 9)])
  plan.fill(if each(true, false) { heap } else { Allocator.new(8) }, edit region, write_key)
  expect plan.deferred.size == 1 and region == [0, 0, 0, 0, 0, 0, 0, 0]
}

// Fills a plan, and checks the outcome against `live`, which has the blocks that are allocated.
fn check_fill(heap: Allocator, live: [Block], plan: Plan) {
  var region = List.filled(plan.capacity, u8(0))
  freed = plan.placed.filter(block => not live.has(block))
  lowest = freed.min_by(block => block.key) else return audit.check_fill(heap, plan)

  expect plan.fill(heap, edit region, (_, edit bytes) => bytes.fill(1)) fails StalePlan(stale)
    and stale.block == lowest
  expect region.all(byte => byte == 0)
  expect plan.fill(
    heap,
    edit region,
    (_, edit _bytes) => panic("no writer may be called"),
  ) fails StalePlan(_)
}

type Bytes = Int where 0 <= it <= 6
type Batch { sizes: List<Bytes>, frees: Int where 0 <= it <= 3, is_faulty: Bool }

test "after any batch, just the plans that have lost a block are refused" (
  capacity: u8,
  batches: List<Batch>,
  seed: u32,
) {
  var heap = Allocator.new(capacity), live = List<Block>(), plans = List<Plan>()
  var rng = random.new(seed)
  for batch in batches {
    // Keys are reused, so a block often differs from a freed one only in its serial.
    requests = List.filled_by(batch.sizes.size, n => ask(-n, batch.sizes[n]))
    rng.shuffle(edit live)
    frees = copy live.first_items(batch.frees)
    if batch.is_faulty {
      expect heap.apply(requests + [ask(1, 1), ask(1, 1)], frees) fails :duplicate_key(1)
    } else {
      plan = heap.apply(requests, frees)
      live = live[frees.size..] + plan.placed
      plans.push(plan)
    }

    for plan in plans { check_fill(heap, live, plan) }
  }
}
