// Fills plans after later batches, which may have freed some of their blocks.
import bulkalloc { Allocator, Block, Plan, Request, StalePlan }
import random
import ./audit

fn ask(key: Int, size: Size) -> Request { Request { key, size } }
fn write_key(block: Block, edit bytes: [u8]) { bytes.fill(u8(block.key)) }

test "an old plan doesn't overwrite the block that has taken its bytes" {
  var heap = Allocator.new(8), region = List.filled(8, u8(0))
  first = heap.apply([ask(1, 4), ask(2, 4)])
  second = heap.apply([ask(3, 4)], [first.placed[0]])
  second.fill(heap, edit region, write_key)
  expect region == [3, 3, 3, 3, 0, 0, 0, 0]
  first.fill(heap, edit region, write_key)
  expect region == [3, 3, 3, 3, 0, 0, 0, 0]
}

// Fills a plan, and checks the outcome against `live`, which has the blocks that are allocated.
fn check_fill(heap: Allocator, live: [Block], plan: Plan) {
  var region = List.filled(plan.capacity, u8(0))
  stale = plan.placed.filter(block => not live.has(block))
  lowest = stale.min_by(block => block.key) else return audit.check_fill(heap, plan)

  expect plan.fill(heap, edit region, (_, edit bytes) => bytes.fill(1)) fails StalePlan(refusal)
    and refusal.block == lowest
  expect region.all(byte => byte == 0)
  expect plan.fill(
    heap,
    edit region,
    (_, edit _bytes) => panic("no writer may be called"),
  ) fails StalePlan(_)
}

type Bytes = Int where 0 <= it <= 6
type Batch { sizes: List<Bytes>, frees: Int where 0 <= it <= 3, is_faulty: Bool }

test "after any batch, just the plans that have lost a block are refused" (
  capacity: u8,
  batches: List<Batch>,
  seed: u32,
) {
  var heap = Allocator.new(capacity), live = List<Block>(), plans = List<Plan>()
  var rng = random.new(seed)
  for batch in batches {
    // Keys are reused, so a block often differs from a freed one only in its serial.
    requests = List.filled_by(batch.sizes.size, n => ask(-n, batch.sizes[n]))
    rng.shuffle(edit live)
    frees = copy live.first_items(batch.frees)
    if batch.is_faulty {
      expect heap.apply(requests + [ask(1, 1), ask(1, 1)], frees) fails :duplicate_key(1)
    } else {
      plan = heap.apply(requests, frees)
      live = live[frees.size..] + plan.placed
      plans.push(plan)
    }

    for plan in plans { check_fill(heap, live, plan) }
  }
}
