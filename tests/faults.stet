// Gives large faulty batches, failing writers and stale plans to the allocator, for test/faults.sh
// to run on real threads. Each case has several faults, far enough apart for different threads to
// find them.
import bulkalloc { Allocator, Block, Plan, Rejection, Request }
import random { Rng }
import ./audit { insist }
import ./helpers { BadTile, ask }
import ./key_shapes { KeyShape }

const count = 200_000

// A fragmented heap, and a valid batch for it. Each list is in order of age or of key.
type Scene { heap: Allocator, requests: List<Request>, frees: List<Block>, stale: List<Block> }

fn Scene.new(keys: KeyShape, edit rng: Rng) -> Scene {
  var heap = Allocator.new(70 * count)
  requests = List.filled_by(count, n => Request { key: keys.key(n), size: rng.below(100) })
  blocks = heap.apply(requests).placed
  stale = blocks.filter(block => block.serial % 3 == 0)
  _ = heap.apply([], stale)
  frees = blocks.filter(block => block.serial % 3 == 1)
  Scene { heap, requests: requests.sorted_by(request => request.key), frees, stale }
}

// Returns a few of the items, in their order.
fn some_of<T: Plain>(items: [T], edit rng: Rng) -> List<T> {
  List.filled_by(8, n => items[n * (items.size / 8) + rng.below(items.size / 8)])
}

// Adds faults to the valid batch, and sends it in several orders.
fn Scene.check_rejection(
  self,
  requests: [Request],
  frees: [Block],
  expected: Rejection,
  edit rng: Rng,
) {
  var heap = copy @heap, all_requests = @requests + requests, all_frees = @frees + frees
  for _ in 0..3 {
    rng.shuffle(edit all_requests)
    rng.shuffle(edit all_frees)
    var found: Rejection? = none
    _ = heap.apply(all_requests, all_frees) catch rejection { found = rejection }
    insist(found == expected, "the rejection should be that {expected}")
    insist(heap == @heap, "a rejected batch should change nothing")
  }
}

fn Scene.check_rejections(self, edit rng: Rng) {
  keys = some_of(@requests, edit rng)
  twice = some_of(@frees, edit rng)
  stale = some_of(@stale, edit rng)
  @check_rejection(keys, [], :duplicate_key(keys[0].key), edit rng)
  @check_rejection([], twice[7..], :duplicate_free(twice[7]), edit rng)
  @check_rejection(keys, twice, :duplicate_free(twice[0]), edit rng)
  @check_rejection([], stale[7..], :not_allocated(stale[7]), edit rng)
  @check_rejection(keys, twice + stale[4..], :not_allocated(stale[4]), edit rng)

  // Whichever copy a thread finds first, the block is named where it is.
  misplaced = twice.map(block => Block { ..block, offset: rng.below(Size.largest()) })
  @check_rejection(keys, misplaced, :duplicate_free(twice[0]), edit rng)
  @check_rejection(keys, misplaced + stale[4..], :not_allocated(stale[4]), edit rng)

  // Altered copies of one block are equally old, so their other fields decide.
  altered = List.filled_by(8, n => Block { ..twice[0], size: twice[0].size + 1 + n })
  @check_rejection(keys, altered + stale[4..], :not_allocated(altered[0]), edit rng)
}

// Keeps a thread busy for some milliseconds. The answer is only there so that the work is done.
fn dawdle(seed: Int) -> Bool {
  var state = u64.wrap(seed) | 1
  for _ in 0..10_000_000 { state = state.rotate_left(23) *% 0x9e37_79b9_7f4a_7c15 }
  state != 0
}

// The first of the failing blocks is slow, so that on real threads the others fail earlier.
fn check_failure(heap: Allocator, plan: Plan, failing: [Block]) {
  keys = Set.of(failing.map(block => block.key))
  first = failing[0]
  var region = List.filled(plan.capacity, u8(0)), found: Int? = none
  plan.fill(heap, edit region, (block, edit bytes) => {
    if keys.has(block.key) and (block != first or dawdle(block.key)) {
      fail BadTile { key: block.key }
    }

    bytes.fill(1)
  }) catch BadTile(bad) {
    found = bad.key
  }

  insist(found == first.key, "fill should report the failure of key {first.key}")

  var expected = List.filled(first.offset, u8(0))
  for block in plan.placed {
    if block.offset < first.offset { expected[block.offset..][..block.size].fill(1) }
  }

  insist(region[..first.offset] == expected, "the blocks before the failure should be written")
}

fn Scene.check_failures(self, edit rng: Rng) {
  var heap = copy @heap
  plan = heap.apply(@requests, @frees)
  empty = plan.placed.filter(block => block.size == 0)
  others = plan.placed.filter(block => block.size > 0).sorted_by(block => block.offset)
  check_failure(heap, plan, some_of(others, edit rng))
  check_failure(heap, plan, others[others.size / 2..])
  check_failure(heap, plan, others.last_items(1))
  check_failure(heap, plan, some_of(empty, edit rng) + others)
}

// Key 0 has the whole region, and the other blocks are empty, so their failures come before its.
fn check_empty_failures() {
  var heap = Allocator.new(4)
  plan = heap.apply(List.filled_by(300_000, key => ask(key, if key == 0 { 4 } else { 0 })))
  check_failure(heap, plan, plan.placed[1..] + plan.placed[..1])
  check_failure(heap, plan, plan.placed[150_001..])
}

// Frees these keys' blocks, of which the lowest comes last, and then tries to fill their plan.
fn check_refusal(keys: [Int]) {
  var heap = Allocator.new(1_000_000), region = List.filled(1_000_000, u8(0)), found: Block? = none
  plan = heap.apply(List.filled_by(1_000_000, key => Request { key, size: 1 }))
  frees = keys.map(key => plan.placed[key])
  _ = heap.apply([], frees)
  plan.fill(heap, edit region, (_, edit bytes) => bytes.fill(1)) catch stale { found = stale.block }
  insist(
    found == frees[frees.size - 1],
    "fill should be refused for the lowest of {keys.size} keys",
  )
  insist(region.all(byte => byte == 0), "a refused fill should change nothing")
}

fn main() {
  var rng = random.new(1)

  // Counters get a slot each, and the other two make the allocator compare the keys themselves.
  for keys in [KeyShape.counter, :hashed, :counter_with_max] {
    scene = Scene.new(keys, edit rng)
    scene.check_rejections(edit rng)
    scene.check_failures(edit rng)
    Console.print("{keys.name}: ok")
  }

  check_empty_failures()
  Console.print("empty: ok")

  check_refusal([999_999, 500_000])
  check_refusal([999_999])
  check_refusal(List.filled_by(700_000, n => 999_999 - n))
  Console.print("stale: ok")
}
