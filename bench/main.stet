// Plans a million requests a pass, for several kinds of load. It prints a digest of each plan, and
// logs how long it took. With the argument "audit", it also checks each plan against the rules.
import bulkalloc { Allocator, Block, Plan, Request }
import random
import ./digest
import ../tests/audit

const count = 1_000_000
const passes = 3

// Sizes average 64 bytes, apart from the large ones. A group size of 0 means no groups.
table Load     | bytes_each: Int | group_size: Int | large_share: F64 | is_shuffled: Bool {
  in_order     | 200             | 0               | 0.0              | false
  shuffled     | 200             | 0               | 0.0              | true
  skewed       | 400             | 0               | 0.01             | true
  grouped      | 200             | 16              | 0.0              | true
  full         | 50              | 0               | 0.0              | true
  full_grouped | 50              | 4               | 0.0              | true
}

fn Load.requests(self, edit rng: random.Rng) -> List<Request> {
  var requests = List.filled_by(count, key => {
    group: Int? = if @group_size > 0 { rng.below(count / @group_size) } else { none }
    Request { key, size: rng.below(if rng.chance(@large_share) { 10_000 } else { 129 }), group }
  })

  if @is_shuffled { rng.shuffle(edit requests) }
  requests
}

// Each pass frees a random half of the blocks, which leaves hundreds of thousands of holes.
fn Load.run(self, is_audited: Bool) {
  var heap = Allocator.new(count * @bytes_each), live = List<Block>(), rng = random.new(1)
  for pass in 1..=passes {
    requests = @requests(edit rng)
    var frees = List<Block>(), kept = List<Block>()
    for block in live {
      if rng.chance(0.5) { frees.push(block) } else { kept.push(block) }
    }

    if @is_shuffled { rng.shuffle(edit frees) }

    start = Clock.monotonic()
    plan = heap.apply(requests, frees)
    Log.line("{@name} pass {pass}, with {frees.size} frees: {(Clock.monotonic() - start).ms()} ms")
    Console.print("{@name} pass {pass}: {digest.of_plan(plan)}")

    if is_audited {
      audit.check_batch(heap, kept, requests, plan)
      audit.check_fill(heap, plan)
    }

    live = kept + plan.placed
  }
}

fn main() -> u8 {
  args = Env.args()
  if args.any(arg => arg != "audit") {
    Log.line("usage: bench [audit]")
    return 2
  }

  for load in Load.all { load.run(not args.is_empty()) }
  0
}
