// Checks an allocator against the rules in NOTES.md. It sees only what a user would, and knows
// nothing of how requests are placed. It's quick enough for a million of them.
import bulkalloc { Allocator, Block, Plan, Request, Span }

pub data Broken { rule: Text }

Broken is Shown {
  fn text(self) -> Text { "broken rule: {@rule}" }
}

pub fn insist(holds: Bool, rule: Str) {
  if not holds { fail Broken { rule } }
}

// Checks a batch that has been applied. `kept` is the earlier blocks that haven't been freed.
pub fn check_batch(heap: Allocator, kept: [Block], requests: [Request], plan: Plan) {
  check_answers(requests, plan)
  check_groups(requests, plan)

  after = gaps(kept + plan.placed, heap.capacity)
  insist(heap.holes == after, "the holes are the bytes that no block has")
  owned = (kept + plan.placed).sum(block => Int(block.size))
  insist(heap.free_bytes() == heap.capacity - owned, "the free bytes are those that no block has")
  check_deferrals(plan.deferred, after)

  before = Map.of(gaps(kept, heap.capacity), hole => (hole.offset + hole.size, hole.size))
  tails = after.filter(hole => before.get(hole.offset + hole.size) != hole.size)
  insist(tails.all(tail => before.has(tail.offset + tail.size)), "holes are filled from the front")
  insist(plan.tails == tails, "the tails are what's left of the holes that were used")
}

// Has each block add its own mark to its bytes, so that a second visit shows as well as a stray
// one.
pub fn check_fill(heap: Allocator, plan: Plan) {
  var region = List.filled(plan.capacity, u8(0)), expected = List.filled(plan.capacity, u8(0))
  plan.fill(heap, edit region, (block, edit bytes) => {
    for edit byte in bytes { byte += mark(block) }
  })

  for block in plan.placed {
    expected[block.offset..block.offset + block.size].fill(mark(block))
  }

  insist(region == expected, "filling writes each block once, and nothing else")
}

fn mark(block: Block) -> u8 { u8(1 + block.key.floor_mod(100)) }

fn check_answers(requests: [Request], plan: Plan) {
  sorted = requests.sorted_by(request => request.key)
  deferred = Set.of(plan.deferred.map(request => request.key))
  insist(
    plan.deferred == sorted.filter(request => deferred.has(request.key)),
    "deferred requests come back unchanged, in key order",
  )

  others = sorted.filter(request => not deferred.has(request.key))
  insist(
    plan.placed.map(block => (block.key, block.size)) == others.map(each => (each.key, each.size)),
    "every other request gets one block of its size, in key order",
  )
}

fn check_groups(requests: [Request], plan: Plan) {
  deferred = plan.deferred.filter_map(request => request.group)
  groups = Set.of(deferred)
  insist(
    deferred.size == requests.count(request => request.group is some(group) and groups.has(group)),
    "a group is placed wholly or deferred wholly",
  )
}

fn check_deferrals(deferred: [Request], holes: [Span]) {
  largest = holes.map(hole => hole.size).max() else 0
  var totals = Map<Int, Int>()
  for request in deferred {
    if request.group is some(group) {
      totals.get_or_insert(group, 0) += request.size
    } else {
      insist(request.size > largest, "no hole holds a deferred request")
    }
  }

  insist(totals.all((_, total) => total > largest), "no hole holds a deferred group")
}

// Returns the bytes that no block has.
fn gaps(blocks: [Block], capacity: Size) -> List<Span> {
  var sorted = blocks.filter(block => block.size > 0), found = List<Span>(), end = 0
  sorted.sort_by_int(block => block.offset)
  for block in sorted {
    insist(block.offset >= end, "no two blocks share a byte")
    if block.offset > end { found.push(Span { offset: end, size: block.offset - end }) }
    end = block.offset + block.size
  }

  insist(end <= capacity, "every block is inside the region")
  insist(blocks.all(block => block.size > 0 or block.offset == 0), "an empty block is at 0")
  if end < capacity { found.push(Span { offset: end, size: capacity - end }) }
  found
}
