// Fills and moves blocks on both sides of 4 GiB, for test/far_blocks.sh. Only the ends of a region
// are ever touched, so this takes little memory.
import bulkalloc { Allocator, Block, Move, Plan, Request }
import random
import ./audit { insist }
import ./helpers { write_key }

const four_gib = 1 << 32

fn check_last_bytes() {
  var heap = Allocator.new(four_gib + 8), region = List.filled(four_gib + 8, u8(0))
  _ = heap.apply([Request { key: 1, size: four_gib }])
  plan = heap.apply([Request { key: 2, size: 4 }, Request { key: 3, size: 4 }])
  plan.fill(heap, edit region, write_key)
  insist(region[four_gib..] == [2, 2, 2, 2, 3, 3, 3, 3], "blocks past 4 GiB get their own bytes")
  insist(region[..8].all(byte => byte == 0), "a fill writes nothing else")
}

// Every block starts and ends within this many bytes of one end of the region.
const edge = 1 << 20
const capacity = four_gib + edge / 2

fn mark(block: Block) -> u8 { u8(1 + block.key % 100) }

// Has each block add its mark to its first and last bytes, so that a second visit shows too.
fn check_ends(heap: Allocator, plan: Plan) {
  var region = List.filled(capacity, u8(0)), expected = List.filled(capacity, u8(0))
  plan.fill(heap, edit region, (block, edit bytes) => {
    insist(bytes.size == block.size, "a block is lent whole")
    if bytes.is_empty() { return }
    for at in [0, bytes.size - 1] { bytes[at] += mark(block) }
  })

  for block in plan.placed {
    if block.size == 0 { continue }
    for at in [0, block.size - 1] { expected[block.offset + at] += mark(block) }
  }

  insist(
    region[..edge] == expected[..edge] and region[capacity - edge..] == expected[capacity - edge..],
    "filling writes each block once, and nothing else",
  )
}

// A huge block has small ones on each side. Later plans leave it out, and scatter theirs among the
// holes that are freed around it.
fn check_around(huge: Size, count: Int) {
  var heap = Allocator.new(capacity), rng = random.new(count)
  var plan = heap.apply(List.filled_by(count, key => Request {
    key,
    size: if key == count / 2 { huge } else { rng.below(9) },
  }))

  insist(plan.placed.size == count, "the region holds the first batch")
  check_ends(heap, plan)
  for _ in 0..3 {
    frees = plan.placed.filter(block => block.size != huge and rng.chance(0.7))
    plan = heap.apply(List.filled_by(count, key => Request { key, size: rng.below(9) }), frees)
    check_ends(heap, plan)
  }
}

// Three blocks that would be neighbors if offsets had only 32 bits. The empty ones after them make
// the plan long enough to have runs.
fn check_false_neighbors() {
  var heap = Allocator.new(capacity)
  sizes: List<Size> = [4, 4, 2, four_gib - 6, 4, capacity - four_gib - 8]
  first = heap.apply(List.filled_by(sizes.size, key => Request { key, size: sizes[key] }))
  requests = List.filled_by(3000, key => Request { key, size: [4, 4, 2].get(key) else 0 })
  plan = heap.apply(requests, first.placed.filter(block => block.key % 2 == 0))
  offsets = plan.placed[..3].map(block => Int(block.offset))
  insist(offsets == [0, four_gib + 4, 8], "each request goes in the lowest hole that holds it")
  check_ends(heap, plan)
}

fn check_far_moves() {
  var heap = Allocator.new(four_gib + 12), region = List.filled(four_gib + 12, u8(0))
  plan =
    heap.apply([1, 2, 3, 4].map(key => Request { key, size: if key == 1 { four_gib } else { 4 } }))
  for i in 0..12 { region[four_gib + i] = u8(i + 1) }
  _ = heap.apply([], [plan.placed[1], plan.placed[3]])
  was = plan.placed[2]
  now = Block { ..was, offset: four_gib }
  insist(heap.make_room(8, edit region) == [Move { was, now }], "only key 3 moves")
  last_bytes: List<u8> = [5, 6, 7, 8, 5, 6, 7, 8, 9, 10, 11, 12]
  insist(region[four_gib..] == last_bytes, "a block past 4 GiB takes its bytes along")
  insist(region[..12].all(byte => byte == 0), "a move writes nothing else")

  _ = heap.apply([], plan.placed[..1])
  lowest = Block { ..was, offset: 0 }
  moves = heap.make_room(four_gib + 8, edit region)
  insist(moves == [Move { was: now, now: lowest }] and heap.locate(was) == lowest, "it drops 4 GiB")
  insist(region[..6] == [5, 6, 7, 8, 0, 0] and region[four_gib..] == last_bytes, "so do its bytes")
}

// If costs had only 32 bits, the huge block would look the cheapest to move.
fn check_dear_stretch() {
  var heap = Allocator.new(four_gib + 9), region = List.filled(four_gib + 9, u8(0))
  sizes: List<Size> = [1, four_gib + 1, 1, 5, 1]
  plan = heap.apply(List.filled_by(sizes.size, key => Request { key, size: sizes[key] }))
  _ = heap.apply([], plan.placed.filter(block => block.key % 2 == 0))
  insist(heap.make_room(2, edit region).map(move => move.was.key) == [3], "the fewest bytes move")
}

fn main() {
  check_last_bytes()
  check_false_neighbors()
  check_far_moves()
  check_dear_stretch()

  // In a plan of thousands, blocks are joined into runs, and runs into parts.
  for count in [4, 3000, 3500, 20_000] {
    for huge in [four_gib - 3 * count, four_gib, four_gib + 1] { check_around(huge, count) }
  }

  Console.print("ok")
}
