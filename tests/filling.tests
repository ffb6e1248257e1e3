// Fills plans, and checks which bytes each writer is lent and whose failure is reported.
import bulkalloc { Allocator, Request }
import random
import sim
import tasks
import ./audit
import ./helpers { BadTile, ask, write_key }

test "filling writes each block's own bytes, and no others" {
  var heap = Allocator.new(10), region = List.filled(10, u8(0))
  first = heap.apply([ask(1, 2), ask(2, 3)])
  first.fill(heap, edit region, write_key)
  second = heap.apply([ask(3, 5), ask(4, 1), ask(5, 0), ask(6, 9)], [first.placed[0]])
  second.fill(heap, edit region, write_key)
  expect region == [4, 1, 2, 2, 2, 3, 3, 3, 3, 3]
}

test "filling reaches empty blocks too, and passes on a worker's failure" {
  var heap = Allocator.new(10), region = List.filled(10, u8(0))
  plan = heap.apply([ask(1, 2), ask(2, each(0, 3)), ask(3, 1)])
  expect plan.fill(heap, edit region, (block, edit _bytes) => {
    if block.key > 1 { fail BadTile { key: block.key } }
  }) fails BadTile { key: 2 }
}

// Fills a plan whose blocks come in scattered runs, among empty and deferred ones.
fn check_filling(count: Int, room: Int, seed: Int) {
  var heap = Allocator.new(count * room), rng = random.new(seed)
  first = heap.apply(List.filled_by(count / 2, key => Request { key, size: rng.below(40) }))
  requests = List.filled_by(count, key => Request {
    key,
    size: rng.below(if rng.chance(0.1) { 2 } else { 40 }),
  })

  plan = heap.apply(requests, first.placed.filter(_ => rng.chance(0.7)))
  audit.check_fill(heap, plan)

  var region = List.filled(heap.capacity, u8(0))
  for smallest in [0, 1] {
    from = rng.below(count + 1)
    failing = plan.placed.filter(block => block.key >= from and block.size >= smallest)
    lowest = failing.min_by(block => (block.offset + block.size, block.key)) else continue
    var failed: Int? = none
    plan.fill(heap, edit region, (block, edit _bytes) => {
      if block.key >= from and block.size >= smallest { fail BadTile { key: block.key } }
    }) catch BadTile(bad) {
      failed = bad.key
    }

    expect failed == lowest.key
  }
}

test "each block is lent once, and the lowest failure wins" (count: u8, room: u8, seed: u32) {
  check_filling(8 * Int(count), room % 40, seed)
}

test "that holds with runs of the greatest length" {
  set_time_limit(120s)
  check_filling(70_000, each(18, 30), 1)
}

test "a block is lent whole, though only its start is fetched early" {
  var heap = Allocator.new(200_000)
  sizes: List<Size> = [16_383, 16_384, 16_385, 0, 100_000, 1]
  plan = heap.apply(List.filled_by(sizes.size, key => Request { key, size: sizes[key] }))
  audit.check_fill(heap, plan)
}

test "a region of the wrong size stops the program, even if the blocks would fit" {
  sim.allow_panics(1)
  var heap = Allocator.new(10)
  (plan, size) = (heap.apply([Request { key: 1, size: 4 }]), each(9, 11))
  if each(false, true) { _ = heap.apply([], plan.placed) }
  expect tasks.isolated(() => {
    var region = List.filled(size, u8(0))
    plan.fill(heap, edit region, (_, edit bytes) => bytes.fill(1))
  }) fails tasks.StopReport { .. }
}
