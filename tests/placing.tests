// Places batches, and checks each offset, deferral and tail.
import bulkalloc { Allocator, Request }
import ../bulk/scan
import ./helpers { ask, member, offsets, span }

test "in an empty region, offsets are the running totals in key order" {
  var heap = Allocator.new(100)
  plan = heap.apply([ask(7, 30), ask(Int.max_value(), 5), ask(Int.min_value(), 10), ask(-1, 20)])
  expect offsets(plan) == [(Int.min_value(), 0), (-1, 10), (7, 30), (Int.max_value(), 60)]
  expect plan.deferred == [] and plan.tails == [span(65, 35)]
  expect heap.holes == [span(65, 35)] and heap.free_bytes() == 35
}

test "a request that doesn't fit is deferred, and doesn't hold up those after it" {
  var heap = Allocator.new(100)
  plan = heap.apply([ask(1, 60), ask(2, 41), ask(3, 40)])
  expect offsets(plan) == [(1, 0), (3, 60)]
  expect plan.deferred == [ask(2, 41)] and plan.tails == [] and heap.holes == []
  expect plan.block(3)?.offset == 60
  expect plan.block(each(0, 2, 4)) is none
}

test "a request for no bytes succeeds even in a full region" {
  capacity = each(0, 8)
  var heap = Allocator.new(capacity)
  expect offsets(heap.apply([ask(1, capacity), ask(2, 0)])) == [(1, 0), (2, 0)]
  expect offsets(heap.apply([ask(1, 1), ask(2, 0)])) == [(2, 0)]
}

test "a request for no bytes uses no hole, and so leaves no tail" {
  var heap = Allocator.new(10)
  plan = heap.apply([ask(1, 0), ask(2, 11)])
  expect offsets(plan) == [(1, 0)] and plan.deferred == [ask(2, 11)]
  expect plan.tails == [] and heap.holes == [span(0, 10)]
}

test "sizes may add up to more than an Int holds" {
  var heap = Allocator.new(Size.largest())
  plan = heap.apply(List.filled_by(300, key => ask(key, Size.largest() - 1)) + [ask(300, 1)])
  expect offsets(plan) == [(0, 0), (300, Size.largest() - 1)] and plan.deferred.size == 299
}

test "an empty batch does nothing" {
  var heap = Allocator.new(100)
  plan = heap.apply([])
  expect plan.placed == [] and plan.deferred == [] and plan.tails == []
  expect heap == Allocator.new(100)
}

test "a repeated key is rejected" {
  var heap = Allocator.new(100)
  expect heap.apply([ask(9, 1), ask(4, 1), ask(9, 1), ask(4, 2)]) fails :duplicate_key(4)
  expect heap == Allocator.new(100)
}

// Returns a heap with holes of these sizes, at offsets 0, 100, 200 and so on.
fn heap_with_holes(sizes: [Size]) -> Allocator {
  var heap = Allocator.new(100 * sizes.size), requests = List<Request>()
  for i, size in sizes {
    requests.extend([ask(2 * i, size), ask(2 * i + 1, 100 - size)])
  }

  plan = heap.apply(requests)
  _ = heap.apply([], plan.placed.filter(block => block.key % 2 == 0))
  heap
}

test "requests are divided among the holes, and the tails of those that were used are listed" {
  var heap = heap_with_holes([5, 30, 25, 50])
  plan =
    heap.apply([ask(1, 10), ask(2, 12), ask(3, 20), ask(4, 5), ask(5, 40), ask(6, 11), ask(7, 6)])
  expect offsets(plan) == [(1, 100), (2, 110), (3, 200), (4, 220), (5, 300), (7, 122)]
  expect plan.deferred == [ask(6, 11)]
  expect plan.tails == [span(128, 2), span(340, 10)]
  expect heap.holes == [span(0, 5), span(128, 2), span(340, 10)]
}

test "a group takes its turn at its lowest key, whatever it's called" {
  (a, b) = each((1, 2), (2, 1), (Int.max_value(), Int.min_value()))
  var heap = Allocator.new(100)
  plan =
    heap.apply([member(5, 10, a), member(4, 10, b), ask(2, 10), member(3, 10, b), member(1, 10, a)])
  expect offsets(plan) == [(1, 0), (2, 20), (3, 30), (4, 40), (5, 10)]
}

test "a group may be spread over several holes" {
  var heap = heap_with_holes([60, 60])
  expect offsets(heap.apply([member(1, 50, 0), member(2, 50, 0)])) == [(1, 0), (2, 100)]
}

test "a group that only partly fits is deferred wholly, and others get its room" {
  var heap = heap_with_holes([60, 60])
  group = [member(2, 0, 9), member(3, 35, 9), member(4, 35, 9), member(6, 35, 9), member(8, 1, 9)]
  plan = heap.apply([ask(1, 10), ask(5, 50), ask(7, 55)] + group)
  expect plan.deferred == group
  expect offsets(plan) == [(1, 0), (5, 10), (7, 100)] and plan.tails == [span(155, 5)]
}

test "a group isn't tried in another order, even if that would fit it" {
  var heap = Allocator.new(1101)
  first = heap.apply([ask(1, 1000), ask(2, 1), ask(3, 100)])
  _ = heap.apply([], [first.placed[0], first.placed[2]])
  group = [member(4, 100, 0), member(5, 1000, 0)]
  plan = heap.apply(group)
  expect plan.deferred == group and plan.tails == []
  expect heap.holes == [span(0, 1000), span(1001, 100)]
  expect offsets(heap.apply([member(4, 1000, 0), member(5, 100, 0)])) == [(4, 0), (5, 1001)]
}

test "groups that span many chunks stay whole" {
  count = 3 * scan.chunk_size + 30
  var heap = Allocator.new(count - 1)
  plan = heap.apply(List.filled_by(count, key => member(key, 1, -(key % 3))))
  expect plan.placed.size == 2 * count / 3
  expect plan.placed.all(block => block.offset == block.key % 3 * (count / 3) + block.key / 3)
  expect plan.deferred.all(request => request.key % 3 == 2)
}

test "small requests don't take the only hole that a large one fits in" {
  var heap = Allocator.new(200_000)
  blocks = heap.apply(List.filled_by(10_000, key => ask(key, 10))).placed
  requests = List.filled_by(4001, key => ask(key, if key == 0 { 100_000 } else { 10 }))
  plan = heap.apply(requests, blocks.filter(block => block.key % 2 == 0))
  expect plan.deferred == [] and plan.block(0)?.offset == 100_000
}

test "sizes may add up to more than an Int holds in a fragmented heap too" {
  var heap = Allocator.new(Size.largest())
  blocks = heap.apply(List.filled_by(2000, key => ask(key, 1))).placed
  requests = List.filled_by(3000, key => ask(key, Size.largest() / 4))
  plan = heap.apply(requests, blocks.filter(block => block.key % 2 == 0))
  expect plan.placed.map(block => block.key) == [0, 1, 2] and plan.deferred.size == 2997
}
