fn ask(key: Int, size: Size) -> Request { Request { key, size } }
fn span(offset: Size, size: Size) -> Span { Span { offset, size } }
fn Plan.offsets(self) -> List<(Int, Int)> { @placed.map(block => (block.key, Int(block.offset))) }

test "in an empty region, offsets are the running totals in key order" {
  var heap = Allocator.new(100)
  plan = heap.apply([ask(7, 30), ask(Int.max_value(), 5), ask(Int.min_value(), 10), ask(-1, 20)])
  expect plan.offsets() == [(Int.min_value(), 0), (-1, 10), (7, 30), (Int.max_value(), 60)]
  expect plan.deferred == [] and plan.tails == [span(65, 35)]
  expect heap.holes == [span(65, 35)] and heap.free_bytes() == 35
}

test "a request that doesn't fit is deferred, and doesn't hold up those after it" {
  var heap = Allocator.new(100)
  plan = heap.apply([ask(1, 60), ask(2, 41), ask(3, 40)])
  expect plan.offsets() == [(1, 0), (3, 60)]
  expect plan.deferred == [ask(2, 41)] and plan.tails == [] and heap.holes == []
  expect plan.block(3)?.offset == 60
  expect plan.block(each(0, 2, 4)) is none
}

test "a request for no bytes succeeds even in a full region" {
  capacity = each(0, 8)
  var heap = Allocator.new(capacity)
  expect heap.apply([ask(1, capacity), ask(2, 0)]).offsets() == [(1, 0), (2, 0)]
  expect heap.apply([ask(1, 1), ask(2, 0)]).offsets() == [(2, 0)]
}

test "sizes may add up to more than an Int holds" {
  var heap = Allocator.new(Size.largest())
  plan = heap.apply(List.filled_by(300, key => ask(key, Size.largest() - 1)) + [ask(300, 1)])
  expect plan.offsets() == [(0, 0), (300, Size.largest() - 1)] and plan.deferred.size == 299
}

test "an empty batch does nothing" {
  var heap = Allocator.new(100)
  plan = heap.apply([])
  expect plan.placed == [] and plan.deferred == [] and plan.tails == []
  expect heap == Allocator.new(100)
}

test "a repeated key is rejected" {
  var heap = Allocator.new(100)
  expect heap.apply([ask(9, 1), ask(4, 1), ask(9, 1), ask(4, 2)]) fails :duplicate_key(4)
  expect heap == Allocator.new(100)
}
