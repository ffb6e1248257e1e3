// Callers may rely on these, and a private field in Plan would stop them from compiling.
import bulkalloc { Allocator, Plan, Request }

test "a plan can be taken apart in full, or be the key of a Set" {
  var heap = Allocator.new(10)
  plan = heap.apply([Request { key: 1, size: 4 }])
  Plan { placed, deferred, tails, capacity } = plan
  expect (placed.size, deferred.size, tails.size, capacity) == (1, 0, 1, 10)
  expect Set.of([plan, plan]).size == 1
}
