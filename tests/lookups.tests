// Looks keys up in a large plan, both by its index and by the plan itself.
import bulkalloc { Allocator, Request }

test "one outlying key among a million changes no answer" {
  set_time_limit(120s)
  outlier = 1_000_000_000_000
  var heap = Allocator.new(8_000_000)
  keys = List.filled_by(999_999, n => n + 1) + [outlier]
  plan = heap.apply(keys.map(key => Request { key, size: 8 }))
  index = plan.index()
  expect keys.all(key => index.block(key)?.key == key and index.block(key) == plan.block(key))
  expect index.block(outlier)?.offset == 7_999_992
  expect index.block(1_000_000) is none and plan.block(1_000_000) is none
}
