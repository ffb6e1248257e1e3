import random

test "a large batch comes out in key order, whether its keys have a slot each or share one bucket" {
  count = 2 * piles.chunk_size + 100
  last_key = each(count, Int.max_value())
  sorted = List.filled_by(count, n => {
    group: Int? = if n / 100 % 2 == 0 { n / 70 } else { none }
    Request { key: if n == count - 1 { last_key } else { n }, size: n % 9, group }
  })

  var requests = copy sorted, rng = random.new(1)
  rng.shuffle(edit requests)
  found = Batch.new(requests)
  expect found.deferred(Gaps.new(found.blocks)) == sorted
  expect Batch.new([sorted[count - 5]] + requests + [sorted[77]]) fails by_key.Repeated { key: 77 }
}
