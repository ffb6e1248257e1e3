fn compare(placed: [Int], deferred: [Int], others: [Int]) {
  batch = placed + deferred
  blocks = Set.of(placed).keys().sorted().map(key => Block { key, offset: 0, size: 0, serial: 0 })
  index = index_of(blocks)
  expected = Map.of(blocks, block => (block.key, block))
  for key in batch + others { expect index.block(key) == expected.get(key) }
}

test "it finds what a Map would" (placed: List<Int>, deferred: List<Int>, others: List<Int>) {
  compare(placed, deferred, others)
}

test "it does so over several chunks, and for keys that differ only in the gap" {
  step = each(1, 3, 1001)
  grid = List.filled_by(12_000, n => ((n / 100) << 32) + n % 100 * step)
  compare(
    grid.filter(key => key % 7 > 1),
    grid.filter(key => key % 7 == 1),
    grid.map(key => key + (1 << 20)) + grid,
  )
}

test "it does so for clusters of keys that crowd their cells" {
  count = each(crowded, crowded + 1, 1003)
  keys = [-(1 << 60), 12_345, 1 << 59].flat_map(start => List.filled_by(count, n => start + 2 * n))
  compare(keys, [Int.max_value()], keys.flat_map(key => [key - 1, key + 1]))
}
