import random

test "in a long list, it finds what a Map would, however poor the guesses" {
  set_time_limit(120s)
  count = each(long_list, long_list + 999)
  var rng = random.new(count)
  shape = each(0..6)
  keys = List.filled_by(count, n => match shape {
    0 => n - 77
    1 => 3 * n + rng.below(3) + n / 500 * 900
    2 => ((n / 150 - 20) << 32) + n % 150 * 2 + rng.below(2)
    3 => Int.wrap(rng.next())
    4 => [Int.min_value(), Int.max_value()].get(n) else n
    else => n * n * n
  })

  blocks = keys.sorted().map(key => Block { key, offset: 0, size: 0, serial: 0 })
  expected = Map.of(blocks, block => (block.key, block))
  for key in keys {
    other = key ^ Int.wrap(u64(1) << rng.below(64))
    expect find(blocks, key) == expected.get(key) and find(blocks, other) == expected.get(other)
  }
}
