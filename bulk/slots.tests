fn slots_of(keys: [Int]) -> List<u64> {
  scale = Scale.new(keys, key => key)
  slots = keys.map(key => scale.slot(key))
  expect slots.all(slot => slot < scale.slot_count) and scale.slot_count <= 8 * max(keys.size, 1)
  slots
}

expect slots_of([-2, 1, 0]) == [0, 3, 2]
expect slots_of([-(1 << 32), 1, 1 << 32, (1 << 32) + 1]) == [0, 3, 4, 5]

test "slots are in the order of their keys" (keys: List<Int>, mask: Int, shift: u8) {
  masked = keys.map(key => key & (mask >> (shift % 64)))
  expect slots_of(keys.sorted()).is_sorted() and slots_of(masked.sorted()).is_sorted()
}

test "so are those of packed pairs" (pairs: List<(i8, u8)>, shared: u16) {
  keys = pairs.map(((row, column)) => (Int(row) << 32) + (Int(shared) << 12) + Int(column))
  expect slots_of(keys.sorted()).is_sorted()
}
