expect running_totals(0, _ => 9) == [0]
expect running_totals(3, i => i + 1) == [0, 1, 3, 6]
expect running_totals(4, _ => 1 << 62)[4] == i128(1 << 62) * 4

test "running totals carry from one chunk to the next" {
  count = each(chunk_size - 1, chunk_size, chunk_size + 1, 3 * chunk_size + 7)
  expect running_totals(count, i => i) == List.filled_by(count + 1, i => i128(i * (i - 1) / 2))
}

test "a selection matches a plain filter" {
  count = each(0, 1, chunk_size, 3 * chunk_size + 7)
  step = each(1, 3, 2 * chunk_size + 1, 9 * chunk_size)
  numbers = List.filled_by(count, i => i)
  expect select(numbers, i => (i + 1) % step == 0) == numbers.filter(i => (i + 1) % step == 0)
}
