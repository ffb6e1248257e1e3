import random

test "the bytes between the holes close up, whatever the size of a part" (
  lengths: List<(u8, u8)>,
  seed: u32,
) {
  var rng = random.new(seed), free = [Span { offset: rng.below(3), size: 1 + rng.below(3) }].list()
  for (used, size) in lengths {
    free.push(Span { offset: free[free.size - 1].end() + 1 + used, size: 1 + size % 16 })
  }

  (start, limit) = (free[0].offset, free[free.size - 1].end())
  before = List.filled_by(limit + rng.below(3), _ => u8(rng.below(256)))
  var expected = copy before[..start]
  for k in 1..free.size { expected.extend(before[free[k - 1].end()..free[k].offset]) }
  end = expected.size
  expected.extend(before[end..])

  slide = Slide.new(free)
  expect (slide.start, slide.end, slide.limit) == (start, end, limit)
  for part_size in [1, 2, 7, 64, default_part_size] {
    var region = copy before
    slide.move_bytes(edit region, part_size)
    expect region == expected
  }
}
