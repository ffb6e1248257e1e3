import random
import ../tests/helpers { span }

fn merged(holes: [Span], freed: [Span]) -> List<Span> {
  buckets = AddressBuckets.new(freed.map(each => each.offset), holes.size + freed.size)
  with_freed(holes, buckets, freed.chunks(1000).map(chunk => buckets.pile(chunk)))
}

expect merged([], []) == []
expect merged([span(0, 4), span(6, 4)], [span(4, 2)]) == [span(0, 10)]
expect merged([span(3, 1)], [span(5, 2), span(0, 2)]) == [span(0, 2), span(3, 1), span(5, 2)]

test "merging matches a walk along the region" {
  count = each(1, 50, 3 * scan.chunk_size)
  (hole_percent, freed_percent) = each((30, 30), (0, 100), (50, 0), (1, 60), (40, 60))
  var rng = random.new(count), offset = 0
  var holes = List<Span>(), freed = List<Span>(), expected = List<Span>()
  for _ in 0..count {
    next = span(offset, 1 + rng.below(9))
    offset += next.size
    roll = rng.below(100)
    if roll >= hole_percent + freed_percent { continue }
    if roll < hole_percent { add_joined(edit holes, next) } else { freed.push(next) }
    add_joined(edit expected, next)
  }

  rng.shuffle(edit freed)
  expect merged(holes, freed) == expected
}

fn add_joined(edit spans: List<Span>, next: Span) {
  if spans.last() is some(last) and last.offset + last.size == next.offset {
    spans[spans.size - 1].size += next.size
  } else {
    spans.push(next)
  }
}
