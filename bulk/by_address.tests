import random

test "the buckets in turn have everything in order, however poor the sample" {
  count = each(0, 1, 63, 64, 5000, 4 * piles.chunk_size + 1)
  var rng = random.new(count)
  limit = each(1, 1 << 20, Size.largest())
  spans = List.filled_by(count, _ => Span { offset: rng.below(limit), size: 1 })
  buckets = Buckets.new(spans.first_items(each(0, 2, 100)).map(span => Int(span.offset)), count)
  all = spans.chunks(3000).map(chunk => buckets.pile(chunk))
  expect List.filled_by(buckets.count, k => sorted(all, k)).flatten()
    == spans.sorted_by(span => span.offset)
}
