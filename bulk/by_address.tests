import random

data Mark { offset: Size }

Mark is Addressed {
  fn address(self) -> Size { @offset }
}

test "the buckets in turn have everything in order, however poor the sample" {
  count = each(0, 1, 63, 64, 5000, 4 * piles.chunk_size + 1)
  var rng = random.new(count)
  limit = each(1, 1 << 20, Size.largest())
  marks = List.filled_by(count, _ => Mark { offset: rng.below(limit) })
  buckets = AddressBuckets.new(marks.first_items(each(0, 2, 100)).map(mark => mark.offset), count)
  all = marks.chunks(3000).map(chunk => buckets.pile(chunk))
  expect List.filled_by(buckets.count, k => sorted(all, k)).flatten()
    == marks.sorted_by(mark => mark.offset)
}
