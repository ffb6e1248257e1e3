// Why merging each bucket by itself, and then joining their ends, gives a tidy list of holes.
part of holes

proof fn times_in_order(spans: [Span], others: [Span]) {
  require is_permutation(spans, others)
  claim every byte: Int { times(spans, byte) == times(others, byte) }
}

// Spans that are in order, and share no byte, each end before the next starts.
proof fn sorted_spans_are_apart(spans: [Span], i: Int) {
  require by_address.is_in_order(spans), 0 < i < spans.size
  require every span in spans { span.size > 0 }
  require times(spans, spans[i].offset) <= 1
  claim spans[i - 1].offset + spans[i - 1].size <= spans[i].offset
}

proof fn piles_have_bucket(freed: [Pile<Span>], buckets: AddressBuckets, k: Int) {
  require 0 <= k < buckets.count, every pile in freed { buckets.has_piled(pile) }
  decreases freed.size
  claim freed.flat_map(pile => pile.share(k)) == buckets.select(spans_in(freed), k)

  if freed.size > 0 { piles_have_bucket(freed[..freed.size - 1], buckets, k) }
}

proof fn buckets_share_bytes(spans: [Span], buckets: AddressBuckets, j: Int, k: Int, byte: Int) {
  claim times(buckets.select(spans, k), byte) <= times(spans, byte)
  claim if j != k {
    times(buckets.select(spans, j), byte) + times(buckets.select(spans, k), byte)
      <= times(spans, byte)
  }
}

spec fn is_merged(merged: [Span], spans: [Span], buckets: AddressBuckets, k: Int) -> Bool {
  are_tidy(merged)
    and (every span in merged { buckets.bucket_of(span.offset) == k })
    and every byte: Int { times(merged, byte) == times(buckets.select(spans, k), byte) }
}

proof fn one_more_bucket(spans: [Span], buckets: AddressBuckets, k: Int, byte: Int) {
  claim spans.count(span => span.has(byte) and buckets.bucket_of(span.offset) < k + 1)
    == spans.count(span => span.has(byte) and buckets.bucket_of(span.offset) < k)
      + times(buckets.select(spans, k), byte)
}

proof fn buckets_add_up(
  merged: [List<Span>],
  spans: [Span],
  buckets: AddressBuckets,
  count: Int,
  byte: Int,
) {
  require 0 <= count <= merged.size, buckets.count > 0
  require every k, list in merged { times(list, byte) == times(buckets.select(spans, k), byte) }
  decreases count
  claim times(joined(merged[..count]), byte)
    == spans.count(span => span.has(byte) and buckets.bucket_of(span.offset) < count)

  if count > 0 {
    buckets_add_up(merged, spans, buckets, count - 1, byte)
    one_more_bucket(spans, buckets, count - 1, byte)
  }
}

proof fn buckets_are_apart(
  merged: [List<Span>],
  spans: [Span],
  buckets: AddressBuckets,
  j: Int,
  k: Int,
  a: Span,
  b: Span,
) {
  require 0 <= j < k < merged.size, merged[j].has(a), merged[k].has(b)
  require is_merged(merged[j], spans, buckets, j), is_merged(merged[k], spans, buckets, k)
  require times(spans, b.offset) <= 1
  claim a.offset + a.size <= b.offset

  buckets_share_bytes(spans, buckets, j, k, b.offset)
  prove times(merged[j], b.offset) == 0
}

proof fn joined_up_to(lists: [List<Span>], last: Int, end: Int) {
  require 0 <= last < end <= lists.size, every k in last + 1..end { lists[k].size == 0 }
  decreases end
  claim joined(lists[..end]) == joined(lists[..last]) + lists[last]

  if last + 1 < end { joined_up_to(lists, last, end - 1) }
}

proof fn tidy_join(front: [Span], back: [Span]) {
  require are_tidy(front), are_tidy(back)
  require front.size == 0 or back.size == 0 or front[front.size - 1].end() < back[0].offset
  claim are_tidy(front + back)
}

proof fn last_hole_is_shared(a: [Span], b: [Span]) {
  require are_tidy(a), are_tidy(b), a.size > 0, every byte: Int { times(a, byte) == times(b, byte) }
  claim b.size > 0 and a[a.size - 1].end() <= b[b.size - 1].end()
  claim a[a.size - 1].end() < b[b.size - 1].end() or a[a.size - 1].offset >= b[b.size - 1].offset

  last = a[a.size - 1]
  prove last.has(last.end() - 1) and times(b, last.end() - 1) > 0
  before = b[b.size - 1].offset - 1
  prove every hole in b { not hole.has(before) }
  prove times(a, before) == 0 and not last.has(before)
}

// Tidy holes are fixed by their bytes.
pub proof fn tidy_holes_agree(a: [Span], b: [Span]) {
  require are_tidy(a), are_tidy(b), every byte: Int { times(a, byte) == times(b, byte) }
  decreases a.size
  claim a == b

  if b.size > 0 { last_hole_is_shared(b, a) }
  if a.size > 0 {
    last_hole_is_shared(a, b)
    tidy_holes_agree(a[..a.size - 1], b[..b.size - 1])
  }
}
