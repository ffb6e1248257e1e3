// The free parts of a region.
part proofs/holes

import parallel
import ./by_address { AddressBuckets, Addressed }
import ./piles { Pile }
import ./scan { joined }

// The bytes from `offset` up to `offset + size`.
pub data Span { offset: Size, size: Size }

pub fn Span.end(self) -> Int { @offset + @size }

pub Span is Addressed {
  fn address(self) -> Size { @offset }
}

pub spec fn Span.has(self, byte: Int) -> Bool { @offset <= byte < @offset + @size }

// How many of the spans have this byte.
pub spec fn times(spans: [Span], byte: Int) -> Int { spans.count(span => span.has(byte)) }

pub spec fn total(spans: [Span]) -> Int { spans.sum(span => Int(span.size)) }

// The holes are in address order, and none is empty or touches another.
pub spec fn are_tidy(holes: [Span]) -> Bool {
  (every hole in holes { hole.size > 0 }) and every j in 0..holes.size {
    every i in 0..j { holes[i].offset + holes[i].size < holes[j].offset }
  }
}

// No span is empty or overlaps another.
pub spec fn are_disjoint(spans: [Span]) -> Bool {
  (every span in spans { span.size > 0 }) and every byte: Int { times(spans, byte) <= 1 }
}

pub spec fn spans_in(all: [Pile<Span>]) -> [Span] { all.flat_map(pile => pile.source) }

// Returns the holes once the freed spans have joined them.
internal fn with_freed(holes: [Span], buckets: AddressBuckets, freed: [Pile<Span>]) -> List<Span> {
  spec spans = holes + spans_in(freed)
  proved require are_tidy(holes),
    are_disjoint(spans),
    every pile in freed { buckets.has_piled(pile) }
  claim are_tidy(result)
  claim every byte: Int { times(result, byte) == times(spans, byte) }

  var merged = parallel.filled_by(buckets.count, k => merge_bucket(holes, buckets, freed, k))
  prove every byte: Int { times(joined(merged), byte) == times(spans, byte) } by {
    buckets_add_up(merged, spans, buckets, merged.size, byte)
    prove every span in spans { buckets.bucket_of(span.offset) < merged.size }
  }

  prove every k in 0..merged.size {
    every j in 0..k {
      every a in merged[j] {
        every b in merged[k] { a.offset + a.size <= b.offset }
      }
    }
  } by {
    buckets_are_apart(merged, spans, buckets, j, k, a, b)
  }

  join_ends(edit merged)
  scan.flatten(merged, Span { offset: 0, size: 0 })
}

fn merge_bucket(holes: [Span], buckets: AddressBuckets, freed: [Pile<Span>], k: Int) -> List<Span> {
  spec spans = holes + spans_in(freed)
  proved require are_tidy(holes),
    are_disjoint(spans),
    every pile in freed { buckets.has_piled(pile) }
  proved require 0 <= k < buckets.count
  claim is_merged(result, spans, buckets, k)

  prove every j in 0..holes.size {
    every i in 0..j {
      buckets.bucket_of(holes[i].offset) <= buckets.bucket_of(holes[j].offset)
    }
  } by {
    by_address.buckets_rise(buckets, holes[i].offset, holes[j].offset)
  }

  start = holes.partition_point(hole => buckets.number_of(hole.offset) < k)
  end = holes.partition_point(hole => buckets.number_of(hole.offset) <= k)
  sorted = by_address.sorted(freed, k, holes[start..end])
  proof {
    scan.filter_is_slice(holes, start, end, hole => buckets.bucket_of(hole.offset) == k)
    piles_have_bucket(freed, buckets, k)
    prove buckets.select(holes, k) == holes[start..end]
    prove is_permutation(sorted, buckets.select(spans, k))
    times_in_order(sorted, buckets.select(spans, k))
    prove every span in sorted { span.size > 0 and buckets.bucket_of(span.offset) == k }
    prove every i in 1..sorted.size {
      sorted[i - 1].offset + sorted[i - 1].size <= sorted[i].offset
    } by {
      buckets_share_bytes(spans, buckets, k, k, sorted[i].offset)
      sorted_spans_are_apart(sorted, i)
    }
  }

  coalesce(sorted)
}

// `spans[..count]` are joined so far, and the last of them has this size and end.
pub spec fn is_joining(spans: [Span], count: Int, size: Int, end: Int) -> Bool {
  if count == 0 { return end == -1 }
  0 < count <= spans.size
    and spans[count - 1].size == size
    and spans[count - 1].offset == end - size
}

// Adds a span to those that `is_joining` describes, as part of the last if they touch.
pub inline fn join_next(
  span: Span,
  edit spans: [Span],
  edit count: Int,
  edit size: Int,
  edit end: Int,
) {
  // Whether two spans touch is too random to predict, so a mask stands in for a branch.
  // `is_new - 1` is all ones, which keeps the size so far, or else 0, which starts it afresh.
  is_new = Int(span.offset != end)
  count += is_new
  size = (size & (is_new - 1)) + span.size
  end = span.end()
  spans[count - 1] = Span { offset: end - size, size }
}

// Joins each run of spans that touch into one.
fn coalesce(take spans: List<Span>) -> List<Span> {
  proved require every span in spans { span.size > 0 }
  proved require every i in 1..spans.size {
    spans[i - 1].offset + spans[i - 1].size <= spans[i].offset
  }

  claim are_tidy(result)
  claim every byte: Int { times(result, byte) == times(spans, byte) }
  claim every hole in result {
    any span in spans { span.offset == hole.offset }
  }

  spec given = spans
  var count = 0, size = 0, end = -1
  for i in 0..spans.size {
    invariant spans.size == given.size and 0 <= count <= i and spans[i..] == given[i..]
    invariant is_joining(spans, count, size, end) and (i == 0 or end == given[i - 1].end())
    invariant are_tidy(spans[..count])

    // Joining spans neither loses a byte nor adds one.
    invariant every byte: Int { times(spans[..count], byte) == times(given[..i], byte) }

    spec done = spans[..count]
    span = spans[i]
    join_next(span, edit spans, edit count, edit size, edit end)
    prove span == given[i]
    prove spans[..count] == done[..count - 1] + [spans[count - 1]]
    prove every byte: Int {
      times(spans[..count], byte) == times(done, byte) + Int(span.has(byte))
    }
  }

  copy spans[..count]
}

// Joins the holes that touch across the ends of buckets.
fn join_ends(edit buckets: [List<Span>]) {
  proved require buckets.size > 0, every list in buckets { are_tidy(list) }
  proved require every k in 0..buckets.size {
    every j in 0..k {
      every a in buckets[j] {
        every b in buckets[k] { a.offset + a.size <= b.offset }
      }
    }
  }

  claim are_tidy(joined(buckets))
  claim every byte: Int {
    times(joined(buckets), byte) == times(joined(old buckets), byte)
  }

  var previous = 0
  for k in 1..buckets.size {
    spec done = joined(buckets[..k])

    invariant buckets[k..] == (old buckets)[k..]
    invariant 0 <= previous < k and every j in previous + 1..k { buckets[j].size == 0 }
    invariant previous == 0 or buckets[previous].size > 0
    invariant if buckets[previous].size > 0 {
      every j in k..buckets.size {
        every b in (old buckets)[j] {
          buckets[previous][buckets[previous].size - 1].end() <= b.offset
        }
      }
    }

    invariant are_tidy(done)
    invariant every byte: Int { times(done, byte) == times(joined((old buckets)[..k]), byte) }

    spec (before, next) = (buckets[..], buckets[k][..])
    spec front = joined(before[..k])
    proof joined_up_to(before, previous, k)
    prove next == (old buckets)[k] and are_tidy(next)
    prove joined((old buckets)[..k + 1]) == joined((old buckets)[..k]) + next
    prove joined(before[..k + 1]) == front + next
    first = buckets[k].first() else continue
    if buckets[previous].last() is some(last) and last.end() == first.offset {
      buckets[k][0] = Span { offset: last.offset, size: last.size + first.size }
      buckets[previous].pop()
      proof {
        joined_up_to(buckets, previous, k)
        prove buckets[..previous] == before[..previous]
        prove front == joined(buckets[..k]) + [last]
        prove buckets[k] == [buckets[k][0]] + next[1..] and next == [first] + next[1..]
        prove are_tidy(joined(buckets[..k])) and are_tidy(buckets[k])
        tidy_join(joined(buckets[..k]), buckets[k])
        prove joined(buckets[..k + 1]) == joined(buckets[..k]) + buckets[k]
        prove every byte: Int {
          times(joined(buckets[..k + 1]), byte) == times(front, byte) + times(next, byte)
        }
      }
    } else {
      proof tidy_join(front, next)
    }

    previous = k
  }
}
