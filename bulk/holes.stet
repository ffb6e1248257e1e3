// The free parts of a region. A list of holes is in address order, and none is empty or touches the
// next.
import parallel
import ./by_address { Addressed, Buckets }
import ./piles { Pile }
import ./scan

// The bytes from `offset` up to `offset + size`.
pub data Span { offset: Size, size: Size }

pub fn Span.end(self) -> Int { @offset + @size }

pub Span is Addressed {
  fn address(self) -> Size { @offset }
}

// Returns the holes once the freed spans have joined them. No span may be empty, or overlap a hole
// or another span.
pub fn with_freed(holes: [Span], buckets: Buckets, freed: [Pile<Span>]) -> List<Span> {
  var merged = parallel.filled_by(buckets.count, k => {
    start = holes.partition_point(hole => buckets.number_of(hole.offset) < k)
    end = holes.partition_point(hole => buckets.number_of(hole.offset) <= k)
    coalesce(by_address.sorted(freed, k, holes[start..end]))
  })

  join_ends(edit merged)
  scan.flatten(merged, Span { offset: 0, size: 0 })
}

// Joins each run of spans that touch into one.
fn coalesce(take spans: List<Span>) -> List<Span> {
  var count = 0, size = 0, end = -1
  for i in 0..spans.size {
    span = spans[i]
    is_new = Int(span.offset != end)
    count += is_new
    size = (size & (is_new - 1)) + span.size
    end = span.end()
    spans[count - 1] = Span { offset: end - size, size }
  }

  copy spans[..count]
}

// Joins the holes that touch across the ends of buckets.
fn join_ends(edit buckets: [List<Span>]) {
  var previous = 0
  for k in 1..buckets.size {
    first = buckets[k].first() else continue
    if buckets[previous].last() is some(last) and last.end() == first.offset {
      buckets[k][0] = Span { offset: last.offset, size: last.size + first.size }
      buckets[previous].pop()
    }

    previous = k
  }
}
