// Sorts spans by their offsets, on all threads, by way of piles.
import parallel
import ./holes { Span }
import ./piles { Pile }

// Divides the region into buckets. The first and the last are open-ended, so a poor guess at where
// the spans are only costs time.
pub type Buckets { lowest: Int, shift: Int where 0 <= it < 63, pub readonly count: Int }

// `sample` has the addresses of a few of the spans.
pub fn Buckets.new(sample: [Int], span_count: Int) -> Buckets {
  lowest = sample.min() else 0
  width = (sample.max() else 0) - lowest
  shift = piles.shift_for(width, span_count)
  Buckets { lowest, shift, count: (width >> shift) + 1 }
}

pub inline fn Buckets.number_of(self, address: Int) -> Int {
  min(max(address - @lowest, 0) >> @shift, @count - 1)
}

pub simd fn Buckets.pile(self, spans: [Span]) -> Pile<Span> {
  numbers = spans.map(span => u16(@number_of(span.offset)))
  Pile<Span>.new(spans.size, @count, i => numbers[i], i => spans[i])
}

// Returns one bucket's spans from all the piles, and any others, in address order. The others have
// to be in order already.
pub fn sorted(all: [Pile<Span>], bucket: Int, others: [Span] = []) -> List<Span> {
  var spans = List<Span>()
  for pile in all { pile.prefetch(bucket) }
  spans.reserve_exact(others.size + all.sum(pile => pile.bucket(bucket).size))
  spans.extend(others)
  for pile in all { spans.extend(pile.bucket(bucket)) }
  if spans.size == others.size { return spans }

  if 64 <= spans.size <= 4 * piles.chunk_size {
    radix_sort(edit spans)
  } else {
    parallel.sort_by_int(edit spans, span => span.offset)
  }

  spans
}

const most_digit_bits = 11

// Unlike std's sort, this fits its digits to the bucket's range, so two passes usually do.
simd fn radix_sort(edit spans: List<Span>) {
  var lowest = spans[0].offset, highest = lowest
  for span in spans {
    (lowest, highest) = (min(lowest, span.offset), max(highest, span.offset))
  }

  bits = max(u64(highest - lowest).bit_width(), 1)
  passes = bits.ceil_div(min(u64(spans.size).bit_width() + 2, most_digit_bits))
  width = bits.ceil_div(passes)
  var spare = copy spans
  for pass in 0..passes {
    sort_by_digit(spans, edit spare, lowest, pass * width, width)
    swap(edit spans, edit spare)
  }
}

inline fn sort_by_digit(from: [Span], edit to: [Span], lowest: Size, shift: Int, width: Int) {
  require 0 <= shift < 63, 0 <= width <= most_digit_bits

  mask = (1 << width) - 1
  var next = [u32(0); 1 << most_digit_bits]
  for span in from { next[((span.offset - lowest) >> shift) & mask] += 1 }
  piles.counts_to_starts(edit next[..1 << width])
  for span in from {
    digit = ((span.offset - lowest) >> shift) & mask
    at = next[digit]
    next[digit] = at + 1
    to[at] = span
  }
}
