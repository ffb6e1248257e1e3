// Sorts things by their offsets, on all threads, by way of piles.
import parallel
import ./piles { Pile }

pub trait Addressed { address(self) -> Size }

// Divides the region into buckets. The first and the last are open-ended, so a poor guess at where
// the items are only costs time.
pub type Buckets { lowest: Int, shift: Int where 0 <= it < 63, pub readonly count: Int }

// `sample` has the addresses of a few of the items.
pub fn Buckets.new(sample: [Int], item_count: Int) -> Buckets {
  lowest = sample.min() else 0
  width = (sample.max() else 0) - lowest
  shift = piles.shift_for(width, item_count)
  Buckets { lowest, shift, count: (width >> shift) + 1 }
}

pub inline fn Buckets.number_of(self, address: Int) -> Int {
  min(max(address - @lowest, 0) >> @shift, @count - 1)
}

pub simd fn Buckets.pile<T: Plain + Addressed>(self, items: [T]) -> Pile<T> {
  numbers = items.map(item => u16(@number_of(item.address())))
  Pile<T>.new(items.size, @count, i => numbers[i], i => items[i])
}

// Returns one bucket's items from all the piles, and any others, in address order. The others have
// to be in order already.
pub fn sorted<T: Plain + Addressed>(all: [Pile<T>], bucket: Int, others: [T] = []) -> List<T> {
  var items = List<T>()
  for pile in all { pile.prefetch(bucket) }
  items.reserve_exact(others.size + all.sum(pile => pile.bucket(bucket).size))
  items.extend(others)
  for pile in all { items.extend(pile.bucket(bucket)) }
  if items.size == others.size { return items }

  if 64 <= items.size <= 4 * piles.chunk_size {
    radix_sort(edit items)
  } else {
    parallel.sort_by_int(edit items, item => item.address())
  }

  items
}

const most_digit_bits = 11

// Unlike std's sort, this fits its digits to the bucket's range, so two passes usually do.
simd fn radix_sort<T: Plain + Addressed>(edit items: List<T>) {
  var lowest = items[0].address(), highest = lowest
  for item in items {
    (lowest, highest) = (min(lowest, item.address()), max(highest, item.address()))
  }

  bits = max(u64(highest - lowest).bit_width(), 1)
  passes = bits.ceil_div(min(u64(items.size).bit_width() + 2, most_digit_bits))
  width = bits.ceil_div(passes)
  var spare = copy items
  for pass in 0..passes {
    sort_by_digit(items, edit spare, lowest, pass * width, width)
    swap(edit items, edit spare)
  }
}

inline fn sort_by_digit<T: Plain + Addressed>(
  from: [T],
  edit to: [T],
  lowest: Size,
  shift: Int,
  width: Int,
) {
  require 0 <= shift < 63, 0 <= width <= most_digit_bits

  mask = (1 << width) - 1
  var next = [u32(0); 1 << most_digit_bits]
  for item in from { next[((item.address() - lowest) >> shift) & mask] += 1 }
  piles.counts_to_starts(edit next[..1 << width])
  for item in from {
    digit = ((item.address() - lowest) >> shift) & mask
    at = next[digit]
    next[digit] = at + 1
    to[at] = item
  }
}
