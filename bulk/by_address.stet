// Sorts things by their offsets, on all threads, by way of piles.
part proofs/by_address

import parallel
import ./piles { Pile }

pub trait Addressed { address(self) -> Size }

// Divides the region into buckets. The first and the last are open-ended, so a poor guess at where
// the items are only costs time.
pub type AddressBuckets {
  lowest: Size,
  shift: Int where 0 <= it < 63,
  pub readonly count: Int where 0 < it <= piles.most_buckets,
}

// `sample` has the addresses of a few of the items.
pub fn AddressBuckets.new(sample: [Size], item_count: Size) -> AddressBuckets {
  lowest = sample.min() else 0
  width = max(sample.max() else 0, lowest) - lowest
  shift = piles.shift_for(width, item_count)
  AddressBuckets { lowest, shift, count: (width >> shift) + 1 }
}

pub spec fn AddressBuckets.bucket_of(self, address: Int) -> Int {
  min(max(address - @lowest, 0) >> @shift, @count - 1)
}

// The items that belong in a bucket.
pub spec fn AddressBuckets.select<T: Plain + Addressed>(self, items: [T], bucket: Int) -> [T] {
  items.filter(item => @bucket_of(item.address()) == bucket)
}

pub spec fn AddressBuckets.has_piled<T: Plain + Addressed>(self, pile: Pile<T>) -> Bool {
  every k in 0..@count { pile.share(k) == @select(pile.source, k) }
}

pub inline fn AddressBuckets.number_of(self, address: Int) -> Int {
  claim result == @bucket_of(address)

  min(max(address - @lowest, 0) >> @shift, @count - 1)
}

pub simd fn AddressBuckets.pile<T: Plain + Addressed>(self, items: [T]) -> Pile<T> {
  claim result.source == items and @has_piled(result)

  numbers = items.map(item => u16(@number_of(item.address())))
  made = Pile<T>.new(items.size, @count, i => numbers[i], i => items[i])
  prove every k in 0..@count { made.share(k) == @select(items, k) } by {
    piles.picked_is_filter(
      made.numbers,
      items,
      items.size,
      k,
      item => @bucket_of(item.address()) == k,
    )
  }

  made
}

pub spec fn is_in_order<T: Plain + Addressed>(items: [T]) -> Bool {
  rises_by(items, item => item.address())
}

// Returns one bucket's items from all the piles, and any others, in address order. The others have
// to be in order already.
pub fn sorted<T: Plain + Addressed>(all: [Pile<T>], bucket: Size, others: [T] = []) -> List<T> {
  claim is_permutation(result, others + all.flat_map(pile => pile.share(bucket)))
  claim if is_in_order(others) { is_in_order(result) }

  var items = List<T>()
  for pile in all { pile.prefetch(bucket) }
  items.reserve_exact(others.size + piles.bucket_size(all, bucket))
  items.extend(others)
  for n, pile in all {
    invariant items == others + all[..n].flat_map(each => each.share(bucket))

    items.extend(pile.bucket(bucket))
  }

  if items.size == others.size { return items }

  if 64 <= items.size <= 4 * piles.chunk_size {
    radix_sort(edit items)
  } else {
    parallel.sort_by_int(edit items, item => item.address())
  }

  items
}

const most_digit_bits = 11

// Unlike std's sort, this fits its digits to the bucket's range, so two passes usually do.
simd fn radix_sort<T: Plain + Addressed>(edit items: List<T>) {
  require items.size >= 64
  claim is_permutation(items, old items) and is_in_order(items)

  var lowest = items[0].address(), highest = lowest
  for i, item in items {
    invariant lowest <= highest and every each in items[..i] { lowest <= each.address() <= highest }

    (lowest, highest) = (min(lowest, item.address()), max(highest, item.address()))
  }

  bits = max(u64(highest - lowest).bit_width(), 1)
  passes = bits.ceil_div(min(u64(items.size).bit_width() + 2, most_digit_bits))
  width = bits.ceil_div(passes)
  var spare = copy items
  for pass in 0..passes {
    invariant is_permutation(items, old items) and spare.size == items.size

    // Each pass is stable, so the items are in order of all the digits so far.
    invariant rises_by(items, item => low_part(item.address() - lowest, pass * width))

    sort_by_digit(items, edit spare, lowest, pass * width, width)
    swap(edit items, edit spare)
  }

  prove bits <= passes * width <= 1 << 32
  prove every item in items {
    low_part(item.address() - lowest, passes * width) == item.address() - lowest
  } by {
    low_part_is_all(item.address() - lowest, highest - lowest, passes * width)
  }
}

inline fn sort_by_digit<T: Plain + Addressed>(
  from: [T],
  edit to: [T],
  lowest: Size,
  shift: Int,
  width: Int,
) {
  require 0 <= shift < 63, 0 <= width <= most_digit_bits
  proved require to.size == from.size and every item in from { lowest <= item.address() }
  proved require rises_by(from, item => low_part(item.address() - lowest, shift))
  claim is_permutation(to, from)
  claim rises_by(to, item => low_part(item.address() - lowest, shift + width))

  spec digits = from.map(item => digit_of(item.address() - lowest, shift, width))
  prove every digit in digits { 0 <= digit < 1 << width }
  mask = (1 << width) - 1
  var next = [u32(0); 1 << most_digit_bits]
  for item in from { next[((item.address() - lowest) >> shift) & mask] += 1 }

  piles.counts_to_starts(edit next[..1 << width])
  prove every k in 0..1 << width { next[k] == piles.start_of(digits, k) }

  for i, item in from {
    spec (next_before, to_before) = (next[..1 << width], to[..])
    digit = ((item.address() - lowest) >> shift) & mask
    at = next[digit]
    next[digit] = at + 1
    to[at] = item
    proof piles.scatter_one(digits, from, i, next_before, to_before, next[..1 << width])
  }

  proof {
    prove every k in 0..1 << width {
      piles.start_of(digits, k) <= piles.start_of(digits, k + 1)
        and to[piles.start_of(digits, k)..piles.start_of(digits, k + 1)]
          == from.filter(item => digit_of(item.address() - lowest, shift, width) == k)
    } by {
      piles.starts_are_totals(digits, k)
      piles.picked_is_filter(
        digits,
        from,
        from.size,
        k,
        item => digit_of(item.address() - lowest, shift, width) == k,
      )
    }

    groups_are_sorted(
      from,
      to,
      digits,
      1 << width,
      item => digit_of(item.address() - lowest, shift, width),
      item => low_part(item.address() - lowest, shift),
    )
    prove piles.start_of(digits, 1 << width) == to.size
    prove every item in to { lowest <= item.address() }
    prove every j in 0..to.size {
      every i in 0..j {
        low_part(to[i].address() - lowest, shift + width)
          <= low_part(to[j].address() - lowest, shift + width)
      }
    } by {
      digit_decides(to[i].address() - lowest, to[j].address() - lowest, shift, width)
    }
  }
}
