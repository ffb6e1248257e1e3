// The first half of a parallel sort. A thread can't write outside its own chunk, so each groups its
// chunk by bucket, as a *pile*. Each bucket then collects its share of every pile, and is small
// enough to be sorted in the cache.
part proofs/piles

// How many items to make a pile from. No result depends on it.
pub const chunk_size = 16_384

// More buckets than this would have too small a share of each pile.
const most_bucket_bits = 9
pub const most_buckets = 1 << most_bucket_bits

// Returns how far to shift numbers of up to `highest`, to get buckets of a few thousand items.
pub fn shift_for(highest: Size, count: Size) -> Int {
  claim 0 <= result <= 57 and highest >> result < most_buckets

  bucket_bits = min(u64(count / 4096).bit_width(), most_bucket_bits)
  max(u64(highest).bit_width() - bucket_bits, 0)
}

pub type Pile<T: Plain> {
  items: List<T>,
  bounds: List<u32>,
  // The items in the order that they were given, and the bucket of each.
  pub readonly source: ProofOnly<List<T>>,
  pub readonly numbers: ProofOnly<List<Int>>,
}

// Those of the first `count` items whose number is `bucket`, in order.
pub spec fn picked<T: Exact>(numbers: [Int], items: [T], count: Int, bucket: Int) -> [T] {
  require 0 <= count <= numbers.size, count <= items.size
  decreases count
  claim result.size == numbers[..count].count_of(bucket)

  if count == 0 { return [] }
  earlier = picked(numbers, items, count - 1, bucket)
  if numbers[count - 1] == bucket { earlier + [items[count - 1]] } else { earlier }
}

// What `bucket` returns.
pub spec fn Pile.share(self, number: Int) -> [T] {
  exists = 0 <= number < @bounds.size - 1 and @bounds[number] <= @bounds[number + 1] <= @items.size
  if exists { @items[@bounds[number]..@bounds[number + 1]] } else { [] }
}

// Makes a pile of `count` items, each in a bucket below `bucket_count`.
pub inline fn Pile.new(
  count: Int,
  bucket_count: Int,
  bucket_of: fn(Int) -> Int,
  item_of: fn(Int) -> T,
) -> Pile<T> {
  require 0 <= count, 0 <= bucket_count
  claim result.source.size == count and result.numbers.size == count
  claim every i in 0..count {
    result.source[i] == item_of(i) and result.numbers[i] == bucket_of(i)
  }

  claim every number in result.numbers { 0 <= number < bucket_count }
  claim every k in 0..bucket_count {
    result.share(k) == picked(result.numbers, result.source, count, k)
  }

  var bounds = List.filled(bucket_count + 1, u32(0))
  if count == 0 {
    return Pile { items: [], bounds, source: proof_only([]), numbers: proof_only([]) }
  }

  edit next = bounds[1..]
  var numbers: ProofOnly<List<Int>> = proof_only([]), source: ProofOnly<List<T>> = proof_only([])
  for i in 0..count {
    invariant numbers.size == i and source.size == i
    invariant every j in 0..i { numbers[j] == bucket_of(j) and source[j] == item_of(j) }
    invariant every number in numbers { 0 <= number < bucket_count }
    invariant every k in 0..bucket_count { next[k] == numbers.count_of(k) }

    (bucket, item) = (bucket_of(i), item_of(i))
    next[bucket] += 1
    (numbers, source) = (proof_only(numbers + [bucket]), proof_only(source + [item]))
  }

  spec counts = next[..]
  counts_to_starts(edit next)
  prove every k in 0..bucket_count { next[k] == start_of(numbers, k) } by {
    counts_give_starts(numbers, counts, k)
  }

  var items = List.filled(count, item_of(0))
  for i in 0..count {
    invariant is_scattered(numbers, source, i, next, items)

    spec (next_before, items_before) = (next[..], items[..])
    bucket = bucket_of(i)
    at = next[bucket]
    next[bucket] = at + 1
    items[at] = item_of(i)
    proof scatter_one(numbers, source, i, next_before, items_before, next)
  }

  prove every k in 0..bucket_count { next[k] == start_of(numbers, k + 1) } by {
    starts_are_totals(numbers, k)
  }

  prove bounds[0] == 0 and start_of(numbers, 0) == 0
  Pile { items, bounds, source, numbers }
}

pub inline fn Pile.bucket(self, number: Int) -> [T] {
  claim result == @share(number)

  @items[@bounds[number]..@bounds[number + 1]]
}

// How many items a bucket has in all the piles.
pub fn bucket_size<T: Plain>(all: [Pile<T>], number: Int) -> Size {
  claim every pile in all { pile.share(number).size <= result }

  var total: Size = 0
  for pile in all { total += pile.bucket(number).size }
  total
}

// Starts to fetch a bucket's share, so that the waits for the shares of many piles overlap.
pub inline fn Pile.prefetch(self, number: Int) {
  for i in 0..4 { @items.prefetch(Int(@bounds[number]) + 4 * i) }
}

// Replaces each count with the total of those before it.
pub fn counts_to_starts(edit counts: [u32]) {
  claim every k, start in counts { start == (old counts)[..k].sum() }

  var total: u32 = 0
  for edit count in counts { (count, total) = (total, total + count) }
}
