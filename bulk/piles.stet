// The first half of a parallel sort. A thread can't write outside its own chunk, so each groups its
// chunk by bucket, as a *pile*. Each bucket then collects its share of every pile, and is small
// enough to be sorted in the cache.

// How many items to make a pile from. No result depends on it.
pub const chunk_size = 16_384

// More buckets than this would have too small a share of each pile.
const most_bucket_bits = 9

// Returns how far to shift numbers of up to `highest`, to get buckets of a few thousand items.
pub fn shift_for(highest: Int, count: Int) -> Int {
  bucket_bits = min(u64(count / 4096).bit_width(), most_bucket_bits)
  max(u64(highest).bit_width() - bucket_bits, 0)
}

pub type Pile<T: Plain> { items: List<T>, bounds: List<u32> }

// Makes a pile of `count` items, each in a bucket below `bucket_count`.
pub inline fn Pile.new(
  count: Int,
  bucket_count: Int,
  bucket_of: fn(Int) -> Int,
  item_of: fn(Int) -> T,
) -> Pile<T> {
  var bounds = List.filled(bucket_count + 1, u32(0))
  if count == 0 { return Pile { items: [], bounds } }

  edit next = bounds[1..]
  for i in 0..count { next[bucket_of(i)] += 1 }
  counts_to_starts(edit next)

  var items = List.filled(count, item_of(0))
  for i in 0..count {
    bucket = bucket_of(i)
    at = next[bucket]
    next[bucket] = at + 1
    items[at] = item_of(i)
  }

  Pile { items, bounds }
}

pub inline fn Pile.bucket(self, number: Int) -> [T] { @items[@bounds[number]..@bounds[number + 1]] }

// Returns every bucket's items in turn. Those of one bucket keep their order.
pub fn Pile.into_list(take self) -> List<T> { take @items }

// Starts to fetch a bucket's share, so that the waits for the shares of many piles overlap.
pub inline fn Pile.prefetch(self, number: Int) {
  for i in 0..4 { @items.prefetch(Int(@bounds[number]) + 4 * i) }
}

// Replaces each count with the total of those before it.
pub fn counts_to_starts(edit counts: [u32]) {
  var total: u32 = 0
  for edit count in counts { (count, total) = (total, total + count) }
}
