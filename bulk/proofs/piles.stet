// Why counting each bucket's items, and then scattering them, groups them by bucket.
part of piles

// Where a bucket starts, if item i goes in bucket `numbers[i]`.
pub spec fn start_of(numbers: [Int], bucket: Int) -> Int {
  numbers.count(number => number < bucket)
}

pub proof fn starts_are_totals(numbers: [Int], bucket: Int) {
  claim start_of(numbers, bucket + 1) == start_of(numbers, bucket) + numbers.count_of(bucket)
}

pub proof fn starts_rise(numbers: [Int], low: Int, high: Int) {
  require low <= high
  claim start_of(numbers, low) <= start_of(numbers, high)
}

pub proof fn counts_give_starts(numbers: [Int], counts: [u32], bucket: Int) {
  require 0 <= bucket <= counts.size, every number in numbers { number >= 0 }
  require every k, count in counts { count == numbers.count_of(k) }
  decreases bucket
  claim counts[..bucket].sum() == start_of(numbers, bucket)

  if bucket > 0 { counts_give_starts(numbers, counts, bucket - 1) }
}

// The first `done` items of `from` are in their buckets in `to`, and `next` is where each one ends.
pub spec fn is_scattered<T: Exact>(
  numbers: [Int],
  from: [T],
  done: Int,
  next: [u32],
  to: [T],
) -> Bool {
  0 <= done <= numbers.size
    and numbers.size == from.size
    and from.size == to.size
    and every k in 0..next.size {
      next[k] == start_of(numbers, k) + numbers[..done].count_of(k)
        and next[k] <= to.size
        and to[start_of(numbers, k)..next[k]] == picked(numbers, from, done, k)
    }
}

pub proof fn scatter_one<T: Exact>(
  numbers: [Int],
  from: [T],
  done: Int,
  next: [u32],
  to: [T],
  after: [u32],
) {
  require is_scattered(numbers, from, done, next, to), done < numbers.size
  require 0 <= numbers[done] < next.size, next[numbers[done]] < to.size, after.size == next.size
  require every k in 0..next.size { after[k] == next[k] + Int(k == numbers[done]) }
  claim is_scattered(
    numbers,
    from,
    done + 1,
    after,
    to.with_item_at(next[numbers[done]], from[done]),
  )

  bucket = numbers[done]
  at = next[bucket]
  written = to.with_item_at(at, from[done])
  prove every k in 0..next.size {
    after[k] == start_of(numbers, k) + numbers[..done + 1].count_of(k)
      and after[k] <= to.size
      and written[start_of(numbers, k)..after[k]] == picked(numbers, from, done + 1, k)
  } by {
    prove numbers[..done + 1].count_of(k) == numbers[..done].count_of(k) + Int(k == bucket)
    prove numbers[..done].count_of(k) <= numbers.count_of(k)
    prove numbers[..done].count_of(bucket) < numbers.count_of(bucket)
    starts_are_totals(numbers, k)
    starts_are_totals(numbers, bucket)
    if k < bucket { starts_rise(numbers, k + 1, bucket) }
    if k > bucket { starts_rise(numbers, bucket + 1, k) }
  }
}

pub proof fn picked_is_filter<T: Exact>(
  numbers: [Int],
  items: [T],
  count: Int,
  bucket: Int,
  test: fn(T) -> Bool,
) {
  require 0 <= count <= numbers.size, numbers.size == items.size
  require every i, item in items { test(item) == (numbers[i] == bucket) }
  decreases count
  claim picked(numbers, items, count, bucket) == items[..count].filter(test)

  if count > 0 { picked_is_filter(numbers, items, count - 1, bucket, test) }
}
