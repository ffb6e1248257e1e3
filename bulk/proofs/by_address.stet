// Why sorting by each digit in turn, from the lowest, sorts the items.
part of by_address

spec fn digit_of(number: Int, shift: Int, width: Int) -> Int {
  if 0 <= shift < 63 and 0 <= width < 63 { (number >> shift) & ((1 << width) - 1) } else { 0 }
}

spec fn low_part(number: Int, bits: Int) -> Int {
  if 0 <= bits < 62 { number & ((1 << bits) - 1) } else { number }
}

proof fn digit_decides(a: Int, b: Int, shift: Int, width: Int) {
  require 0 <= a <= 1 << 56, 0 <= b <= 1 << 56, 0 <= shift < 63, 0 <= width <= most_digit_bits
  require digit_of(a, shift, width) < digit_of(b, shift, width)
    or (digit_of(a, shift, width) == digit_of(b, shift, width)
      and low_part(a, shift) <= low_part(b, shift))
  claim low_part(a, shift + width) <= low_part(b, shift + width) by bits
}

proof fn low_part_is_all(number: Int, highest: Int, bits: Int) {
  require 0 <= number <= highest <= 1 << 56, u64(highest).bit_width() <= bits <= 1 << 32
  claim low_part(number, bits) == number by bits
}

spec fn rises_by<T: Exact>(items: [T], key: fn(T) -> Int) -> Bool {
  every j in 0..items.size {
    every i in 0..j { key(items[i]) <= key(items[j]) }
  }
}

proof fn filter_rises<T: Exact>(items: [T], key: fn(T) -> Int, test: fn(T) -> Bool) {
  require rises_by(items, key)
  claim rises_by(items.filter(test), key)
}

// `to` has the items of `from`, grouped by their digits. This covers the groups below `count`.
proof fn groups_are_sorted<T: Exact>(
  from: [T],
  to: [T],
  digits: [Int],
  count: Int,
  digit: fn(T) -> Int,
  key: fn(T) -> Int,
) {
  require 0 <= count, from.size == to.size, digits.size == from.size, rises_by(from, key)
  require every i, item in from { digits[i] == digit(item) and digits[i] >= 0 }
  require every k in 0..count {
    piles.start_of(digits, k) <= piles.start_of(digits, k + 1)
      and to[piles.start_of(digits, k)..piles.start_of(digits, k + 1)]
        == from.filter(item => digit(item) == k)
  }

  decreases count

  spec end = piles.start_of(digits, count)
  claim is_permutation(to[..end], from.filter(item => digit(item) < count))
  claim every i in 0..end { digit(to[i]) < count }
  claim every j in 0..end {
    every i in 0..j {
      digit(to[i]) < digit(to[j]) or (digit(to[i]) == digit(to[j]) and key(to[i]) <= key(to[j]))
    }
  }

  if count > 0 {
    groups_are_sorted(from, to, digits, count - 1, digit, key)
    start = piles.start_of(digits, count - 1)
    group = from.filter(item => digit(item) == count - 1)
    filter_rises(from, key, item => digit(item) == count - 1)
    prove to[..end] == to[..start] + group
  }
}

pub proof fn buckets_rise(buckets: AddressBuckets, low: Size, high: Size) {
  claim if low <= high { buckets.bucket_of(low) <= buckets.bucket_of(high) }
  claim if buckets.count > 0 { 0 <= buckets.bucket_of(low) < buckets.count }
}
