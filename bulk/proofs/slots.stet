// Why closing up a gap of bits that the keys agree on keeps them in order.
part of slots

spec fn gap_mask(start: Int, width: Int) -> u64 {
  if 0 <= start < 64 and 0 <= width < 64 { ((u64(1) <<% width) -% 1) <<% start } else { 0 }
}

// The key differs from `first` only in the varying bits.
spec fn Spread.has(self, first: Int, key: Int) -> Bool {
  @lowest <= key <= @highest and agrees(key, first, @varying)
}

spec fn agrees(key: Int, first: Int, varying: Int) -> Bool {
  (key ^ first) & varying == key ^ first
}

spec fn closed_up(distance: u64, start: Int, width: Int) -> u64 {
  require 0 <= start < 64, 0 <= width < 64

  below_gap = (u64(1) <<% start) -% 1
  ((distance >> width) & ~below_gap) | (distance & below_gap)
}

proof fn gap_is_clear(spread: Spread, first: Int, key: Int, start: Int, width: Int) {
  require Int.min_value() <= first <= Int.max_value(), 0 <= start < 63, 0 <= width < 64
  require spread.has(first, key),
    spread.has(first, spread.lowest),
    u64.wrap(spread.varying) & gap_mask(start, width) == 0

  spec origin = spread.lowest & ~Int((u64(1) <<% start) -% 1)
  claim u64.wrap(key -% origin) & gap_mask(start, width) == 0 by { cases start }
  claim origin <= spread.lowest by bits
}

proof fn closing_keeps_order(a: u64, b: u64, start: Int, width: Int) {
  require 0 <= start < 64, 0 <= width < 64, a <= b
  require a & gap_mask(start, width) == 0, b & gap_mask(start, width) == 0
  claim closed_up(a, start, width) <= closed_up(b, start, width)
}

pub proof fn shifting_keeps_order(a: u64, b: u64, shift: Int) {
  require 0 <= shift < 64
  claim if a <= b { a >> shift <= b >> shift } by bits
}

proof fn gap_follows_bit(bits: u64, rest: u64) {
  require rest != 0,
    rest >> rest.trailing_zeros() == bits >> rest.trailing_zeros(),
    rest & (rest -% 1) != 0

  spec (start, next) = (rest.trailing_zeros() + 1, rest & (rest -% 1))
  claim start <= next.trailing_zeros() < 64
    and next >> next.trailing_zeros() == bits >> next.trailing_zeros() by bits
  claim bits & gap_mask(start, next.trailing_zeros() - start) == 0 by bits
}
