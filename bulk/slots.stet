// Maps a batch's keys to *slots*, which are small numbers in the same order.
//
// Keys are often counters, or two numbers packed together, such as a row and a column. So a key's
// slot is its distance from the lowest, less the widest gap of bits that all the keys agree on.
// Such keys get a slot each. Sparser ones lose their low bits too, and may then share a slot.
part proofs/slots

import ./scan

// There are at most 8 slots for each key.
const spare_bits = 2

type Shift = Int where 0 <= it < 64

pub type Scale {
  origin: Int,
  below_gap: u64,
  gap_width: Shift,
  dropped_bits: Shift,
  pub readonly slot_count: Size where it > 0,
}

// `varying` has the bits that the keys don't all agree on.
type Spread { lowest: Int, highest: Int, varying: Int }

fn Spread.join(self, other: Spread, first: ProofOnly<Int>) -> Spread {
  claim result.lowest == min(@lowest, other.lowest)
  claim every key: Int {
    not (@has(first, key) or other.has(first, key)) or result.has(first, key)
  }

  Spread {
    lowest: min(@lowest, other.lowest),
    highest: max(@highest, other.highest),
    varying: @varying | other.varying,
  }
}

pub inline fn Scale.new<T: Plain>(items: [T], key_of: pure fn(T) -> Int) -> Scale {
  claim every a in items {
    every b in items {
      key_of(a) > key_of(b) or result.slot(key_of(a)) <= result.slot(key_of(b))
    }
  }

  first = if items.is_empty() { 0 } else { key_of(items[0]) }
  chunks = scan.map_chunks(items.size, (start, end) => spread_of(items[start..end], first, key_of))
  var whole = Spread { lowest: first, highest: first, varying: 0 }
  for n, spread in chunks {
    invariant every i in 0..min(n * scan.chunk_size, items.size) {
      whole.has(first, key_of(items[i]))
    }

    whole = whole.join(spread, proof_only(first))
  }

  whole.scale(u64(items.size).bit_width() + spare_bits, proof_only(first))
}

inline fn spread_of<T: Plain>(items: [T], first: Int, key_of: pure fn(T) -> Int) -> Spread {
  claim result.has(first, result.lowest) and every item in items { result.has(first, key_of(item)) }

  var spread = Spread { lowest: first, highest: first, varying: 0 }
  for i, item in items {
    invariant spread.has(first, spread.lowest)
      and every j in 0..i { spread.has(first, key_of(items[j])) }

    key = key_of(item)
    spread =
      spread.join(Spread { lowest: key, highest: key, varying: key ^ first }, proof_only(first))
  }

  spread
}

fn Spread.scale(self, slot_bits: Int, first: ProofOnly<Int>) -> Scale {
  proved require @has(first, @lowest)
  claim every a: Int {
    every b: Int {
      not (@has(first, a) and @has(first, b) and a <= b) or result.slot(a) <= result.slot(b)
    }
  }

  (gap_start, gap_width) = widest_gap(u64.wrap(@varying))
  below_gap = (u64(1) << gap_start) - 1
  origin = @lowest & ~Int(below_gap)
  exact = Scale { origin, below_gap, gap_width, dropped_bits: 0, slot_count: 1 }
  last = exact.slot(@highest)
  dropped_bits = max(last.bit_width() - slot_bits, 0)
  scale = Scale { ..exact, dropped_bits, slot_count: Int(last >> dropped_bits) + 1 }
  prove every a: Int {
    every b: Int {
      not (@has(first, a) and @has(first, b) and a <= b) or scale.slot(a) <= scale.slot(b)
    }
  } by {
    gap_is_clear(self, first, a, gap_start, gap_width)
    gap_is_clear(self, first, b, gap_start, gap_width)
    (low, high) = (u64.wrap(a -% origin), u64.wrap(b -% origin))
    prove low == a - origin and high == b - origin
    closing_keeps_order(low, high, gap_start, gap_width)
  }

  scale
}

// Returns the start and the width of the longest run of zeros that has a one on each side.
fn widest_gap(bits: u64) -> (Int, Int) {
  claim 0 <= result.0 < 63 and 0 <= result.1 < 64
  claim bits & gap_mask(result.0, result.1) == 0

  var widest = (0, 0), rest = bits
  while rest.count_ones() > 1 {
    invariant rest == 0 or rest >> rest.trailing_zeros() == bits >> rest.trailing_zeros()

    prove rest & (rest -% 1) != 0 by bits
    proof gap_follows_bit(bits, rest)
    start = rest.trailing_zeros() + 1
    rest &= rest - 1
    width = rest.trailing_zeros() - start
    if width >= widest.1 and width > 0 { widest = (start, width) }
  }

  widest
}

// A key that wasn't in the batch may get any number at all.
pub inline fn Scale.slot(self, key: Int) -> u64 {
  // Two Ints can be further apart than an Int holds, but this is exact as a u64.
  distance = u64.wrap(key -% @origin)
  (((distance >> @gap_width) & ~@below_gap) | (distance & @below_gap)) >> @dropped_bits
}
