// Maps a batch's keys to *slots*, which are small numbers in the same order.
//
// Keys are often counters, or two numbers packed together, such as a row and a column. So a key's
// slot is its distance from the lowest, less the widest gap of bits that all the keys agree on.
// Such keys get a slot each. Sparser ones lose their low bits too, and may then share a slot.
import ./scan

// There are at most 8 slots for each key.
const spare_bits = 2

type Shift = Int where 0 <= it < 64

pub type Scale {
  origin: Int,
  below_gap: u64,
  gap_width: Shift,
  dropped_bits: Shift,
  pub readonly slot_count: Int,
}

// `varying` has the bits that the keys don't all agree on.
type Spread { lowest: Int, highest: Int, varying: Int }

fn Spread.join(self, other: Spread) -> Spread {
  Spread {
    lowest: min(@lowest, other.lowest),
    highest: max(@highest, other.highest),
    varying: @varying | other.varying,
  }
}

pub inline fn Scale.new(count: Int, key_of: pure fn(Int) -> Int) -> Scale {
  first = if count > 0 { key_of(0) } else { 0 }
  single = Spread { lowest: first, highest: first, varying: 0 }
  chunks = scan.map_chunks(count, (start, end) => {
    var spread = single
    for i in start..end {
      key = key_of(i)
      spread = spread.join(Spread { lowest: key, highest: key, varying: key ^ first })
    }

    spread
  })

  var whole = single
  for spread in chunks { whole = whole.join(spread) }
  whole.scale(u64(count).bit_width() + spare_bits)
}

fn Spread.scale(self, slot_bits: Int) -> Scale {
  (gap_start, gap_width) = widest_gap(u64.wrap(@varying))
  below_gap = (u64(1) << gap_start) - 1
  origin = @lowest & ~Int(below_gap)
  exact = Scale { origin, below_gap, gap_width, dropped_bits: 0, slot_count: 0 }
  last = exact.slot(@highest)
  dropped_bits = max(last.bit_width() - slot_bits, 0)
  Scale { ..exact, dropped_bits, slot_count: Int(last >> dropped_bits) + 1 }
}

// Returns the start and the width of the longest run of zeros that has a one on each side.
fn widest_gap(bits: u64) -> (Int, Int) {
  var widest = (0, 0), rest = bits
  while rest.count_ones() > 1 {
    start = rest.trailing_zeros() + 1
    rest &= rest - 1
    width = rest.trailing_zeros() - start
    if width >= widest.1 and width > 0 { widest = (start, width) }
  }

  widest
}

// A key that wasn't in the batch may get any number at all.
pub inline fn Scale.slot(self, key: Int) -> u64 {
  // Two Ints can be further apart than an Int holds, but this is exact as a u64.
  distance = u64.wrap(key -% @origin)
  (((distance >> @gap_width) & ~@below_gap) | (distance & @below_gap)) >> @dropped_bits
}
