// Finds a block by its key with no index, in a list that's in key order.
//
// A binary search of a long list waits for memory at many of its steps. If the keys are spread
// fairly evenly, a few guesses get close, each corrected by the key that the last one found. A
// guess only narrows the search once it has been checked, so a poor one costs nothing but time.
import ./ledger { Block }

// A shorter list stays in the cache.
const long_list = 16_384

// Estimates a key's position. A key may be a row and a column, so its low bits have a slope of
// their own. The slopes are fractions of 2^64.
type Slopes { first_key: Int, low_bits: u64, overall: u64, local: u64 }

inline fn Slopes.new(blocks: [Block]) -> Slopes {
  require blocks.size >= long_list

  span = distance(blocks[0].key, blocks[blocks.size - 1].key)
  third = blocks.size / 3
  local_span = min(
    distance(blocks[third].key, blocks[third + 64].key),
    distance(blocks[2 * third].key, blocks[2 * third + 64].key),
  )

  Slopes {
    first_key: blocks[0].key,
    low_bits: if span / 4 < blocks.size { 0 } else { (u64(1) << (span.bit_width() / 2)) - 1 },
    overall: u64(blocks.size - 2).div_wide(0, span).0,
    local: u64(63).div_wide(0, local_span).0,
  }
}

// Two Ints can be further apart than an Int holds, but this is exact as a u64.
inline fn distance(from: Int, to: Int) -> u64 { u64.wrap(to -% from) }

// The key has to be within the list's range.
inline fn Slopes.estimate(self, key: Int) -> Int {
  by_row = distance(@first_key, key).mul_high(@overall)
  Int(by_row + (u64.wrap(key) & @low_bits).mul_high(@local))
}

const trial_length = 4000

// Whether the slopes roughly predict the length of a stretch of the list.
inline fn Slopes.fit(self, blocks: [Block], start: Int) -> Bool {
  length = @estimate(blocks[start + trial_length].key) - @estimate(blocks[start].key)
  (length - trial_length).abs() < trial_length / 3
}

// The first guesses are rounded to multiples of this, so that they read few enough blocks to stay
// in the cache. It's odd, which spreads them over the cache's sets.
const coarse_step = 257

// The block is looked for within `near` of the last guess, and then within `far` of it.
const near = 16
const far = 128

pub inline fn find(blocks: [Block], key: Int) -> Block? {
  if blocks.size < long_list { return search(blocks, key) }
  if not (blocks[0].key <= key <= blocks[blocks.size - 1].key) { return none }

  slopes = Slopes.new(blocks)
  if not (slopes.fit(blocks, blocks.size / 4) and slopes.fit(blocks, blocks.size / 2)) {
    return search_by_eighths(blocks, key)
  }

  // Fetching a search's blocks all at once makes it wait only once.
  at = slopes.guess(blocks, key)
  for i in 0..near { blocks.prefetch(at - near + 2 * i + 1) }
  var found = at - near
  for step in [near, near / 2, near / 4, near / 8, near / 16] {
    found += step * Int(blocks[found + step].key <= key)
  }

  if blocks[found].key == key { return blocks[found] }

  for i in 0..=16 { blocks.prefetch(at - far + i * (far / 8)) }
  is_close = blocks[at - far].key <= key < blocks[at + far].key
  search(if is_close { blocks[at - far..at + far] } else { blocks }, key)
}

// Returns a position that has at least `far` blocks on each side.
inline fn Slopes.guess(self, blocks: [Block], key: Int) -> Int {
  target = @estimate(key)
  (lowest, highest) = (far, blocks.size - far - 1)
  var at = target
  for _ in 0..2 {
    at = (at + coarse_step / 2).clamp(lowest, highest) / coarse_step * coarse_step
    at += target - @estimate(blocks[at].key)
  }

  at = at.clamp(lowest, highest)
  (at + target - @estimate(blocks[at].key)).clamp(lowest, highest)
}

// Each step reads seven blocks at once, so it waits a third as often as a binary search.
fn search_by_eighths(blocks: [Block], key: Int) -> Block? {
  var rest = blocks
  while rest.size > 8 {
    step = rest.size / 8
    var passed = 0
    for i in 1..8 { passed += Int(rest[i * step].key <= key) }
    rest = rest[passed * step..][..rest.size - 7 * step]
  }

  search(rest, key)
}

pub inline fn search(blocks: [Block], key: Int) -> Block? {
  block = try blocks.get(blocks.partition_point(each => each.key < key))
  if block.key == key { block } else { none }
}
