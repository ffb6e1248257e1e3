// Finds a block by its key with no index, in a list that's in key order.
//
// A binary search of a long list waits for memory at many of its steps. If the keys are spread
// fairly evenly, a few guesses get close, each corrected by the key that the last one found. A
// guess only narrows the search once it has been checked, so a poor one costs nothing but time.
import ./ledger { Block }

// A shorter list stays in the cache.
const long_list = 16_384

// Estimates a key's position. A key may be a row and a column, so its low bits have a slope of
// their own. The slopes are fractions of 2^64.
type Slopes { first_key: Int, low_bits: u64, overall: u64, local: u64 }

// Returns none if the keys are too close together to be distinct and in order, as a plan's are.
inline fn Slopes.of(blocks: [Block]) -> Slopes? {
  require blocks.size >= long_list

  span = distance(blocks[0].key, blocks[blocks.size - 1].key)
  third = blocks.size / 3
  local_span = min(
    distance(blocks[third].key, blocks[third + 64].key),
    distance(blocks[2 * third].key, blocks[2 * third + 64].key),
  )

  if span < blocks.size - 1 or local_span < 64 { return none }
  Slopes {
    first_key: blocks[0].key,
    low_bits: if span / 4 < blocks.size { 0 } else { (u64(1) << (span.bit_width() / 2)) - 1 },
    overall: u64(blocks.size - 2).div_wide(0, span).0,
    local: u64(63).div_wide(0, local_span).0,
  }
}

// Two Ints can be further apart than an Int holds, but this is exact as a u64.
inline fn distance(from: Int, to: Int) -> u64 { u64.wrap(to -% from) }

// Nothing wraps if the key is within the list's range. If it isn't, any estimate will do.
inline fn Slopes.estimate(self, key: Int) -> Size {
  by_row = distance(@first_key, key).mul_high(@overall)
  Int.wrap(by_row +% (u64.wrap(key) & @low_bits).mul_high(@local)) & (Size.largest() - 1)
}

const trial_length = 4000

// Whether the slopes roughly predict the length of a part of the list.
inline fn Slopes.fit(self, blocks: [Block], start: Int) -> Bool {
  length = @estimate(blocks[start + trial_length].key) - @estimate(blocks[start].key)
  (length - trial_length).abs() < trial_length / 3
}

// The first guesses are rounded to multiples of this, so that they read few enough blocks to stay
// in the cache. It's odd, which spreads them over the cache's sets.
const coarse_step = 257

// The block is looked for within `near` of the last guess, and then within `far` of it.
const near = 16
const far = 128

pub spec fn in_key_order(blocks: [Block]) -> Bool {
  every j in 0..blocks.size {
    every i in 0..j { blocks[i].key < blocks[j].key }
  }
}

// Whatever was found is this key's own block. In an ordered list, no block is missed.
pub spec fn is_answer(blocks: [Block], key: Int, found: Block?) -> Bool {
  match found {
    some(block) => block.key == key and blocks.has(block)
    none => not in_key_order(blocks) or every block in blocks { block.key != key }
  }
}

pub inline fn find(blocks: [Block], key: Int) -> Block? {
  claim never panics
  claim is_answer(blocks, key, result)

  if blocks.size < long_list { return search(blocks, key) }
  if not (blocks[0].key <= key <= blocks[blocks.size - 1].key) { return none }

  slopes = Slopes.of(blocks) else return search(blocks, key)
  if not (slopes.fit(blocks, blocks.size / 4) and slopes.fit(blocks, blocks.size / 2)) {
    return search_by_eighths(blocks, key)
  }

  // Fetching a search's blocks all at once makes it wait only once.
  at = slopes.guess(blocks, key)
  for i in 0..near { blocks.prefetch(at - near + 2 * i + 1) }
  var found = at - near
  for step in [near, near / 2, near / 4, near / 8, near / 16] {
    found += step * Int(blocks[found + step].key <= key)
  }

  if blocks[found].key == key { return blocks[found] }

  for i in 0..=16 { blocks.prefetch(at - far + i * (far / 8)) }
  is_close = blocks[at - far].key <= key < blocks[at + far].key
  search(if is_close { blocks[at - far..at + far] } else { blocks }, key)
}

// Returns a position that has at least `far` blocks on each side.
inline fn Slopes.guess(self, blocks: [Block], key: Int) -> Int {
  target = @estimate(key)
  (lowest, highest) = (far, blocks.size - far - 1)
  var at: Int = target
  for _ in 0..2 {
    at = (at + coarse_step / 2).clamp(lowest, highest) / coarse_step * coarse_step
    at += target - @estimate(blocks[at].key)
  }

  at = at.clamp(lowest, highest)
  (at + target - @estimate(blocks[at].key)).clamp(lowest, highest)
}

// Each step reads seven blocks at once, so it waits a third as often as a binary search.
fn search_by_eighths(blocks: [Block], key: Int) -> Block? {
  claim is_answer(blocks, key, result)

  var rest = blocks
  spec var start = 0
  while rest.size > 8 {
    invariant rest == blocks[start..start + rest.size]
    invariant if in_key_order(blocks) {
      every i, block in blocks { block.key != key or start <= i < start + rest.size }
    }

    step = rest.size / 8
    var passed = 0
    for i in 1..8 { passed += Int(rest[i * step].key <= key) }
    spec start += passed * step
    rest = rest[passed * step..][..rest.size - 7 * step]
  }

  search(rest, key)
}

pub inline fn search(blocks: [Block], key: Int) -> Block? {
  claim is_answer(blocks, key, result)

  block = try blocks.get(blocks.partition_point(each => each.key < key))
  if block.key == key { block } else { none }
}
