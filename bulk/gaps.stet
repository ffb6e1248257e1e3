// The positions of a batch's blocks that weren't placed, which its plan has to close up.
import parallel
import ./batch { unplaced }
import ./bits
import ./ledger { Block }
import ./scan

// A bit for each position, and the number of gaps before each word.
pub type Gaps { words: List<u64>, counts: List<Size> }
  claim @counts.size == @words.size + 1
    and every w, count in @counts { count == bits.rank(@words, 64 * w) }

pub spec fn count_before(blocks: [Block], end: Int) -> Int {
  decreases end
  claim 0 <= result <= max(end, 0)

  if end <= 0 {
    0
  } else {
    count_before(blocks, end - 1) + Int(blocks.get(end - 1)?.serial == unplaced)
  }
}

pub spec fn Gaps.are_in(self, blocks: [Block]) -> Bool {
  every position in 0..=blocks.size {
    bits.rank(@words, position) == count_before(blocks, position)
  }
}

pub fn Gaps.new(blocks: [Block]) -> Gaps {
  claim result.are_in(blocks)

  words = parallel.filled_by(blocks.size / 64 + 1, w => word_for(blocks[64 * w..].first_items(64)))
  counts = scan.bounds_of(words.map(word => word.count_ones()))
  prove every w in 0..counts.size { counts[w] == bits.rank(words, 64 * w) } by {
    if w > 0 { bits.rank_in_word(words, w - 1, 64) }
  }

  prove every position, block in blocks {
    bits.is_set(words, position) == (block.serial == unplaced)
  }

  Gaps { words, counts }
}

inline fn word_for(blocks: [Block]) -> u64 {
  require blocks.size <= 64
  claim every i, block in blocks { bits.has(result, i) == (block.serial == unplaced) }

  var word: u64 = 0
  for i, block in blocks { word |= u64(block.serial == unplaced) << i }

  word
}

// How many gaps come before a position, which may be the end of the batch.
pub inline fn Gaps.before(self, position: Size) -> Int {
  claim result == bits.rank(@words, position)

  w = position / 64
  proof if w < @words.size { bits.rank_in_word(@words, w, position % 64) }
  @counts[w] + (@words[w] & ((u64(1) << (position % 64)) - 1)).count_ones()
}
