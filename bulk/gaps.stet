// The positions of a batch's blocks that weren't placed, which its plan has to close up.
import parallel
import ./batch { unplaced }
import ./ledger { Block }
import ./scan

// A bit for each position, and the number of gaps before each word.
pub type Gaps { words: List<u64>, counts: List<Int> }

pub fn Gaps.new(blocks: [Block]) -> Gaps {
  words = parallel.filled_by(blocks.size / 64 + 1, w => {
    var word: u64 = 0
    for i, block in blocks[64 * w..].first_items(64) { word |= u64(block.serial == unplaced) << i }
    word
  })

  counts = scan.bounds_of(words.map(word => word.count_ones()))
  Gaps { words, counts }
}

// How many gaps come before a position, which may be the end of the batch.
pub inline fn Gaps.before(self, position: Size) -> Int {
  w = position / 64
  @counts[w] + (@words[w] & ((u64(1) << (position % 64)) - 1)).count_ones()
}
