// Finds a block by its key, in a list that's in key order. That takes one step if the key has a
// slot to itself, and otherwise a search of its neighbors.
import parallel
import ./guessing
import ./ledger { Block }
import ./scan
import ./slots { Scale }

// Covers 64 slots. `used` has a bit for each that has a block, and `first` counts the blocks
// before.
data Cell { used: u64 = 0, first: Size = 0 }

// How many cells a thread takes at a time.
const chunk_size = 64

// Clustered keys can crowd many blocks into one cell. If any has more than this, then the first key
// of each stride of blocks is also kept in a list of *signposts*, which is quicker to search.
const crowded = 256
const stride = 8

pub type KeyIndex {
  pub readonly blocks: [Block],
  scale: Scale,
  cells: List<Cell>,
  signposts: List<Int>,
}

// The blocks have to be in key order.
pub fn index_of(blocks: [Block]) -> KeyIndex {
  claim result.blocks == blocks

  scale = Scale.new(blocks, block => block.key)
  var cells = List.filled(scale.slot_count.ceil_div(64), Cell {})
  cells.parallel_chunks(chunk_size, (start, edit chunk) => {
    var at = blocks.partition_point(block => (scale.slot(block.key) >> 6) < start)
    for i in 0..chunk.size {
      first = at
      var used: u64 = 0
      while at < blocks.size {
        blocks.prefetch(at + scan.prefetch_distance)
        slot = scale.slot(blocks[at].key)
        if (slot >> 6) != start + i { break }
        used |= u64(1) << (slot & 63)
        at += 1
      }

      chunk[i] = Cell { used, first }
    }
  })

  var index = KeyIndex { blocks, scale, cells, signposts: [] }
  var most = 0
  for number, cell in index.cells { most = max(most, index.end_of(number) - cell.first) }
  if most > crowded {
    index.signposts = parallel.filled_by(blocks.size.ceil_div(stride), n => blocks[n * stride].key)
  }

  index
}

inline fn KeyIndex.end_of(self, cell: Int) -> Int { @cells.get(cell + 1)?.first else @blocks.size }

// Returns the block for this key, or none if it was deferred or wasn't in the batch.
pub inline fn KeyIndex.block(self, key: Int) -> Block? {
  // No worker is given another's block.
  claim if result is some(block) { block.key == key and @blocks.has(block) }

  slot = @scale.slot(key)
  number = Int(slot >> 6)
  cell = try @cells.get(number)
  earliest = cell.first + (cell.used & ((u64(1) << (slot & 63)) - 1)).count_ones()
  block = try @blocks.get(earliest)
  if block.key == key { return block }

  var start = earliest, end = @end_of(number)
  if end - start > crowded {
    first = start / stride
    passed = @signposts[first + 1..end.ceil_div(stride)].partition_point(each => each <= key)
    start = (first + passed) * stride
    end = min(start + stride, end)
  }

  guessing.search(@blocks[start..end], key)
}
