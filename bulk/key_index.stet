// Finds a block by its key, in a list that's in key order. That takes one step if the key has a
// slot to itself, and otherwise a search of its neighbors.
import hint
import ./ledger { Block }
import ./slots { Scale }

// Covers 64 slots. `used` has a bit for each that has a block, and `first` counts the blocks
// before.
data Cell { used: u64 = 0, first: Size = 0 }

// How many cells a thread takes at a time.
const chunk_size = 64

pub type KeyIndex { scale: Scale, cells: List<Cell> }

// The scale has to be for keys that include all of the blocks'.
pub fn KeyIndex.new(blocks: [Block], scale: Scale) -> KeyIndex {
  var cells = List.filled(scale.slot_count.ceil_div(64), Cell {})
  cells.parallel_chunks(chunk_size, (start, edit chunk) => {
    var at = blocks.partition_point(block => (scale.slot(block.key) >> 6) < start)
    for i in 0..chunk.size {
      first = at
      var used: u64 = 0
      while at < blocks.size {
        slot = scale.slot(blocks[at].key)
        if (slot >> 6) != start + i { break }
        used |= u64(1) << (slot & 63)
        at += 1
      }

      chunk[i] = Cell { used, first }
    }
  })

  KeyIndex { scale, cells }
}

pub inline fn KeyIndex.find(self, blocks: [Block], key: Int) -> Block? {
  slot = @scale.slot(key)
  number = Int(slot >> 6)
  cell = try @cells.get(number)
  earliest = cell.first + (cell.used & ((u64(1) << (slot & 63)) - 1)).count_ones()
  block = try blocks.get(earliest)
  if block.key == key { return block }
  search(blocks[earliest..(@cells.get(number + 1)?.first else blocks.size)], key)
}

fn search(blocks: [Block], key: Int) -> Block? {
  hint.no_inline()
  block = try blocks.get(blocks.partition_point(each => each.key < key))
  if block.key == key { block } else { none }
}
