// The record of which blocks are allocated, which every free is checked against.
import parallel
import ./scan

// Where a request was placed. An empty block's offset is 0. An allocator never repeats a serial, so
// a block that was freed can't be mistaken for a later one in the same place.
pub data Block { key: Int, offset: Size, size: Size, serial: Int }

// Returns the offsets of a few hundred of the blocks, which show roughly where the rest are.
pub fn sample_offsets(blocks: [Block]) -> List<Int> {
  var sample = List<Int>()
  for i in 0..blocks.size by blocks.size / 512 + 1 {
    if blocks[i].size > 0 { sample.push(blocks[i].offset) }
  }

  sample
}

// The blocks are in order of serial. They're kept in pages, none of which is empty, so that a batch
// only rewrites the pages that it frees from, and each thread can have its own.
pub type Ledger { pages: List<List<Block>>, pub readonly next_serial: Int }

pub fn Ledger.new() -> Ledger { Ledger { pages: [], next_serial: 0 } }

// The blocks' serials have to count up from `next_serial`.
pub fn Ledger.add(edit self, blocks: [Block]) {
  @pages.append(scan.map_chunks(blocks.size, (start, end) => copy blocks[start..end]))
  @next_serial += blocks.size
}

// The functions below take their blocks in this order.
pub fn in_serial_order(blocks: [Block]) -> List<Block> {
  var sorted = parallel.map(blocks, block => block)
  parallel.sort_by_int(edit sorted, block => block.serial)
  sorted
}

// Returns the oldest block that's listed twice.
pub fn repeated_block(sorted: [Block]) -> Block? {
  repeats = scan.select(sorted.size, i => i > 0 and sorted[i - 1].serial == sorted[i].serial)
  sorted[try repeats.first()]
}

// Returns the oldest block that isn't in the ledger exactly as given. Blocks that a caller altered
// can share a serial, so ties go by the other fields, and not by which arrived first.
pub fn Ledger.unknown_block(self, sorted: [Block]) -> Block? {
  unknown = scan.map_chunks(sorted.size, (start, end) => @unknown_among(sorted[start..end]))
  unknown.flatten().min_by(block => (block.serial, block.key, block.offset, block.size))
}

fn Ledger.unknown_among(self, sorted: [Block]) -> List<Block> {
  var unknown = List<Block>(), rest = sorted
  while rest.first() is some(first) {
    page = @pages.get(@pages.partition_point(each => last_serial(each) < first.serial)) else break
    count = rest.partition_point(block => block.serial <= last_serial(page))
    var at = 0
    for block in rest[..count] {
      while page[at].serial < block.serial { at += 1 }
      if page[at] != block { unknown.push(block) }
    }

    rest = rest[count..]
  }

  unknown.extend(rest)
  unknown
}

// Each block has to be in the ledger, and be listed once.
pub fn Ledger.remove(edit self, sorted: [Block]) {
  @pages.parallel_each((_, edit page) => {
    start = sorted.partition_point(block => block.serial < page[0].serial)
    end = sorted.partition_point(block => block.serial <= last_serial(page))
    if start < end { page = without(page, sorted[start..end]) }
  })

  @pages.retain(page => not page.is_empty())
}

// This makes a new list, so that a few lasting blocks don't keep a whole page's memory.
fn without(page: [Block], freed: [Block]) -> List<Block> {
  var kept = List<Block>(), next = 0
  kept.reserve(page.size - freed.size)
  for block in page {
    if next < freed.size and freed[next].serial == block.serial {
      next += 1
    } else {
      kept.push(block)
    }
  }

  kept
}

fn last_serial(page: [Block]) -> Int { page[page.size - 1].serial }
