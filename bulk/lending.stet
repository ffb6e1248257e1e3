// Lends blocks their bytes, in address order and on all threads.
import parallel
import ./by_address { Addressed, Buckets }
import ./ledger { Block }
import ./piles
import ./scan

// The work is cut into about this many parts, so that costly blocks are shared out evenly.
const part_count = 1024

// Up to 63 blocks that are next to each other both in the list and in the region. Blocks are placed
// in runs, so there are far fewer of these to sort. The position and the count share a word.
type Strip { offset: Size, packed: Int }

const longest_strip = 63

fn Strip.first(self) -> Int { @packed >> 6 }
fn Strip.end(self) -> Int { @first() + (@packed & longest_strip) }

Strip is Addressed {
  fn address(self) -> Size { @offset }
}

// If calls fail, this fails with the lowest block's failure. Empty blocks count as the lowest.
pub fn lend<E>(blocks: [Block], edit region: [u8], write: pure fn(Block, edit [u8]) fails E)
    fails E {
  (empty, sorted) = in_address_order(blocks)
  parallel.each_index(empty.size, i => {
    var nothing = List<u8>()
    write(blocks[empty[i]], edit nothing)
  })

  part_size = sorted.sum(strips => strips.size) / part_count + 1
  var parts = List<[Strip]>(), bounds = List<Int>()
  for strips in sorted {
    for part in strips.chunks(part_size) {
      parts.push(part)
      bounds.push(part[0].offset)
    }
  }

  bounds.push(region.size)
  parallel.parts(edit region, bounds, (k, edit bytes) => {
    lend_part(blocks, parts[k], bounds[k], edit bytes, write)
  })
}

// Returns the positions of the empty blocks, and strips of the others.
fn in_address_order(blocks: [Block]) -> (List<Int>, List<List<Strip>>) {
  buckets = Buckets.new(ledger.sample_offsets(blocks), blocks.size)
  longest = min(blocks.size / part_count + 1, longest_strip)
  var chunks = scan.map_chunks(blocks.size, (start, end) => {
    (empty, strips) = strips_of(blocks[start..end], start, longest)
    (empty, buckets.pile(strips))
  }, size: piles.chunk_size)

  var all_empty = List<Int>(), all = List<piles.Pile<Strip>>()
  for (empty, pile) in take chunks {
    all_empty.append(empty)
    all.push(pile)
  }

  (all_empty, parallel.filled_by(buckets.count, k => by_address.sorted(all, k)))
}

// `start` is the first block's position in the plan.
fn strips_of(blocks: [Block], start: Size, longest: Int) -> (List<Int>, List<Strip>) {
  var empty = List<Int>(), firsts = List.filled(blocks.size + 1, u32(0))
  var count = 0, end = -1, length = 0
  for i, block in blocks {
    // Every position is stored, and overwritten if it doesn't start a strip, which saves a branch.
    is_first = Int((block.offset != end) | (length == longest) | (block.size == 0) | (end == 0))
    firsts[count] = u32(i)
    count += is_first
    length = (length & (is_first - 1)) + 1
    end = block.offset + block.size
  }

  firsts[count] = u32(blocks.size)
  var strips = List<Strip>()
  strips.reserve_exact(count)
  for k in 0..count {
    first = Int(firsts[k])
    if blocks[first].size == 0 {
      empty.push(start + first)
    } else {
      strips.push(Strip {
        offset: blocks[first].offset,
        packed: ((start + first) << 6) + (Int(firsts[k + 1]) - first),
      })
    }
  }

  (empty, strips)
}

// Writing is bound by memory, and the processor can't guess where the next block is. So each
// block's bytes are fetched this many blocks before its turn.
const lookahead = 4

// Past this much of a block, the processor has seen where the writes are going.
const most_prefetched = 16_384
const cache_line = 64

// `bytes` starts at offset `base`.
fn lend_part<E>(
  blocks: [Block],
  strips: [Strip],
  base: Size,
  edit bytes: [u8],
  write: pure fn(Block, edit [u8]) fails E,
) fails E {
  var fetched = [0; lookahead], count: Size = 0
  for k, strip in strips {
    if strips.get(k + 8) is some(later) {
      blocks.prefetch(later.first())
      blocks.prefetch(later.end() - 1)
    }

    for i in strip.first()..strip.end() {
      start = blocks[i].offset - base
      end = start + min(blocks[i].size, most_prefetched)
      for at in start..end + cache_line - 1 by cache_line { bytes.prefetch(at) }
      due = replace(edit fetched[count % lookahead], i)
      if count >= lookahead { lend_block(blocks[due], base, edit bytes, write) }
      count += 1
    }
  }

  for n in max(count - lookahead, 0)..count {
    lend_block(blocks[fetched[n % lookahead]], base, edit bytes, write)
  }
}

inline fn lend_block<E>(
  block: Block,
  base: Size,
  edit bytes: [u8],
  write: pure fn(Block, edit [u8]) fails E,
) fails E {
  start = block.offset - base
  write(block, edit bytes[start..start + block.size])
}
