// Lends blocks their bytes, in address order and on all threads.
import parallel
import ./by_address { AddressBuckets, Addressed }
import ./ledger { Block, Ledger }
import ./piles
import ./runs { Run, longest }
import ./scan

// The work is cut into about this many parts, so that costly blocks are shared out evenly.
const part_count = 1024

// If calls fail, this fails with the lowest block's failure. Empty blocks count as the lowest.
internal fn lend<E>(
  blocks: [Block],
  allocated: ProofOnly<Ledger>,
  edit region: [u8],
  write: pure fn(Block, edit [u8]) fails E,
) fails E {
  // The bytes of a block that has been freed may be another's by now.
  proved require allocated.holds_all(blocks)

  (empty, sorted) = in_address_order(blocks)
  lend_empty(blocks, empty, write)
  lend_runs(blocks, sorted, edit region, write)
}

// Empty blocks need no part of the region, so they're shared out by number.
//
// They still have to go through `lend_block`, whose slice tells Stet only that a writer gets
// `block.size` bytes. If `write` were given `nothing` itself, Stet would see that any index fails
// here, and refuse to build a correct writer, even in a program that has no empty blocks.
fn lend_empty<E>(blocks: [Block], positions: [Int], write: pure fn(Block, edit [u8]) fails E)
    fails E {
  parts = positions.chunks(positions.size / part_count + 1).list()
  parallel.each_index(parts.size, k => {
    var nothing = List<u8>()
    for i in parts[k] { lend_block(blocks[i], 0, edit nothing, write) }
  })
}

// Cuts the region where each part's first run starts, so that each thread has bytes of its own.
fn lend_runs<E>(
  blocks: [Block],
  sorted: [List<Run>],
  edit region: [u8],
  write: pure fn(Block, edit [u8]) fails E,
) fails E {
  part_size = sorted.sum(runs => runs.size) / part_count + 1
  var parts = List<[Run]>(), bounds = List<Size>()
  for runs in sorted {
    for part in runs.chunks(part_size) {
      parts.push(part)
      bounds.push(part[0].offset)
    }
  }

  bounds.push(region.size)
  parallel.parts(edit region, bounds, (k, edit bytes) => {
    lend_part(blocks, parts[k], bounds[k], edit bytes, write)
  })
}

// Returns the positions of the empty blocks, and runs of the others, which are far fewer to sort.
fn in_address_order(blocks: [Block]) -> (List<Int>, List<List<Run>>) {
  buckets = AddressBuckets.new(ledger.sample_offsets(blocks), blocks.size)
  limit = min(blocks.size / part_count + 1, longest)
  var chunks = scan.map_chunks(blocks.size, (start, end) => {
    (empty, runs) = runs_of(blocks[start..end], start, limit)
    (empty, buckets.pile(runs))
  }, size: piles.chunk_size)

  var all_empty = List<Int>(), all = List<piles.Pile<Run>>()
  for (empty, pile) in take chunks {
    all_empty.append(empty)
    all.push(pile)
  }

  (all_empty, parallel.filled_by(buckets.count, k => by_address.sorted(all, k)))
}

// `start` is the first block's position in the plan.
fn runs_of(blocks: [Block], start: Size, limit: Int) -> (List<Int>, List<Run>) {
  require blocks.size <= piles.chunk_size

  var empty = List<Int>(), firsts = List.filled(blocks.size + 1, u32(0))
  var count = 0, end = -1, length = 0
  for i, block in blocks {
    blocks.prefetch(i + scan.prefetch_distance)

    // Every position is stored, and overwritten if it doesn't start a run, which saves a branch.
    // The mask on `length` saves another, as in `holes.join_next`.
    is_first = Int((block.offset != end) | (length == limit) | (block.size == 0) | (end == 0))
    firsts[count] = u32(i)
    count += is_first
    length = (length & (is_first - 1)) + 1
    end = block.offset + block.size
  }

  firsts[count] = u32(blocks.size)
  var runs = List<Run>()
  runs.reserve_exact(count)
  for k in 0..count {
    first = Int(firsts[k])
    if blocks[first].size == 0 {
      empty.push(start + first)
    } else {
      runs.push(Run.new(blocks[first].offset, start + first, start + firsts[k + 1]))
    }
  }

  (empty, runs)
}

// Writing is bound by memory, and the processor can't guess where the next block is. So each
// block's bytes are fetched this many blocks before its turn.
const lookahead = 4

// Past this much of a block, the processor has seen where the writes are going.
const most_prefetched = 16_384
const cache_line = 64

// `bytes` starts at offset `base`.
fn lend_part<E>(
  blocks: [Block],
  runs: [Run],
  base: Size,
  edit bytes: [u8],
  write: pure fn(Block, edit [u8]) fails E,
) fails E {
  var fetched = [0; lookahead], count: Size = 0
  for k, run in runs {
    if runs.get(k + 8) is some(later) {
      blocks.prefetch(later.first())
      blocks.prefetch(later.end() - 1)
    }

    for i in run.first()..run.end() {
      start = blocks[i].offset - base
      end = start + min(blocks[i].size, most_prefetched)
      for at in start..end + cache_line - 1 by cache_line { bytes.prefetch(at) }
      due = replace(edit fetched[count % lookahead], i)
      if count >= lookahead { lend_block(blocks[due], base, edit bytes, write) }
      count += 1
    }
  }

  for n in max(count - lookahead, 0)..count {
    lend_block(blocks[fetched[n % lookahead]], base, edit bytes, write)
  }
}

// Every call of a writer is made here, so Stet knows that it gets just `block.size` bytes. A
// program needs that to prove its writer's indexes, as test/writers.sh checks.
inline fn lend_block<E>(
  block: Block,
  base: Size,
  edit bytes: [u8],
  write: pure fn(Block, edit [u8]) fails E,
) fails E {
  start = block.offset - base
  write(block, edit bytes[start..start + block.size])
}
