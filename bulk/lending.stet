// Lends blocks their bytes, in address order and on all threads.
import parallel
import ./gaps { Gaps }
import ./ledger { Block }
import ./packing { History, Placement }
import ./piles { Pile }
import ./rooms
import ./runs { Run, longest }

// A plan's blocks in address order: the positions of the empty ones, and then each zone's runs.
pub type Route { empty: List<Int>, zones: List<List<Run>> }

// A hole is filled from the front, so a zone's runs only have to be grouped by hole.
pub fn Route.new(take empty: List<Int>, take placed: List<History>) -> Route {
  var zones = List.filled(placed.size, List<Run>())
  parallel.each_index(placed.size, k => { zones[k] = by_hole(joined(placed[k].lists.take())) })
  Route { empty, zones }
}

fn joined(take lists: List<List<Placement>>) -> List<Placement> {
  if lists.size == 1 { lists.remove(0) } else { lists.flatten() }
}

fn by_hole(zone: [Placement]) -> List<Run> {
  if zone.is_sorted_by(each => each.hole) { return zone.map(each => each.run) }
  Pile<Run>.new(zone.size, rooms.zone_size, i => zone[i].hole, i => zone[i].run).into_list()
}

// Allows for the blocks that weren't placed having been removed.
pub fn Route.close_gaps(edit self, missing: Gaps) {
  for edit position in @empty { position -= missing.before(position) }
  @zones.parallel_each((_, edit runs) => {
    for edit run in runs {
      shift = missing.before(run.first())
      run = Run.new(run.offset, run.first() - shift, run.end() - shift)
    }
  })
}

// The work is cut into about this many parts, so that costly blocks are shared out evenly.
const part_count = 1024

// If calls fail, this fails with the lowest block's failure. Empty blocks count as the lowest.
pub fn Route.lend<E>(
  self,
  blocks: [Block],
  edit region: [u8],
  write: pure fn(Block, edit [u8]) fails E,
) fails E {
  parallel.each_index(@empty.size, i => {
    var nothing = List<u8>()
    write(blocks[@empty[i]], edit nothing)
  })

  limit = blocks.size / part_count + 1
  if limit < longest {
    lend_zones(blocks, @zones.map(runs => shortened(runs, blocks, limit)), edit region, write)
  } else {
    lend_zones(blocks, @zones, edit region, write)
  }
}

// Cuts the runs into ones of up to `limit` blocks.
fn shortened(runs: [Run], blocks: [Block], limit: Int) -> List<Run> {
  var short = List<Run>()
  for run in runs {
    var offset = run.offset
    for first in run.first()..run.end() by limit {
      end = min(first + limit, run.end())
      short.push(Run.new(offset, first, end))
      for block in blocks[first..end] { offset += block.size }
    }
  }

  short
}

fn lend_zones<E>(
  blocks: [Block],
  zones: [List<Run>],
  edit region: [u8],
  write: pure fn(Block, edit [u8]) fails E,
) fails E {
  part_size = zones.sum(runs => runs.size) / part_count + 1
  var parts = List<[Run]>(), bounds = List<Int>()
  for runs in zones {
    for part in runs.chunks(part_size) {
      parts.push(part)
      bounds.push(part[0].offset)
    }
  }

  bounds.push(region.size)
  parallel.parts(edit region, bounds, (k, edit bytes) => {
    lend_part(blocks, parts[k], bounds[k], edit bytes, write)
  })
}

// Writing is bound by memory, and the processor can't guess where the next block is. So each
// block's bytes are fetched this many blocks before its turn.
const lookahead = 4

// Past this much of a block, the processor has seen where the writes are going.
const most_prefetched = 16_384
const cache_line = 64

// `bytes` starts at offset `base`.
fn lend_part<E>(
  blocks: [Block],
  runs: [Run],
  base: Size,
  edit bytes: [u8],
  write: pure fn(Block, edit [u8]) fails E,
) fails E {
  var fetched = [0; lookahead], count: Size = 0
  for k, run in runs {
    if runs.get(k + 8) is some(later) {
      blocks.prefetch(later.first())
      blocks.prefetch(later.end() - 1)
    }

    for i in run.first()..run.end() {
      if blocks[i].size == 0 { continue }
      start = blocks[i].offset - base
      end = start + min(blocks[i].size, most_prefetched)
      for at in start..end + cache_line - 1 by cache_line { bytes.prefetch(at) }
      due = replace(edit fetched[count % lookahead], i)
      if count >= lookahead { lend_block(blocks[due], base, edit bytes, write) }
      count += 1
    }
  }

  for n in max(count - lookahead, 0)..count {
    lend_block(blocks[fetched[n % lookahead]], base, edit bytes, write)
  }
}

inline fn lend_block<E>(
  block: Block,
  base: Size,
  edit bytes: [u8],
  write: pure fn(Block, edit [u8]) fails E,
) fails E {
  start = block.offset - base
  write(block, edit bytes[start..start + block.size])
}
