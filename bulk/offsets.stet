// Gives each placed block its offset, which is its run's plus the running total within the run.
import parallel
import ./ledger { Block }
import ./packing { Placement }
import ./piles { Pile }
import ./runs { Run }
import ./scan

// How many blocks were placed, and the positions of those that are empty, in order.
pub data Written { count: Int = 0, empty: List<Int> = [] }

// `zones` has each zone's runs. A placed block's serial is `first_serial` plus its position.
pub fn write(edit blocks: [Block], zones: [List<Placement>], first_serial: Int) -> Written {
  shift = piles.shift_for(blocks.size, blocks.size / 8)
  bounds = List.filled_by((blocks.size >> shift) + 2, k => min(k << shift, blocks.size))
  var chunks = List<[Placement]>()
  for zone in zones {
    for chunk in zone.chunks(scan.chunk_size) { chunks.push(chunk) }
  }

  all = parallel.map(chunks, chunk => pile(chunk, shift, bounds.size - 1))
  buckets = parallel.map_parts(edit blocks, bounds, (k, edit part) => {
    var written = Written {}, overhang: Run? = none
    for n, each in all {
      for Share { start, end } in each.bucket(k) {
        for Placement { run, .. } in chunks[n][start..end] {
          if run.end() <= bounds[k + 1] {
            written.add(run, edit part, bounds[k], first_serial)
          } else {
            overhang = run
          }
        }
      }
    }

    written.empty.sort()
    (written, overhang)
  })

  var total = Written {}
  for (written, overhang) in buckets {
    total.count += written.count
    total.empty.extend(written.empty)

    // A bucket's last run may reach into the next one's blocks, which another thread had.
    if overhang is some(run) { total.add(run, edit blocks, 0, first_serial) }
  }

  total
}

// Some of a chunk's runs, which all start in one bucket of the blocks.
data Share { start: u16, end: u16 }

fn pile(chunk: [Placement], shift: Int, bucket_count: Int) -> Pile<Share> {
  require 0 <= shift < 63

  var shares = List<Share>(), start = 0
  while start < chunk.size {
    bucket = chunk[start].run.first() >> shift
    var end = start + 1
    while end < chunk.size and (chunk[end].run.first() >> shift) == bucket { end += 1 }
    shares.push(Share { start: u16(start), end: u16(end) })
    start = end
  }

  Pile<Share>.new(
    shares.size,
    bucket_count,
    i => chunk[shares[i].start].run.first() >> shift,
    i => shares[i],
  )
}

// `part` has the blocks from position `start` on.
inline fn Written.add(edit self, run: Run, edit part: [Block], start: Int, first_serial: Int) {
  var offset = Int(run.offset)
  for i in run.first() - start..run.end() - start {
    part.prefetch(i + ledger.blocks_ahead)
    edit block = part[i]
    block.serial = first_serial + start + i
    if block.size == 0 { @empty.push(start + i) } else { block.offset = offset }
    offset += block.size
  }

  @count += run.end() - run.first()
}
