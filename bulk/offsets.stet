// Gives each placed block its offset, which is its run's plus the running total within the run.
import parallel
import ./ledger { Block }
import ./piles { Pile }
import ./runs { Run }
import ./scan

// Returns how many there are. A placed block's serial is `first_serial` plus its position.
pub fn write(edit blocks: [Block], take placed: List<List<Run>>, first_serial: Int) -> Int {
  shift = piles.shift_for(blocks.size, blocks.size)
  bounds = List.filled_by((blocks.size >> shift) + 2, k => min(k << shift, blocks.size))
  var chunks = List<[Run]>()
  for list in placed {
    for chunk in list.chunks(scan.chunk_size) { chunks.push(chunk) }
  }

  all = parallel.map(chunks, chunk => pile(chunk, shift, bounds.size - 1))
  buckets = parallel.map_parts(edit blocks, bounds, (k, edit part) => {
    var bucket = Bucket { start: bounds[k], first_serial }
    for each in all { each.prefetch(k) }
    for n, each in all {
      for Share { run, start, end } in each.bucket(k) {
        bucket.write(run, edit part)
        for later in chunks[n][start + 1..end] { bucket.write(later, edit part) }
      }
    }

    bucket
  })

  var whole = Bucket { start: 0, first_serial }
  for bucket in buckets {
    whole.count += bucket.count
    if bucket.overhang is some(run) { whole.write(run, edit blocks) }
  }

  whole.count
}

// Some of a chunk's runs, which all start in one bucket of the blocks. There's often only one if
// groups are scattered, so the first is copied here, to save a trip to memory.
data Share { run: Run, start: u16, end: u16 }

fn pile(chunk: [Run], shift: Int, bucket_count: Int) -> Pile<Share> {
  require 0 <= shift < 63

  var shares = List<Share>(), start = 0
  while start < chunk.size {
    bucket = chunk[start].first() >> shift
    var end = start + 1
    while end < chunk.size and (chunk[end].first() >> shift) == bucket { end += 1 }
    shares.push(Share { run: chunk[start], start: u16(start), end: u16(end) })
    start = end
  }

  Pile<Share>.new(shares.size, bucket_count, i => shares[i].run.first() >> shift, i => shares[i])
}

// What has been written to the blocks from position `start` on.
type Bucket {
  start: Size,
  first_serial: Int,
  count: Int = 0,
  // The last run is left for later if it reaches into the next bucket, which another thread has.
  overhang: Run? = none,
}

inline fn Bucket.write(edit self, run: Run, edit part: [Block]) {
  (first, end) = (run.first() - @start, run.end() - @start)
  if end > part.size {
    @overhang = run
    return
  }

  var offset = Int(run.offset), serial = @first_serial + run.first()
  for i in first..end {
    part.prefetch(i + ledger.blocks_ahead)
    edit block = part[i]
    block.serial = serial
    block.offset = if block.size == 0 { 0 } else { offset }
    (offset, serial) = (offset + block.size, serial + 1)
  }

  @count += end - first
}
