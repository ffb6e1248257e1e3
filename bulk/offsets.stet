// Gives each placed block its offset, which is its run's plus the running total within the run.
part proofs/offsets

import parallel
import ./batch { Asked, Request, unplaced }
import ./ledger { Block }
import ./lines
import ./piles { Pile }
import ./runs { Run }
import ./scan

// What's to be written.
pub spec data Goal { runs: List<Run>, asked: List<Request>, first_serial: Int }

spec fn run_at(all: [Run], position: Int) -> Run? {
  last = try all.last()
  if last.has(position) { last } else { run_at(all[..all.size - 1], position) }
}

spec fn is_in_run(block: Block, position: Int, run: Run, asked: [Request]) -> Bool {
  before = lines.bytes_before(asked, position) - lines.bytes_before(asked, run.first())
  block.offset == if block.size == 0 { 0 } else { run.offset + before }
}

spec fn Goal.is_written(self, block: Block, position: Int) -> Bool {
  run = run_at(@runs, position) else return false
  runs.times(@runs, position) == 1
    and block.serial == @first_serial + position
    and is_in_run(block, position, run, @asked)
}

// The blocks that the runs have are written, and no others.
pub spec fn Goal.is_met(self, blocks: [Block]) -> Bool {
  @first_serial >= 0 and batch.are_for(blocks, @asked) and every position, block in blocks {
    if runs.times(@runs, position) == 0 {
      block.serial == unplaced
    } else {
      @is_written(block, position)
    }
  }
}

// Returns how many there are. A placed block's serial is `first_serial` plus its position.
internal fn write(
  edit blocks: [Block],
  take placed: List<List<Run>>,
  first_serial: Int,
  asked: Asked,
) -> Int {
  spec wanted = Goal { runs: scan.joined(old placed), asked, first_serial }
  proved require wanted.is_valid(),
    first_serial >= 0,
    batch.are_for(blocks, asked),
    batch.are_unplaced(blocks)
  claim wanted.is_met(blocks) and result == batch.placed_of(blocks).size

  goal: ProofOnly<Goal> = proof_only(Goal { runs: scan.joined(placed), asked, first_serial })
  shift = piles.shift_for(blocks.size, blocks.size)
  bounds: List<Size> = List.filled_by((blocks.size >> shift) + 2, k => min(k << shift, blocks.size))
  prove bounds[0] == 0 and bounds[bounds.size - 1] == blocks.size
  prove every run in goal.runs {
    k = run.first() >> shift
    0 <= k < bounds.size - 1
      and bounds[k] <= run.first() < bounds[k + 1]
      and run.end() <= blocks.size
  } by {
    run_is_only_one(goal.runs, run, run.end() - 1)
  }

  buckets = write_buckets(edit blocks, bounds, shift, chunks_of(placed), first_serial, goal)
  prove every position, block in blocks { goal.allows(block, position) } by {
    k = position >> shift
    prove buckets[k].is_for(blocks[bounds[k]..bounds[k + 1]])
      and blocks[bounds[k]..bounds[k + 1]][position - bounds[k]] == block
  }

  prove every run in goal.runs {
    buckets[run.first() >> shift].overhang == run or is_placed(blocks, 0, run)
  }

  proof counts_add_up(blocks, buckets, bounds, buckets.size)

  var whole = Progress { start: 0, first_serial, goal, count: buckets.sum(bucket => bucket.count) }
  for k, bucket in buckets {
    invariant whole.start == 0
      and whole.goal == goal
      and whole.is_for(blocks)
      and whole.count == placed_count(blocks)
    invariant every run in goal.runs {
      whole.has_done(blocks, run)
        or (run.first() >> shift >= k and buckets[run.first() >> shift].overhang == run)
    }

    if bucket.overhang is some(run) { whole.write(run, edit blocks) }
  }

  prove every run in goal.runs { is_placed(blocks, 0, run) }
  prove every position, block in blocks {
    runs.times(goal.runs, position) == 0 or block.serial != unplaced
  }

  whole.count
}

// Bucket k has the blocks from `bounds[k]` up to `bounds[k + 1]`.
fn write_buckets(
  edit blocks: [Block],
  bounds: [Size],
  shift: Int,
  chunks: [[Run]],
  first_serial: Int,
  goal: ProofOnly<Goal>,
) -> List<Progress> {
  require 0 <= shift < 63, not bounds.is_empty()
  proved require goal.is_valid(),
    goal.first_serial == first_serial >= 0,
    chunks.flat_map(chunk => chunk) == goal.runs
  proved require batch.are_for(blocks, goal.asked), batch.are_unplaced(blocks)
  proved require every k in 0..bounds.size {
    every j in 0..=k { 0 <= bounds[j] <= bounds[k] <= blocks.size }
  }

  proved require every run in goal.runs {
    run.first() >> shift < bounds.size - 1 and run.first() < bounds[(run.first() >> shift) + 1]
  }

  claim result.size == bounds.size - 1
  claim every k, bucket in result {
    bucket.is_done(blocks[bounds[k]..bounds[k + 1]], k, bounds[k], shift, goal)
  }

  all = parallel.map(chunks, chunk => pile(chunk, shift, bounds.size - 1))

  spec var done = List<Progress>()
  buckets = parallel.map_parts(edit blocks, bounds, (k, edit part) => {
    var bucket = Progress { start: bounds[k], first_serial, goal }
    bucket.write_all(k, chunks, all, shift, edit part)
    spec done = done + [bucket]
    bucket
  })

  buckets
}

fn chunks_of(placed: [List<Run>]) -> List<[Run]> {
  claim every chunk in result { chunk.size <= scan.chunk_size }
  claim result.flat_map(chunk => chunk) == scan.joined(placed)

  var chunks = List<[Run]>()
  for n, list in placed {
    invariant every chunk in chunks { chunk.size <= scan.chunk_size }

    var start = 0
    while start < list.size {
      invariant chunks.flat_map(chunk => chunk) == scan.joined(placed[..n]) + list[..start]

      end = min(start + scan.chunk_size, list.size)
      chunks.push(list[start..end])
      start = end
    }
  }

  chunks
}

// Some of a chunk's runs, which all start in one bucket of the blocks. There's often only one if
// groups are scattered, so the first is copied here, to save a trip to memory.
data RunRange { run: Run, start: u16, end: u16 }

fn pile(chunk: [Run], shift: Int, bucket_count: Size) -> Pile<RunRange> {
  require 0 <= shift < 63, chunk.size <= scan.chunk_size
  claim every k in 0..bucket_count { are_ranges(result.share(k), chunk, shift, k) }

  var ranges = List<RunRange>(), start = 0
  while start < chunk.size {
    invariant 0 <= start <= chunk.size
      and every range in ranges { is_range(range, chunk, shift, range.run.first() >> shift) }
    invariant every i in 0..start {
      any range in ranges { range.start <= i < range.end }
    }

    bucket = chunk[start].first() >> shift
    var end = start + 1
    while end < chunk.size and (chunk[end].first() >> shift) == bucket { end += 1 }

    ranges.push(RunRange { run: chunk[start], start: u16(start), end: u16(end) })
    start = end
  }

  made = Pile<RunRange>.new(
    ranges.size,
    bucket_count,
    i => ranges[i].run.first() >> shift,
    i => ranges[i],
  )
  prove made.source == ranges
  prove every k in 0..bucket_count { are_ranges(made.share(k), chunk, shift, k) } by {
    piles.picked_is_filter(
      made.numbers,
      ranges,
      ranges.size,
      k,
      range => range.run.first() >> max(min(shift, 62), 0) == k,
    )
  }

  made
}

// What has been written to the blocks from position `start` on. Each bucket has its own.
type Progress {
  start: Size,
  first_serial: Int,
  goal: ProofOnly<Goal>,
  count: Int = 0,
  // The last run is left for later if it reaches into the next bucket, which another thread has.
  overhang: Run? = none,
}

// Writes the runs that start in bucket k.
inline fn Progress.write_all(
  edit self,
  k: Int,
  chunks: [[Run]],
  all: [Pile<RunRange>],
  shift: Int,
  edit part: [Block],
) {
  proved require @goal.is_valid(),
    @goal.first_serial == @first_serial >= 0,
    @count == 0,
    @overhang is none,
    0 <= shift < 63
  proved require every i, block in part {
    block.serial == unplaced and @goal.allows(block, @start + i)
  }

  proved require all.size == chunks.size, chunks.flat_map(chunk => chunk) == @goal.runs
  proved require every n, each in all { are_ranges(each.share(k), chunks[n], shift, k) }
  proved require every run in @goal.runs {
    run.first() >> shift != k or run.first() < @start + part.size
  }

  claim @is_done(part, k, old @start, shift, old @goal)

  prove every chunk in chunks {
    every run in chunk { @goal.runs.has(run) }
  }

  for each in all { each.prefetch(k) }
  for n, each in all {
    invariant @start == old @start
      and @goal == old @goal
      and @is_for(part)
      and @count == placed_count(part)
    invariant every earlier in 0..n {
      every run in chunks[earlier] { run.first() >> shift != k or @has_done(part, run) }
    }

    for s, range in each.bucket(k) {
      @write(range.run, edit part)
      for later in Int(range.start) + 1..range.end {
        invariant every earlier in 0..n {
          every run in chunks[earlier] { run.first() >> shift != k or @has_done(part, run) }
        }

        invariant every t in 0..s {
          every i in each.share(k)[t].start..each.share(k)[t].end { @has_done(part, chunks[n][i]) }
        }

        @write(chunks[n][later], edit part)
      }
    }
  }
}

inline fn Progress.write(edit self, run: Run, edit part: [Block]) {
  proved require @is_for(part),
    @count == placed_count(part),
    @goal.runs.has(run),
    run.first() < @start + part.size
  claim @start == old @start
    and @goal == old @goal
    and @is_for(part)
    and @count == placed_count(part)
  claim @has_done(part, run) and every other: Run {
    not (old self).has_done(old part, other) or @has_done(part, other)
  }

  (first, end) = (run.first() - @start, run.end() - @start)
  if end > part.size {
    proof run_is_only_one(@goal.runs, run, @start + part.size)
    @overhang = run
    return
  }

  var offset = Int(run.offset), serial = @first_serial + run.first(), count = @count
  for i in first..end {
    invariant serial == @first_serial + @start + i
      and count == placed_count(part)
      and (i == first or first >= 0)
    invariant offset
      == run.offset
        + lines.bytes_before(@goal.asked, @start + i)
        - lines.bytes_before(@goal.asked, run.first())
    invariant every j, block in part {
      block.serial != unplaced or (not first <= j < i and (old part)[j].serial == unplaced)
    }

    part.prefetch(i + scan.prefetch_distance)
    edit block = part[i]
    count += Int(block.serial == unplaced)
    block.serial = serial
    block.offset = if block.size == 0 { 0 } else { offset }
    (offset, serial) = (offset + block.size, serial + 1)
  }

  @count = count
}
