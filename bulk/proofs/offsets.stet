// Why writing each bucket's runs by itself gives every placed block its run's bytes.
part of offsets

pub spec fn Goal.is_valid(self) -> Bool {
  every position: Int {
    runs.times(@runs, position) <= Int(0 <= position < @asked.size)
  }
}

// The block is for this position, and has been written only if a run has it.
spec fn Goal.allows(self, block: Block, position: Int) -> Bool {
  0 <= position < @asked.size
    and block.key == @asked[position].key
    and block.size == @asked[position].size
    and (block.serial == unplaced or @is_written(block, position))
}

spec fn placed_count(blocks: [Block]) -> Int { blocks.count(block => block.serial != unplaced) }

proof fn run_is_only_one(all: [Run], run: Run, position: Int) {
  require all.has(run), run.has(position), runs.times(all, position) <= 1
  decreases all.size
  claim runs.times(all, position) == 1 and run_at(all, position) == run

  front = all[..all.size - 1]
  if front.has(run) { run_is_only_one(front, run, position) }
}

spec fn is_range(range: RunRange, chunk: [Run], shift: Int, bucket: Int) -> Bool {
  0 <= shift < 63
    and range.start < range.end <= chunk.size
    and range.run == chunk[range.start]
    and every i in range.start..range.end { chunk[i].first() >> shift == bucket }
}

// The ranges are for just those of the chunk's runs that start in this bucket.
spec fn are_ranges(ranges: [RunRange], chunk: [Run], shift: Int, bucket: Int) -> Bool {
  0 <= shift < 63
    and (every range in ranges { is_range(range, chunk, shift, bucket) })
    and every i, run in chunk {
      run.first() >> shift != bucket or any range in ranges { range.start <= i < range.end }
    }
}

// `part` has the blocks from `start` on.
spec fn Progress.is_for(self, part: [Block]) -> Bool {
  @goal.is_valid()
    and @goal.first_serial == @first_serial >= 0
    and (every i, block in part { @goal.allows(block, @start + i) })
    and (@overhang is none
      or (@overhang is some(run) and @goal.runs.has(run) and run.has(@start + part.size)))
}

spec fn Progress.has_done(self, part: [Block], run: Run) -> Bool {
  @overhang == run or is_placed(part, @start, run)
}

// Every run that starts in bucket k has been written, or is the overhang.
spec fn Progress.is_done(self, part: [Block], k: Int, start: Int, shift: Int, goal: Goal) -> Bool {
  0 <= shift < 63
    and @start == start
    and @goal == goal
    and @is_for(part)
    and @count == placed_count(part)
    and every run in goal.runs { run.first() >> shift != k or @has_done(part, run) }
}

spec fn is_placed(part: [Block], start: Int, run: Run) -> Bool {
  start <= run.first()
    and run.end() <= start + part.size
    and every i in run.first() - start..run.end() - start { part[i].serial != unplaced }
}

proof fn counts_add_up(blocks: [Block], buckets: [Progress], bounds: [Int], count: Int) {
  require 0 <= count <= buckets.size, bounds.size == buckets.size + 1, bounds[0] == 0
  require every bound in bounds { 0 <= bound <= blocks.size }
  require every k, bucket in buckets {
    bounds[k] <= bounds[k + 1] and bucket.count == placed_count(blocks[bounds[k]..bounds[k + 1]])
  }

  decreases count
  claim buckets[..count].sum(bucket => bucket.count) == placed_count(blocks[..bounds[count]])

  if count > 0 { counts_add_up(blocks, buckets, bounds, count - 1) }
}

// How many of the blocks before `end` are in these runs and have this byte.
spec fn blocks_with(blocks: [Block], all: [Run], end: Int, byte: Int) -> Int {
  require end <= blocks.size
  decreases end

  if end <= 0 { return 0 }
  blocks_with(blocks, all, end - 1, byte)
    + if blocks[end - 1].has(byte) { runs.times(all, end - 1) } else { 0 }
}

proof fn run_has_its_blocks(
  blocks: [Block],
  asked: [Request],
  front: [Run],
  run: Run,
  end: Int,
  byte: Int,
) {
  require 0 <= end <= blocks.size, batch.are_for(blocks, asked)
  require every position in 0..end {
    not run.has(position) or is_in_run(blocks[position], position, run, asked)
  }

  decreases end

  spec bytes = lines.bytes_before(asked, max(min(end, run.end()), run.first()))
    - lines.bytes_before(asked, run.first())
  claim bytes >= 0
  claim blocks_with(blocks, front + [run], end, byte)
    == blocks_with(blocks, front, end, byte) + Int(run.offset <= byte < run.offset + bytes)

  if end > 0 { run_has_its_blocks(blocks, asked, front, run, end - 1, byte) }
}

proof fn runs_have_their_blocks(goal: Goal, blocks: [Block], count: Int, byte: Int) {
  require goal.is_valid(), goal.is_met(blocks), 0 <= count <= goal.runs.size
  decreases count
  claim blocks_with(blocks, goal.runs[..count], blocks.size, byte)
    == runs.byte_times(goal.runs[..count], goal.asked, byte)

  if count > 0 {
    run = goal.runs[count - 1]
    runs_have_their_blocks(goal, blocks, count - 1, byte)

    run_is_only_one(goal.runs, run, run.end() - 1)
    run_has_its_blocks(blocks, goal.asked, goal.runs[..count - 1], run, blocks.size, byte)
  }
}

proof fn placed_blocks_are_counted(goal: Goal, blocks: [Block], end: Int, byte: Int) {
  require goal.is_valid(), goal.is_met(blocks), 0 <= end <= blocks.size
  decreases end
  claim blocks_with(blocks, goal.runs, end, byte)
    == blocks[..end].count(block => block.serial != unplaced and block.has(byte))

  if end > 0 { placed_blocks_are_counted(goal, blocks, end - 1, byte) }
}

// Each byte is in as many placed blocks as runs.
pub proof fn blocks_have_runs_bytes(goal: Goal, blocks: [Block], byte: Int) {
  require goal.is_valid(), goal.is_met(blocks)
  claim batch.placed_of(blocks).count(block => block.has(byte))
    == runs.byte_times(goal.runs, goal.asked, byte)

  runs_have_their_blocks(goal, blocks, goal.runs.size, byte)
  placed_blocks_are_counted(goal, blocks, blocks.size, byte)
}
