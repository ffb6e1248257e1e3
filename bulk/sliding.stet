// Slides the bytes between some holes down to the start of the first, in place and on all threads.
part proofs/sliding

import ./holes { Span }
import ./ledger { Block }

// The bytes between two holes, which go from one offset to another.
pub data Segment { from: Size, to: Size, size: Size }

// The segments are in address order. Afterward they fill `start..end`, and `end..limit` is free.
pub type Slide {
  pub readonly segments: List<Segment>,
  pub readonly start: Size,
  pub readonly end: Size,
  pub readonly limit: Size,
}
  claim @start <= @end < @limit and are_packed(@segments, @start, @end, @limit)

internal fn Slide.new(free: [Span]) -> Slide {
  require not free.is_empty()
  proved require holes.are_tidy(free)
  claim result.closes(free)

  var segments = List<Segment>(), end = free[0].offset
  for k in 1..free.size {
    invariant segments.size == k - 1 and are_between(segments, free)
    invariant free[0].offset <= end and end + holes.total(free[..k]) == free[k - 1].end()
    invariant end <= free[k - 1].offset
    invariant are_packed(segments, free[0].offset, end, free[k - 1].end())

    from = free[k - 1].end()
    segments.push(Segment { from, to: end, size: free[k].offset - from })
    end += free[k].offset - from
  }

  Slide { segments, start: free[0].offset, end, limit: free[free.size - 1].end() }
}

// Whether an allocated block is between the holes. An empty one is at 0, so it never is.
pub fn Slide.moves(self, block: Block) -> Bool { @start < block.offset < @limit }

// Returns an allocated block as it will be afterward.
pub fn Slide.moved(self, block: Block) -> Block {
  claim @takes(block, result)

  if not @moves(block) { return block }

  segment = @segments[@segments.partition_point(each => each.from + each.size <= block.offset)]
  Block { ..block, offset: block.offset - segment.from + segment.to }
}

// A thread writes one *part* at a time, and a *round* is the parts that are written together. No
// result depends on these.
const default_part_size = 1 << 17
const parts_per_round = 64

// A part's last bytes come from beyond it, where another thread may be writing. So each round first
// saves just those, in a buffer that's never larger than the round.
pub fn Slide.move_bytes(self, edit region: [u8], part_size: Size = default_part_size) {
  require part_size > 0, @limit <= region.size
  claim @has_moved(old region, region, @end)

  round_size = part_size * parts_per_round
  var buffer = List.filled(min(round_size, @end - @start), u8(0))
  for start in @start..@end by round_size {
    invariant @has_moved(old region, region, start)

    spec before = region[..]
    size = min(round_size, @end - start)
    buffer[..size].parallel_chunks(part_size, (at, edit saved) => {
      invariant every i in 0..min(at, size) { @is_saved(start, i, part_size, size, before, buffer) }

      @save_part(start + at, region, edit saved)
    })

    region[start..start + size].parallel_chunks(part_size, (at, edit part) => {
      // Each part only reads its own bytes and the buffer, so it doesn't matter which goes first.
      invariant @has_moved(old region, region, start + min(at, size))

      @write_part(start + at, buffer[at..at + part.size], edit part)
    })
  }
}

// The segments that land on any of these bytes.
fn Slide.segments_onto(self, start: Int, end: Int) -> [Segment] {
  proved require @start <= start < end <= @end
  claim @is_tiled(result, start, end)

  first = @segments.partition_point(segment => segment.to + segment.size <= start)
  @segments[first..@segments.partition_point(segment => segment.to < end)]
}

// A segment lands on `low..high` of a part. Of those bytes, `cut..high` come from beyond the part.
data Landing { low: Int, cut: Int, high: Int, drop: Int }

fn Segment.landing_in(self, start: Int, size: Int) -> Landing {
  (low, high) = (max(@to - start, 0), min(@to + @size - start, size))
  drop = @from - @to
  Landing { low, cut: min(max(size - drop, low), high), high, drop }
}

fn Slide.save_part(self, start: Int, region: [u8], edit saved: [u8]) {
  proved require @start <= start < start + saved.size <= @end
  claim every i in 0..saved.size {
    @source(start + i) < start + saved.size or saved[i] == region.get(@source(start + i))
  }

  segments = @segments_onto(start, start + saved.size)
  for n, segment in segments {
    invariant every i in 0..written(segments, n, start, saved.size) {
      @source(start + i) < start + saved.size or saved[i] == region.get(@source(start + i))
    }

    proof source_is_in(self, segment)
    Landing { cut, high, drop, .. } = segment.landing_in(start, saved.size)
    saved[cut..high].copy_from(region[start + cut + drop..start + high + drop])
  }
}

fn Slide.write_part(self, start: Int, saved: [u8], edit part: [u8]) {
  proved require @start <= start < start + part.size <= @end, saved.size == part.size
  claim every i in 0..part.size {
    part[i] == ((old part).get(@source(start + i) - start) else saved[i])
  }

  segments = @segments_onto(start, start + part.size)
  for n, segment in segments {
    spec done = written(segments, n, start, part.size)

    invariant every i in 0..done {
      part[i] == ((old part).get(@source(start + i) - start) else saved[i])
    }

    invariant every i in done..part.size { part[i] == (old part)[i] }

    proof source_is_in(self, segment)
    Landing { low, cut, high, drop } = segment.landing_in(start, part.size)
    if low < cut { part.copy_items(low + drop, low, cut - low) }
    part[cut..high].copy_from(saved[cut..high])
  }
}
