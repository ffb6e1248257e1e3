// Where a slide takes each byte and each block.
part of sliding

pub spec fn Segment.lands_on(self, byte: Int) -> Bool { @to <= byte < @to + @size }

pub spec fn Segment.contains(self, block: Block) -> Bool {
  block.size > 0 and @from <= block.offset and block.offset + block.size <= @from + @size
}

// The segments all go down, keep their order, and fill `start..end` with no gaps.
pub spec fn are_packed(segments: [Segment], start: Int, end: Int, limit: Int) -> Bool {
  (every each in segments {
    each.size > 0
      and start <= each.to < each.from
      and each.to + each.size <= end
      and each.from + each.size < limit
  })
    and (every j in 0..segments.size {
      every i in 0..j {
        segments[i].from + segments[i].size < segments[j].from
          and segments[i].to + segments[i].size <= segments[j].to
      }
    })
    and (every k in 1..segments.size {
      segments[k].to == segments[k - 1].to + segments[k - 1].size
    })
    and if segments.size == 0 {
      start == end
    } else {
      segments[0].to == start
        and segments[segments.size - 1].to + segments[segments.size - 1].size == end
    }
}

pub spec fn are_between(segments: [Segment], free: [Span]) -> Bool {
  segments.size < free.size and every k, each in segments {
    each.from == free[k].offset + free[k].size and each.from + each.size == free[k + 1].offset
  }
}

// The slide joins just these holes.
pub spec fn Slide.closes(self, free: [Span]) -> Bool {
  @segments.size == free.size - 1
    and are_between(@segments, free)
    and @start == free[0].offset
    and @limit == free[free.size - 1].offset + free[free.size - 1].size
    and @limit - @end == holes.total(free)
}

// The block is all in one segment, or else is clear of the slide.
pub spec fn Slide.suits(self, block: Block) -> Bool {
  if @moves(block) {
    any segment in @segments { segment.contains(block) }
  } else {
    block.size == 0 or block.offset + block.size <= @start or block.offset >= @limit
  }
}

// Where an allocated block at this offset ends up.
pub spec fn Slide.destination(self, offset: Int) -> Int {
  opaque

  claim result <= offset and (@start < offset < @limit or result == offset)

  if not (@start < offset < @limit) { return offset }
  segment = @segments.first_where(each => offset < each.from + each.size) else return offset
  offset - segment.from + segment.to
}

pub spec fn Slide.takes(self, was: Block, now: Block) -> Bool {
  now.is_copy_of(was) and now.offset == @destination(was.offset)
}

pub proof fn destination_is_in(slide: Slide, segment: Segment, block: Block) {
  require slide.segments.has(segment), segment.contains(block)
  claim slide.destination(block.offset) == block.offset - segment.from + segment.to
}

// Where the byte that ends up at this offset comes from.
pub spec fn Slide.source(self, byte: Int) -> Int {
  opaque

  claim if @start <= byte < @end { byte <= result < @limit } else { result == byte }

  segment = @segments.first_where(each => each.lands_on(byte)) else return byte
  byte + segment.from - segment.to
}

pub proof fn source_is_in(slide: Slide, segment: Segment) {
  require slide.segments.has(segment)
  claim every byte in segment.to..segment.to + segment.size {
    slide.source(byte) == byte + segment.from - segment.to
  }
}

// The bytes before `done` have been moved into place, and the rest haven't been touched.
pub spec fn Slide.has_moved(self, before: [u8], region: [u8], done: Int) -> Bool {
  region.size == before.size and every byte in 0..region.size {
    region[byte] == before.get(if byte < done { @source(byte) } else { byte })
  }
}

// The buffer has byte i of the round that begins at `start`, unless it comes from its own part.
spec fn Slide.is_saved(
  self,
  start: Int,
  i: Int,
  part_size: Int,
  size: Int,
  region: [u8],
  buffer: [u8],
) -> Bool {
  part_size > 0
    and (@source(start + i) < start + min((i / part_size + 1) * part_size, size)
      or buffer.get(i) == region.get(@source(start + i)))
}

// Each of the segments lands on some of `start..end`, and together they cover it.
spec fn Slide.is_tiled(self, tiles: [Segment], start: Int, end: Int) -> Bool {
  tiles.size > 0
    and tiles[0].to <= start
    and tiles[tiles.size - 1].to + tiles[tiles.size - 1].size >= end
    and (every k in 1..tiles.size { tiles[k].to == tiles[k - 1].to + tiles[k - 1].size })
    and every tile in tiles {
      @segments.has(tile) and tile.to < end and start < tile.to + tile.size
    }
}

// How many of a part's bytes the first `count` of its segments land on.
spec fn written(tiles: [Segment], count: Int, start: Int, size: Int) -> Int {
  last = tiles.get(count - 1) else return 0
  max(min(last.to + last.size - start, size), 0)
}
