// Making room: the call, its one step, and then the terms that its claims use.
part of allocator

// A block that was moved. The two differ only in their offsets.
pub data Move { was: Block, now: Block }

// Leaves a hole of at least `size` bytes, by sliding down the blocks between some of the holes,
// along with their bytes in the region. It moves as few bytes as that allows, and none of the
// pinned blocks. Returns the moves in address order.
pub fn Allocator.make_room(
  edit self,
  size: Int,
  edit region: [u8],
  pinned: [Block] = [],
) -> List<Move> fails Refusal {
  require size >= 0, region.size == @capacity
  spec before = old self

  // It's refused just when a pin isn't in place, or else when no stretch is enough.
  claim succeeds
    == ((every pin in pinned { before.has(pin) })
      and (size == 0 or any stretch: Stretch { stretch.is_enough(before.holes, pinned, size) }))
  claim if fails :pin_not_allocated(pin) { before.is_oldest_unknown(pin, pinned) }
  claim if fails :too_large(largest) {
    (every pin in pinned { before.has(pin) })
      and choosing.is_most_room(largest, before.holes, pinned)
  }

  // A refusal changes nothing, and nor does a size of 0.
  claim if fails or size == 0 { identical(self, old self) and region == old region }
  claim @capacity == old @capacity and @serials_used() == before.serials_used()

  // No soundings are lost or mixed, there's room, and the pinned blocks are where they were.
  claim @keeps_soundings(before, old region, region)
  claim if succeeds {
    has_room(@holes, size) and every pin in pinned { @has(pin) }
  }

  // The answer is just what moved, and no other byte has changed.
  claim if succeeds {
    @has_made(result, before) and writes_only(result, old region, region)
  }

  // What moved is the blocks in the cheapest stretch, whose holes are now one.
  claim if succeeds and size > 0 {
    any stretch: Stretch {
      stretch.is_best(before.holes, pinned, size) and @has_joined(stretch, result, before)
    }
  }

  if ledger.oldest(@allocated.not_in_place(pinned)) is some(block) {
    fail :pin_not_allocated(block)
  }

  if size == 0 { return [] }
  prove every pin in pinned { is_clear(pin, @holes) } by {
    block_is_clear(@capacity, @holes, @allocated, pin)
  }

  stretch = choosing.cheapest(@holes, pinned, size) catch none_enough {
    fail :too_large(none_enough.largest)
  }

  @join(stretch, edit region)
}

// Slides down the blocks between the stretch's holes, and their bytes, so that it has just one
// hole.
fn Allocator.join(edit self, stretch: Stretch, edit region: [u8]) -> List<Move> {
  spec before = old self
  proved require stretch.first <= stretch.last < @holes.size, region.size == @capacity
  claim @capacity == old @capacity and @serials_used() == before.serials_used()
  claim @keeps_soundings(before, old region, region)
  claim @has_made(result, before) and writes_only(result, old region, region)
  claim @has_joined(stretch, result, before)

  Stretch { first, last } = stretch
  if first == last { return [] }

  slide = Slide.new(@holes[first..last + 1])
  blocks = @allocated.moved_by(slide)
  moves = parallel.map(blocks, was => Move { was, now: slide.moved(was) })
  slide.move_bytes(edit region)
  @allocated.slide(slide)
  @holes.remove_range(first, last)
  @holes[first] = Span { offset: slide.end, size: slide.limit - slide.end }
  proof {
    slide_fits(@capacity, before.holes, before.allocated, stretch, slide)
    prove is_joined(@holes, before.holes, stretch)
    joining_frees_the_top(before.holes, stretch, slide, @holes)
    sliding_is_sound(@capacity, before.holes, before.allocated, slide, @holes, @allocated)
    holes_are_inside(@capacity, @holes, @allocated)
    moves_are_listed(before.allocated, slide, blocks, moves)
    moves_are_made(before.allocated, slide, moves, @allocated)
    bytes_go_along(@capacity, before.allocated, slide, @allocated, old region, region)
    only_moves_are_written(before.allocated, slide, moves, old region, region)
  }

  moves
}

// The terms that `make_room`'s claims use.

// Every block of `before` is still allocated somewhere, and holds the bytes that it did.
pub spec fn Allocator.keeps_soundings(
  self,
  before: Allocator,
  old_region: [u8],
  region: [u8],
) -> Bool {
  every was: Block {
    not before.has(was) or any now: Block {
      @has(now) and now.is_copy_of(was) and has_same_bytes(was, old_region, now, region)
    }
  }
}

pub spec fn has_same_bytes(was: Block, old_region: [u8], now: Block, region: [u8]) -> Bool {
  every i in 0..was.size { region.get(now.offset + i) == old_region.get(was.offset + i) }
}

// Each move takes an allocated block down, and they're in address order, before and after. Only
// they change what's allocated.
pub spec fn Allocator.has_made(self, moves: [Move], before: Allocator) -> Bool {
  (every move in moves {
    before.has(move.was)
      and move.now.is_copy_of(move.was)
      and move.was.size > 0
      and move.now.offset < move.was.offset
  })
    and (every j in 0..moves.size {
      every i in 0..j {
        moves[i].was.offset < moves[j].was.offset and moves[i].now.offset < moves[j].now.offset
      }
    })
    and every block: Block {
      @has(block)
        == ((before.has(block) and not moves.any(move => move.was == block))
          or moves.any(move => move.now == block))
    }
}

pub spec fn writes_only(moves: [Move], old_region: [u8], region: [u8]) -> Bool {
  every byte in 0..region.size {
    region[byte] == old_region.get(byte) or any move in moves { move.now.has(byte) }
  }
}

// The stretch's holes have become one at its top, and just the blocks between them have moved.
pub spec fn Allocator.has_joined(self, stretch: Stretch, moves: [Move], before: Allocator) -> Bool {
  is_joined(@holes, before.holes, stretch) and every block: Block {
    moves.any(move => move.was == block)
      == (before.has(block)
        and before.holes[stretch.first].offset < block.offset < before.holes[stretch.last].offset)
  }
}

// The holes are the same as before, but for the stretch's, which are one hole at its top.
pub spec fn is_joined(free: [Span], before: [Span], stretch: Stretch) -> Bool {
  (first, last) = (stretch.first, stretch.last)
  first <= last < before.size
    and free.size == before.size - (last - first)
    and free[..first] == before[..first]
    and free[first + 1..] == before[last + 1..]
    and free[first].size == stretch.room(before)
    and free[first].offset + free[first].size == before[last].offset + before[last].size
}
