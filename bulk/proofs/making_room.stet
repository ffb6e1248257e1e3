// Why a slide keeps each byte in one hole or one block, and each block's bytes with it.
part of allocator

spec fn is_clear(block: Block, free: [Span]) -> Bool {
  if block.size == 0 { return block.offset == 0 }
  every hole in free {
    block.offset + block.size <= hole.offset or hole.offset + hole.size <= block.offset
  }
}

proof fn block_is_clear(capacity: Int, free: [Span], allocated: Ledger, block: Block) {
  require is_sound(capacity, free, allocated), allocated.holds(block)
  claim is_clear(block, free)

  prove every hole in free {
    not block.has(max(block.offset, hole.offset)) or not hole.has(max(block.offset, hole.offset))
  }
}

spec fn are_apart(allocated: Ledger) -> Bool {
  every a: Block {
    every b: Block {
      not (allocated.holds(a) and allocated.holds(b) and overlap(a, b)) or a == b
    }
  }
}

// The slide's segments are made of whole blocks, and no other block is in its way.
spec fn fits(slide: Slide, allocated: Ledger) -> Bool {
  are_apart(allocated)
    and (every block: Block { not allocated.holds(block) or slide.suits(block) })
    and every segment in slide.segments {
      every byte in segment.from..segment.from + segment.size { is_owned(allocated, byte) }
    }
}

proof fn clear_block_suits(free: [Span], slide: Slide, block: Block) {
  require holes.are_tidy(free), slide.closes(free), is_clear(block, free)
  claim slide.suits(block)

  if slide.moves(block) and free.find_where(hole => block.offset < hole.offset) is some(k) {
    prove k > 0 and slide.segments[k - 1].contains(block)
  }
}

proof fn slide_fits(
  capacity: Int,
  free: [Span],
  allocated: Ledger,
  stretch: Stretch,
  slide: Slide,
) {
  require is_sound(capacity, free, allocated), stretch.first <= stretch.last < free.size
  require slide.closes(free[stretch.first..stretch.last + 1]), slide.limit <= capacity
  claim fits(slide, allocated)

  own = free[stretch.first..stretch.last + 1]
  prove every block: Block { not allocated.holds(block) or slide.suits(block) } by {
    block_is_clear(capacity, free, allocated, block)
    clear_block_suits(own, slide, block)
  }
}

spec fn frees_the_top(slide: Slide, free: [Span], new_free: [Span]) -> Bool {
  holes.are_tidy(new_free) and every byte: Int {
    holes.times(new_free, byte)
      == if slide.start <= byte < slide.limit {
        Int(byte >= slide.end)
      } else {
        holes.times(free, byte)
      }
  }
}

proof fn joining_frees_the_top(free: [Span], stretch: Stretch, slide: Slide, new_free: [Span]) {
  require holes.are_tidy(free), is_joined(new_free, free, stretch)
  require slide.closes(free[stretch.first..stretch.last + 1])
  claim frees_the_top(slide, free, new_free)

  (below, own, above) =
    (free[..stretch.first], free[stretch.first..stretch.last + 1], free[stretch.last + 1..])
  joined = new_free[stretch.first]
  prove free == below + own + above and new_free == below + [joined] + above
  prove every hole in below { hole.offset + hole.size < slide.start }
  prove every hole in own {
    slide.start <= hole.offset and hole.offset + hole.size <= slide.limit
  }

  prove holes.are_tidy(new_free)
}

// A block that moves goes down, and lands inside `start..end`.
proof fn block_lands(slide: Slide, was: Block) {
  require slide.suits(was)

  spec offset = slide.destination(was.offset)
  claim if slide.moves(was) {
    was.size > 0 and slide.start <= offset < was.offset and offset + was.size <= slide.end
  } else {
    offset == was.offset
  }

  claim every byte in offset..offset + was.size { slide.source(byte) == was.offset + byte - offset }
}

proof fn order_is_kept(slide: Slide, a: Block, b: Block) {
  require slide.suits(a), slide.suits(b), a.size > 0, b.size > 0, a.offset + a.size <= b.offset
  claim slide.destination(a.offset) + a.size <= slide.destination(b.offset)

  block_lands(slide, a)
}

// Some block that moves lands on each byte of `start..end`.
proof fn byte_is_landed_on(allocated: Ledger, slide: Slide, byte: Int) {
  require fits(slide, allocated), slide.start <= byte < slide.end
  claim any was: Block {
    allocated.holds(was)
      and slide.moves(was)
      and 0 <= byte - slide.destination(was.offset) < was.size
  }

  k = slide.segments.find_where(each => byte < each.to + each.size) else return
  segment = slide.segments[k]
  from = byte + segment.from - segment.to
  prove segment.lands_on(byte) and is_owned(allocated, from)
  prove every was: Block {
    not (allocated.holds(was) and was.has(from))
      or (slide.moves(was) and 0 <= byte - slide.destination(was.offset) < was.size)
  } by {
    sliding.destination_is_in(slide, segment, was)
  }
}

proof fn block_arrives(allocated: Ledger, slide: Slide, after: Ledger, was: Block) {
  require after.has_slid(allocated, slide), allocated.holds(was), slide.suits(was)
  claim slide.destination(was.offset) >= 0
    and after.holds(Block { ..was, offset: slide.destination(was.offset) })
}

proof fn blocks_stay_apart(allocated: Ledger, slide: Slide, after: Ledger) {
  require fits(slide, allocated), after.has_slid(allocated, slide)
  claim are_apart(after)

  prove every a: Block {
    every b: Block {
      not (allocated.holds(a) and allocated.holds(b) and a.size > 0 and b.size > 0 and a != b)
        or slide.destination(a.offset) + a.size <= slide.destination(b.offset)
        or slide.destination(b.offset) + b.size <= slide.destination(a.offset)
    }
  } by {
    prove not overlap(a, b)
    if a.offset < b.offset { order_is_kept(slide, a, b) } else { order_is_kept(slide, b, a) }
  }
}

proof fn owned_after_sliding(allocated: Ledger, slide: Slide, after: Ledger, byte: Int) {
  require fits(slide, allocated), after.has_slid(allocated, slide)
  claim is_owned(after, byte)
    == if slide.start <= byte < slide.limit { byte < slide.end } else { is_owned(allocated, byte) }

  prove every was: Block {
    not allocated.holds(was)
      or ((0 <= byte - slide.destination(was.offset) < was.size)
          == if slide.moves(was) {
            slide.start <= byte < slide.end and 0 <= byte - slide.destination(was.offset) < was.size
          } else {
            was.has(byte) and not (slide.start <= byte < slide.limit)
          }
        and not (slide.moves(was) and was.has(byte) and not (slide.start <= byte < slide.limit)))
  }

  prove every was: Block {
    not (allocated.holds(was) and 0 <= byte - slide.destination(was.offset) < was.size)
      or is_owned(after, byte)
  } by {
    block_arrives(allocated, slide, after, was)
  }

  if slide.start <= byte < slide.end { byte_is_landed_on(allocated, slide, byte) }
}

proof fn sliding_is_sound(
  capacity: Int,
  free: [Span],
  allocated: Ledger,
  slide: Slide,
  new_free: [Span],
  after: Ledger,
) {
  require is_sound(capacity, free, allocated), fits(slide, allocated), slide.limit <= capacity
  require after.has_slid(allocated, slide), frees_the_top(slide, free, new_free)
  claim is_sound(capacity, new_free, after)

  blocks_stay_apart(allocated, slide, after)
  prove every byte: Int {
    holes.times(new_free, byte) + Int(is_owned(after, byte)) == Int(0 <= byte < capacity)
  } by {
    owned_after_sliding(allocated, slide, after, byte)
  }
}

spec fn lists_moves(moves: [Move], allocated: Ledger, slide: Slide) -> Bool {
  (every move in moves {
    slide.takes(move.was, move.now) and move.was.size > 0 and move.now.offset < move.was.offset
  })
    and (every j in 0..moves.size {
      every i in 0..j {
        moves[i].was.offset < moves[j].was.offset and moves[i].now.offset < moves[j].now.offset
      }
    })
    and every block: Block {
      moves.any(move => move.was == block) == (allocated.holds(block) and slide.moves(block))
    }
}

proof fn moves_are_listed(allocated: Ledger, slide: Slide, blocks: [Block], moves: [Move]) {
  require fits(slide, allocated), moves.size == blocks.size
  require every block: Block {
    blocks.count_of(block) == Int(allocated.holds(block) and slide.moves(block))
  }

  require every j in 0..blocks.size {
    every i in 0..j { blocks[i].offset <= blocks[j].offset }
  }

  require every i, move in moves { move.was == blocks[i] and slide.takes(move.was, move.now) }
  claim lists_moves(moves, allocated, slide)

  prove every block in blocks {
    allocated.holds(block)
      and slide.moves(block)
      and block.size > 0
      and slide.destination(block.offset) < block.offset
  }

  prove every j in 0..moves.size {
    every i in 0..j {
      moves[i].was.offset < moves[j].was.offset and moves[i].now.offset < moves[j].now.offset
    }
  } by {
    prove blocks[i] != blocks[j] and not overlap(blocks[i], blocks[j])
    order_is_kept(slide, blocks[i], blocks[j])
  }

  prove every block: Block { moves.any(move => move.was == block) == blocks.has(block) }
}

proof fn moves_are_made(allocated: Ledger, slide: Slide, moves: [Move], after: Ledger) {
  require lists_moves(moves, allocated, slide), after.has_slid(allocated, slide)
  claim every block: Block {
    after.holds(block)
      == ((allocated.holds(block) and not moves.any(move => move.was == block))
        or moves.any(move => move.now == block))
  } by {
    prove slide.moves(block) or slide.takes(block, block)
  }
}

proof fn bytes_go_along(
  capacity: Int,
  allocated: Ledger,
  slide: Slide,
  after: Ledger,
  old_region: [u8],
  region: [u8],
) {
  require fits(slide, allocated),
    after.has_slid(allocated, slide),
    slide.has_moved(old_region, region, slide.end)
  require region.size == capacity,
    every block: Block {
      not allocated.holds(block) or block.offset + block.size <= capacity
    }

  claim every was: Block {
    not allocated.holds(was) or any now: Block {
      after.holds(now) and now.is_copy_of(was) and has_same_bytes(was, old_region, now, region)
    }
  } by {
    block_lands(slide, was)
    block_arrives(allocated, slide, after, was)
  }
}

proof fn only_moves_are_written(
  allocated: Ledger,
  slide: Slide,
  moves: [Move],
  old_region: [u8],
  region: [u8],
) {
  require fits(slide, allocated),
    lists_moves(moves, allocated, slide),
    slide.has_moved(old_region, region, slide.end)
  claim writes_only(moves, old_region, region)

  prove every byte in slide.start..slide.end {
    any move in moves { move.now.has(byte) }
  } by {
    byte_is_landed_on(allocated, slide, byte)
  }
}
