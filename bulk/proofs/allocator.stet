// Why freeing and then placing keeps each byte in one hole or one block, and answers each request.
part of allocator

// The allocator's claims, a byte at a time.
spec fn is_sound(capacity: Int, free: [Span], allocated: Ledger) -> Bool {
  holes.are_tidy(free)
    and (every byte: Int {
      holes.times(free, byte) + Int(is_owned(allocated, byte)) == Int(0 <= byte < capacity)
    })
    and (every block: Block {
      not allocated.holds(block) or block.size > 0 or block.offset == 0
    })
    and every a: Block {
      every b: Block {
        not (allocated.holds(a) and allocated.holds(b) and overlap(a, b)) or a == b
      }
    }
}

proof fn holes_are_inside(capacity: Int, free: [Span], allocated: Ledger) {
  require is_sound(capacity, free, allocated), capacity >= 0
  claim every hole in free { hole.offset + hole.size <= capacity } by {
    prove hole.has(hole.offset + hole.size - 1)
      and holes.times(free, hole.offset + hole.size - 1) > 0
  }

  claim every block: Block {
    not allocated.holds(block) or block.offset + block.size <= capacity
  } by {
    if block.size > 0 {
      prove block.has(block.offset + block.size - 1)
        and is_owned(allocated, block.offset + block.size - 1)
    }
  }
}

proof fn frees_are_disjoint(
  capacity: Int,
  free: [Span],
  allocated: Ledger,
  frees: [Block],
  byte: Int,
) {
  require is_sound(capacity, free, allocated), allocated.holds_each_once(frees)
  claim frees.count(block => block.has(byte)) <= Int(is_owned(allocated, byte))

  if frees.first_where(block => block.has(byte)) is some(found) {
    prove every block in frees { block.has(byte) == (block == found) }
  }
}

proof fn freed_holes_are_inside(
  capacity: Int,
  free: [Span],
  allocated: Ledger,
  frees: [Block],
  new_free: [Span],
) {
  require is_sound(capacity, free, allocated),
    allocated.holds_each_once(frees),
    holes.are_tidy(new_free)
  require every byte: Int {
    holes.times(new_free, byte) == holes.times(free, byte) + frees.count(block => block.has(byte))
  }

  claim every hole in new_free { hole.offset + hole.size <= capacity } by {
    last = hole.offset + hole.size - 1
    frees_are_disjoint(capacity, free, allocated, frees, last)
  }
}

proof fn freeing_is_sound(
  capacity: Int,
  free: [Span],
  allocated: Ledger,
  frees: [Block],
  new_free: [Span],
  after: Ledger,
) {
  require is_sound(capacity, free, allocated),
    allocated.holds_each_once(frees),
    holes.are_tidy(new_free)
  require every byte: Int {
    holes.times(new_free, byte) == holes.times(free, byte) + frees.count(block => block.has(byte))
  }

  require every block: Block {
    after.holds(block) == (allocated.holds(block) and not frees.has(block))
  }

  claim is_sound(capacity, new_free, after)

  prove every byte: Int {
    frees.count(block => block.has(byte)) + Int(is_owned(after, byte))
      == Int(is_owned(allocated, byte))
  } by {
    frees_are_disjoint(capacity, free, allocated, frees, byte)
    if frees.first_where(block => block.has(byte)) is some(found) {
      prove not is_owned(after, byte)
    }
  }
}

proof fn two_blocks_are_counted(blocks: [Block], i: Int, j: Int, byte: Int) {
  require 0 <= i < j < blocks.size, blocks[i].has(byte), blocks[j].has(byte)
  claim blocks.count(block => block.has(byte)) >= 2
}

proof fn placing_is_sound(
  capacity: Int,
  free: [Span],
  allocated: Ledger,
  placed: [Block],
  new_free: [Span],
  after: Ledger,
) {
  require is_sound(capacity, free, allocated), holes.are_tidy(new_free)
  require every block in placed { block.size > 0 or block.offset == 0 }
  require every byte: Int {
    holes.times(new_free, byte) + placed.count(block => block.has(byte)) == holes.times(free, byte)
  }

  require every block: Block {
    after.holds(block) == (allocated.holds(block) or placed.has(block))
  }

  claim is_sound(capacity, new_free, after)

  prove every j, b in placed {
    every i in 0..j { not overlap(placed[i], b) }
  } by {
    two_blocks_are_counted(placed, i, j, max(placed[i].offset, b.offset))
  }

  prove every b in placed {
    every a: Block { not (allocated.holds(a) and overlap(a, b)) }
  } by {
    byte = max(a.offset, b.offset)
    prove a.has(byte)
      and b.has(byte)
      and is_owned(allocated, byte)
      and placed.count(block => block.has(byte)) > 0
  }

  prove every byte: Int {
    Int(is_owned(after, byte))
      == Int(is_owned(allocated, byte)) + placed.count(block => block.has(byte))
  }
}

proof fn numbering_keeps_bytes(blocks: [Block], originals: [Block], first_serial: Int, byte: Int) {
  require batch.are_numbered(blocks, originals, first_serial)
  decreases blocks.size
  claim blocks.count(block => block.has(byte)) == originals.count(block => block.has(byte))

  if blocks.size > 0 {
    numbering_keeps_bytes(
      blocks[..blocks.size - 1],
      originals[..blocks.size - 1],
      first_serial,
      byte,
    )
  }
}

// The blocks before `end` have been split into those that were placed and those that wait.
proof fn split_keeps_order(blocks: [Block], asked: [Request], end: Int) {
  require batch.are_for(blocks, asked), batch.keys_rise(asked), 0 <= end <= blocks.size
  decreases end

  spec (placed, deferred) = (batch.placed_of(blocks[..end]), batch.waiting(blocks, asked, end))
  claim guessing.in_key_order(placed)
    and batch.keys_rise(deferred)
    and placed.size + deferred.size == end
  claim every block in placed {
    any i in 0..end { blocks[i] == block and block.serial != batch.unplaced }
  }

  claim every request in deferred {
    any i in 0..end { asked[i] == request and blocks[i].serial == batch.unplaced }
  }

  claim every i in 0..end {
    if blocks[i].serial == batch.unplaced { deferred.has(asked[i]) } else { placed.has(blocks[i]) }
  }

  if end > 0 { split_keeps_order(blocks, asked, end - 1) }
}

// What `allocate` owes for requests that are in key order. `free` is the holes that are left.
spec fn Plan.settles(self, requests: [Request], free: [Span]) -> Bool {
  @answers(requests)
    and @keeps_groups_whole(requests)
    and every request in @deferred { has_no_room(request, requests, free) }
}

proof fn plan_settles(
  plan: Plan,
  blocks: [Block],
  asked: [Request],
  first_serial: Int,
  free: [Span],
) {
  require batch.are_for(blocks, asked), batch.keys_rise(asked)
  require batch.are_numbered(plan.placed, batch.placed_of(blocks), first_serial),
    plan.deferred == batch.waiting(blocks, asked, blocks.size)
  require every a in 0..blocks.size {
    every b in 0..blocks.size {
      not lines.are_mates(asked, a, b)
        or (blocks[a].serial == batch.unplaced) == (blocks[b].serial == batch.unplaced)
    }
  }

  require every i, block in blocks {
    block.serial != batch.unplaced
      or (lines.demand(asked, i) > 0 and every hole in free { hole.size < lines.demand(asked, i) })
  }

  claim plan.settles(asked, free)

  split_keeps_order(blocks, asked, blocks.size)
  kept = batch.placed_of(blocks)
  prove every i, request in asked {
    plan.deferred.has(request) == (blocks[i].serial == batch.unplaced)
  }

  prove every i, request in asked {
    plan.deferred.has(request) or any block in plan.placed { is_for(block, request) }
  } by {
    if kept.find_where(each => each == blocks[i]) is some(at) {
      prove is_for(plan.placed[at], request)
    }
  }
}

// Holes don't touch, so if the byte before one used to be free, then a block has taken it.
proof fn tails_follow_blocks(plan: Plan, free: [Span], remaining: [Span]) {
  require holes.are_tidy(remaining),
    plan.tails == remaining.filter(hole => holes.times(free, hole.offset - 1) > 0)
  require every byte: Int {
    holes.times(remaining, byte) + plan.placed.count(block => block.has(byte))
      == holes.times(free, byte)
  }

  claim plan.lists_tails(remaining)

  prove every hole in remaining {
    (holes.times(free, hole.offset - 1) > 0) == plan.placed.any(block => block.has(hole.offset - 1))
  }
}

proof fn settling_ignores_order(plan: Plan, asked: [Request], requests: [Request], free: [Span]) {
  require batch.is_sorting(asked, requests),
    batch.have_distinct_keys(requests),
    plan.settles(asked, free)
  claim plan.settles(requests, free)

  batch.sorting_is_permutation(asked, requests)
}

proof fn repeats_are_of_one_block(allocated: Ledger, frees: [Block], block: Block) {
  spec freed = allocated.caught_up(frees)

  require allocated.holds_all(freed), freed.has(block)

  claim ledger.times_listed(frees, block.serial) == freed.count_of(block)

  prove every other in frees {
    (other.serial == block.serial) == (allocated.present(other) == block)
  }
}

proof fn copies_are_freed(allocated: Ledger, frees: [Block]) {
  claim every block: Block {
    not allocated.holds(block) or allocated.caught_up(frees).has(block) == is_freed(block, frees)
  }
}

proof fn only_frees_are_released(
  capacity: Int,
  free: [Span],
  allocated: Ledger,
  frees: [Block],
  placed: [Block],
  new_free: [Span],
  after: Ledger,
) {
  require is_sound(capacity, free, allocated), is_sound(capacity, new_free, after)
  require every block in placed { not allocated.holds(block) }
  require every block: Block {
    after.holds(block)
      == ((allocated.holds(block) and not is_freed(block, frees)) or placed.has(block))
  }

  claim releases_only(allocated, frees, placed, new_free)

  prove every held: Block {
    every byte: Int {
      not (allocated.holds(held) and held.has(byte))
        or is_freed(held, frees)
          == (holes.times(new_free, byte) > 0 or any block in placed { block.has(byte) })
    }
  } by {
    if allocated.holds(held) and held.has(byte) {
      prove is_owned(allocated, byte) and 0 <= byte < capacity
      prove every other: Block {
        not (allocated.holds(other) and other.has(byte)) or other == held
      }

      prove every other: Block {
        not (after.holds(other) and other.has(byte)) or not after.holds(held) or other == held
      }
    }
  }
}
