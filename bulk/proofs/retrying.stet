// Why a batch defers nothing if one hole can hold all of it. A hole is filled from the front, so
// what's left of it is at least the size of the requests that weren't placed.
part of allocator

spec fn bytes_in(blocks: [Block]) -> Int { blocks.sum(block => Int(block.size)) }

// Each of the `remaining` holes is the top of one that there was.
spec fn are_tops(remaining: [Span], free: [Span]) -> Bool {
  every top in remaining {
    any hole in free {
      top.size <= hole.size and top.offset + top.size == hole.offset + hole.size
    }
  }
}

// How many of the block's bytes are below this one.
spec fn bytes_below(block: Block, byte: Int) -> Int { max(min(byte - block.offset, block.size), 0) }

proof fn cover_adds_up(blocks: [Block], start: Int, end: Int) {
  require every byte in start..end { blocks.count(block => block.has(byte)) > 0 }
  decreases end - start
  claim blocks.sum(block => bytes_below(block, end)) >= end - start

  if start < end {
    cover_adds_up(blocks, start, end - 1)
    prove blocks.sum(block => bytes_below(block, end))
      == blocks.sum(block => bytes_below(block, end - 1))
        + blocks.count(block => block.has(end - 1))
  }
}

// If less than `need` is left of the hole, then the blocks have taken the rest.
proof fn front_is_taken(placed: [Block], free: [Span], remaining: [Span], hole: Span, need: Int) {
  require holes.are_tidy(free), free.has(hole), are_tops(remaining, free)
  require need > 0, every top in remaining { top.size < need }
  require every byte: Int {
    holes.times(remaining, byte) + placed.count(block => block.has(byte)) == holes.times(free, byte)
  }

  claim bytes_in(placed) + need > hole.size

  cover_adds_up(placed, hole.offset, hole.offset + hole.size - need + 1)
}

spec fn waits_with(request: Request, other: Request) -> Bool {
  other == request or (request.group is not none and other.group == request.group)
}

spec fn need_of(request: Request, asked: [Request]) -> Int {
  asked.sum(other => if waits_with(request, other) { Int(other.size) } else { 0 })
}

proof fn need_is_unplaced(blocks: [Block], asked: [Request], request: Request, end: Int) {
  require batch.are_for(blocks, asked), 0 <= end <= blocks.size
  require every i, other in asked {
    not waits_with(request, other) or blocks[i].serial == batch.unplaced
  }

  decreases end
  claim bytes_in(batch.placed_of(blocks[..end])) + need_of(request, asked[..end])
    <= bytes_asked(asked[..end])

  if end > 0 { need_is_unplaced(blocks, asked, request, end - 1) }
}

proof fn numbering_keeps_sizes(blocks: [Block], originals: [Block], first_serial: Int) {
  require batch.are_numbered(blocks, originals, first_serial)
  decreases blocks.size
  claim bytes_in(blocks) == bytes_in(originals)

  last = blocks.size - 1
  if last >= 0 {
    numbering_keeps_sizes(blocks[..last], originals[..last], first_serial)
  }
}

proof fn need_outgrows(request: Request, asked: [Request], remaining: [Span]) {
  require asked.has(request), has_no_room(request, asked, remaining)
  claim need_of(request, asked) > 0
    and every top in remaining { top.size < need_of(request, asked) }
}

proof fn one_hole_takes_all(
  plan: Plan,
  blocks: [Block],
  asked: [Request],
  first_serial: Int,
  free: [Span],
  remaining: [Span],
) {
  require batch.are_for(blocks, asked), batch.keys_rise(asked), plan.settles(asked, remaining)
  require batch.are_numbered(plan.placed, batch.placed_of(blocks), first_serial),
    plan.deferred == batch.waiting(blocks, asked, blocks.size)
  require holes.are_tidy(free), are_tops(remaining, free)
  require every byte: Int {
    holes.times(remaining, byte) + plan.placed.count(block => block.has(byte))
      == holes.times(free, byte)
  }

  claim if has_room(free, bytes_asked(asked)) { plan.deferred.is_empty() }

  request = plan.deferred.first() else return
  split_keeps_order(blocks, asked, blocks.size)
  need_is_unplaced(blocks, asked, request, blocks.size)
  numbering_keeps_sizes(plan.placed, batch.placed_of(blocks), first_serial)
  need_outgrows(request, asked, remaining)
  if free.first_where(each => each.size >= bytes_asked(asked)) is some(hole) {
    front_is_taken(plan.placed, free, remaining, hole, need_of(request, asked))
  }
}

proof fn total_ignores_order(asked: [Request], requests: [Request]) {
  require batch.is_sorting(asked, requests), batch.have_distinct_keys(requests)
  claim bytes_asked(asked) == bytes_asked(requests)

  batch.sorting_is_permutation(asked, requests)
}
