// Applying a batch: the call, its steps in the order that they run, and then the terms that its
// claims use.
part of allocator

// Frees the blocks, and then places the requests that there's room for and defers the rest. The
// requests may be given the bytes that were just freed. A free's offset is ignored, so any copy of
// a block will do, however many moves it has missed.
pub fn Allocator.apply(edit self, requests: [Request], frees: [Block] = []) -> Plan
    fails Rejection {
  spec before = old self
  spec freed = before.caught_up(frees)

  // A batch is rejected just when a free is repeated or isn't allocated, or a key is repeated.
  claim succeeds == (before.can_free(frees) and batch.have_distinct_keys(requests))
  claim if fails rejection { before.has_first_fault(requests, frees, rejection) }

  // A rejected batch changes nothing.
  claim if fails { identical(self, old self) }

  // A block stays allocated from the batch that places it to the one that frees a copy of it.
  claim if succeeds {
    every block: Block {
      @has(block)
        == ((before.has(block) and not is_freed(block, frees)) or result.placed.has(block))
    }
  }

  // A free releases just the bytes that its block has now, whatever has been put where it was.
  claim if succeeds {
    releases_only(before.allocated, frees, result.placed, @holes)
  }

  // No worker is given a byte that another was given, in this batch or in a block that's still
  // held.
  claim if succeeds {
    every block in result.placed {
      (every other in result.placed { other.key == block.key or not overlap(block, other) })
        and every held: Block {
          not before.has(held) or is_freed(held, frees) or not overlap(block, held)
        }
    }
  }

  // Every block is inside the region, whose size never changes.
  claim @capacity == old @capacity
  claim if succeeds {
    result.capacity == @capacity
      and every block in result.placed { block.offset + block.size <= @capacity }
  }

  // No block is the same as an earlier one, so one that has been freed can never be freed again.
  claim @serials_used() >= before.serials_used()
  claim if succeeds {
    every block in result.placed { before.serials_used() <= block.serial < @serials_used() }
  }

  // Each request gets a block of its size or else is deferred, and a group is never divided.
  claim if succeeds {
    result.answers(requests) and result.keeps_groups_whole(requests)
  }

  // Nobody waits while there's room.
  claim if succeeds {
    every request in result.deferred { has_no_room(request, requests, @holes) }
  }

  // So once room has been made for their total, none of them waits.
  claim if succeeds and frees.is_empty() and has_room(before.holes, bytes_asked(requests)) {
    result.deferred.is_empty()
  }

  // The tails are just what's left of the holes that this batch used.
  claim if succeeds { result.lists_tails(@holes) }

  // The plan follows from the holes and the sorted batch. See `bulkalloc.order_is_ignored`.
  claim if succeeds {
    before.outcome(requests, frees) returns outcome
      and result == outcome.plan
      and @holes == outcome.holes
  }

  release: Release? = if frees.is_empty() { none } else { @plan_release(frees) }
  sorted = Batch.new(requests) catch repeated { fail :duplicate_key(repeated.key) }

  proof copies_are_freed(before.allocated, frees)
  if take release is some(planned) {
    @allocated.remove(planned.marks)
    @holes = take planned.holes
    proof freeing_is_sound(@capacity, old @holes, old @allocated, freed, @holes, @allocated)
  }

  spec (asked, kept) = (sorted.asked, @allocated)
  plan = @allocate(sorted)
  proof settling_ignores_order(plan, asked, requests, @holes)
  proof total_ignores_order(asked, requests)
  prove every block in plan.placed { @has(block) and not kept.holds(block) }
  proof only_frees_are_released(
    @capacity, before.holes, before.allocated, frees, plan.placed, @holes, @allocated,
  )

  plan
}

// The blocks that a batch frees, and the holes that there will then be.
type Release { marks: Marks, holes: List<Span> }

// Checks the frees and merges them into a new list of holes. It changes nothing, as the batch may
// still be rejected for its keys.
fn Allocator.plan_release(self, frees: [Block]) -> Release fails Rejection {
  spec freed = @caught_up(frees)
  claim succeeds == @can_free(frees)
  claim if fails rejection {
    rejection is not :duplicate_key(_) and @has_first_fault([], frees, rejection)
  }

  claim if succeeds {
    @allocated.is_marked(result.marks)
      and result.marks.frees == freed
      and holes.are_tidy(result.holes)
      and (every hole in result.holes { hole.offset + hole.size <= @capacity })
      and every byte: Int {
        holes.times(result.holes, byte)
          == holes.times(@holes, byte) + freed.count(block => block.has(byte))
      }
  }

  marks = @allocated.mark(frees) else {
    if ledger.oldest(@allocated.not_allocated(frees)) is some(block) { fail :not_allocated(block) }
    prove every block in freed {
      ledger.times_listed(frees, block.serial) == freed.count_of(block)
    } by {
      repeats_are_of_one_block(@allocated, frees, block)
    }

    // The copies may differ in their offsets, and which of them came first mustn't matter.
    repeated = ledger.repeated_block(frees) else panic("a free is unknown or repeated")
    fail :duplicate_free(@locate(repeated) else panic("every free is known"))
  }

  var sample = @allocated.sample_frees(frees)
  if @holes.size > frees.size {
    sample.extend([@holes[0].offset, @holes[@holes.size - 1].offset])
  }

  buckets = AddressBuckets.new(sample, frees.size + @holes.size)
  spans = @allocated.pile_spans(marks, buckets)
  prove every byte: Int { holes.times(@holes + holes.spans_in(spans), byte) <= 1 } by {
    frees_are_disjoint(@capacity, @holes, @allocated, freed, byte)
  }

  free = holes.with_freed(@holes, buckets, spans)
  proof freed_holes_are_inside(@capacity, @holes, @allocated, freed, free)
  Release { marks, holes: free }
}

// Places the requests, and records their blocks as allocated.
fn Allocator.allocate(edit self, take sorted: Batch) -> Plan {
  proved require sorted.is_new()
  spec outcome = settle(old @holes, old sorted, old @allocated.next_serial, old @capacity)
  claim result == outcome.plan and @holes == outcome.holes
  claim result.lists_tails(@holes)
  claim if has_room(old @holes, bytes_asked(sorted.asked)) { result.deferred.is_empty() }
  claim @capacity == old @capacity
    and result.capacity == @capacity
    and result.settles(sorted.asked, @holes)
  claim every block: Block {
    @has(block) == ((old self).has(block) or result.placed.has(block))
  }

  claim @serials_used() == (old self).serials_used() + result.placed.size
  claim every i, block in result.placed { block.serial == (old self).serials_used() + i }

  Outcome { plan, holes: remaining } = settle(@holes, sorted, @allocated.next_serial, @capacity)
  @holes = remaining
  @allocated.add(plan.placed)
  proof placing_is_sound(@capacity, old @holes, old @allocated, plan.placed, @holes, @allocated)
  proof holes_are_inside(@capacity, @holes, @allocated)
  plan
}

// A plan, and the holes that it leaves.
type Outcome { plan: Plan, holes: List<Span> }

// Decides which requests are placed, and where.
fn settle(free: [Span], take sorted: Batch, first_serial: Int, capacity: Size) -> Outcome {
  proved require sorted.is_new(),
    first_serial >= 0,
    holes.are_tidy(free),
    every hole in free { hole.offset + hole.size <= capacity }
  claim result.plan.capacity == capacity
    and result.plan.settles(sorted.asked, result.holes)
    and holes.are_tidy(result.holes)
  claim result.plan.lists_tails(result.holes)
  claim if has_room(free, bytes_asked(sorted.asked)) { result.plan.deferred.is_empty() }
  claim every i, block in result.plan.placed {
    block.serial == first_serial + i and (block.size > 0 or block.offset == 0)
  }

  claim every byte: Int {
    holes.times(result.holes, byte) + result.plan.placed.count(block => block.has(byte))
      == holes.times(free, byte)
  }

  var layout = placing.place(free, queue.line_up(sorted.sections, sorted.asked), sorted.wanted())
  spec (asked, rooms) = (sorted.asked, layout.rooms(free.size))
  spec goal = offsets.Goal { runs: scan.joined(layout.placed), asked, first_serial }
  tails = layout.ends(free, :tails)
  remaining = layout.ends(free, :remaining)
  placed_count = offsets.write(edit sorted.blocks, layout.placed.take(), first_serial, sorted.asked)
  spec written = sorted.blocks

  var deferred = List<Request>()
  proof split_keeps_order(written, asked, written.size)
  if placed_count < sorted.blocks.size {
    missing = Gaps.new(sorted.blocks)
    deferred = sorted.deferred(missing)
    sorted.close_gaps(missing, first_serial)
  } else {
    prove batch.placed_of(written) == written
  }

  prove batch.are_numbered(sorted.blocks, batch.placed_of(written), first_serial)
  proof placing.remaining_is_spare(free, rooms, free.size)
  prove free[..free.size] == free and rooms[..free.size] == rooms
  prove every byte: Int {
    holes.times(remaining, byte) + sorted.blocks.count(block => block.has(byte))
      == holes.times(free, byte)
  } by {
    numbering_keeps_bytes(sorted.blocks, batch.placed_of(written), first_serial, byte)
    offsets.blocks_have_runs_bytes(goal, written, byte)
    placing.all_is_spare(free, byte)
  }

  plan = Plan { placed: take sorted.blocks, deferred, tails, capacity }
  proof plan_settles(plan, written, asked, first_serial, remaining)
  proof placing.tails_follow_free_bytes(free, rooms, free.size)
  proof tails_follow_blocks(plan, free, remaining)
  proof one_hole_takes_all(plan, written, asked, first_serial, free, remaining)
  Outcome { plan, holes: remaining }
}

// The terms that `apply`'s claims use, and those of the lemmas in bulkalloc.stet.

// The frees as they'd be if every worker had caught up. Each copy of an allocated block is replaced
// by that block, and any other is left as it was given.
pub spec fn Allocator.caught_up(self, frees: [Block]) -> [Block] { @allocated.caught_up(frees) }

// Each free is a copy of an allocated block, and no two are copies of the same one.
pub spec fn Allocator.can_free(self, frees: [Block]) -> Bool {
  freed = @caught_up(frees)
  every block in freed { @has(block) and freed.count_of(block) == 1 }
}

// It's the oldest free that isn't allocated, as it was given, or else the oldest block that's freed
// twice, as it is now, or else the lowest key that's repeated.
pub spec fn Allocator.has_first_fault(
  self,
  requests: [Request],
  frees: [Block],
  rejection: Rejection,
) -> Bool {
  freed = @caught_up(frees)
  match rejection {
    :not_allocated(block) => frees.has(block) and @is_oldest_unknown(block, freed)
    :duplicate_free(block) => freed.count_of(block) > 1 and every other in freed {
      @has(other) and (freed.count_of(other) == 1 or block.serial <= other.serial)
    }
    :duplicate_key(key) => @can_free(frees) and batch.is_lowest_repeat(requests, key)
  }
}

// One of the frees has the block's key, size and serial.
pub spec fn is_freed(block: Block, frees: [Block]) -> Bool {
  any free in frees { free.is_copy_of(block) }
}

// A block's bytes are all in the holes or the new blocks if it was freed, and otherwise none is.
spec fn releases_only(before: Ledger, frees: [Block], placed: [Block], free: [Span]) -> Bool {
  every held: Block {
    every byte: Int {
      not (before.holds(held) and held.has(byte))
        or is_freed(held, frees)
          == (holes.times(free, byte) > 0 or any block in placed { block.has(byte) })
    }
  }
}

// Each request is either placed or deferred, and the plan has nothing else.
pub spec fn Plan.answers(self, requests: [Request]) -> Bool {
  @placed.size + @deferred.size == requests.size
    and (every request in requests {
      @deferred.has(request) or any block in @placed { is_for(block, request) }
    })
    and (every block in @placed {
      any request in requests { is_for(block, request) and not @deferred.has(request) }
    })
    and every request in @deferred { requests.has(request) }
}

pub spec fn Plan.keeps_groups_whole(self, requests: [Request]) -> Bool {
  every a in requests {
    every b in requests {
      a.group is none or a.group != b.group or @deferred.has(a) == @deferred.has(b)
    }
  }
}

pub spec fn bytes_asked(requests: [Request]) -> Int { requests.sum(request => Int(request.size)) }

// Its tails are those of the holes that come right after one of its blocks.
pub spec fn Plan.lists_tails(self, free: [Span]) -> Bool {
  @tails == free.filter(hole => @placed.any(block => block.has(hole.offset - 1)))
}

// The two batches would get the same plan and leave the same holes, or else get the same rejection.
pub spec fn Allocator.answers_alike(
  self,
  requests: [Request],
  frees: [Block],
  other_requests: [Request],
  other_frees: [Block],
) -> Bool {
  if @answer(requests, frees) returns a and @answer(other_requests, other_frees) returns b {
    a == b
  }
}

// Each free is the same as the other list's, or else both are copies of one allocated block.
pub spec fn Allocator.are_copies(self, frees: [Block], others: [Block]) -> Bool {
  frees.size == others.size and every i, free in frees {
    free == others[i] or any held: Block {
      @has(held) and held.is_copy_of(free) and held.is_copy_of(others[i])
    }
  }
}
