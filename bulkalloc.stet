// A bulk allocator, which places a whole batch of requests at once.
//
// It hands out offsets into a region that the caller owns. Planning runs on all cores, and gives
// the same answer whatever their number, and whatever order the batch is in.

pub module

import ./bulk/batch { Batch }
import ./bulk/by_address { Buckets }
import ./bulk/gaps { Gaps }
import ./bulk/guessing
import ./bulk/holes
import ./bulk/key_index
import ./bulk/ledger { Ledger, Marks }
import ./bulk/lending
import ./bulk/offsets
import ./bulk/placing
import ./bulk/queue

pub type Block = ledger.Block
pub type KeyIndex = key_index.KeyIndex
pub type Request = batch.Request
pub type Span = holes.Span

// Why a batch was rejected. A block is `not_allocated` if an earlier batch freed it, or if it isn't
// one that this allocator returned.
pub type Rejection = not_allocated(Block) | duplicate_free(Block) | duplicate_key(Int)

Rejection is Shown {
  fn text(self) -> Text {
    match self {
      :not_allocated(block) => "{describe(block)} was already freed, or was never allocated"
      :duplicate_free(block) => "{describe(block)} is freed twice in this batch"
      :duplicate_key(key) => "two requests have the key {key}"
    }
  }
}

fn describe(block: Block) -> Text { "the block for key {block.key} at offset {block.offset}" }

// What became of a batch.
pub type Plan {
  // A block for each request that was placed, in key order.
  pub readonly placed: List<Block>,
  // The requests that there was no room for, in key order. They can go in a later batch.
  pub readonly deferred: List<Request>,
  // The bytes left at the end of each hole that this batch partly filled, in address order.
  pub readonly tails: List<Span>,
  // The size of the region that the offsets are in.
  pub readonly capacity: Size,
}

Plan is Equal

// Returns the block for this key, or none if it was deferred or wasn't in the batch.
pub inline fn Plan.block(self, key: Int) -> Block? {
  claim never panics
  claim guessing.is_answer(@placed, key, result)

  guessing.find(@placed, key)
}

// Returns an index whose `block` gives the same answers as the plan's, several times faster. It
// takes a pass over the plan, so make one for all the workers to share.
pub fn Plan.index(self) -> KeyIndex { key_index.index_of(@placed) }

// Calls `write` once for each placed block, on all cores, and lends it just that block's bytes of
// the region. If calls fail, this fails with the lowest block's failure, and some of the blocks
// after that one may have been written.
pub fn Plan.fill<E>(self, edit region: [u8], write: pure fn(Block, edit [u8]) fails E) fails E {
  require region.size == @capacity

  lending.lend(@placed, edit region, write)
}

pub type Allocator {
  pub readonly capacity: Size,
  // The free bytes, in address order. No hole is empty or touches the next.
  pub readonly holes: List<Span>,
  allocated: Ledger,
}

// Returns an allocator for a region of `capacity` bytes, all of which are free.
pub fn Allocator.new(capacity: Size) -> Allocator {
  var free = List<Span>()
  if capacity > 0 { free.push(Span { offset: 0, size: capacity }) }
  Allocator { capacity, holes: free, allocated: Ledger.new() }
}

pub fn Allocator.free_bytes(self) -> Int { @holes.sum(hole => Int(hole.size)) }

// Frees the blocks, and then places the requests that there's room for and defers the rest. The
// requests may be given the bytes that were just freed.
pub fn Allocator.apply(edit self, requests: [Request], frees: [Block] = []) -> Plan
    fails Rejection {
  // A rejected batch changes nothing.
  claim if fails { identical(self, old self) }

  release: Release? = if frees.is_empty() { none } else { @plan_release(frees) }
  sorted = Batch.new(requests) catch repeated { fail :duplicate_key(repeated.key) }

  if take release is some(freed) {
    @allocated.remove(freed.marks)
    @holes = take freed.holes
  }

  @allocate(sorted)
}

// The blocks that a batch frees, and the holes that there will then be.
type Release { marks: Marks, holes: List<Span> }

fn Allocator.plan_release(self, frees: [Block]) -> Release fails Rejection {
  marks = @allocated.mark(frees) else {
    if @allocated.unknown_block(frees) is some(block) { fail :not_allocated(block) }
    fail :duplicate_free(ledger.repeated_block(frees) else panic("a free is unknown or repeated"))
  }

  var sample = ledger.sample_offsets(frees)
  if @holes.size > frees.size {
    sample.extend([@holes[0].offset, @holes[@holes.size - 1].offset])
  }

  buckets = Buckets.new(sample, frees.size + @holes.size)
  freed = @allocated.pile_spans(marks, buckets)
  Release { marks, holes: holes.with_freed(@holes, buckets, freed) }
}

fn Allocator.allocate(edit self, take sorted: Batch) -> Plan {
  var layout = placing.place(@holes, queue.line_up(sorted.stretches, sorted.asked), sorted.wanted())
  placed_count =
    offsets.write(edit sorted.blocks, layout.placed.take(), @allocated.next_serial, sorted.asked)
  tails = layout.ends(@holes, :tails)
  @holes = layout.ends(@holes, :remaining)

  var deferred = List<Request>()
  if placed_count < sorted.blocks.size {
    missing = Gaps.new(sorted.blocks)
    deferred = sorted.deferred(missing)
    sorted.close_gaps(missing, @allocated.next_serial)
  }

  @allocated.add(sorted.blocks)
  Plan { placed: take sorted.blocks, deferred, tails, capacity: @capacity }
}
