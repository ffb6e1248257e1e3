// The allocator, and the calls that only make or read one. Each job is a part in allocator/, where
// its public call comes first, with the claims that users rely on.
part allocator/applying, allocator/failures, allocator/filling, allocator/making_room
part allocator/passing_on, allocator/plan
part proofs/allocator, proofs/making_room, proofs/retrying, proofs/same_answers

import parallel
import ../bulkalloc { has_no_room, is_for, overlap }
import ./batch { Batch, Request }
import ./by_address { AddressBuckets }
import ./by_key
import ./choosing { Stretch }
import ./gaps { Gaps }
import ./guessing
import ./holes { Span }
import ./key_index { KeyIndex }
import ./ledger { Block, Ledger, Marks }
import ./lending
import ./lines
import ./offsets
import ./placing
import ./queue
import ./runs
import ./scan
import ./sliding { Slide }

pub type Allocator {
  pub readonly capacity: Size,
  // The free bytes.
  pub readonly holes: List<Span>,
  allocated: Ledger,
}
  // The holes are in address order and inside the region. None is empty or touches another.
  claim holes.are_tidy(@holes) and every hole in @holes { hole.offset + hole.size <= @capacity }
  // No two allocated blocks share a byte.
  claim every a: Block {
    every b: Block {
      not (@allocated.holds(a) and @allocated.holds(b) and overlap(a, b)) or a == b
    }
  }
  // Every allocated block is inside the region, and an empty one is at 0.
  claim every block: Block {
    not @allocated.holds(block)
      or (block.offset + block.size <= @capacity and (block.size > 0 or block.offset == 0))
  }
  // Each byte of the region is in one hole, or else in an allocated block.
  claim every byte: Int {
    holes.times(@holes, byte) + Int(is_owned(@allocated, byte)) == Int(0 <= byte < @capacity)
  }

// Returns an allocator for a region of `capacity` bytes, all of which are free.
pub fn Allocator.new(capacity: Size) -> Allocator {
  claim result.capacity == capacity and every block: Block { not result.has(block) }

  var free = List<Span>()
  if capacity > 0 { free.push(Span { offset: 0, size: capacity }) }
  Allocator { capacity, holes: free, allocated: Ledger.new() }
}

pub fn Allocator.free_bytes(self) -> Int { @holes.sum(hole => Int(hole.size)) }

// Returns the allocated block that has this one's key, size and serial, whatever its offset, or
// none if there isn't one. Any number of workers can ask at once.
pub fn Allocator.locate(self, block: Block) -> Block? {
  claim if result is some(found) { @has(found) and found.is_copy_of(block) }
  claim every held: Block {
    not (@has(held) and held.is_copy_of(block)) or result == held
  }

  @allocated.locate(block)
}

// The terms that the claims of several calls use.

// The block was placed or moved here, and hasn't been freed or moved since. `new`, `apply` and
// `make_room` claim just that.
pub spec fn Allocator.has(self, block: Block) -> Bool { @allocated.holds(block) }

spec fn is_owned(allocated: Ledger, byte: Int) -> Bool {
  any block: Block { allocated.holds(block) and block.has(byte) }
}

pub spec fn Allocator.serials_used(self) -> Int { @allocated.next_serial }

pub spec fn has_room(free: [Span], size: Int) -> Bool {
  size == 0 or any hole in free { hole.size >= size }
}

// The code uses `age_of` too, so here it only breaks ties.
pub spec fn Allocator.is_oldest_unknown(self, block: Block, blocks: [Block]) -> Bool {
  blocks.has(block) and not @has(block) and every other in blocks {
    @has(other) or (block.serial <= other.serial and ledger.age_of(block) <= ledger.age_of(other))
  }
}
