// A bulk allocator, which places a whole batch of requests at once.
//
// It hands out offsets into a region that the caller owns. Planning runs on all cores, and gives
// the same answer whatever their number, and whatever order the batch is in.

pub module

import ./bulk/allocator
import ./bulk/batch
import ./bulk/holes
import ./bulk/key_index
import ./bulk/ledger

// The code is all in bulk/, so that its functions with a `proved require` can be `internal`. If one
// were `pub`, every program that imports this would have to prove the whole allocator again.
pub type Allocator = allocator.Allocator
pub type Block = ledger.Block
pub type KeyIndex = key_index.KeyIndex
pub type Plan = allocator.Plan
pub type Rejection = allocator.Rejection
pub type Request = batch.Request
pub type Span = holes.Span
pub type StalePlan = allocator.StalePlan

// The allocator's claims use these terms, and yours can too.

// The two blocks have a byte in common.
pub spec fn overlap(a: Block, b: Block) -> Bool {
  max(a.offset, b.offset) < min(a.offset + a.size, b.offset + b.size)
}

pub spec fn is_for(block: Block, request: Request) -> Bool {
  block.key == request.key and block.size == request.size
}

// The request, or the group that it's in, needs some bytes, and more than any one hole has.
pub spec fn has_no_room(request: Request, requests: [Request], free: [Span]) -> Bool {
  bytes = if request.group is some(group) {
    batch.group_bytes(requests, group)
  } else {
    Int(request.size)
  }

  bytes > 0 and every hole in free { hole.size < bytes }
}
