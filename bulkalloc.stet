// A bulk allocator, which places a whole batch of requests at once.
//
// It hands out offsets into a region that the caller owns. Planning runs on all cores, and gives
// the same answer whatever their number, and whatever order the batch is in.

pub module

import ./bulk/allocator
import ./bulk/batch
import ./bulk/choosing
import ./bulk/holes
import ./bulk/key_index
import ./bulk/ledger

// The code is all in bulk/, so that its functions with a `proved require` can be `internal`. If one
// were `pub`, every program that imports this would have to prove the whole allocator again.
//
// Each of these types has to stay in its module, though it may move to another part. A program that
// saves one has recorded its module, and couldn't be released until it ran `stet accept` again.
pub type Allocator = allocator.Allocator
pub type Block = ledger.Block
pub type KeyIndex = key_index.KeyIndex
pub type Move = allocator.Move
pub type Plan = allocator.Plan
pub type Refusal = allocator.Refusal
pub type Rejection = allocator.Rejection
pub type Request = batch.Request
pub type Span = holes.Span
pub type StalePlan = allocator.StalePlan

// The same heap and the same batch give the same plan and the same holes, or else the same
// rejection, whatever order the requests and the frees arrive in.
pub proof fn order_is_ignored(
  heap: Allocator,
  requests: [Request],
  frees: [Block],
  shuffled_requests: [Request],
  shuffled_frees: [Block],
) {
  require is_permutation(requests, shuffled_requests), is_permutation(frees, shuffled_frees)

  // Every list that code can hold meets this, but an importer's proof needs it said.
  require requests.size <= Size.max_items(), frees.size <= Size.max_items()
  claim heap.answers_alike(requests, frees, shuffled_requests, shuffled_frees)

  allocator.answers_agree(heap, requests, frees, shuffled_requests, shuffled_frees)
}

// A batch gets the same plan and the same holes, or else the same rejection, whichever copies of
// the allocated blocks it frees. So a worker that has missed some moves needn't catch up.
pub proof fn offsets_are_ignored(
  heap: Allocator,
  requests: [Request],
  frees: [Block],
  other_copies: [Block],
) {
  require heap.are_copies(frees, other_copies)
  require requests.size <= Size.max_items(), frees.size <= Size.max_items()
  claim heap.answers_alike(requests, frees, requests, other_copies)

  allocator.copies_agree(heap, requests, frees, other_copies)
}

// The allocator's claims use these terms, and yours can too.

// Some consecutive holes, which `make_room` might join.
pub type Stretch = choosing.Stretch

// The two blocks have a byte in common.
pub spec fn overlap(a: Block, b: Block) -> Bool {
  max(a.offset, b.offset) < min(a.offset + a.size, b.offset + b.size)
}

pub spec fn is_for(block: Block, request: Request) -> Bool {
  block.key == request.key and block.size == request.size
}

// The request, or the group that it's in, needs some bytes, and more than any one hole has.
pub spec fn has_no_room(request: Request, requests: [Request], free: [Span]) -> Bool {
  bytes = if request.group is some(group) {
    batch.group_bytes(requests, group)
  } else {
    Int(request.size)
  }

  bytes > 0 and every hole in free { hole.size < bytes }
}
