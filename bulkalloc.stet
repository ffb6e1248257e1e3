// A bulk allocator, which places a whole batch of requests at once.
//
// It hands out offsets into a region that the caller owns. Planning runs on all cores, and gives
// the same answer whatever their number, and whatever order the batch is in.

pub module

import parallel
import ./bulk/holes
import ./bulk/placing { unplaced }
import ./bulk/queue
import ./bulk/scan

pub type Request = queue.Request
pub type Span = holes.Span

// Where a request was placed. An empty block's offset is 0.
pub data Block { key: Int, offset: Size, size: Size }

// Why a batch was rejected.
pub type Rejection = duplicate_key(Int)

Rejection is Shown {
  fn text(self) -> Text {
    match self {
      :duplicate_key(key) => "two requests have the key {key}"
    }
  }
}

// What became of a batch.
pub type Plan {
  // A block for each request that was placed, in key order.
  pub readonly placed: List<Block>,
  // The requests that there was no room for, in key order. They can go in a later batch.
  pub readonly deferred: List<Request>,
  // The bytes left at the end of each hole that this batch partly filled, in address order.
  pub readonly tails: List<Span>,
}

Plan is Equal

// Returns the block for this key, or none if it was deferred or wasn't in the batch.
pub fn Plan.block(self, key: Int) -> Block? {
  block = try @placed.get(@placed.partition_point(each => each.key < key))
  if block.key == key { block } else { none }
}

pub type Allocator {
  pub readonly capacity: Size,
  // The free bytes, in address order. No hole is empty or touches the next.
  pub readonly holes: List<Span>,
}

// Returns an allocator for a region of `capacity` bytes, all of which are free.
pub fn Allocator.new(capacity: Size) -> Allocator {
  var free = List<Span>()
  if capacity > 0 { free.push(Span { offset: 0, size: capacity }) }
  Allocator { capacity, holes: free }
}

pub fn Allocator.free_bytes(self) -> Int { @holes.sum(hole => Int(hole.size)) }

// Places the requests that there's room for, and defers the rest.
pub fn Allocator.apply(edit self, requests: [Request]) -> Plan fails Rejection {
  sorted = queue.in_key_order(requests)
  if queue.repeated_key(sorted) is some(key) { fail :duplicate_key(key) }

  layout = placing.place(@holes, parallel.map(sorted, request => Int(request.size)))
  plan = Plan {
    placed: blocks_for(sorted, layout.offsets),
    deferred: deferred_of(sorted, layout.offsets),
    tails: holes.tails(@holes, layout.room),
  }

  @holes = holes.remaining(@holes, layout.room)
  plan
}

fn blocks_for(requests: [Request], offsets: [Int]) -> List<Block> {
  parallel.map(scan.select(offsets.size, i => offsets[i] != unplaced), i => {
    Request { key, size, .. } = requests[i]
    Block { key, offset: if size == 0 { 0 } else { offsets[i] }, size }
  })
}

fn deferred_of(requests: [Request], offsets: [Int]) -> List<Request> {
  parallel.map(scan.select(offsets.size, i => offsets[i] == unplaced), i => requests[i])
}
