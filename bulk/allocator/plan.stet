// A plan, and the two ways to find a key's block in it.
part of allocator

// What became of a batch.
pub type Plan {
  // A block for each request that was placed, in key order.
  pub readonly placed: List<Block>,
  // The requests that there was no room for, in key order. They can go in a later batch.
  pub readonly deferred: List<Request>,
  // The bytes left at the end of each hole that this batch partly filled, in address order.
  pub readonly tails: List<Span>,
  // The size of the region that the offsets are in.
  pub readonly capacity: Size,
}
  claim guessing.in_key_order(@placed) and batch.keys_rise(@deferred)

Plan is Equal

// Returns the block for this key, or none if it was deferred or wasn't in the batch.
pub inline fn Plan.block(self, key: Int) -> Block? {
  claim never panics
  claim result == @placed.first_where(block => block.key == key)

  guessing.find(@placed, key)
}

// Returns an index whose `block` gives the same answers as the plan's. It's several times faster
// for evenly spread keys, but can be slower if one is far from the rest. It takes a pass over the
// plan, so make one for all the workers to share.
pub fn Plan.index(self) -> KeyIndex {
  claim result.blocks == @placed

  key_index.index_of(@placed)
}
