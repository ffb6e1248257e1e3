// Filling a plan, which lends each of its blocks to the caller's writer.
part of allocator

// Calls `write` once for each placed block, on all cores, and lends it just that block's bytes of
// the region. If calls fail, this fails with the lowest block's failure, and some of the blocks
// after that one may have been written. If `heap` has freed or moved one of the blocks, or never
// placed it, this fails with StalePlan, and makes no calls. A writer that passes on a StalePlan
// stops the program.
pub fn Plan.fill<E>(
  self,
  heap: Allocator,
  edit region: [u8],
  write: pure fn(Block, edit [u8]) fails StalePlan | E,
) fails StalePlan | E {
  require region.size == @capacity
  spec is_stale = any block in @placed { not heap.has(block) }

  // A fill is refused just when one of its blocks isn't in place, and names the lowest-keyed.
  claim (fails StalePlan) == is_stale
  claim if fails StalePlan(stale) {
    @placed.has(stale.block)
      and not heap.has(stale.block)
      and every other in @placed { heap.has(other) or stale.block.key <= other.key }
  }

  // A refused fill changes nothing.
  claim if is_stale { region == old region }

  if heap.allocated.not_in_place(@placed).first() is some(block) { fail StalePlan { block } }
  lend_without_passing_on(@placed, proof_only(heap.allocated), edit region, write)
}
