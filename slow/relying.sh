#!/bin/sh
# Releases a program that relies on the claims of each public call, so that they're proved again in
# its project. `stet add` leaves proofs/found/ behind, and the prover's long searches can end
# differently there. This takes several minutes. Run it from the top, after any change to a proof.
set -e

. test/setup/importer.sh

cat > src/main.stet <<'END'
import local/bulkalloc {
  Allocator, Block, Plan, Request, has_no_room, offsets_are_ignored, order_is_ignored, overlap,
}

fn place(edit heap: Allocator, requests: [Request], frees: [Block]) -> Plan {
  claim succeeds or identical(heap, old heap)
  claim if succeeds {
    (every a in result.placed {
      every b in result.placed { a.key == b.key or not overlap(a, b) }
    })
      and result.answers(requests)
      and result.keeps_groups_whole(requests)
      and every request in result.deferred { has_no_room(request, requests, heap.holes) }
  }

  heap.apply(requests, frees)
}

fn empty_heap() -> Allocator {
  claim result.capacity == 100 and every block: Block { not result.has(block) }

  Allocator.new(100)
}

fn look_up(plan: Plan, key: Int) -> Block? {
  claim (result is none) == every block in plan.placed { block.key != key }
  claim if result is some(block) { block.key == key }

  plan.index().block(key) else plan.block(key)
}

fn replicas_agree(heap: Allocator, requests: [Request], shuffled: [Request], frees: [Block]) -> Bool {
  proved require is_permutation(requests, shuffled)
  claim if succeeds { result }

  proof order_is_ignored(heap, requests, frees, shuffled, frees)
  var one = copy heap, other = copy heap
  one.apply(requests, frees) == other.apply(shuffled, frees) and one.holes == other.holes
}

fn refill(plan: Plan, heap: Allocator, edit region: [u8]) {
  require region.size == plan.capacity
  claim succeeds == every block in plan.placed { heap.has(block) }
  claim succeeds or region == old region

  plan.fill(heap, edit region, (_, edit bytes) => bytes.fill(1))
}

fn retry(edit heap: Allocator, edit region: [u8], waiting: [Request]) -> Plan {
  require region.size == heap.capacity
  claim if succeeds { result.deferred.is_empty() }

  _ = heap.make_room(waiting.sum(request => Int(request.size)), edit region)
  heap.apply(waiting)
}

fn catch_up(edit heap: Allocator, edit region: [u8], size: Size, kept: Block) -> Block? {
  require region.size == heap.capacity
  claim if succeeds and (old heap).has(kept) {
    result is some(now) and every i in 0..kept.size {
      region.get(now.offset + i) == (old region).get(kept.offset + i)
    }
  }

  _ = heap.make_room(size, edit region)
  heap.locate(kept)
}

fn finish(edit heap: Allocator, kept: Block) {
  claim every held: Block {
    if (old heap).has(held) and held.is_copy_of(kept) { succeeds and not heap.has(held) }
  }

  claim every held: Block { if (old heap).has(held) and not held.is_copy_of(kept) { heap.has(held) } }

  _ = heap.apply([], [kept])
}

fn lagging_agrees(heap: Allocator, requests: [Request], kept: Block) -> Bool {
  claim if succeeds { result }

  now = heap.locate(kept) else kept
  proof offsets_are_ignored(heap, requests, [kept], [now])
  var one = copy heap, other = copy heap
  one.apply(requests, [kept]) == other.apply(requests, [now]) and one.holes == other.holes
}

fn main() {
  var heap = empty_heap(), region = List.filled(100, u8(0))
  plan = place(edit heap, [Request { key: 1, size: 10 }], [])
  refill(plan, heap, edit region)
  _ = retry(edit heap, edit region, plan.deferred)
  _ = catch_up(edit heap, edit region, 50, plan.placed[0])
  Console.print("{look_up(plan, 1) is none} {replicas_agree(heap, [], [], plan.placed)}")
  Console.print("{lagging_agrees(heap, [], plan.placed[0])}")
  finish(edit heap, plan.placed[0])
}
END

stet release
