// Why two batches get the same answer, if they differ only in their order or in which copies of
// the blocks they free. A claim can't call what edits its argument, so `answer` and `outcome` stand
// in for `apply`. Only claims call them.
part of allocator

// What `apply` would do, by the same steps. `apply` claims that it does just this.
fn Allocator.outcome(self, requests: [Request], frees: [Block]) -> Outcome fails Rejection {
  free = if frees.is_empty() { copy @holes } else { @plan_release(frees).holes }
  sorted = Batch.new(requests) catch repeated { fail :duplicate_key(repeated.key) }
  settle(free, sorted, @allocated.next_serial, @capacity)
}

type Answer = accepted(Outcome) | rejected(Rejection)

// What `apply` does to a copy of the allocator.
fn Allocator.answer(self, requests: [Request], frees: [Block]) -> Answer {
  claim (result is :accepted(_)) == (@can_free(frees) and batch.have_distinct_keys(requests))
  claim if result is :accepted(found) {
    @outcome(requests, frees) returns outcome and found == outcome
  }

  claim if result is :rejected(rejection) { @has_first_fault(requests, frees, rejection) }

  var heap = copy self
  plan = heap.apply(requests, frees) catch rejection { return :rejected(rejection) }
  :accepted(Outcome { plan, holes: heap.holes })
}

pub proof fn answers_agree(
  heap: Allocator,
  requests: [Request],
  frees: [Block],
  other_requests: [Request],
  other_frees: [Block],
) {
  require is_permutation(requests, other_requests), is_permutation(frees, other_frees)
  require requests.size <= Size.max_items(), frees.size <= Size.max_items()
  claim heap.answers_alike(requests, frees, other_requests, other_frees)

  permutation_map(frees, other_frees, block => heap.allocated.present(block))
  faults_agree(heap, requests, frees, other_requests, other_frees)
  outcomes_agree(heap, requests, frees, other_requests, other_frees)
}

pub proof fn copies_agree(heap: Allocator, requests: [Request], frees: [Block], others: [Block]) {
  require heap.are_copies(frees, others)
  require requests.size <= Size.max_items(), frees.size <= Size.max_items()
  claim heap.answers_alike(requests, frees, requests, others)

  prove heap.caught_up(frees) == heap.caught_up(others)

  faults_agree(heap, requests, frees, requests, others)
  outcomes_agree(heap, requests, frees, requests, others)
}

proof fn outcomes_agree(
  heap: Allocator,
  requests: [Request],
  frees: [Block],
  other_requests: [Request],
  other_frees: [Block],
) {
  require is_permutation(requests, other_requests)
  require is_permutation(heap.caught_up(frees), heap.caught_up(other_frees))
  require requests.size <= Size.max_items(), frees.size <= Size.max_items()
  claim if heap.outcome(requests, frees) returns a
      and heap.outcome(other_requests, other_frees) returns b {
    a == b
  }

  if Batch.new(requests) returns a and Batch.new(other_requests) returns b {
    batch.sorting_is_permutation(a.asked, requests)
    batch.sorting_is_permutation(b.asked, other_requests)
    batch.batches_agree(a, b)
  }

  if heap.plan_release(frees) returns a and heap.plan_release(other_frees) returns b {
    holes.tidy_holes_agree(a.holes, b.holes)
  }
}

proof fn faults_agree(
  heap: Allocator,
  requests: [Request],
  frees: [Block],
  other_requests: [Request],
  other_frees: [Block],
) {
  spec (freed, other_freed) = (heap.caught_up(frees), heap.caught_up(other_frees))

  require is_permutation(requests, other_requests), is_permutation(freed, other_freed)

  claim heap.can_free(frees) == heap.can_free(other_frees)
  claim batch.have_distinct_keys(requests) == batch.have_distinct_keys(other_requests)
  claim every a: Rejection {
    every b: Rejection {
      not (heap.has_first_fault(requests, frees, a)
          and heap.has_first_fault(other_requests, other_frees, b))
        or a == b
    }
  } by {
    if a is :duplicate_free(block) and b is :duplicate_free(other) {
      ledger.serials_are_unique(heap.allocated, block, other)
    }

    if a is :duplicate_key(key) and b is :duplicate_key(other) {
      repeat_is_kept(requests, other_requests, key)
      repeat_is_kept(other_requests, requests, other)
    }
  }

  permutation_has_same_items(freed, other_freed)
  prove every block: Block { freed.count_of(block) == other_freed.count_of(block) }
}

proof fn repeat_is_kept(requests: [Request], others: [Request], key: Int) {
  require is_permutation(requests, others)
  claim if by_key.is_repeated(requests, key) { by_key.is_repeated(others, key) }
}
