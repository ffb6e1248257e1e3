// Mixes batches with calls that make room, and compares every answer with the plain version's.
import bulkalloc { Allocator, Block, Request }
import random { Rng }
import ./plain

// `copies` has every block that was ever placed or moved, as it was then.
type Survey { heap: Allocator, model: plain.Heap, region: List<u8>, copies: List<Block> = [] }

fn Survey.new(capacity: Size) -> Survey {
  Survey {
    heap: Allocator.new(capacity),
    model: plain.Heap { capacity },
    region: List.filled(capacity, u8(0)),
  }
}

fn sounding(block: Block, i: Int) -> u8 { u8((block.serial * 31 + i * 7) % 251) }

// Returns a copy of each block, which may have missed any number of its moves.
fn Survey.any_copies(self, blocks: [Block], edit rng: Rng) -> List<Block> {
  by_serial = @copies.group_by(block => block.serial)
  blocks.map(block => {
    copies = by_serial.get(block.serial) else panic("every block has been placed")
    copies[rng.below(copies.size)]
  })
}

// Returns the requests that were deferred.
fn Survey.place(edit self, requests: [Request], frees: [Block], edit rng: Rng) -> List<Request> {
  copies = @any_copies(frees, edit rng)

  // One more copy is of a block that has been freed, or is freed twice, or is just another free.
  if rng.choice(@copies) is some(extra) {
    if @model.rejection(requests, copies + [extra]) is some(expected) {
      expect @heap.apply(requests, copies + [extra]) fails rejection and rejection == expected
    }
  }

  var caught_up = copy @heap
  plan = @heap.apply(requests, copies)
  expect caught_up.apply(requests, frees) == plan and caught_up == @heap
  expect plan.placed == @model.apply(requests, copies).placed and @heap.holes == @model.holes()
  plan.fill(@heap, edit @region, (block, edit bytes) => {
    for i in 0..bytes.size { bytes[i] = sounding(block, i) }
  })

  @copies.extend(plan.placed)
  plan.deferred
}

// Returns whether room was made.
fn Survey.make_room(edit self, size: Int, pinned: [Block]) -> Bool {
  before = copy @heap
  var bytes = copy @region
  moves = @model.make_room(size, edit bytes, pinned) catch expected {
    expect @heap.make_room(size, edit @region, pinned) fails refusal and refusal == expected
    expect @heap == before and @region == bytes
    return false
  }

  expect @heap.make_room(size, edit @region, pinned) == moves
  expect @region == bytes and @heap.holes == @model.holes()
  @copies.extend(moves.map(move => move.now))
  true
}

fn Survey.check_blocks(self) {
  live = Map.of(@model.live, block => (block.serial, block))
  expect @copies.all(block => @heap.locate(block) == live.get(block.serial))
  for block in @model.live {
    expect @region[block.offset..][..block.size]
      == List.filled_by(block.size, i => sounding(block, i))
  }
}

fn within_budget(requests: [Request], budget: Int) -> [Request] {
  var total = 0
  for i, request in requests {
    total += request.size
    if total > budget { return requests[..i] }
  }

  requests
}

// Each pass frees some blocks, asks for `count` more, and makes room for some that have to wait.
// Returns how many requests were placed that way.
fn Survey.run(edit self, passes: Int, count: Int, edit rng: Rng) -> Int {
  var rescued = 0
  for pass in 0..passes {
    requests = List.filled_by(count, key => Request {
      key: key - count / 2,
      size: rng.below(if pass > 0 and rng.chance(0.1) { 60 } else { 8 }),
      group: if rng.chance(0.3) { rng.below(count / 4 + 1) } else { none },
    })

    deferred = @place(requests, @model.live.filter(_ => rng.chance(0.4)), edit rng)
    waiting = within_budget(deferred, rng.below(@heap.free_bytes() + 2))
    pool = if rng.chance(0.2) { @copies[..] } else { @model.live[..] }
    pinned = List.filled_by(rng.below(4), _ => rng.choice(pool)).filter_map(pin => pin)
    if @make_room(waiting.sum(request => Int(request.size)), pinned) {
      expect @place(waiting, [], edit rng) == []
      rescued += waiting.size
    }

    _ = @make_room(rng.below(@heap.free_bytes() + 2), pinned.first_items(rng.below(4)))
    @check_blocks()
  }

  rescued
}

test "small heaps get the plain version's moves, bytes and refusals" (capacity: u8, seed: u32) {
  var rng = random.new(seed), survey = Survey.new(capacity)
  _ = survey.run(12, 1 + rng.below(30), edit rng)
}

test "so do heaps that need several pages and zones" {
  set_time_limit(120s)
  var rng = random.new(each(1, 2)), survey = Survey.new(36_000)
  expect survey.run(4, 5000, edit rng) > 0
}
