// The words of every failure. People act on them, and one who's told that a moved block is gone
// will request it again, and leak the first.
import bulkalloc { Allocator, Block, Plan, Refusal, Rejection }
import random
import ./helpers { ask }

// Each of these returns what the caller is told, or none if the call succeeds.

fn on_filling(heap: Allocator, plan: Plan) -> Text? {
  var region = List.filled(plan.capacity, u8(0))
  plan.fill(heap, edit region, (_, edit bytes) => bytes.fill(1)) catch stale { return "{stale}" }
  none
}

fn on_pinning(take heap: Allocator, block: Block) -> Text? {
  var region = List.filled(heap.capacity, u8(0))
  _ = heap.make_room(0, edit region, [block]) catch refusal { return "{refusal}" }
  none
}

fn on_freeing(take heap: Allocator, block: Block) -> Text? {
  _ = heap.apply([], [block]) catch rejection { return "{rejection}" }
  none
}

test "a rejection says what was wrong" {
  block = Block { key: 7, offset: 16, size: 8, serial: 0 }
  expect "{Rejection.duplicate_key(7)}" == "two requests have the key 7"
  expect "{Rejection.duplicate_free(block)}"
    == "the block for key 7 at offset 16 is freed twice in this batch"
  expect "{Rejection.not_allocated(block)}"
    == "the block for key 7 at offset 16 was already freed, or was never allocated"
}

test "a refusal says what's wrong" {
  block = Block { key: 3, offset: 6, size: 2, serial: 2 }
  expect "{Refusal.too_large(8)}" == "room can only be made for a size of up to 8"
  expect "{Refusal.pin_not_allocated(block)}"
    == "the block for key 3 at offset 6 can't be pinned, as it was freed or moved, "
      + "or was never allocated"
}

test "a refused fill names its block, even an empty one" {
  var heap = Allocator.new(8)
  plan = heap.apply([ask(1, 4), ask(2, 0)])
  _ = heap.apply([], [plan.placed[1]])
  expect on_filling(heap, plan)
    == "the plan can't be filled, as the block for key 2 at offset 0 was freed or moved, "
      + "or was never allocated"
}

test "a moved block is refused in the same words as one that was freed or never placed" {
  var heap = Allocator.new(8), region = List.filled(8, u8(0))
  first = heap.apply([ask(1, 2), ask(2, 2)])
  second = heap.apply([ask(3, 2)])
  _ = heap.apply([], [first.placed[1]])
  moves = heap.make_room(4, edit region)
  expect moves.map(move => (move.was.key, move.was.offset, move.now.offset)) == [(3, 4, 2)]

  why = "was freed or moved, or was never allocated"
  for refusing in [heap, Allocator.new(8)] {
    expect on_filling(refusing, second)
      == "the plan can't be filled, as the block for key 3 at offset 4 {why}"
    expect on_pinning(refusing, second.placed[0])
      == "the block for key 3 at offset 4 can't be pinned, as it {why}"
  }

  expect on_filling(heap, first)
    == "the plan can't be filled, as the block for key 2 at offset 2 {why}"
}

// Each plan has one block, so every message is about that one.
test "whatever became of a block, each refusal of it has that among its reasons" (
  sizes: List<u8>,
  seed: u32,
) {
  var heap = Allocator.new(sizes.sum(size => Int(size))), rng = random.new(seed)
  var region = List.filled(heap.capacity, u8(0))
  var other = Allocator.new(heap.capacity)
  plans = List.filled_by(sizes.size, key => {
    request = ask(key, sizes[key])
    if rng.chance(0.1) { (other.apply([request]), false) } else { (heap.apply([request]), true) }
  })

  for (plan, is_ours) in plans {
    if is_ours and rng.chance(0.4) { _ = heap.apply([], plan.placed) }
  }

  _ = heap.make_room(rng.below(heap.free_bytes() + 1), edit region)
  for (plan, is_ours) in plans {
    block = plan.placed[0]
    truth = if not is_ours {
      "never allocated"
    } else if heap.locate(block) is none {
      "freed"
    } else {
      "moved"
    }

    for told in [on_filling(heap, plan), on_pinning(heap, block), on_freeing(heap, block)] {
      if told is some(words) { expect words.contains(truth) }
    }
  }
}
