// Makes room in small heaps, whose every byte can be written out, and frees the blocks that moved.
import bulkalloc { Allocator, Block, Move, Refusal, Request, Span, StalePlan }
import sim
import tasks
import ./helpers { ask, span }

fn move(was: Block, offset: Size) -> Move { Move { was, now: Block { ..was, offset } } }
fn counting(size: Size) -> List<u8> { List.filled_by(size, offset => u8(offset)) }

// `blocks` has each key's block as it was placed.
type Scene { heap: Allocator, region: List<u8>, blocks: Map<Int, Block> }

// Key 2 is at 2, key 4 at 8 and key 6 at 11, and there are holes of 2 bytes at 0, 6, 9 and 14.
fn Scene.new() -> Scene {
  var heap = Allocator.new(16)
  sizes: List<Size> = [2, 4, 2, 1, 2, 3, 2]
  placed = heap.apply(List.filled_by(7, i => ask(i + 1, sizes[i]))).placed
  _ = heap.apply([], placed.filter(block => block.key % 2 == 1))
  Scene { heap, region: counting(16), blocks: Map.of(placed, block => (block.key, block)) }
}

fn Scene.block(self, key: Int) -> Block { @blocks.get(key) else panic("keys are from 1 to 7") }

fn Scene.make_room(edit self, size: Int, pinned_keys: [Int] = []) -> List<Move> {
  @heap.make_room(size, edit @region, pinned_keys.map(key => @block(key)))
}

test "the fewest bytes move, and a deferred request then fits" {
  var scene = Scene.new()
  expect scene.heap.apply([ask(8, 4)]).deferred == [ask(8, 4)]
  expect scene.make_room(4) == [move(scene.block(4), 6)]
  expect scene.heap.holes == [span(0, 2), span(7, 4), span(14, 2)]
  expect scene.region == [0, 1, 2, 3, 4, 5, 8, 7, 8, 9, 10, 11, 12, 13, 14, 15]
  expect scene.heap.apply([ask(8, 4)]).block(8)?.offset == 7
}

test "nothing moves if a hole is enough, and everything does if all the holes are needed" {
  var scene = Scene.new()
  expect scene.make_room(0) == [] and scene.make_room(2) == []
  expect scene.make_room(each(9, Int.max_value())) fails :too_large(8)
  expect scene == Scene.new()
  expect scene.make_room(8)
    == [move(scene.block(2), 0), move(scene.block(4), 4), move(scene.block(6), 5)]
  expect scene.heap.holes == [span(8, 8)]
  expect scene.region == [2, 3, 4, 5, 8, 11, 12, 13, 8, 9, 10, 11, 12, 13, 14, 15]
}

test "pins have to be allocated, and stay where they are" {
  var scene = Scene.new()
  expect scene.make_room(each(0, 4, 9), [3, 1]) fails :pin_not_allocated(block)
    and block == scene.block(1)
  expect scene.make_room(5, [4]) fails :too_large(4)
  expect scene == Scene.new()
  expect scene.make_room(4, [4, 4]) == [move(scene.block(6), 9)]
  expect scene.region == [0, 1, 2, 3, 4, 5, 6, 7, 8, 11, 12, 13, 12, 13, 14, 15]
}

test "a copy from before a move can't be pinned, but finds the block after any number of moves" {
  var scene = Scene.new()
  kept = scene.block(4)
  _ = scene.make_room(4)
  expect scene.make_room(0, [4]) fails :pin_not_allocated(pin) and pin == kept
  expect scene.heap.locate(kept) == Block { ..kept, offset: 6 }

  _ = scene.make_room(8)
  now = Block { ..kept, offset: 4 }
  expect scene.heap.locate(kept) == now
  _ = scene.heap.apply([], [now])
  expect scene.heap.locate(kept) is none
}

test "the lowest stretch wins a tie, and only the moved block's plan goes stale" {
  var heap = Allocator.new(5), region = counting(5)
  plans = List.filled_by(5, i => heap.apply([ask(i + 1, 1), ask(6, 0)][..1 + Int(i == 3)]))
  _ = heap.apply([], [0, 2, 4].map(i => plans[i].placed[0]))
  was = plans[1].placed[0]
  expect heap.make_room(2, edit region) == [move(was, 0)] and was.offset == 1
  expect plans[1].fill(heap, edit region, (_, edit bytes) => bytes.fill(9)) fails StalePlan(stale)
    and stale.block == was
  plans[3].fill(heap, edit region, (_, edit bytes) => bytes.fill(9))
  expect region == [1, 1, 2, 9, 4]
}

test "blocks that share a key are told apart" {
  var heap = Allocator.new(6), region = counting(6)
  first = heap.apply([ask(0, 1), ask(1, 2)])
  (older, newer) = (first.placed[1], heap.apply([ask(1, 1)]).placed[0])
  _ = heap.apply([], first.placed[..1])
  expect (older.offset, newer.offset) == (1, 3)
  expect heap.make_room(3, edit region) == [move(older, 0), move(newer, 2)]
  expect region == [1, 2, 3, 3, 4, 5]
  expect heap.locate(older)?.offset == 0 and heap.locate(newer)?.offset == 2
}

test "an empty block doesn't move, and pinning it holds nothing back" {
  var scene = Scene.new()
  empty = scene.heap.apply([ask(8, 0)]).placed
  expect scene.heap.make_room(8, edit scene.region, empty).map(each => each.was.key) == [2, 4, 6]
  _ = scene.heap.apply([], empty)
  expect scene.heap.make_room(0, edit scene.region, empty) fails :pin_not_allocated(_)
}

test "a full region has room for nothing, which needs no hole" {
  capacity = each(0, 4)
  var heap = Allocator.new(capacity), region = counting(capacity)
  _ = heap.apply([ask(1, capacity)])
  expect heap.make_room(0, edit region) == []
  expect heap.make_room(1, edit region) fails :too_large(0)
}

test "a region of the wrong size stops the program, even if the call would have been refused" {
  sim.allow_panics(1)
  (region_size, size, pinned_key) = (each(15, 17), each(0, 4, 9), each(1, 2))
  expect tasks.isolated(() => {
    var scene = Scene { ..Scene.new(), region: counting(region_size) }
    _ = scene.make_room(size, [pinned_key])
  }) fails tasks.StopReport { .. }
}

test "a refusal says what's wrong" {
  expect "{Refusal.too_large(8)}" == "room can only be made for a size of up to 8"
  expect "{Refusal.pin_not_allocated(Scene.new().block(3))}"
    == "the block for key 3 at offset 6 can't be pinned, as it was freed or moved, "
      + "or was never allocated"
}

test "a copy from before a move frees the block" {
  var scene = Scene.new()
  _ = scene.make_room(4)
  _ = scene.heap.apply([], [scene.block(4)])
  expect scene.heap.holes == [span(0, 2), span(6, 5), span(14, 2)]
  expect scene.heap.locate(scene.block(4)) is none
}

test "it doesn't free the block that has since been put where it was" {
  var scene = Scene.new()
  _ = scene.make_room(4)
  newcomer = scene.heap.apply([ask(8, 4)]).placed[0]
  _ = scene.heap.apply([], [scene.block(4)])
  expect scene.heap.holes == [span(0, 2), span(6, 1), span(14, 2)]
  expect newcomer.offset == 7 and scene.heap.locate(newcomer) == newcomer
}

test "the same batch's requests may be given the bytes that the blocks have now" {
  var scene = Scene.new()
  between = scene.make_room(4)[0].now
  expect scene.make_room(8).map(each => Int(each.now.offset)) == [0, 4, 5]
  plan = scene.heap.apply([ask(9, 5)], [scene.block(2), between])
  expect plan.block(9)?.offset == 0 and scene.heap.holes == [span(8, 8)]
}

test "a freed block's copy is rejected as it was given, and can't free its key's next block" {
  var scene = Scene.new()
  _ = scene.make_room(4)
  _ = scene.heap.apply([], [scene.block(4)])
  next = scene.heap.apply([ask(4, 1)]).placed[0]
  expect scene.heap.apply([], [scene.block(4)]) fails :not_allocated(block)
    and block == scene.block(4)
    and block.offset == 8
  expect next.offset == 0 and scene.heap.locate(next) == next
}

test "a free needs its block's key and size, but any offset will do" {
  var scene = Scene.new()
  for altered in [Block { ..scene.block(6), size: 2 }, Block { ..scene.block(6), key: 5 }] {
    expect scene.heap.apply([], [altered]) fails :not_allocated(block) and block == altered
  }

  _ = scene.heap.apply([], [Block { ..scene.block(6), offset: each(1000, 0, 2, Size.largest()) }])
  expect scene.heap.holes == [span(0, 2), span(6, 2), span(9, 7)]
}

test "an earlier copy can be freed, though it can't be pinned or filled" {
  var heap = Allocator.new(3), region = counting(3)
  first = heap.apply([ask(1, 1)])
  second = heap.apply([ask(2, 1)])
  _ = heap.apply([], first.placed)
  was = second.placed[0]
  expect heap.make_room(2, edit region) == [move(was, 0)] and was.offset == 1
  expect heap.make_room(2, edit region, [was]) fails :pin_not_allocated(pin) and pin == was
  expect second.fill(heap, edit region, (_, edit bytes) => bytes.fill(9)) fails StalePlan(stale)
    and stale.block == was
  _ = heap.apply([], [was])
  expect heap.holes == [span(0, 3)]
}

test "two copies of a block are a duplicate free, which names it where it is now" {
  var scene = Scene.new()
  _ = scene.make_room(4)
  _ = scene.make_room(8)
  before = copy scene.heap
  frees = [each(8, 6, 4, 1000), each(8, 6, 4, 0)].map(offset => Block { ..scene.block(4), offset })
  expect scene.heap.apply([ask(8, 1)], frees) fails :duplicate_free(block)
    and block == Block { ..scene.block(4), offset: 4 }
  expect scene.heap == before
}

test "an earlier copy isn't blamed for another fault in its batch" {
  var scene = Scene.new()
  _ = scene.make_room(8)
  (moved, freed) = (scene.block(2), scene.block(7))
  expect scene.heap.apply([], [moved, freed]) fails :not_allocated(block) and block == freed
  expect scene.heap.apply([], [moved, scene.block(6), scene.block(6)]) fails :duplicate_free(twice)
    and twice.key == 6
  expect scene.heap.apply([ask(8, 1), ask(8, 1)], [moved]) fails :duplicate_key(8)
}

test "an empty block is freed at any offset too, and releases nothing" {
  var scene = Scene.new()
  empty = scene.heap.apply([ask(8, 0)]).placed[0]
  _ = scene.heap.apply([], [Block { ..empty, offset: each(3, 1000) }])
  expect scene.heap.locate(empty) is none and scene.heap.holes == Scene.new().heap.holes
}
