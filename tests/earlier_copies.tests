// Frees blocks by copies that have missed some moves, or whose offsets are made up.
import bulkalloc { Allocator, Block, StalePlan }
import ./helpers { ask, counting, move, span }
import ./scene { Scene }

test "a copy from before a move frees the block" {
  var scene = Scene.new()
  _ = scene.make_room(4)
  _ = scene.heap.apply([], [scene.block(4)])
  expect scene.heap.holes == [span(0, 2), span(6, 5), span(14, 2)]
  expect scene.heap.locate(scene.block(4)) is none
}

test "it doesn't free the block that has since been put where it was" {
  var scene = Scene.new()
  _ = scene.make_room(4)
  newcomer = scene.heap.apply([ask(8, 4)]).placed[0]
  _ = scene.heap.apply([], [scene.block(4)])
  expect scene.heap.holes == [span(0, 2), span(6, 1), span(14, 2)]
  expect newcomer.offset == 7 and scene.heap.locate(newcomer) == newcomer
}

test "the same batch's requests may be given the bytes that the blocks have now" {
  var scene = Scene.new()
  between = scene.make_room(4)[0].now
  expect scene.make_room(8).map(each => Int(each.now.offset)) == [0, 4, 5]
  plan = scene.heap.apply([ask(9, 5)], [scene.block(2), between])
  expect plan.block(9)?.offset == 0 and scene.heap.holes == [span(8, 8)]
}

test "a freed block's copy is rejected as it was given, and can't free its key's next block" {
  var scene = Scene.new()
  _ = scene.make_room(4)
  _ = scene.heap.apply([], [scene.block(4)])
  next = scene.heap.apply([ask(4, 1)]).placed[0]
  expect scene.heap.apply([], [scene.block(4)]) fails :not_allocated(block)
    and block == scene.block(4)
    and block.offset == 8
  expect next.offset == 0 and scene.heap.locate(next) == next
}

test "a free needs its block's key and size, but any offset will do" {
  var scene = Scene.new()
  for altered in [Block { ..scene.block(6), size: 2 }, Block { ..scene.block(6), key: 5 }] {
    expect scene.heap.apply([], [altered]) fails :not_allocated(block) and block == altered
  }

  _ = scene.heap.apply([], [Block { ..scene.block(6), offset: each(1000, 0, 2, Size.largest()) }])
  expect scene.heap.holes == [span(0, 2), span(6, 2), span(9, 7)]
}

test "an earlier copy can be freed, though it can't be pinned or filled" {
  var heap = Allocator.new(3), region = counting(3)
  first = heap.apply([ask(1, 1)])
  second = heap.apply([ask(2, 1)])
  _ = heap.apply([], first.placed)
  was = second.placed[0]
  expect heap.make_room(2, edit region) == [move(was, 0)] and was.offset == 1
  expect heap.make_room(2, edit region, [was]) fails :pin_not_allocated(pin) and pin == was
  expect second.fill(heap, edit region, (_, edit bytes) => bytes.fill(9)) fails StalePlan(stale)
    and stale.block == was
  _ = heap.apply([], [was])
  expect heap.holes == [span(0, 3)]
}

test "two copies of a block are a duplicate free, which names it where it is now" {
  var scene = Scene.new()
  _ = scene.make_room(4)
  _ = scene.make_room(8)
  before = copy scene.heap
  frees = [each(8, 6, 4, 1000), each(8, 6, 4, 0)].map(offset => Block { ..scene.block(4), offset })
  expect scene.heap.apply([ask(8, 1)], frees) fails :duplicate_free(block)
    and block == Block { ..scene.block(4), offset: 4 }
  expect scene.heap == before
}

test "an earlier copy isn't blamed for another fault in its batch" {
  var scene = Scene.new()
  _ = scene.make_room(8)
  (moved, freed) = (scene.block(2), scene.block(7))
  expect scene.heap.apply([], [moved, freed]) fails :not_allocated(block) and block == freed
  expect scene.heap.apply([], [moved, scene.block(6), scene.block(6)]) fails :duplicate_free(twice)
    and twice.key == 6
  expect scene.heap.apply([ask(8, 1), ask(8, 1)], [moved]) fails :duplicate_key(8)
}

test "an empty block is freed at any offset too, and releases nothing" {
  var scene = Scene.new()
  empty = scene.heap.apply([ask(8, 0)]).placed[0]
  _ = scene.heap.apply([], [Block { ..empty, offset: each(3, 1000) }])
  expect scene.heap.locate(empty) is none and scene.heap.holes == Scene.new().heap.holes
}
