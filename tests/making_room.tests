// Makes room in small heaps, whose every byte can be written out.
import bulkalloc { Allocator, Block, StalePlan }
import sim
import tasks
import ./helpers { ask, counting, member, move, offsets, span }
import ./scene { Scene }

test "the fewest bytes move, and a deferred request then fits" {
  var scene = Scene.new()
  expect scene.heap.apply([ask(8, 4)]).deferred == [ask(8, 4)]
  expect scene.make_room(4) == [move(scene.block(4), 6)]
  expect scene.heap.holes == [span(0, 2), span(7, 4), span(14, 2)]
  expect scene.region == [0, 1, 2, 3, 4, 5, 8, 7, 8, 9, 10, 11, 12, 13, 14, 15]
  expect scene.heap.apply([ask(8, 4)]).block(8)?.offset == 7
}

test "a deferred group then fits too, and the first plan still says where blocks were placed" {
  var heap = Allocator.new(1101), region = List.filled(1101, u8(0))
  first = heap.apply([ask(1, 1000), ask(2, 1), ask(3, 100)])
  (freed, was) = (first.placed[0], first.placed[1])
  _ = heap.apply([], [freed, first.placed[2]])
  waiting = heap.apply([member(4, 100, 0), member(5, 1000, 0)]).deferred
  expect heap.make_room(1100, edit region) == [move(was, 0)]

  retry = heap.apply(waiting)
  expect offsets(retry) == [(4, 1), (5, 101)] and retry.tails == [] and heap.holes == []
  expect first.block(2)?.offset == 1000 and first.index().block(2)?.offset == 1000
  expect heap.locate(was)?.offset == 0
  expect first.block(1) == freed and heap.locate(freed) is none
}

test "nothing moves if a hole is enough, and everything does if all the holes are needed" {
  var scene = Scene.new()
  expect scene.make_room(0) == [] and scene.make_room(2) == []
  expect scene.make_room(each(9, Int.max_value())) fails :too_large(8)
  expect scene == Scene.new()
  expect scene.make_room(8)
    == [move(scene.block(2), 0), move(scene.block(4), 4), move(scene.block(6), 5)]
  expect scene.heap.holes == [span(8, 8)]
  expect scene.region == [2, 3, 4, 5, 8, 11, 12, 13, 8, 9, 10, 11, 12, 13, 14, 15]
}

test "pins have to be allocated, and stay where they are" {
  var scene = Scene.new()
  expect scene.make_room(each(0, 4, 9), [3, 1]) fails :pin_not_allocated(block)
    and block == scene.block(1)
  expect scene.make_room(5, [4]) fails :too_large(4)
  expect scene == Scene.new()
  expect scene.make_room(4, [4, 4]) == [move(scene.block(6), 9)]
  expect scene.region == [0, 1, 2, 3, 4, 5, 6, 7, 8, 11, 12, 13, 12, 13, 14, 15]
}

test "a pin only lasts for the call that it's given to" {
  var heap = Allocator.new(6), region = counting(6)
  placed = heap.apply([ask(1, 1), ask(2, 2), ask(3, 1), ask(4, 1), ask(5, 1)]).placed
  _ = heap.apply([], placed.filter(block => block.key % 2 == 1))
  (second, fourth) = (placed[1], placed[3])
  expect (second.offset, fourth.offset) == (1, 4)
  expect heap.make_room(2, edit region, [second]) == [move(fourth, 3)]
  expect region == [0, 1, 2, 4, 4, 5]
  expect heap.make_room(3, edit region) == [move(second, 0), move(Block { ..fourth, offset: 3 }, 2)]
  expect region == [1, 2, 4, 4, 4, 5] and heap.holes == [span(3, 3)]
}

test "a copy from before a move can't be pinned, but finds the block after any number of moves" {
  var scene = Scene.new()
  kept = scene.block(4)
  _ = scene.make_room(4)
  expect scene.make_room(0, [4]) fails :pin_not_allocated(pin) and pin == kept
  expect scene.heap.locate(kept) == Block { ..kept, offset: 6 }

  _ = scene.make_room(8)
  now = Block { ..kept, offset: 4 }
  expect scene.heap.locate(kept) == now
  _ = scene.heap.apply([], [now])
  expect scene.heap.locate(kept) is none
}

test "the lowest stretch wins a tie, and only the moved block's plan goes stale" {
  var heap = Allocator.new(5), region = counting(5)
  plans = List.filled_by(5, i => heap.apply([ask(i + 1, 1), ask(6, 0)][..1 + Int(i == 3)]))
  _ = heap.apply([], [0, 2, 4].map(i => plans[i].placed[0]))
  was = plans[1].placed[0]
  expect heap.make_room(2, edit region) == [move(was, 0)] and was.offset == 1
  expect plans[1].fill(heap, edit region, (_, edit bytes) => bytes.fill(9)) fails StalePlan(stale)
    and stale.block == was
  plans[3].fill(heap, edit region, (_, edit bytes) => bytes.fill(9))
  expect region == [1, 1, 2, 9, 4]
}

test "blocks that share a key are told apart" {
  var heap = Allocator.new(6), region = counting(6)
  first = heap.apply([ask(0, 1), ask(1, 2)])
  (older, newer) = (first.placed[1], heap.apply([ask(1, 1)]).placed[0])
  _ = heap.apply([], first.placed[..1])
  expect (older.offset, newer.offset) == (1, 3)
  expect heap.make_room(3, edit region) == [move(older, 0), move(newer, 2)]
  expect region == [1, 2, 3, 3, 4, 5]
  expect heap.locate(older)?.offset == 0 and heap.locate(newer)?.offset == 2
}

test "an empty block doesn't move, and pinning it holds nothing back" {
  var scene = Scene.new()
  empty = scene.heap.apply([ask(8, 0)]).placed
  expect scene.heap.make_room(8, edit scene.region, empty).map(each => each.was.key) == [2, 4, 6]
  _ = scene.heap.apply([], empty)
  expect scene.heap.make_room(0, edit scene.region, empty) fails :pin_not_allocated(_)
}

test "a full region has room for nothing, which needs no hole" {
  capacity = each(0, 4)
  var heap = Allocator.new(capacity), region = counting(capacity)
  _ = heap.apply([ask(1, capacity)])
  expect heap.make_room(0, edit region) == []
  expect heap.make_room(1, edit region) fails :too_large(0)
}

test "a region of the wrong size stops the program, even if the call would have been refused" {
  sim.allow_panics(1)
  (region_size, size, pinned_key) = (each(15, 17), each(0, 4, 9), each(1, 2))
  expect tasks.isolated(() => {
    var scene = Scene { ..Scene.new(), region: counting(region_size) }
    _ = scene.make_room(size, [pinned_key])
  }) fails tasks.StopReport { .. }
}

test "a negative size stops the program, and isn't a refusal" {
  sim.allow_panics(1)
  size = "-1".to_int() else panic("it's a number")
  expect tasks.isolated(() => {
    var heap = Allocator.new(4), region = counting(4)
    _ = heap.make_room(size, edit region) catch _ {}
  }) fails tasks.StopReport { .. }
}
