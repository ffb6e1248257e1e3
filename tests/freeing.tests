// Frees blocks, and has batches rejected for faulty frees.
import bulkalloc { Allocator, Block }
import ../bulk/scan
import ./helpers { ask, offsets, span }

test "frees are merged before the same batch's requests are placed" {
  var heap = Allocator.new(40)
  blocks = heap.apply([ask(1, 10), ask(2, 10), ask(3, 10)]).placed
  expect offsets(heap.apply([ask(4, 30)], [blocks[2], blocks[1]])) == [(4, 10)]
}

test "a duplicate free rejects the whole batch, even if the block is empty" {
  var heap = Allocator.new(100)
  blocks = heap.apply([ask(1, 10), ask(2, each(0, 10))]).placed
  before = copy heap
  expect heap.apply([ask(3, 5)], [blocks[1], blocks[0], blocks[1]]) fails :duplicate_free(Block {
    key: 2,
    ..,
  })

  expect heap == before
}

test "a stale free can't take a block from its new owner" {
  var heap = Allocator.new(10)
  stale = heap.apply([ask(1, 10)]).placed
  expect offsets(heap.apply([ask(1, 10)], stale)) == [(1, 0)]
  expect heap.apply([], stale) fails :not_allocated(_)
  expect heap.holes == []
}

test "a block whose key, size or serial was altered can't be freed" {
  var heap = Allocator.new(100)
  block = heap.apply([ask(1, 10), ask(2, 10)]).placed[0]
  altered = each(
    Block { ..block, key: 2 },
    Block { ..block, size: 20 },
    Block { ..block, serial: -1 },
    Block { ..block, serial: 1 },
    Block { ..block, serial: 2 },
  )

  expect heap.apply([], [altered]) fails :not_allocated(_)
  expect heap.apply([], [block, altered]) fails :not_allocated(_)
}

test "a batch with several faults gets the same rejection in any order" {
  var heap = Allocator.new(100)
  block = heap.apply([ask(1, 10)]).placed[0]
  var frees: List<Block> = [block, Block { ..block, size: 3 }, Block { ..block, size: 4 }, block]
  if each(false, true) { frees.reverse() }
  expect heap.apply([ask(2, 1), ask(2, 1)], frees) fails :not_allocated(Block { size: 3, .. })
}

test "frees are checked across the ledger's pages, and freeing everything leaves one hole" {
  count = 2 * scan.chunk_size + 10
  var heap = Allocator.new(3 * count)
  blocks = heap.apply(List.filled_by(count, key => ask(key, key % 5))).placed
  odd = blocks.filter(block => block.key % 2 == 1)
  even = blocks.filter(block => block.key % 2 == 0)
  expect heap.apply([], blocks + [blocks[scan.chunk_size - 1]]) fails :duplicate_free(_)
  _ = heap.apply([], odd.reversed())
  for key in [1, scan.chunk_size - 1, scan.chunk_size + 1, count - 1] {
    expect heap.apply([], even + [blocks[key]]) fails :not_allocated(_)
  }

  _ = heap.apply([], even)
  expect heap.holes == [span(0, 3 * count)]
}

test "frees are found on both sides of a page that has been emptied" {
  count = 5 * scan.chunk_size
  var heap = Allocator.new(count)
  blocks = heap.apply(List.filled_by(count, key => ask(key, 1))).placed
  (start, end) = (scan.chunk_size + 1, count - each(0, 1))
  _ = heap.apply([], blocks[start..end])
  expect heap.apply([], [blocks[count / 2]]) fails :not_allocated(_)
  later = heap.apply([ask(-1, 300)]).placed
  _ = heap.apply([], blocks[..start] + later + blocks[end..])
  expect heap.holes == [span(0, count)]
}
