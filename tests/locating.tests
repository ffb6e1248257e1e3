// Asks the allocator where blocks are.
import bulkalloc { Allocator, Block, Request }

test "a block is found by its key, size and serial, whatever its offset" (offset: Size) {
  var heap = Allocator.new(8)
  plan = heap.apply(List.filled_by(3, key => Request { key, size: key }))
  for block in plan.placed {
    expect heap.locate(Block { ..block, offset }) == block
    expect heap.locate(Block { ..block, key: block.key + 1 }) is none
    expect heap.locate(Block { ..block, size: block.size + 1 }) is none
    for serial in [Int.min_value(), -1, block.serial + 1, block.serial + 4096, Int.max_value()] {
      expect heap.locate(Block { ..block, serial }) is none
    }
  }
}

test "a freed block isn't found, even if a later one has its key and its bytes" {
  var heap = Allocator.new(8)
  requests = [Request { key: 1, size: 4 }]
  first = heap.apply(requests).placed[0]
  second = heap.apply(requests, [first]).placed[0]
  expect heap.locate(first) is none and heap.locate(second) == second
}

test "an empty heap has no block" (block: Block) { expect Allocator.new(8).locate(block) is none }
