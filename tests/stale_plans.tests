// Fills plans after later batches, which may have freed some of their blocks.
import bulkalloc { Allocator, Block, Request }

fn ask(key: Int, size: Size) -> Request { Request { key, size } }
fn write_key(block: Block, edit bytes: [u8]) { bytes.fill(u8(block.key)) }

test "an old plan doesn't overwrite the block that has taken its bytes" {
  var heap = Allocator.new(8), region = List.filled(8, u8(0))
  first = heap.apply([ask(1, 4), ask(2, 4)])
  second = heap.apply([ask(3, 4)], [first.placed[0]])
  second.fill(heap, edit region, write_key)
  expect region == [3, 3, 3, 3, 0, 0, 0, 0]
  first.fill(heap, edit region, write_key)
  expect region == [3, 3, 3, 3, 0, 0, 0, 0]
}
