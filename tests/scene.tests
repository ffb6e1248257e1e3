// A small, fragmented heap, whose every byte can be written out.
import bulkalloc { Allocator, Block, Move }
import ./helpers { ask, counting }

// `blocks` has each key's block as it was placed.
pub data Scene { heap: Allocator, region: List<u8>, blocks: Map<Int, Block> }

// Key 2 is at 2, key 4 at 8 and key 6 at 11, and there are holes of 2 bytes at 0, 6, 9 and 14.
pub fn Scene.new() -> Scene {
  var heap = Allocator.new(16)
  sizes: List<Size> = [2, 4, 2, 1, 2, 3, 2]
  placed = heap.apply(List.filled_by(7, i => ask(i + 1, sizes[i]))).placed
  _ = heap.apply([], placed.filter(block => block.key % 2 == 1))
  Scene { heap, region: counting(16), blocks: Map.of(placed, block => (block.key, block)) }
}

pub fn Scene.block(self, key: Int) -> Block { @blocks.get(key) else panic("keys are from 1 to 7") }

pub fn Scene.make_room(edit self, size: Int, pinned_keys: [Int] = []) -> List<Move> {
  @heap.make_room(size, edit @region, pinned_keys.map(key => @block(key)))
}
