// Maps a few tiles of seafloor over three passes, in a region that's a little too small.
import bulkalloc { Allocator, Block, Plan, Request }

// A sounding is a depth in centimeters, stored as a u32.
const sounding_size = 4

fn tile(number: Int, soundings: Size, swath: Int? = none) -> Request {
  Request { key: number, size: soundings * sounding_size, group: swath }
}

// Workers run this at the same time. Each is lent only its own tile's bytes.
fn record_soundings(block: Block, edit bytes: [u8]) {
  for at in 0..bytes.size by sounding_size { bytes.store_le32(at, u32(1000 * block.key + at)) }
}

fn run_pass(
  title: Str,
  edit heap: Allocator,
  edit region: [u8],
  tiles: [Request],
  frees: [Block],
) -> Plan {
  Console.print(title)
  plan = heap.apply(tiles, frees)
  plan.fill(heap, edit region, record_soundings)

  for block in plan.placed {
    Console.print("  tile {block.key}: {block.size} bytes at {block.offset}")
  }

  for request in plan.deferred { Console.print("  tile {request.key}: deferred") }
  for tail in plan.tails { Console.print("  {tail.size} bytes left at {tail.offset}") }
  plan
}

fn main() {
  var heap = Allocator.new(400), region = List.filled(400, u8(0))
  first = run_pass("Pass 1", edit heap, edit region, [tile(3, 20), tile(1, 30), tile(2, 25)], [])

  // Tiles 4 and 5 make up one swath, which is no use in part.
  tiles = [tile(4, 28, swath: 1), tile(5, 27, swath: 1), tile(6, 10)]
  second = run_pass("Pass 2 frees tile 1", edit heap, edit region, tiles, first.placed[..1])
  third = run_pass(
    "Pass 3 frees tiles 2 and 3",
    edit heap,
    edit region,
    second.deferred,
    first.placed[1..],
  )
  if third.block(5) is some(block) {
    Console.print("Tile 5 starts {region.load_le32(block.offset)} cm down")
  }

  _ = heap.apply([], first.placed[..1]) catch rejection { Console.print("Rejected: {rejection}") }
}
