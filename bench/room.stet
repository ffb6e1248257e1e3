// Makes room in regions of 1 GB, checks every block's bytes, and frees blocks that have moved. It
// logs how long the calls took. What it prints is the same on any number of threads.
import bulkalloc { Allocator, Block, Move, Request, Span }
import parallel
import random
import ../tests/audit { insist }
import ./digest

const capacity = 1_000_000_000
const count = 1_000_000

fn sounding(block: Block, i: Int) -> u8 { u8.wrap(block.key * 7 + (block.key >> 8) + i + (i >> 8)) }

// `kept` has the allocated blocks, as they were placed.
type Scene { heap: Allocator, region: List<u8>, kept: List<Block> = [] }

fn Scene.new() -> Scene {
  Scene { heap: Allocator.new(capacity), region: List.filled(capacity, u8(0)) }
}

fn Scene.place(edit self, requests: [Request]) {
  plan = @heap.apply(requests)
  plan.fill(@heap, edit @region, (block, edit bytes) => {
    for i in 0..bytes.size { bytes[i] = sounding(block, i) }
  })

  @kept.extend(plan.placed)
}

fn Scene.free_where(edit self, is_freed: fn(Block) -> Bool) {
  var frees = List<Block>()
  for block in replace(edit @kept, []) {
    if is_freed(block) { frees.push(block) } else { @kept.push(block) }
  }

  _ = @heap.apply([], frees)
}

fn Scene.make_room(edit self, title: Str, size: Int, pinned: [Block] = []) -> List<Move> {
  start = Clock.monotonic()
  moves = @heap.make_room(size, edit @region, pinned)
  Log.line("{title}: {(Clock.monotonic() - start).ms()} ms")

  // The workers all catch up at once.
  are_intact = parallel.map(@kept, was => {
    now = @heap.locate(was) else return false
    var errors: u8 = 0
    for i, byte in @region[now.offset..][..now.size] { errors |= byte ^ sounding(was, i) }
    errors == 0
  })

  insist(not are_intact.has(false), "every block keeps its bytes")
  insist(pinned.all(pin => @heap.locate(pin) == pin), "a pinned block stays where it is")
  insist(@heap.holes.any(hole => hole.size >= size), "there's a hole of that size")
  digests = "{digest.of_moves(moves)}, region {digest.of_bytes(@region)}"
  Console.print("{title}: {digests}, {@heap.holes.size} holes")
  moves
}

// The frees get the same answer as they're given, once they've caught up, and at a made-up offset.
fn Scene.free_copies(self, title: Str, frees: [Block]) -> Allocator {
  caught_up = frees.map(block => @heap.locate(block) else panic("it hasn't been freed"))
  heap = @freed("{title}, first copies", frees)
  insist(@freed("{title}, caught up", caught_up) == heap, "catching up makes no difference")
  at_zero = frees.map(block => Block { ..block, offset: 0 })
  insist(@freed("{title}, all at 0", at_zero) == heap, "any offset will do")
  Console.print("{title}: {heap.free_bytes()} bytes free in {heap.holes.size} holes")
  heap
}

fn Scene.freed(self, title: Str, frees: [Block]) -> Allocator {
  var heap = copy @heap
  start = Clock.monotonic()
  _ = heap.apply([], frees)
  Log.line("{title}: {(Clock.monotonic() - start).ms()} ms")
  heap
}

fn equal_tiles() -> Scene {
  var scene = Scene.new()
  scene.place(List.filled_by(count, key => Request { key, size: 1000 }))
  scene
}

fn every_twentieth() {
  var scene = equal_tiles()
  scene.free_where(block => block.key % 20 == 0)
  moves = scene.make_room("every twentieth", 50_000_000)
  insist(moves.size == 949_981, "the blocks between the first and last holes move")
  insist(scene.heap.holes.map(hole => Int(hole.offset)) == [949_981_000], "one hole is left")

  var odd = scene.kept.filter(block => block.key % 2 == 1), rng = random.new(3)
  rng.shuffle(edit odd)
  largest = scene.free_copies("freeing the odd keys", odd).holes.max_by(hole => hole.size)
  insist(largest == Span { offset: 949_980_000, size: 50_002_000 }, "two blocks join the hole")
}

// Each block's new place overlaps its neighbor's old one, all the way up.
fn both_ends() {
  var scene = equal_tiles()
  scene.free_where(block => block.key == 0 or block.key == count - 1)
  _ = scene.make_room("both ends", 2000)
}

// The order of the blocks in the region has little to do with their age.
fn scattered() -> Scene {
  var scene = Scene.new(), rng = random.new(1)
  for _ in 0..4 {
    scene.place(List.filled_by(1_400_000 - scene.kept.size, key => Request {
      key,
      size: rng.below(1400),
    }))

    scene.free_where(_ => rng.chance(0.28))
  }

  scene
}

fn pinned() {
  var scene = scattered(), rng = random.new(2)
  var pins = scene.kept.filter(block => block.offset < capacity / 2 or block.size == 0)
  rng.shuffle(edit pins)
  _ = scene.heap.make_room(capacity, edit scene.region, pins) catch :too_large(largest) {
    Console.print("pinned: at most {largest}")
    scene.make_room("pinned", largest / 2, pins)
  }
}

fn main() {
  every_twentieth()
  both_ends()
  pinned()

  var scene = scattered()
  _ = scene.make_room("scattered, a megabyte", 1_000_000)
  _ = scene.make_room("scattered, every hole", scene.heap.free_bytes())
  _ = scene.free_copies("freeing every block", scene.kept)
}
