// Runs series of batches through the allocator and its plain version, and compares every answer.
import bulkalloc { Allocator, Block, Rejection, Request }
import random { Rng }
import ./key_shapes { KeyShape }
import ./plain

// The shapes that a batch of a few hundred keys can show.
type SmallShape = KeyShape
  where it is :counter_from_1000 | :counter_around_zero | :small_grid | :small_cube | :strided
    | :hashed | :counter_with_min_and_max

type GroupShape = lone | neighbors | patches | scattered | one_large

fn GroupShape.group(self, n: Int) -> Int? {
  match self {
    :lone => none
    :neighbors => if n / 90 % 3 == 0 { n / 70 } else { none }
    :patches => if n % 100 < 30 { n % 100 / 6 - n / 500 * 5 } else { none }
    :scattered => if n % 5 == 0 { none } else { n * 7919 % 613 }
    :one_large => if n % 1000 < 900 { 0 } else { none }
  }
}

// Sizes average about 45 times `scale`, and the region has `room` times `scale` for each key.
data Load { count: Int, keys: KeyShape, groups: GroupShape, scale: Int, room: Int }

fn Load.requests(self, edit rng: Rng) -> List<Request> {
  var requests = List<Request>()
  for n in 0..@count {
    size = if rng.chance(0.02) {
      0
    } else {
      rng.below(@scale * (if rng.chance(0.03) { 1000 } else { 60 }))
    }

    if rng.chance(0.8) {
      requests.push(Request { key: @keys.key(n), size, group: @groups.group(n) })
    }
  }

  rng.shuffle(edit requests)
  requests
}

fn rejection_of(edit heap: Allocator, requests: [Request], frees: [Block]) -> Rejection? {
  _ = heap.apply(requests, frees) catch rejection { return rejection }
  none
}

fn with_bit_flipped(block: Block, edit rng: Rng) -> Block {
  bit = Int.wrap(u64(1) << rng.below(64))
  size_bit = 1 << rng.below(56)
  match rng.below(4) {
    0 => Block { ..block, key: block.key ^ bit }
    1 => Block { ..block, offset: block.offset ^ size_bit }
    2 => Block { ..block, size: block.size ^ size_bit }
    else => Block { ..block, serial: block.serial ^ bit }
  }
}

// Half of the copies get an offset that could be anywhere, which mustn't matter to a free.
fn misplaced(blocks: [Block], edit rng: Rng) -> List<Block> {
  blocks.map(block => {
    if rng.chance(0.5) { block } else { Block { ..block, offset: rng.below(1 << rng.below(57)) } }
  })
}

fn add_fault(edit requests: List<Request>, edit frees: List<Block>, stale: [Block], edit rng: Rng) {
  match rng.below(4) {
    0 => requests.push(rng.choice(requests) else return)
    1 => frees.push(rng.choice(frees) else return)
    2 => frees.push(rng.choice(stale) else return)
    else => frees.push(with_bit_flipped(frees.pop() else return, edit rng))
  }
}

fn Load.compare(self, passes: Int, edit rng: Rng) {
  capacity = @count * @room * @scale
  var heap = Allocator.new(capacity), model = plain.Heap { capacity }, stale = List<Block>()
  for _ in 0..passes {
    requests = @requests(edit rng)
    var frees = model.live.filter(_ => rng.chance(0.6))
    rng.shuffle(edit frees)

    var bad_requests = copy requests, bad_frees = copy frees
    for _ in 0..=rng.below(3) {
      add_fault(edit bad_requests, edit bad_frees, stale, edit rng)
    }

    for given in [bad_frees[..], misplaced(bad_frees, edit rng)[..]] {
      var twin = copy heap
      rejection = model.rejection(bad_requests, given)
      expect rejection_of(edit twin, bad_requests, given) == rejection
      expect rejection is none or twin == heap
    }

    var twin = copy heap
    plan = heap.apply(requests, frees)
    expect twin.apply(requests, misplaced(frees, edit rng)) == plan and twin == heap
    answer = model.apply(requests, frees)
    expect plan.placed == answer.placed and plan.deferred == answer.deferred
    expect plan.tails == answer.tails and heap.holes == model.holes()
    expect plan.placed.all(block => plan.block(block.key) == block)
    expect plan.deferred.all(request => plan.block(request.key) is none)
    index = plan.index()
    expect requests.all(request => index.block(request.key) == plan.block(request.key))
    stale.extend(frees)
  }
}

test "small batches get the plain version's answers" (
  count: u8,
  keys: SmallShape,
  groups: GroupShape,
  seed: u32,
) {
  var rng = random.new(seed)
  load = Load { count, keys, groups, scale: 1 << rng.below(41), room: rng.below(100) }
  load.compare(5, edit rng)
}

test "batches that need zones and several chunks get the plain version's answers" {
  set_time_limit(120s)
  load = each(
    Load { count: 24_000, keys: :small_grid, groups: :neighbors, scale: 12, room: 65 },
    Load { count: 9000, keys: :small_grid, groups: :patches, scale: 1, room: 50 },
    Load { count: 9000, keys: :hashed, groups: :scattered, scale: 1 << 36, room: 45 },
    Load { count: 9000, keys: :counter_with_min_and_max, groups: :lone, scale: 1000, room: 30 },
    Load { count: 9000, keys: :small_cube, groups: :one_large, scale: 3, room: 70 },
  )

  var rng = random.new(load.room)
  load.compare(4, edit rng)
}
