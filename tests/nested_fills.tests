// Fills plans whose writers divide their tiles with allocators of their own.
import bulkalloc { Allocator, Block, Plan, Request, StalePlan }
import runtime
import sim
import tasks
import ./helpers { BadTile, write_key }

const passed_on = "a writer passed on another fill's StalePlan, and bytes may have been written"

// Places key 99 in a tile, and fills that plan, which is refused if the block is freed first.
fn divide(edit bytes: [u8], is_freed: Bool) {
  var inner = Allocator.new(bytes.size)
  plan = inner.apply([Request { key: 99, size: 1 }])
  if is_freed { _ = inner.apply([], plan.placed) }
  plan.fill(inner, edit bytes, write_key)
}

fn two_tiles(edit heap: Allocator) -> Plan {
  heap.apply([Request { key: 1, size: 2 }, Request { key: 2, size: 2 }])
}

fn fill_passing_on(edit region: [u8], is_freed: Bool) {
  var heap = Allocator.new(4)
  two_tiles(edit heap).fill(heap, edit region, (block, edit bytes) => {
    if block.key == 1 { bytes.fill(1) } else { divide(edit bytes, is_freed) }
  })
}

fn fill_catching(edit region: [u8], is_freed: Bool) {
  var heap = Allocator.new(4)
  two_tiles(edit heap).fill(heap, edit region, (block, edit bytes) => {
    if block.key == 1 { return bytes.fill(1) }
    divide(edit bytes, is_freed) catch StalePlan(_) { fail BadTile { key: block.key } }
  })
}

test "an inner fill's refusal stops the program, and isn't caught as the outer fill's" {
  sim.allow_panics(1)
  expect tasks.isolated(() => {
    var region = List.filled(4, u8(0))
    fill_passing_on(edit region, true) catch StalePlan(_) {}
  }) fails tasks.StopReport { .. }

  expect runtime.last_stop()?.message == passed_on
}

test "a writer can catch an inner fill's refusal, and fail in its own way" {
  var region = List.filled(4, u8(0))
  expect fill_catching(edit region, true) fails BadTile { key: 2 }
}

test "an inner fill that isn't refused writes its tile, whether or not the writer has a catch" {
  var region = List.filled(4, u8(0))
  if each(true, false) {
    fill_catching(edit region, false)
  } else {
    fill_passing_on(edit region, false)
  }

  expect region == [1, 1, 99, 0]
}

type Conduct = writes | divides | fails_itself | passes_on | repeats_a_saved_refusal
type Tile { size: Int where 0 <= it <= 3, conduct: Conduct }

type Ending = filled | refused(block: Block, is_unchanged: Bool) | failed(Int) | stopped(Text)

// `saved` names one of the plan's own blocks, so that nothing in it shows that it's another fill's.
fn act(conduct: Conduct, saved: StalePlan, block: Block, edit bytes: [u8]) {
  bytes.fill(1)
  match conduct {
    :writes => {}
    :divides => if block.size > 0 { divide(edit bytes, false) }
    :fails_itself => fail BadTile { key: block.key }
    :passes_on => if block.size > 0 { divide(edit bytes, true) } else { fail copy saved }
    :repeats_a_saved_refusal => fail copy saved
  }
}

fn fill_tiles(plan: Plan, heap: Allocator, tiles: [Tile], edit region: [u8]) {
  plan.fill(Allocator.new(0), edit region, write_key) catch saved {
    plan.fill(heap, edit region, (block, edit bytes) => {
      act(tiles[block.key].conduct, saved, block, edit bytes)
    })
  }
}

fn ending_of(plan: Plan, heap: Allocator, tiles: [Tile]) -> Ending {
  tasks.isolated(() => {
    var region = List.filled(plan.capacity, u8(0))
    fill_tiles(plan, heap, tiles, edit region) catch StalePlan(stale) {
      return Ending.refused(stale.block, region.all(byte => byte == 0))
    }

    Ending.filled
  }) catch problem {
    match problem {
      BadTile { key } => :failed(key)
      else => :stopped(runtime.last_stop()?.message else "{problem}")
    }
  }
}

test "whatever its writers do, a fill is only refused for its own block, with no byte changed" (
  tiles: List<Tile>,
  freed_key: u8?,
) {
  sim.allow_panics(1)
  var heap = Allocator.new(3 * tiles.size)
  plan = heap.apply(List.filled_by(tiles.size, key => Request { key, size: tiles[key].size }))
  freed = plan.placed.filter(block => freed_key is some(key) and block.key == key % tiles.size)
  _ = heap.apply([], freed)

  failing = plan.placed.filter(block => tiles[block.key].conduct is not :writes | :divides)
  expected: Ending = if freed is [block] {
    :refused(block, true)
  } else if failing.min_by(block => (block.offset + block.size, block.key)) is some(lowest) {
    if tiles[lowest.key].conduct is :fails_itself {
      :failed(lowest.key)
    } else {
      :stopped(passed_on)
    }
  } else {
    :filled
  }

  expect ending_of(plan, heap, tiles) == expected
}
