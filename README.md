# bulkalloc

A bulk allocator for Stet. It takes a batch of requests and frees, merges the frees into the region's holes, and divides the requests among the holes by parallel prefix sums. The same heap and batch give the same offsets, on any number of threads and in any arrival order. When the holes are too small for the requests that are waiting, it can make room by sliding blocks together.

Add it with `stet add DIR local/bulkalloc`, where DIR is this folder.

**Any claim in your program, even one that has nothing to do with this package, makes `stet release` or `stet prove` prove the package again.** That takes 2 to 3 minutes on 4 cores, where a release with no claim takes seconds. Stet caches the proofs, so you pay once on each machine, and later releases take seconds again, even after you edit your code or your claims. You pay again whenever that cache is empty, as on every run of a CI that doesn't keep it, even if you commit proofs/found/. Expect to after an upgrade of the package or of Stet, too. `stet check` and `stet build` never pay it.

```stet
import local/bulkalloc { Allocator, Request }

fn main() {
  // The allocator only deals in offsets. The bytes are yours.
  var heap = Allocator.new(1000), region = List.filled(1000, u8(0))

  plan = heap.apply([
    Request { key: 2, size: 300 },
    Request { key: 1, size: 200 },
    Request { key: 3, size: 400, group: 7 },
    Request { key: 4, size: 300, group: 7 },
  ])

  // Workers find their blocks through one shared index. Key 1 is at 0, and key 2 at 200.
  index = plan.index()
  second = index.block(2) else panic("key 2 fits")

  // Each call is lent its own block, so none needs a lock.
  plan.fill(heap, edit region, (block, edit bytes) => bytes.fill(u8(block.key)))

  // Group 7 didn't fit as a whole. Try it again, and free key 2's block in the same batch.
  next = heap.apply(plan.deferred, frees: [second])
  for block in next.placed { Console.print("{block.key} is at {block.offset}") }  // 200 and 600
}
```

For a longer example, `stet build demo/main.stet -o tmp/demo && tmp/demo`.

| Call or field | What it is |
|-|-|
| `Allocator.new(capacity)` | An empty region. `holes` and `free_bytes()` say what's free |
| `Request { key, size, group }` | A key is any Int that's unique in its batch. Requests with the same `group` are indivisible, though they may land in different holes. Leave it out for a lone request |
| `heap.apply(requests, frees)` | Frees blocks, places requests, and returns a Plan. Join all the workers' lists, in any order. A free's offset is ignored |
| `plan.placed`, `plan.block(key)` | The Blocks in key order, or one of them. Keep a Block to free it later, even if it moves |
| `plan.index()` | An index whose `block(key)` gives the same answers. In a large plan it's about five times faster for counters and some other keys, but it can be slower (see [Speed](#speed)). It takes one pass to make, and borrows the plan |
| `plan.deferred` | The requests that there was no room for, ready for another batch |
| `plan.tails` | The bytes left at the end of each hole that the batch partly filled |
| `plan.fill(heap, edit region, write)` | Lends each block's bytes to `write`, on all cores. The region's size has to be the capacity. A plan can be filled any number of times, until one of its blocks is freed or moved |
| `heap.make_room(size, edit region, pinned)` | Leaves a hole of at least `size` bytes, by moving blocks and their bytes. Returns a `Move { was, now }` for each, in address order. `pinned` is optional, and lists blocks that have to stay. The region's size has to be the capacity |
| `heap.locate(block)` | The allocated block with that key, size and serial, wherever it is now, or none. Any number of workers can ask at once |

A free that has an allocated block's key, size and serial frees that block, wherever it is now. So a worker that's finished with a block needn't catch up first, and any offset will do.

`apply` fails in three cases:
- `:not_allocated` names a free that matches no allocated block in key, size and serial, as it was given.
- `:duplicate_free` names a block that's listed twice, even with different offsets, where it is now.
- `:duplicate_key` names a key that two requests share.

`fill` fails with `StalePlan` if any of the plan's blocks has been freed or moved, even an empty one, or was never placed by that allocator. It then calls no writer and changes no byte, and the failure's `block` is the one with the lowest key. To handle that apart from your writer's own failures, write `catch StalePlan(stale) { … }`.

**A writer that passes on a `StalePlan` stops the program,** with a message that says so, since it would otherwise look like the outer fill's refusal. So if a writer has a fill of its own that may be refused, catch that in the writer, and fail with a type of your own. A function of yours that takes the writer and is generic in its failures should say `fails StalePlan | E` of it, as `fill` does. With just `fails E`, `fill` couldn't see a `StalePlan` there, so a writer that can fail with one doesn't build.

Free, pin or locate a block, or fill its plan, only with the allocator that placed it, since another may take it for one of its own.

A request for 0 bytes needs no room, and gets an empty block at offset 0, which is freed like any other. Nothing is padded, so if every size is a multiple of 16, say, then so is every offset.

## Making room
Large requests can starve while plenty is free, if it's all in small holes. Make room for their total, and a batch of just those requests then defers none.

```stet
import parallel
import local/bulkalloc { Allocator, Block, Request }

fn write_tile(block: Block, edit bytes: [u8]) { bytes.fill(u8(block.key)) }

fn main() {
  var heap = Allocator.new(1000), region = List.filled(1000, u8(0))
  first = heap.apply([1, 2, 3, 4].map(key => Request { key, size: 250 }))
  first.fill(heap, edit region, write_tile)

  // Place and fill. Freeing keys 1 and 3 leaves 500 bytes, but no hole that holds key 5.
  requests = [Request { key: 5, size: 400 }, Request { key: 6, size: 50 }]
  plan = heap.apply(requests, frees: [first.placed[0], first.placed[2]])
  plan.fill(heap, edit region, write_tile)
  var held = plan.placed + [first.placed[1], first.placed[3]]

  // Make room for the deferred total.
  total = plan.deferred.sum(request => Int(request.size))
  moves = heap.make_room(total, edit region) catch refusal {
    Console.print("the tiles have to wait: {refusal}")
    return
  }

  for move in moves {
    Console.print("{move.was.key} moved from {move.was.offset} to {move.now.offset}")
  }

  // Catch up, to read the blocks. This works from any earlier copy, however many moves it has
  // missed. A block that's only to be freed needs no catching up.
  held = parallel.map(held, block => heap.locate(block) else panic("it hasn't been freed"))

  // Retry and fill.
  retry = heap.apply(plan.deferred)
  retry.fill(heap, edit region, write_tile)
  for block in held + retry.placed {
    Console.print("{block.key} is at {block.offset}, and holds {region[block.offset]}")
  }
}
```

A *stretch* is one or more consecutive holes with no pinned block between them. Of those whose holes total at least the size, `make_room` takes the one with the fewest allocated bytes between its holes, or the lowest if they tie. Those blocks slide down, in order and with no gaps, so that its holes become one. Nothing moves if one hole is already enough, or if the size is 0. Empty blocks never move, and pinning one holds nothing back.

It fails with a `Refusal`, and changes nothing, in two cases:
- `:pin_not_allocated(block)` names the oldest pinned block that was freed or moved, or was never allocated. This comes first.
- `:too_large(largest)` gives the largest size that would have succeeded with those pins.

A moved block keeps its key, size and serial, so any earlier copy can still free it or locate it. Pins and fills depend on the place, so an earlier copy can't be pinned, though its block is still allocated. The plan that placed it still has that copy, and can't be filled again. So fill a plan before you make room, or else pin its blocks.

## How requests are placed
Requests line up in key order, with each group at its lowest key. The first goes in the lowest hole that holds it, along with as many of the next as their running totals say will fit, and so on. With more than 512 holes and 2,048 requests, the holes are split into fixed zones that are packed at the same time, and requests that only some zones can hold go first (bulk/placing.stet).

A request or a group is deferred only if no single hole that's left could hold it. The packing is greedy, so another arrangement might have fitted more. Given 200,000 holes and a request of just the size of each, it deferred 7% of them, or 24% in groups of 16.

## Speed
Run a benchmark by `stet build bench/NAME.stet -o tmp/NAME && tmp/NAME`. `STET_CORES` sets the number of threads. These are medians on a 4-core virtual machine, whose times drift by a fifth or so.

bench/survey.stet maps a million tiles over 40 passes. Each pass after the first frees and requests about 700,000 of them, in no order, and fills 690 MB.

| A pass of the survey | 1 thread | 4 threads |
|-|-:|-:|
| `apply` | 112 ms | 37 ms |
| `plan.index()`, and a lookup for each request | 45 ms | 10 ms |
| `fill`'s lending, which mostly waits for memory | 105 ms | 30 ms |

The same lookups by `plan.block` take 59 ms on four threads. What the index gains depends on the keys, as bench/lookups.stet shows. These times are on 4 threads, and count making the index:

| Looking up a million keys | By the index | By the plan |
|-|-:|-:|
| A counter | 5 ms | 32 ms |
| Row times 2^32, plus column | 5 ms | 36 ms |
| Hashes | 6 ms | 31 ms |
| Row times 1,000,000, plus column | 37 ms | 82 ms |
| Three numbers, packed into 21 bits each | 34 ms | 85 ms |
| A counter, and one key of 1,000,000,000,000 | 47 ms | 37 ms |
| Row times 2^32, plus column, and one key of -1 | 38 ms | 36 ms |

So it's five times faster for keys that are spread evenly, such as counters and hashes, and for two counters that are packed together by a power of two. Keys that come in other clusters are about twice as fast. With even one key that's far from the rest, it gains nothing and may be slower, so use `plan.block`.

bench/main.stet times `apply` on other loads:

| A million requests | 1 thread | 4 threads |
|-|-:|-:|
| Shuffled, into an empty region | 42 ms | 12 ms |
| Shuffled, with 750,000 scattered frees | 163 ms | 54 ms |
| The same, in groups of about 16 whose keys are far apart | 463 ms | 165 ms |
| With 430,000 frees, and room for only half | 172 ms | 50 ms |

bench/room.stet times `make_room` among a million blocks in 1 GB:

| Making room | 1 thread | 4 threads |
|-|-:|-:|
| Closing 50,000 evenly spaced holes | 155 ms | 74 ms |
| Closing 530,000 scattered holes | 236 ms | 82 ms |
| For a megabyte, which moves 2,800 blocks | 12 ms | 7 ms |

A call that moves anything goes over all the blocks. It copies bytes through a buffer of at most 8 MB, and takes about 100 bytes for each moved block, of which 64 are its answer.

Freeing 500,000 moved blocks then takes about 14 ms on 1 thread and 6 ms on 4, whether or not their workers have caught up.

bench/shapes.stet times tiny and unusual batches.
- Keys are quickest if they're counters, or two numbers packed together by a power of two, such as a row and a column.
- Groups are quickest if their members are neighbors in key order. Those that each need more than a zone's 512 holes are packed on one thread.
- Every batch goes over all the holes, which takes about 4 ms for 500,000 of them, so this doesn't suit one request at a time.
- `fill` first looks up every block in the allocator. That adds about 7% to the survey's filling, and a third or more where blocks average 64 bytes.
- `fill` fetches up to 16 KB of each block before it lends it, so it saves less than you'd expect to write only a block's start.

On the survey, the allocator keeps about 13 bytes for each block and 16 for each hole. A plan takes 32 for each block and 16 for each tail.

## What's proved, and what's tested
### Proved
These hold for every heap, every batch and every request for room.

Placing:
- **No two workers get the same byte.** A placed block overlaps no other in its plan, and none that's still allocated. It's inside the region, and is just as large as was asked.
- **Arrival order changes nothing.** The same heap gives the same plan and the same holes, or the same rejection, for any order of the requests and the frees.
- **A group is placed wholly or deferred wholly.**
- **Nothing is lost.** Each request is either placed or deferred, and the plan has nothing else. A block stays allocated until it's freed, and each byte is in just one hole or one allocated block.
- **A request or a group is deferred only if no single hole that's left could hold it.** A group may still wait when several holes could have held it between them.
- **The holes are tidy:** in address order and inside the region, and none is empty or touches another.
- **The tails are right.** They're just the holes that come right after one of the plan's blocks.

Freeing:
- **A worker needn't catch up to free its block.** Whatever offsets a batch gives for the allocated blocks that it frees, it gets the same plan and the same holes, or the same rejection.
- **A free releases just the bytes that its block has now.** They all go to the holes or to the batch's new blocks. Every other block stays where it is, and loses no byte. A freed block never counts as allocated again.
- **A batch is rejected just when it has one of these faults, and then changes nothing.** The first that applies is reported, and names the block with the lowest serial, or the lowest key.
  1. A free matches no allocated block in key, size and serial.
  2. Two frees match the same block.
  3. Two requests share a key.

Finding and filling:
- **A lookup never returns another key's block.** `plan.block(key)` finds the key's block whenever the plan has one, and never panics. Any block that an index returns is that same block. Both give the offset where it was placed, even if it has since been moved or freed.
- **`locate` says where a block is now.** It finds one just when a block with that key, size and serial is allocated.
- **A fill is refused just when one of the plan's blocks has been freed or moved.** The refusal names the one with the lowest key, and leaves the region as it was.

Making room:
- **Making room never loses or mixes soundings.** Every allocated block is still allocated, with its key, size and serial, and holds the same bytes. It's inside the region, and overlaps no other. No byte changes outside the moved blocks' new places.
- **Just the blocks in the cheapest stretch move,** or in the lowest if several tie, and never a pinned or an empty one. They keep their order, the stretch's holes become one, and the other holes stay as they were. The answer lists just those blocks, in address order.
- **Once room has been made for some requests' total, none of them is deferred,** if the next batch has just those requests and no frees.
- **Making room is refused just when a pin is out of date, or no stretch is enough.** A pin has to match an allocated block in every field, including its present offset. The refusal names the bad pin with the lowest serial, or else the largest size that would have succeeded. It leaves the allocator and the region as they were.

The claims are in bulk/allocator.stet, apart from the index's in bulk/key_index.stet, the condition for lending in bulk/lending.stet, and `order_is_ignored` and `offsets_are_ignored` in bulkalloc.stet. The lemmas behind them are in bulk/proofs/, and proofs/found/ saves the prover from repeating its longer searches.

Your own claims can rely on these. Cite `order_is_ignored` for arrival order, or `offsets_are_ignored` for earlier copies, as slow/relying.sh does. As with any claim of yours, your first release on each machine then proves them again, which takes minutes.

### Where the proofs stop
- **Getting the same offsets on any number of threads is tested, not proved.** The proofs treat a parallel loop as its calls made one after another. That threads change nothing rests on Stet, whose parallel loops take only pure code. The proofs also rely on the claims of Stet's standard library.
- **The rules are about one allocator and its own region.** A block from another allocator, an old copy of the allocator, or another buffer of the same size may be accepted, and soundings can then be lost with no warning. Nor does anything stop you from reading or writing the region yourself at a block's old offset.
- **They're about calls that return.** It isn't proved that `apply`, `fill`, `make_room`, `locate` or an index always finishes, or never panics. The one loop that `stet add` says may not end, in `Everywhere.first_fit`, is proved to end.
- **Which bytes `fill` lends to each writer is only tested,** though Stet itself never lends two threads the same byte. `fill` is generic, so its rule on refusals is only proved for your own writer if your release proves the claims again.

### Only tested
- That `fill` lends each block its own bytes, once, and which writer's failure it reports. test/far_blocks.sh tries blocks past 4 GiB, and blocks larger than that.
- That a refused fill calls no writer.
- That a writer's failure never arrives as a refusal. tests/nested_fills.tests tries generated writers, and test/passing_on.sh wraps the call in several ways.
- That an index misses no block, and that `free_bytes()` is right.
- Which hole each request gets, and that a group's number makes no difference to it. Plans, holes and rejections are compared with those of a plain sequential allocator, tests/plain.stet. The scripts in test/ compare all three benchmarks' digests with those from before the allocator was tuned.
- That no batch makes `apply` panic or hang. tests/audit.stet also checks the rules after each of many generated batches, and of bench/main.stet's.
- That `make_room` and `locate` don't panic or hang, and that the order of the pins changes nothing. tests/same_moves.tests compares moves, bytes, refusals and the frees of earlier copies with tests/plain.stet's, and test/far_blocks.sh moves blocks past 4 GiB.
- Real threads. On 1, 2, 3 and 4 of them, test/threads.sh compares digests of plans, and test/faults.sh checks which rejection a batch with several faults gets, and which failure or refusal `fill` reports. On 1, 3 and 4, test/room.sh compares the moves and bytes in 1 GB, has all threads locate blocks at once, and frees up to a million earlier copies.
- That a program which imports the package can be released. test/importing.sh releases three that claim nothing, and slow/relying.sh, which the gate doesn't run, releases one that relies on the claims. test/writers.sh releases many writers that stay inside their blocks, and one that doesn't, which stops when it runs.

### Checked at run time
- The size of the region that `fill` or `make_room` is given, and that the room asked for isn't negative.
- That a writer stays inside its block, and doesn't pass on a `StalePlan`.
- The indexes and arithmetic that aren't proved safe, which `stet add` counts, and five cases that shouldn't arise. One that failed would panic, and not give a wrong plan.
- That std's parallel sort kept each group's members in key order, since it has no claim for that. If it hadn't, they'd be sorted again.
