# bulkalloc

bulkalloc divides one large buffer among many pieces of data of different sizes, up to millions at a time. It's for programs whose workers produce data in passes, and then all need somewhere to write it at once.

It was written for seafloor mapping. The seafloor is divided into tiles, and each pass of a survey gives every tile a different number of soundings, or depth readings. Workers submit the sizes that they need and the blocks that they're done with as one *batch*. The allocator plans the whole batch on all cores, and each worker gets a block that it can fill without a lock.

The buffer is called the *region*. It's yours, and the allocator only deals in offsets into it. A *block* is the bytes that one request was given, and a *hole* is some free bytes between blocks. The same allocator and batch always give the same offsets, on any number of threads and whatever order the requests and frees arrive in.

## Adding it
In your project, run `stet add DIR local/bulkalloc`, where DIR is this folder. Each example below is a whole program, which you can save as src/main.stet and run with `stet run src/main.stet`.

For a longer example, run `stet build demo/main.stet -o tmp/demo && tmp/demo` in this folder. If you're here to change the package, start with the map in [bulk/README.md](bulk/README.md).

## Placing a batch
Join all your workers' requests into one list, in any order, and give it to `apply`.

```stet
import local/bulkalloc { Allocator, Request }

fn main() {
  var heap = Allocator.new(1000)
  plan = heap.apply([
    Request { key: 2, size: 300 },
    Request { key: 1, size: 200 },
    Request { key: 3, size: 400, group: 7 },
    Request { key: 4, size: 300, group: 7 },
  ])

  for block in plan.placed { Console.print("{block.key} is at {block.offset}") }
  for request in plan.deferred { Console.print("{request.key} has to wait") }
  for tail in plan.tails { Console.print("{tail.size} bytes are left at {tail.offset}") }

  // A worker finds its own block by its key.
  if plan.block(2) is some(block) { Console.print("2 has {block.size} bytes") }
}
```
```text
1 is at 0
2 is at 200
3 has to wait
4 has to wait
500 bytes are left at 500
2 has 300 bytes
```

A request's key can be any Int, but a batch in which two requests share one is rejected with `:duplicate_key`. Requests with the same `group` are all placed or all deferred, which is why key 3 waits here, though it would fit by itself. Keys and group numbers only mean something within their batch, so a later batch may reuse a key while its earlier block is still allocated.

`apply` returns a `Plan`, which has four fields:
- `placed` has a `Block { key, offset, size, serial }` for each request that was placed, in key order. The allocator never repeats a serial, so that tells a block from a later one in the same place.
- `deferred` has the requests that there was no room for. The allocator doesn't remember them, so submit them again in a later batch.
- `tails` has the bytes that are left at the end of each hole that the batch partly filled.
- `capacity` is the size of the region.

`heap.holes` and `heap.free_bytes()` say what's free. For many lookups in a large plan, have the workers share one `plan.index()`, whose `block(key)` gives the same answers as the plan's. It takes one pass to make, and borrows the plan. Whether it's faster [depends on your keys](#looking-up-keys).

A request for 0 bytes needs no room, and gets an empty block at offset 0, which is freed like any other. Nothing is padded, so if every size is a multiple of 16, say, then so is every offset.

### Which hole a request gets
Requests line up in key order, with each group at its lowest key. The first goes in the lowest hole that holds it, along with as many of the next as their running totals say will fit, and so on. With more than 512 holes and 2,048 requests, the holes are split into fixed zones that are packed at the same time, and requests that only some zones can hold go first. You can't give a request priority. A group's members may land in different holes, so make one request for bytes that have to be together.

The packing is greedy, so another arrangement might have fitted more. A group isn't tried in another order, and may wait when several holes could have held it between them. Given 200,000 holes and a request of just the size of each, the allocator deferred 7% of them, or 24% in groups of 16.

## Filling the blocks
`fill` calls your *writer* once for each of a plan's blocks, on all cores, and lends it just that block's bytes.

```stet
import local/bulkalloc { Allocator, Block, Request }

fn write_key(block: Block, edit bytes: [u8]) { bytes.fill(u8(block.key)) }

fn main() {
  var heap = Allocator.new(8), region = List.filled(8, u8(0))
  plan = heap.apply([Request { key: 1, size: 2 }, Request { key: 2, size: 3 }])
  plan.fill(heap, edit region, write_key)
  Console.print("{region.map(byte => Int(byte))}")
}
```
```text
[1, 1, 2, 2, 2, 0, 0, 0]
```

**The region's size has to be the plan's capacity, and a writer has to stay inside its block.** Otherwise the program stops.

**A plan can be filled any number of times, until one of its blocks is freed or moved,** even an empty one. After that, or if the allocator never placed one of them, `fill` is refused with a `StalePlan`, whose `block` is the lowest-keyed of those. It then calls no writer and changes no byte. So fill a plan before you make room, or else pin its blocks. To handle a refusal apart from your writer's own failures, write `catch StalePlan(stale) { … }`.

**If a writer fails, `fill` fails in the same way,** and other blocks may have been written. If several fail, it reports the block at the lowest offset. Empty blocks count as the lowest, in key order.

**A writer that passes on a `StalePlan` stops the program,** with a message that says so, since it would otherwise look like the outer fill's refusal. So if a writer has a fill of its own that may be refused, catch that in the writer, and fail with a type of your own. A function of yours that takes the writer and is generic in its failures should say `fails StalePlan | E` of it, as `fill` does. With just `fails E`, `fill` couldn't see a `StalePlan` there, so a writer that can fail with one doesn't build.

## Freeing blocks
Keep each `Block`, and list it among a later batch's frees. A batch's frees come first, so its requests can be given those bytes.

```stet
import local/bulkalloc { Allocator, Request }

fn main() {
  var heap = Allocator.new(1000)
  first = heap.apply([Request { key: 1, size: 600 }, Request { key: 2, size: 700 }])
  finished = first.block(1) else panic("key 1 fits")

  // Key 2 was deferred. Try it again, and free key 1's block in the same batch.
  second = heap.apply(first.deferred, frees: [finished])
  for block in second.placed { Console.print("{block.key} is at {block.offset}") }

  _ = heap.apply([], frees: [finished]) catch rejection { Console.print("{rejection}") }
}
```
```text
2 is at 0
the block for key 1 at offset 0 was already freed, or was never allocated
```

A free only needs its block's key, size and serial. Its offset is ignored, so any copy of a block will do, even one from before the block was moved.

`apply` fails with a `Rejection`, and changes nothing, in three cases. It reports the first that applies.
1. `:not_allocated` names the oldest free that matches no allocated block, as it was given. That includes a block that was freed earlier, even if its bytes have been handed out again.
2. `:duplicate_free` names the oldest block that's listed twice, even with different offsets. It gives the offset that the block has now.
3. `:duplicate_key` names the lowest key that two requests share.

## Making room
Large requests can starve while plenty is free, if it's all in small holes. `make_room` leaves a hole of at least the size that you ask for, by moving blocks and their bytes. Make room for the total of the deferred requests, and a batch of just those then defers none.

```stet
import local/bulkalloc { Allocator, Block, Request }

fn write_key(block: Block, edit bytes: [u8]) { bytes.fill(u8(block.key)) }

fn main() {
  var heap = Allocator.new(1000), region = List.filled(1000, u8(0))
  first = heap.apply([1, 2, 3, 4].map(key => Request { key, size: 250 }))
  first.fill(heap, edit region, write_key)

  // Freeing keys 1 and 3 leaves 500 bytes, but no hole that holds key 5.
  requests = [Request { key: 5, size: 400 }, Request { key: 6, size: 50 }]
  plan = heap.apply(requests, frees: [first.placed[0], first.placed[2]])
  plan.fill(heap, edit region, write_key)
  held = plan.placed + [first.placed[1], first.placed[3]]

  total = plan.deferred.sum(request => Int(request.size))
  moves = heap.make_room(total, edit region) catch refusal {
    Console.print("the requests have to wait: {refusal}")
    return
  }

  for move in moves {
    Console.print("{move.was.key} moved from {move.was.offset} to {move.now.offset}")
  }

  retry = heap.apply(plan.deferred)
  retry.fill(heap, edit region, write_key)

  // A block may have moved, so ask where it is before you read it.
  for kept in held + retry.placed {
    block = heap.locate(kept) else panic("it hasn't been freed")
    Console.print("{block.key} is at {block.offset}, and holds {region[block.offset]}")
  }
}
```
```text
2 moved from 250 to 50
6 is at 0, and holds 6
2 is at 50, and holds 2
4 is at 750, and holds 4
5 is at 300, and holds 5
```

`make_room` returns a `Move { was, now }` for each block that moved, in address order. To keep some blocks where they are, *pin* them by listing them in a third argument, `pinned`. The program stops if the region's size isn't the allocator's capacity, or if you ask for a negative size.

A *stretch* is one or more consecutive holes with no pinned block between them. Of those whose holes total at least the size, `make_room` takes the one with the fewest allocated bytes between its holes, or the lowest if they tie. Those blocks slide down, in order and with no gaps, so that its holes become one. Nothing moves if one hole is already enough, or if the size is 0. Empty blocks never move, and pinning one holds nothing back.

It fails with a `Refusal`, and changes nothing, in two cases. It reports the first that applies.
1. `:pin_not_allocated(block)` names the oldest pin that was freed or moved, or was never allocated. A pin needs the block's present offset, so a copy from before a move is refused.
2. `:too_large(largest)` gives the largest size that would have succeeded with those pins.

A moved block keeps its key, size and serial, but your copies of it and its plan still have the old offset. Nothing stops you from reading or writing the region there, so catch up first. `heap.locate(block)` takes any earlier copy, and returns the block as it is now, or none if it has been freed. Any number of workers can ask at once.

## Keep each allocator with its own blocks and region
Free, pin or locate a block, or fill its plan, only with the allocator that placed it, and always pass the same region. The package doesn't check this. A block from another allocator, an old copy of the allocator, or another buffer of the same size may be accepted, and data can then be lost with no warning.

## Speed
To run a benchmark, use `stet build bench/NAME.stet -o tmp/NAME && tmp/NAME`. `STET_CORES` sets the number of threads. These times are medians on a 4-core virtual machine, where they drift by a fifth or so.

bench/survey.stet maps a million tiles over 40 passes. Each pass after the first frees and requests about 700,000 of them, in no order, and fills 690 MB.

| A pass of the survey | 1 thread | 4 threads |
|-|-:|-:|
| `apply` | 112 ms | 37 ms |
| `plan.index()`, and a lookup for each request | 45 ms | 10 ms |
| `fill`'s lending, which mostly waits for memory | 105 ms | 30 ms |

The same lookups by `plan.block` take 59 ms on four threads. On the survey, the allocator keeps about 13 bytes for each block and 16 for each hole. A plan takes 32 for each block and 16 for each tail.

### Placing and freeing
bench/main.stet times `apply` on other loads.

| A million requests | 1 thread | 4 threads |
|-|-:|-:|
| Shuffled, into an empty region | 42 ms | 12 ms |
| Shuffled, with 750,000 scattered frees | 163 ms | 54 ms |
| The same, in groups of about 16 whose keys are far apart | 463 ms | 165 ms |
| With 430,000 frees, and room for only half | 172 ms | 50 ms |

bench/shapes.stet times tiny and unusual batches.
- Every batch goes over all the holes, which takes about 4 ms for 500,000 of them, so this package doesn't suit one request at a time.
- Keys are quickest if they're counters, or two numbers packed together by a power of two, such as a row and a column.
- Groups are quickest if their members are neighbors in key order. Those that each need more than a zone's 512 holes are packed on one thread.

### Looking up keys
bench/lookups.stet times lookups on 4 threads. The index's times count making it.

| Looking up a million keys | By the index | By the plan |
|-|-:|-:|
| A counter | 5 ms | 32 ms |
| Row times 2^32, plus column | 5 ms | 36 ms |
| Hashes | 6 ms | 31 ms |
| Row times 1,000,000, plus column | 37 ms | 82 ms |
| Three numbers, packed into 21 bits each | 34 ms | 85 ms |
| A counter, and one key of 1,000,000,000,000 | 47 ms | 37 ms |
| Row times 2^32, plus column, and one key of -1 | 38 ms | 36 ms |

So the index is five times faster for keys that are spread evenly, such as counters and hashes, and for two counters that are packed together by a power of two. It's about twice as fast for keys that come in other clusters. With even one key that's far from the rest, it gains nothing and may be slower, so use `plan.block`.

### The cost of a fill
`fill` first looks up every block in the allocator. That adds about 7% to the survey's filling, and a third or more where blocks average 64 bytes. It also fetches up to 16 KB of each block before it lends it, so it saves less than you'd expect to write only a block's start.

### The cost of making room
bench/room.stet times `make_room` among a million blocks in 1 GB.

| Making room | 1 thread | 4 threads |
|-|-:|-:|
| Closing 50,000 evenly spaced holes | 155 ms | 74 ms |
| Closing 530,000 scattered holes | 236 ms | 82 ms |
| For a megabyte, which moves 2,800 blocks | 12 ms | 7 ms |

A call that moves anything goes over all the blocks. It copies bytes through a buffer of at most 8 MB, and takes about 100 bytes for each moved block, of which 64 are its answer. Freeing 500,000 moved blocks then takes about 14 ms on 1 thread and 6 ms on 4, whether or not their workers have caught up.

## If your program has claims
**Any claim in your program, even one that has nothing to do with this package, makes `stet release` or `stet prove` prove the package again.** That takes 2 to 3 minutes on 4 cores, where a release with no claim takes seconds. Stet caches the proofs, so you pay once on each machine, and later releases take seconds again, even after you edit your code or your claims. You pay again whenever that cache is empty, as on every run of a CI that doesn't keep it, even if you commit proofs/found/. Expect to after an upgrade of the package or of Stet, too. `stet check` and `stet build` never pay it.

Your own claims can rely on those below. Cite `order_is_ignored` for arrival order, or `offsets_are_ignored` for earlier copies, as slow/relying.sh does.

## What's proved, and what's tested
### Proved
These hold for every allocator, every batch and every request for room.

Placing:
- **No two workers get the same byte.** A placed block overlaps no other in its plan, and none that's still allocated. It's inside the region, and is just as large as was asked.
- **Arrival order changes nothing.** The same allocator gives the same plan and the same holes, or the same rejection, for any order of the requests and the frees.
- **A group is placed wholly or deferred wholly.**
- **Nothing is lost.** Each request is either placed or deferred, and the plan has nothing else. A block stays allocated until it's freed, and each byte is in just one hole or one allocated block.
- **A request or a group is deferred only if no single hole that's left could hold it.**
- **The holes are tidy:** in address order and inside the region, and none is empty or touches another.
- **The tails are right.** They're just the holes that come right after one of the plan's blocks.

Freeing:
- **A worker needn't catch up to free its block.** Whatever offsets a batch gives for the allocated blocks that it frees, it gets the same plan and the same holes, or the same rejection.
- **A free releases just the bytes that its block has now.** They all go to the holes or to the batch's new blocks. Every other block stays where it is, and loses no byte. A freed block never counts as allocated again.
- **A batch is rejected just when it has one of [the three faults](#freeing-blocks), and then changes nothing.** The first that applies is reported, and names the block with the lowest serial, or the lowest key.

Finding and filling:
- **A lookup never returns another key's block.** `plan.block(key)` finds the key's block whenever the plan has one, and never panics. Any block that an index returns is that same block. Both give the offset where it was placed, even if it has since been moved or freed.
- **`locate` says where a block is now.** It finds one just when a block with that key, size and serial is allocated.
- **A fill is refused just when one of the plan's blocks has been freed or moved, or was never placed by that allocator.** The refusal names the one with the lowest key, and leaves the region as it was.

Making room:
- **Making room never loses or mixes data.** Every allocated block is still allocated, with its key, size and serial, and holds the same bytes. It's inside the region, and overlaps no other. No byte changes outside the moved blocks' new places.
- **Just the blocks in the cheapest stretch move,** or in the lowest if several tie, and never a pinned or an empty one. They keep their order, the stretch's holes become one, and the other holes stay as they were. The answer lists just those blocks, in address order.
- **Once room has been made for some requests' total, none of them is deferred,** if the next batch has just those requests and no frees.
- **Making room is refused just when a pin is out of date, or no stretch is enough.** A pin has to match an allocated block in every field, including its present offset. The refusal names the bad pin with the lowest serial, or else the largest size that would have succeeded. It leaves the allocator and the region as they were.

The claims are at the top of each public call, in bulk/allocator.stet and bulk/allocator/, apart from the index's in bulk/key_index.stet, the condition for lending in bulk/lending.stet, and the two lemmas in bulkalloc.stet. The lemmas behind them are in bulk/proofs/, and proofs/found/ saves the prover from repeating its longer searches.

### Where the proofs stop
- **Getting the same offsets on any number of threads is tested, not proved.** The proofs treat a parallel loop as its calls made one after another. That threads change nothing rests on Stet, whose parallel loops take only pure code. The proofs also rely on the claims of Stet's standard library.
- **The rules are about one allocator and its own region,** so it's up to you to [keep those together](#keep-each-allocator-with-its-own-blocks-and-region).
- **They're about calls that return.** It isn't proved that `apply`, `fill`, `make_room`, `locate` or an index always finishes, or never panics. The one loop that `stet add` says may not end, in `Everywhere.first_fit`, is proved to end.
- **`fill` is generic,** so its rule on refusals is only proved for your own writer if your release proves the claims again.

### Only tested
- `fill` lends each block its own bytes, once, and reports the right writer's failure. Stet itself never lends two threads the same byte, but which bytes each writer gets isn't proved. test/far_blocks.sh tries blocks past 4 GiB, and blocks larger than that.
- A refused fill calls no writer.
- A writer's failure never arrives as a refusal. tests/nested_fills.tests tries generated writers, and test/passing_on.sh wraps the call in several ways.
- An index misses no block, and `free_bytes()` is right.
- Each request gets the hole that's described above, and a group's number makes no difference to that. Plans, holes and rejections are compared with those of a plain sequential allocator, tests/plain.stet. The scripts in test/ compare three benchmarks' digests with those from before the allocator was tuned.
- No batch makes `apply` panic or hang. tests/audit.stet also checks the rules after each of many generated batches, and of bench/main.stet's.
- `make_room` and `locate` don't panic or hang, and the order of the pins changes nothing. tests/same_moves.tests compares moves, bytes, refusals and the frees of earlier copies with tests/plain.stet's, and test/far_blocks.sh moves blocks past 4 GiB.
- Real threads give the same answers. On 1, 2, 3 and 4 of them, test/threads.sh compares digests of plans, and test/faults.sh checks which rejection a batch with several faults gets, and which failure or refusal `fill` reports. On 1, 3 and 4, test/room.sh compares the moves and bytes in 1 GB, has all threads locate blocks at once, and frees up to a million earlier copies.
- A program that imports the package can be released. test/importing.sh releases the demo and this page's examples, and checks that each example prints what's shown. test/writers.sh releases many writers that stay inside their blocks, and one that doesn't, which stops when it runs. slow/relying.sh, which takes too long to run with the other scripts, releases a program that relies on the claims.

### Checked at run time
- `fill` and `make_room` check the size of the region, and `make_room` checks that the size that it's asked for isn't negative.
- Each writer is checked for staying inside its block, and for passing on a `StalePlan`.
- The package checks the indexes and arithmetic that aren't proved safe, which `stet add` counts, and five cases that shouldn't arise. A check that failed would panic, and not give a wrong plan.
- `apply` checks that std's parallel sort kept each group's members in key order, since that sort has no claim for it. If it hadn't, they'd be sorted again.
