# Reviews

## 2027-01-08, at 20c0894
**No bug found.**

### What was tried
- About 28,000 generated heaps of 8 batches each. Most were small, and the largest allowed 2 million requests. They had keys at both ends of Int, clustered and packed keys, sizes and capacities from 0 to 2^56, many equal sizes, scattered groups, frees at made-up offsets, and several faults at once.
  - Rejections were compared with tests/plain.stet's, and so were plans and moves in the smaller heaps. Each batch was also run in another order, with its groups renamed and its frees caught up.
  - Between batches came lookups, failing writers, stale fills, making room with repeated and reordered pins, and a check of every block's bytes.
  - 108 large heaps gave the same plans and moves on 1, 3 and 16 threads.
- 726 awkward loads of a million requests among a million holes, such as requests one byte too large for nearly every hole. The slowest `apply` took 0.8 s on 4 threads.
- Releasing importers: programs with no claims, another package, C and JavaScript libraries (built, not called), slow/relying.sh, and a program with a claim about a writer that can fail.

### For the owner to decide
Each of these was reproduced, and none breaks a stated rule. The first three follow a caller's mistake, and lose or mix soundings with no warning.
1. **Should blocks be tied to their allocator, now that a free's offset is ignored?** NOTES.md says they aren't, but that was settled when the offset had to match too. Heap A places keys 1 and 2, of 10 and 20 bytes, and heap B places them with 50 and 20. B accepts a free of A's key 2, at offset 10. It frees its own key 2, at 50, and gives those bytes to the next request. Two heaps that serve the same tiles will often agree in key, size and serial.
2. **Should an old copy of the heap, or the wrong region, be caught?** In 4 bytes, place key 1, copy the heap, free key 1, and place and fill key 2. Filling the first plan against the copy overwrites key 2. Likewise `make_room` accepts any buffer of the right size. The blocks then move and their real bytes don't, so key 2 read what key 1 had left behind.
3. **Is it enough that a reader has to remember `locate`?** After a move, reading at the offset in a block's first copy gave the bytes of a later block. README.md's example catches up first.
4. **Should a moved block be fillable?** If a writer fails and room is made before the retry, one moved block makes the whole plan unfillable. The refusal says that the block "isn't allocated", though it is, somewhere else. The caller can only `locate` it and write the region by hand.
5. **Is the greedy packing still acceptable?** With holes of 1,000 and 100 bytes, a group of 100 and then 1,000 is deferred. Of a million requests that exactly match a million holes, 7% to 18% were deferred, depending on whether their sizes rose or fell. NOTES.md and README.md accept this, and making room does get that group placed.

## 2027-01-09, at 47fc845
**One bug found.** No wrong answer, lost sounding or panic was seen.

### Bug: some correct writers stop an importing program from building
Add the package to a new project by `stet add`, and put this in src/main.stet:

```stet
import local/bulkalloc { Allocator, Request }

fn main() {
  var heap = Allocator.new(4), region = List.filled(4, u8(0))
  plan = heap.apply([Request { key: 1, size: 2 }, Request { key: 2, size: 2 }])
  plan.fill(heap, edit region, (block, edit bytes) => {
    for i in 0..block.size { bytes[i] = u8(block.key) }
  })

  Console.print("{region.map(byte => Int(byte))}")
}
```

**The right answer** is a release that prints `[1, 1, 2, 2]`, as `stet run` does. NOTES.md's rule 7 says that a program that imports the package can be released. `fill` lends each block its own bytes, so this writer is in range for any block at all, even an empty one.

**What happened.** `stet check`, `stet build` and `stet release` all fail at `bytes[i]`, and nothing is built: "This index may be out of range where a package runs it. It fails whenever this line runs."

With two blocks of 8 bytes, these writers also run correctly and can't be released:
- A closure that writes a header if there's room: `if block.size >= 4 { bytes.store_le32(0, u32(block.key)) }`.
- A closure that does `bytes[0] = …`, `bytes[bytes.size - 1] = …`, `bytes[..4].fill(…)` or `bytes.store_le32(0, …)`.
- A named function that begins with `require bytes.size >= 4`.

The same loop releases with `bytes.size` in place of `block.size`, or in a named function. Neither the error nor README.md says so.

### What was tried
This looked where the last review didn't. Apart from that bug, all of it passed.
- **Long lives.** Heaps that were short of room ran for up to 100,000 batches, with README.md's routine for making room, pins, lasting blocks and frees of first copies only. They were audited about 50 times each, with every block's bytes, and ended as one hole.
- **Huge batches.** Three passes of 2 million requests in 16 shapes, and of 36 million in four, with the index, fills and making room. The slowest `apply` took 3.9 s on 4 threads.
- **Awkward fills and moves.** A million blocks, with one of 2 GB, nearly all empty, or half of them pinned twice. No call took over 0.14 s.
- **Several allocators at once,** inside parallel loops, in tasks on all cores, and inside another's writer. They gave the same answers as they did one at a time.
- **Writers that fail or panic,** on 1, 4 and 64 threads. The lowest block's failure was reported, every block below it was written once, and the package still worked after a panic in `tasks.isolated`.
- **Hosts and builds.** A library that imports the package gave the same answers from C and Python, on several host threads and after a fork. Plain, `--dev`, `--min` and `--no-avx512` builds agreed too. JavaScript still hasn't been called.

### For the owner to decide
Each of these was reproduced. They're in addition to the last review's five.
1. **Should a writer be able to pass on another fill's `StalePlan`?** A writer divided its tile with an allocator of its own, and its inner fill was refused. The outer `fill` then failed with that `StalePlan`, naming a block that isn't in its plan, after another tile had been written. README.md says that a refusal changes no byte. The compiler rejects a `catch StalePlan` on such a call, but not on a function that wraps it.
2. **Is it acceptable that any claim in an importer proves the whole package again?** One claim about doubling a byte made the next release take 140 s, where it had taken seconds. NOTES.md allows that, but README.md only warns those whose claims rely on the package's.
3. **Should README.md say which keys the index is five times faster for?** It was for counters, hashes, and rows packed with columns. With keys of `row * 1_000_000 + column` it was twice as fast. With one outlying key among a million, making it and looking up every key took 51 ms, and `plan.block` took 30.
