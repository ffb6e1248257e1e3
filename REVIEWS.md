# Reviews

## 2027-01-08, at 20c0894
**No bug found.**

### What was tried
- About 28,000 generated heaps of 8 batches each. Most were small, and the largest allowed 2 million requests. They had keys at both ends of Int, clustered and packed keys, sizes and capacities from 0 to 2^56, many equal sizes, scattered groups, frees at made-up offsets, and several faults at once.
  - Rejections were compared with tests/plain.stet's, and so were plans and moves in the smaller heaps. Each batch was also run in another order, with its groups renamed and its frees caught up.
  - Between batches came lookups, failing writers, stale fills, making room with repeated and reordered pins, and a check of every block's bytes.
  - 108 large heaps gave the same plans and moves on 1, 3 and 16 threads.
- 726 awkward loads of a million requests among a million holes, such as requests one byte too large for nearly every hole. The slowest `apply` took 0.8 s on 4 threads.
- Releasing importers: programs with no claims, another package, C and JavaScript libraries (built, not called), slow/relying.sh, and a program with a claim about a writer that can fail.

### For the owner to decide
Each of these was reproduced, and none breaks a stated rule. The first three follow a caller's mistake, and lose or mix soundings with no warning.
1. **Should blocks be tied to their allocator, now that a free's offset is ignored?** NOTES.md says they aren't, but that was settled when the offset had to match too. Heap A places keys 1 and 2, of 10 and 20 bytes, and heap B places them with 50 and 20. B accepts a free of A's key 2, at offset 10. It frees its own key 2, at 50, and gives those bytes to the next request. Two heaps that serve the same tiles will often agree in key, size and serial.
2. **Should an old copy of the heap, or the wrong region, be caught?** In 4 bytes, place key 1, copy the heap, free key 1, and place and fill key 2. Filling the first plan against the copy overwrites key 2. Likewise `make_room` accepts any buffer of the right size. The blocks then move and their real bytes don't, so key 2 read what key 1 had left behind.
3. **Is it enough that a reader has to remember `locate`?** After a move, reading at the offset in a block's first copy gave the bytes of a later block. README.md's example catches up first.
4. **Should a moved block be fillable?** If a writer fails and room is made before the retry, one moved block makes the whole plan unfillable. The refusal says that the block "isn't allocated", though it is, somewhere else. The caller can only `locate` it and write the region by hand.
5. **Is the greedy packing still acceptable?** With holes of 1,000 and 100 bytes, a group of 100 and then 1,000 is deferred. Of a million requests that exactly match a million holes, 7% to 18% were deferred, depending on whether their sizes rose or fell. NOTES.md and README.md accept this, and making room does get that group placed.
