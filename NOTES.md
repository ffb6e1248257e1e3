# Notes

## Open questions about the spec
None.

## Rules that must always hold
1. No two workers get the same byte, and every block is inside the region and as large as was asked.
2. The same heap and the same batch give the same offsets, whatever the thread count or arrival order.
3. An indivisible group is placed wholly or deferred wholly.
4. A batch with a duplicate free is rejected, even if the two copies have different offsets, and a rejected batch changes nothing.
5. Nothing is lost: every request is either placed or deferred, and every byte is in one block or one hole.
6. A request or a group is deferred only if no single hole that's left could hold it.
7. A program that imports the package can be released, and a writer that stays inside its blocks doesn't stop that, unless rule 9 could be kept in no other way (see README.md on generic functions). If the program has no claim or `proved require` of its own to prove, its release doesn't prove the package again.
8. A fill only ever writes bytes of blocks that are allocated at that moment, and lends each to its own block's writer alone, anywhere in the region.
9. A fill's refusal names one of that plan's blocks, and means that no byte has changed. A writer's failure never arrives as one, however the call is wrapped. A refusal to make room changes nothing either.
10. Making room never loses or mixes soundings. Every allocated block holds the same bytes afterwards, inside the region, and shares none with another.
11. Only making room moves a block. It never moves a pinned or an empty one, and writes no byte outside the moved blocks' new places.
12. Once room has been made for the total of some requests, a batch of just those defers none.
13. The same heap, size and pins give the same moves and bytes, or the same refusal, on any number of threads and in any order of the pins.
14. A free releases just the bytes that its block has now, and never those of another block that has since been put where it was.
15. A worker that has missed some moves gets its block freed, and the batch gets the same plan and holes as if that worker had caught up.

## Other rules
- A deferred group isn't tried in another order, even if that would fit it.
- A group may span holes. A caller who needs one stretch of bytes makes one request.
- No request has priority when room is short.
- Blocks aren't tied to their allocator. One that matches an allocated block in every field is that block for a fill or a pin. For a free, it only has to match in key, size and serial.
- A free of a block that was freed earlier rejects the batch, even if its bytes have been handed out again, and so does a repeated key.
- A plan gets no private fields just to speed up its lookups.
- A batch with several faults reports the same one in any order: the oldest block that isn't allocated, or else the oldest that's freed twice, or else the lowest repeated key.
- A block that's freed twice is named at its present offset, whatever offsets its copies had, so that their order doesn't matter.
- Keys and group numbers only mean something within their batch. A later batch may reuse a key while its earlier block is still allocated.
- The allocator doesn't remember deferred requests. The caller submits them again.
- A group's number affects no offset, and a deferred group's empty members are deferred with it.
- If several of `fill`'s calls fail, the failure of the block at the lowest offset is the one reported. Empty blocks come before the rest, in key order. A `StalePlan` that a writer passes on only stops the program if it's that failure.
- A region whose size isn't the plan's capacity stops the program, even if the plan would have been refused. The capacity of the allocator that `fill` is given doesn't matter.
- A pin only lasts for the call that it's given to.
- Pins that were freed, moved or never placed are refused first, even for a size of 0, and the oldest is named, as for frees.
- A region whose size isn't the allocator's capacity stops the program, even if making room would have been refused. So does a negative size. A size that no region could hold is only refused.
- A refused pin or fill says that its block "was freed or moved, or was never allocated", whichever of those happened.
