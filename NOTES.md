# Notes

## Open questions about the spec
None.

## Rules that must always hold
1. No two workers get the same byte, and every block is inside the region and as large as was asked.
2. The same heap and the same batch give the same offsets, whatever the thread count or arrival order.
3. An indivisible group is placed wholly or deferred wholly.
4. A batch with a duplicate free is rejected, and a rejected batch changes nothing.
5. Nothing is lost: every request is either placed or deferred, and every byte is in one block or one hole.
6. A request or a group is deferred only if no single hole that's left could hold it.
7. A program that imports the package can be released, and only proves the package again if its own claims rely on it.
8. A fill only ever writes bytes of blocks that are allocated at that moment, and lends each to its own block's writer alone, anywhere in the region.
9. A refused fill changes nothing.

## Other rules
- A deferred group isn't tried in another order, even if that would fit it.
- A group may span holes. A caller who needs one stretch of bytes makes one request.
- No request has priority when room is short.
- Blocks aren't tied to their allocator. One that matches an allocated block in every field is that block, for a fill as for a free.
- A free of a block that was freed earlier rejects the batch, even if its bytes have been handed out again, and so does a repeated key.
- A plan gets no private fields just to speed up its lookups.
- A batch with several faults reports the same one in any order: the oldest block that isn't allocated, or else the oldest that's freed twice, or else the lowest repeated key.
- Keys and group numbers only mean something within their batch. A later batch may reuse a key while its earlier block is still allocated.
- The allocator doesn't remember deferred requests. The caller submits them again.
- A group's number affects no offset, and a deferred group's empty members are deferred with it.
- If several of `fill`'s calls fail, the failure of the block at the lowest offset is the one reported. Empty blocks come before the rest, in key order.
- A region whose size isn't the plan's capacity stops the program, even if the plan would have been refused. The capacity of the allocator that `fill` is given doesn't matter.
