# Notes

## Open questions about the spec
- **Should a group wait when another arrangement would fit it?** Packing is greedy, and never goes back. With a hole of 1,000 bytes followed by a thousand of 100, a group of 100 and then 1,000 bytes is deferred until the heap changes, since its first member takes the large hole. Trying a deferred group again, largest member first, would place more, but would take longer and change offsets.
- **Should a block be tied to its allocator?** It isn't, so one from another allocator is accepted if all its fields match a block that's allocated here, and frees that block from under its owner. Two allocators that got the same batches have matching blocks. Refusing them would take an id from the caller, kept in every block.
- **Must an indivisible group be contiguous?** The spec only says "placed wholly or deferred wholly", so its members may land in different holes. A caller who needs one stretch of bytes makes one request.
- **Is a free of a block that an earlier batch freed a "duplicate free"?** It's rejected too, as `:not_allocated`, even if those bytes have been handed out again since.
- **What if two requests have the same key?** Only their arrival order could tell them apart, so the batch is rejected.
- **Who wins when there isn't room for everyone?** The spec names no priority, and none is promised, except that the outcome is always the same.

## Rules that must always hold
1. No two workers get the same byte, and every block is inside the region and as large as was asked.
2. The same heap and the same batch give the same offsets, whatever the thread count or arrival order.
3. An indivisible group is placed wholly or deferred wholly.
4. A batch with a duplicate free is rejected, and a rejected batch changes nothing.
5. Nothing is lost: every request is either placed or deferred, and every byte is in one block or one hole.
6. A request or a group is deferred only if no single hole that's left could hold it.
7. A program that imports the package can be released, and only proves the package again if its own claims rely on it.
8. A fill only ever writes bytes of blocks that are allocated at that moment, and lends each to its own block's writer alone, anywhere in the region.
9. A refused fill changes nothing.

## Other rules
- A batch with several faults reports the same one in any order: the oldest block that isn't allocated, or else the oldest that's freed twice, or else the lowest repeated key.
- Keys and group numbers only mean something within their batch. A later batch may reuse a key while its earlier block is still allocated.
- The allocator doesn't remember deferred requests. The caller submits them again.
- A group's number affects no offset, and a deferred group's empty members are deferred with it.
- If several of `fill`'s calls fail, the failure of the block at the lowest offset is the one reported. Empty blocks come before the rest, in key order.
- A region whose size isn't the plan's capacity stops the program, even if the plan would have been refused. The capacity of the allocator that `fill` is given doesn't matter.
