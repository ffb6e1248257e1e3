# Notes

## Open questions about the spec
None.

## Rules that must always hold
1. No two workers get the same byte, and every block is inside the region and as large as was asked.
2. The same call on the same heap gives the same answer, and leaves the same holes and bytes. The number of threads makes no difference, and nor does the order of the requests, frees or pins, or whether a worker caught up with its block's moves before freeing it.
3. An indivisible group is placed wholly or deferred wholly.
4. A batch with a duplicate free is rejected, even if the two copies have different offsets.
5. A rejected batch, a refused fill and a refusal to make room all change nothing.
6. Nothing is lost: every request is either placed or deferred, and every byte is in one block or one hole.
7. A request or a group is deferred only if no single hole that's left could hold it. Once room has been made for the total of some requests, a batch of just those defers none.
8. A free releases just the bytes that its block has now, and never those of another block that has since been put where it was.
9. A fill only ever writes bytes of blocks that are allocated at that moment, and lends each to its own block's writer alone, anywhere in the region.
10. A fill's refusal names one of that plan's blocks. A writer's failure never arrives as a refusal, however the call is wrapped.
11. Making room never loses or mixes soundings. Every allocated block holds the same bytes afterwards, inside the region, and shares none with another.
12. Only making room moves a block. It never moves a pinned or an empty one, and writes no byte outside the moved blocks' new places.
13. A program that imports the package can be released, and a writer that stays inside its blocks doesn't stop that, unless rule 10 could be kept in no other way (see README.md on generic functions). If the program has no claim or `proved require` of its own to prove, its release doesn't prove the package again.

## Other rules
- A block that matches an allocated one in every field is that block for a fill or a pin, whichever allocator placed it.
- A deferred group's empty members are deferred with it.
- A `StalePlan` that a writer passes on only stops the program if it's the failure that `fill` would have reported.
- A region of the wrong size stops the program, even if the call would have been refused. The capacity of the allocator that `fill` is given doesn't matter.
- Asking for more room than any region could hold is only refused, and doesn't stop the program.
- A pin only lasts for the call that it's given to. One that's out of date is refused even for a size of 0.
- A refused pin or fill says that its block "was freed or moved, or was never allocated", whichever of those happened.
