# A map of bulk/

Each public call is in allocator.stet or one of its parts in allocator/, along with its claims. The other files are the steps that those calls take, and each begins by saying what it does.

## A batch
`apply` is in allocator/applying.stet. It changes nothing until the first three steps have passed.

| Step | Where |
|-|-|
| 1. Check the frees against the *ledger* of allocated blocks, and mark them | ledger.stet, ledger/marking.stet |
| 2. Sort the freed bytes by address, and merge them into a new list of holes | by_address.stet, holes.stet |
| 3. Sort the requests by key, and sum up neighbors as *sections*, each a *piece* and its group | batch.stet, by_key.stet, slots.stet, pieces.stet |
| 4. Drop the marked blocks from the ledger | ledger/marking.stet |
| 5. Put the pieces in a *line*, with each group at its lowest key | queue.stet |
| 6. Deal each *zone* of holes a *portion* of the line | placing.stet, zones.stet |
| 7. Pack each portion as *runs* of touching blocks, in the first hole with *room* | packing.stet, runs.stet, rooms.stet, first_fit.stet |
| 8. Give each block its offset from its run's | offsets.stet |
| 9. Take out the deferred requests, which leaves the plan | gaps.stet, batch.stet |
| 10. Add the new blocks to the ledger | ledger.stet, pages.stet, records.stet |

The plan is in allocator/plan.stet. It finds a key's block by guessing.stet, and its index by key_index.stet.

## A fill
`fill` is in allocator/filling.stet.

| Step | Where |
|-|-|
| 1. Check that each of the plan's blocks is still in place | ledger.stet |
| 2. Sort the blocks by address, as runs | lending.stet, runs.stet, by_address.stet |
| 3. Call the writer on the empty blocks, and then on the rest | lending.stet |
| 4. Stop the program if the writer's failure is a `StalePlan` | allocator/passing_on.stet |

## Making room
`make_room` is in allocator/making_room.stet.

| Step | Where |
|-|-|
| 1. Check that each pin is still in place | ledger.stet |
| 2. Choose the cheapest *stretch* of holes | choosing.stet |
| 3. *Slide* down the bytes between those holes | sliding.stet |
| 4. Give the moved blocks their new offsets, and make the holes one | ledger.stet, pages.stet, records.stet |

## What they share
- `Block` is in ledger/blocks.stet, `Request` in batch.stet and `Span` in holes.stet. The failures and their words are in allocator/failures.stet.
- scan.stet has the parallel prefix sums. piles.stet has the first half of each parallel sort, which groups items into *buckets*.
- bits.stet, lines.stet and spending.stet have terms and lemmas that several proofs use, and proofs/ has those that belong to one module. None of those files is in a built program.

A .tests file here tests the module that it's named for. The tests of the public calls are in tests/, by subject, and the scripts in test/ try real threads and importing programs.
