# Notes

## Open questions
SPEC.md is a brief, so these were decided here.
- **How soon does a kind stop?** Every kind starts out behind, since its first block costs an index and saves nothing. So it stops only once its savings have been below its overhead after each of 1,024 searches in a row. The caller can choose another number for each kind.
- **Are savings counted over all time?** No. Both sides are bytes of the region right now, so a duplicate that was freed no longer counts. The time spent hashing isn't weighed.
- **Do equal blocks of different kinds merge?** No. Each kind has an index of its own, so that its overhead is exact and comes back when it stops.
- **What is a failed edit?** Both one that finds no room for its copy, and one that the caller's own code gives up halfway.
- **What if an index has no room to grow?** A kind that pays mustn't stop being indexed, so each new block takes the place of a little-shared older one.

## Rules that must always hold
1. Editing or freeing through one handle never changes what another reads.
2. Blocks merge only after their bytes compare equal.
3. A kind stops being indexed only when its measured savings fall below its overhead.
4. A failed edit leaves the sharing intact.
5. A freed handle never reaches a block again, whether it was freed by itself or by clearing.
6. No room is lost: once every block is freed, the whole region can be used again.
7. A sweep never changes what any handle reads, and afterward no two sealed blocks of that kind have equal bytes.
8. A survey changes nothing, and says exactly what a sweep would then return.
9. After clearing, no block is left, and all of a new heap's room is free, in one run.
10. After clearing, each kind is searched, weighed and reported exactly as a newly added kind with the same patience would be.
11. If a kind has an index that its savings cover, they still cover it after a sweep.
12. No kind is stopped by an index that's an eighth full or less, while a smaller one would fit.

## Other rules
- `resume` does nothing to a kind that's still searched.
- Before a kind is weighed, an index that's an eighth full or less moves to the smallest table that holds its blocks, if there's room for that.
- A `store` that fails isn't counted as a search.
- Passing a kind that this heap never made is the caller's mistake. It panics if `has_kind` is false for it.
- A sweep merges all of a kind's equal sealed blocks, even if the kind has stopped or the region is full. It can't fail, it isn't counted as a search, and the heap never starts one by itself.
- A sweep has a stopped kind searched again, with all of its patience, if it has sealed blocks and its savings are at least the room that an index of them all would take. A kind that's still searched keeps the patience that it had left.
- After a sweep, a searched kind's index holds all of its sealed blocks, or as many as there's room for. But if the savings cover the index that it had, and wouldn't cover one of them all, the index keeps its size and holds the most shared. The others are added to `left_out`.
- The room that a sweep frees takes new blocks no larger than those that it freed, along with their handles. README.md gives the limits.
- A page of handles is only split if no run would hold a whole one, and only grows once every slot is taken.
- A report's `unindexed` is the number of the kind's sealed blocks that aren't in its index right now.
- Clearing frees every handle, and keeps the region, the seed and the kinds. It can't fail, it borrows no memory, its time depends only on the number of kinds, and it needn't wipe the old bytes. The heap never clears itself.
- The owner has decided that another heap's handle is the caller's mistake. A heap needn't refuse one.
- The owner has decided that resisting colliding bytes takes a secret seed. A heap doesn't draw one itself.
- The owner has decided that `OutOfRoom` is exact, even where that's slow. But a call that succeeds mustn't slow down with the number of gaps of up to 4 KiB.
- The owner has decided that a block is placed before its page of handles. So it may take the only gap that fits the page, and be refused though each would fit.
- The owner has decided that a sweep keeps the most shared blocks in an index that has no room for them all.
- The owner has decided that a sweep never shrinks an index.
- The owner has decided that each sweep counts what it leaves out, even the blocks that were counted before.
- The owner has decided that repeats which begin after a kind has stopped are only merged by a sweep, or after resuming.
- The owner has decided that two new blocks may keep replacing each other in an index that can't grow, and so not merge.
- The owner has decided that each sweep reads the handles of every kind.
