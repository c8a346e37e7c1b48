# Notes

## Rules that must always hold
1. Editing or freeing through one handle never changes what another reads, and a sweep never changes what any handle reads.
2. Blocks merge only after their bytes compare equal.
3. A kind stops being indexed only when its measured savings fall below its overhead, and never because of an index that's an eighth full or less while a smaller one would fit.
4. A failed edit leaves the sharing intact, whether it found no room for its copy or the caller's own code gave up halfway.
5. A freed handle never reaches a block again, whether it was freed by itself or by clearing.
6. No room is lost. Once every block is freed, one by one or by clearing, no block is left and all of a new heap's room is free, in one run.
7. After a sweep, no two sealed blocks of that kind have equal bytes, and savings that covered the kind's index still cover it.
8. A survey changes nothing, and says exactly what a sweep would then return.
9. After clearing, each kind is searched, weighed and reported exactly as a newly added kind with the same patience would be.

## Other rules
SPEC.md and README.md give the rest.

### Searching and stopping
- `resume` does nothing to a kind that's still searched.
- Neither a sweep nor a `store` that fails is counted as a search, and the time spent hashing isn't weighed against a kind.
- Before a kind is weighed, an index that's an eighth full or less moves to the smallest table that holds its blocks, if there's room for that.
- An index that can't grow gives up the least shared of eight blocks near the new one. So two new blocks may keep replacing each other there, and not merge.
- A new block only goes without a place if its searched kind has no index, and there's no run of 72 bytes to start one in.

### Sweeping and clearing
- A sweep has a stopped kind searched again, with all of its patience, if it has sealed blocks and its savings are at least the room that an index of them all would take. A kind that's still searched keeps the patience that it had left.
- After a sweep, a searched kind's index holds all of its sealed blocks, or as many as there's room for, and is never smaller than it was. But if the savings cover the index that it had, and wouldn't cover one of them all, it keeps its size.
- A sweep indexes the most shared blocks first, and adds the others to `left_out`, even those that were counted before.
- Clearing keeps the region, the seed and the kinds, and borrows no memory. The heap never clears itself.

### Room
- The handles only take more room once every slot is in use. If no run would hold a whole page, it's split into a head of 56 bytes and up to eight rows of 104. A page's room comes back with its last handle.
- A block is placed before its page of handles. So it may take the only gap that fits the page, and be refused though each would fit.
- The last two gaps that a sweep leaves may go unused, since a block, a head and a row may each need one.
- `OutOfRoom` is exact, even where that's slow. But a call that succeeds mustn't slow down with the number of gaps of up to 4 KiB.

### The caller's code
- Passing a kind for which `has_kind` is false panics.
- `revise` passes on whatever `change` fails with, which may be another heap's `OutOfRoom` or `FreedHandle`.
