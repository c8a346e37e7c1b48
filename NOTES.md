# Notes

## Rules that must always hold
1. Editing or freeing through one handle never changes what another reads, and a sweep never changes what any handle reads.
2. Blocks merge only after their bytes compare equal.
3. A kind stops being indexed only when its measured savings fall below its overhead, and never because of an index that's an eighth full or less while a smaller one would fit.
4. A failed edit leaves the sharing intact, whether it found no room for its copy or the caller's own code gave up halfway.
5. A freed handle never reaches a block again, whether it was freed by itself or by clearing.
6. No room is lost. Once every block is freed, one by one or by clearing, no block is left and all of a new heap's room is free, in one run.
7. After a sweep, no two sealed blocks of that kind have equal bytes, and savings that covered the kind's index still cover it.
8. A survey changes nothing, and says exactly what a sweep would then return.
9. After clearing, each kind is searched, weighed and reported exactly as a newly added kind with the same patience would be.

## Other rules
SPEC.md and README.md give the rest.
- Passing a kind that this heap never made is the caller's mistake. It panics if `has_kind` is false for it.
- `resume` does nothing to a kind that's still searched.
- A `store` that fails isn't counted as a search, and the time spent hashing isn't weighed against a kind.
- Before a kind is weighed, an index that's an eighth full or less moves to the smallest table that holds its blocks, if there's room for that.
- A sweep never shrinks an index.
- Each sweep adds what it leaves out to `left_out`, even the blocks that were counted before.
- The handles only take more room once every slot is in use.
- A block is placed before its page of handles. So it may take the only gap that fits the page, and be refused though each would fit.
