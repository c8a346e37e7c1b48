# Notes

## Open questions
SPEC.md is a brief, so these were decided here.
- **How soon does a kind stop?** Every kind starts out behind, since its first block costs an index and saves nothing. So it stops only once its savings have been below its overhead after each of 1,024 searches in a row. The caller can choose another number for each kind.
- **Are savings counted over all time?** No. Both sides are bytes of the region right now, so a duplicate that was freed no longer counts. The time spent hashing isn't weighed.
- **Do equal blocks of different kinds merge?** No. Each kind has an index of its own, so that its overhead is exact and comes back when it stops.
- **What is a failed edit?** Both one that finds no room for its copy, and one that the caller's own code gives up halfway.

## Rules that must always hold
1. Editing or freeing through one handle never changes what another reads.
2. Blocks merge only after their bytes compare equal.
3. A kind stops being indexed only when its measured savings fall below its overhead.
4. A failed edit leaves the sharing intact.
5. A freed handle never reaches a block again.
6. No room is lost: once every block is freed, the whole region can be used again.

## Other rules
- `resume` does nothing to a kind that's still searched.
- A `store` that fails isn't counted as a search.
- A new block is placed before its page of handles. So a call that needs both can be refused if the block takes the only gap that the page would fit in.
- Passing a kind that this heap never made is the caller's mistake. It panics if `has_kind` is false for it.
