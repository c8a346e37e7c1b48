# Notes

## Open questions
SPEC.md is a brief, so these were decided here.
- **How soon does a kind stop?** Every kind starts out behind, since its first block costs an index and saves nothing. So it stops only once its savings have been below its overhead after each of 1,024 searches in a row. The caller can choose another number for each kind.
- **Are savings counted over all time?** No. Both sides are bytes of the region right now, so a duplicate that was freed no longer counts. The time spent hashing isn't weighed.
- **Do equal blocks of different kinds merge?** No. Each kind has an index of its own, so that its overhead is exact and comes back when it stops.
- **What is a failed edit?** Both one that finds no room for its copy, and one that the caller's own code gives up halfway.
- **What if an index has no room to grow?** A kind that pays mustn't stop being indexed, so each new block takes the place of a little-shared older one. If all those near it are shared, two new blocks that arrive by turns can keep replacing each other, and not merge. Keeping every old block findable as well would take an index that doesn't need one run of bytes.
- **Should a heap refuse another heap's handle?** It doesn't, and it often takes it for one of its own. Refusing would need an identity for each heap, either from the caller or from the Random port.
- **Should a heap resist colliding bytes by default?** It only does if it's given a secret seed. Drawing one itself would need the Random port, and would make `store` up to half as slow again.
- **May a refusal be slow?** Today `OutOfRoom` is exact, at the price of looking through every gap of about the right size. Giving up after a few would take constant time, but refuse some blocks that fit.
- **May a call be refused when its block and its page of handles would each fit?** Today it can be, since the block is placed first and may take the only gap that fits the page. With gaps of 776 and 792 bytes, a block of 8 bytes can be refused. Placing the larger one first would make room for up to 64 more handles.

## Rules that must always hold
1. Editing or freeing through one handle never changes what another reads.
2. Blocks merge only after their bytes compare equal.
3. A kind stops being indexed only when its measured savings fall below its overhead.
4. A failed edit leaves the sharing intact.
5. A freed handle never reaches a block again.
6. No room is lost: once every block is freed, the whole region can be used again.

## Other rules
- `resume` does nothing to a kind that's still searched.
- A `store` that fails isn't counted as a search.
- Passing a kind that this heap never made is the caller's mistake. It panics if `has_kind` is false for it.
