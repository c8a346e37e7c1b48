# Reviews

## 2027-01-08, at ce2e25d
Two bugs, both in regions that have been full. Neither loses bytes or lets one handle reach another.

I added the package to a new program, and tried:
- 10,000 runs of 2,000 random calls against a model of my own, with clears, sweeps, failed edits and full regions. It checked the bytes, freed handles, merging, `is_sealed`, `searches` and `merges`.
- The edges of the region's size, the patience and a block's size, a full region of 4 GiB, and clears with 65,536 kinds.
- Millions of stores into an index with no room to grow, and sweeps of blocks from 0 bytes to 64 KiB.
- Keeping what `writable` or `bytes` returned across a `seal` or a `clear`, which the compiler refuses.
- README.md's first example, with `stet prove` and `stet prove deps`.

### Bug 1: a kind whose every block is a duplicate stops, because of an index that's all but empty
```stet
var heap = TwinHeap.new(16 << 20), notices = List<Handle>(), titles = List<Handle>()
notice = heap.add_kind()
title = heap.add_kind()
_ = heap.store(notice, "Ships in 2 days")  // This one is kept.
for n in 0..1_000_000 {  // The region is full after 85,655.
  notices.push(heap.store(notice, (n / 2).zero_pad(200)) catch _ { break })
  titles.push(heap.store(title, n.zero_pad(40)) catch _ { break })
}

for handle in notices { heap.free(handle) }
for handle in titles { heap.free(handle) }
for _ in 0..100_000 { _ = heap.store(notice, "Ships in 2 days") }
```
**The right answer:** the kind is still searched, and all 100,000 merge. SPEC.md has the heap stop looking "where sharing doesn't repay its cost", and here one entry would save 3,200,000 bytes in a region that's otherwise empty. That's what happens if the titles are freed first: the overhead is 72, and 1,238,000 bytes are in use at the end.

**What it did:** after the frees, the kind has one block and an overhead of 524,296. The next 1,024 stores all merge, and the kind then stops, at savings of 32,768 against 524,296. The other 98,976 each get a block, and 4,405,160 bytes are in use. Rule 3 holds to the letter, since the index does take that room. No sweep had run, so the owner's decision that a sweep never shrinks an index doesn't cover it. The kind stopped in all eight sizes that I tried, from 1 MiB to 256 MiB.

### Bug 2: small stores that all succeed take a minute, where 2 ms would do
```stet
var heap = TwinHeap.new(256 << 20), blocks = List<Handle>()
notice = heap.add_kind()
other = heap.add_kind()
for n in 0..12 { for _ in 0..10 { _ = heap.store(notice, "old {n}") } }
loop { blocks.push(heap.allocate(other, 240) catch _ { break }) }
for at in 0..blocks.size by 2 { heap.free(blocks[at]) }
for n in 0..10_000 { _ = heap.store(notice, "new {n}") }  // Time this line.
```
**The right answer:** a few milliseconds. README.md promises constant time on average, except for "a request that only the region's largest gaps could hold". These blocks have at most 8 bytes, any of half a million gaps would hold one, and 127 MB is free. The owner has accepted a slow `OutOfRoom`, but none of these calls fails.

**What it did:** the last line took 61 s, or 6 ms for each store. With 232 in place of 240 it took 1.9 ms, and ended with the same report. It takes an unlucky size, and a region with no longer gap.

### For the owner to decide
- **Should README.md still advise sweeping whenever `unindexed > 10_000`?** A sweep that leaves a kind stopped doesn't lower `unindexed`, so the test stays true. With that example after each store, 100,000 different blocks of 200 bytes ran 90,000 sweeps and took 7 minutes. A sweep that finds no room for its index has the same effect: the full 4 GiB region was left with 9,355,818 unindexed.
- **Is it enough that late repeats are only merged by a sweep?** With the default patience, 100,000 stores that went round 1,100 notices merged none, and wasted 21 MB until one. This is the first open question in NOTES.md.

The owner has already decided two other gaps that I saw: another heap's handle reads the wrong block, and chosen bytes are slow without a seed. NOTES.md also warns that two new blocks may keep replacing each other in a full index. Of 300 pairs that I tried, none went without merging.
