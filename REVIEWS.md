# Reviews

## 2027-01-08, at ce2e25d
Two bugs, both in regions that have been full. Neither loses bytes or lets one handle reach another.

I added the package to a new program, and tried:
- 10,000 runs of 2,000 random calls against a model of my own, with clears, sweeps, failed edits and full regions. It checked the bytes, freed handles, merging, `is_sealed`, `searches` and `merges`.
- The edges of the region's size, the patience and a block's size, a full region of 4 GiB, and clears with 65,536 kinds.
- Millions of stores into an index with no room to grow, and sweeps of blocks from 0 bytes to 64 KiB.
- Keeping what `writable` or `bytes` returned across a `seal` or a `clear`, which the compiler refuses.
- README.md's first example, with `stet prove` and `stet prove deps`.

### Bug 1: a kind whose every block is a duplicate stops, because of an index that's all but empty
```stet
var heap = TwinHeap.new(16 << 20), notices = List<Handle>(), titles = List<Handle>()
notice = heap.add_kind()
title = heap.add_kind()
_ = heap.store(notice, "Ships in 2 days")  // This one is kept.
for n in 0..1_000_000 {  // The region is full after 85,655.
  notices.push(heap.store(notice, (n / 2).zero_pad(200)) catch _ { break })
  titles.push(heap.store(title, n.zero_pad(40)) catch _ { break })
}

for handle in notices { heap.free(handle) }
for handle in titles { heap.free(handle) }
for _ in 0..100_000 { _ = heap.store(notice, "Ships in 2 days") }
```
**The right answer:** the kind is still searched, and all 100,000 merge. SPEC.md has the heap stop looking "where sharing doesn't repay its cost", and here one entry would save 3,200,000 bytes in a region that's otherwise empty. That's what happens if the titles are freed first: the overhead is 72, and 1,238,000 bytes are in use at the end.

**What it did:** after the frees, the kind has one block and an overhead of 524,296. The next 1,024 stores all merge, and the kind then stops, at savings of 32,768 against 524,296. The other 98,976 each get a block, and 4,405,160 bytes are in use. Rule 3 holds to the letter, since the index does take that room. No sweep had run, so the owner's decision that a sweep never shrinks an index doesn't cover it. The kind stopped in all eight sizes that I tried, from 1 MiB to 256 MiB.

### Bug 2: small stores that all succeed take a minute, where 2 ms would do
```stet
var heap = TwinHeap.new(256 << 20), blocks = List<Handle>()
notice = heap.add_kind()
other = heap.add_kind()
for n in 0..12 { for _ in 0..10 { _ = heap.store(notice, "old {n}") } }
loop { blocks.push(heap.allocate(other, 240) catch _ { break }) }
for at in 0..blocks.size by 2 { heap.free(blocks[at]) }
for n in 0..10_000 { _ = heap.store(notice, "new {n}") }  // Time this line.
```
**The right answer:** a few milliseconds. README.md promises constant time on average, except for "a request that only the region's largest gaps could hold". These blocks have at most 8 bytes, any of half a million gaps would hold one, and 127 MB is free. The owner has accepted a slow `OutOfRoom`, but none of these calls fails.

**What it did:** the last line took 61 s, or 6 ms for each store. With 232 in place of 240 it took 1.9 ms, and ended with the same report. It takes an unlucky size, and a region with no longer gap.

### For the owner to decide
- **Should README.md still advise sweeping whenever `unindexed > 10_000`?** A sweep that leaves a kind stopped doesn't lower `unindexed`, so the test stays true. With that example after each store, 100,000 different blocks of 200 bytes ran 90,000 sweeps and took 7 minutes. A sweep that finds no room for its index has the same effect: the full 4 GiB region was left with 9,355,818 unindexed.
- **Is it enough that late repeats are only merged by a sweep?** With the default patience, 100,000 stores that went round 1,100 notices merged none, and wasted 21 MB until one. This is the first open question in NOTES.md.

The owner has already decided two other gaps that I saw: another heap's handle reads the wrong block, and chosen bytes are slow without a seed. NOTES.md also warns that two new blocks may keep replacing each other in a full index. Of 300 pairs that I tried, none went without merging.

## 2027-01-08, a second review, at 3682dae
No new bug. Five gaps that README.md or NOTES.md already names could hurt a user, and are below for the owner. The code hasn't changed since the review above, so its two bugs are still open.

I added the package to a new program, and tried what that review didn't:
- 2,000 runs of 40,000 random steps in a roomy region, with and without a seed. After each step, a model of my own foretold every figure of every report, including the index's size and the search at which a kind stops. It also foretold `holders`, sweeps and surveys, and what `revise` keeps.
- Five million different blocks, each stored twice, with no seed and with the lowest and highest. Each merged with its own twin.
- 15 million stores into an index with no room to grow, for each of eight patterns of sharing. They stayed under 200 ns each.
- Passing the heap's own bytes to `store`, `writable` and `revise`, which the compiler refuses. A `change` that prints, fails with a type of its own, or fails with another heap's `OutOfRoom` or `FreedHandle`. Carrying on with a copy of the heap.
- The importer's `stet run`, `stet test`, `stet prove` and `stet release`, the demo and the benchmark.
- The memory that a sweep borrows, from 100,000 to 2 million blocks. One sweep or survey stayed within about 10 MB of README.md's formula. Twenty sweeps in a row took the process up to 37% over it at a million blocks or so, and to twice it at 100,000.

### For the owner to decide, worst first
**1. May stores that all succeed take minutes, because of the order of earlier frees?**
```stet
var heap = TwinHeap.new(128 << 20), tables = List<Handle>()
title = heap.add_kind()
table = heap.add_kind()
for n in 0..1_000_000 {  // The region is full after 421,870.
  size = if n < 200_000 { 248 } else { 240 }
  _ = heap.store(title, "Shirt {n}") catch _ { break }
  tables.push(heap.store(table, n.zero_pad(size)) catch _ { break })
}

for handle in tables { heap.free(handle) }
for n in 0..200_000 { _ = heap.store(table, n.zero_pad(248)) }  // Time this line.
```
The last line puts back blocks that were just freed, with 110 MB free, and took 108 s. With `tables` freed in reverse it took 22 ms. At twice the size and counts, I gave up after 25 minutes, against 50 ms. Sizes of 408 and 400 are slow too, but 256 and 240 aren't, and nor were random sizes. README.md allows this, as "a request that only the region's largest gaps could hold". But the owner's decision was about slow refusals, and none of these calls fails. Unlike bug 2 above, no index is involved, since both kinds have stopped.

**2. Should a sweep of a full region make room for new handles?**
```stet
var heap = TwinHeap.new(16 << 20)
kind = heap.add_kind(patience: 1)
for n in 0..1_000_000 { _ = heap.store(kind, (n / 4).zero_pad(200)) catch _ { break } }
_ = heap.sweep(kind)  // It frees 11,840,256 bytes.
_ = heap.store(kind, "a")  // This fails with OutOfRoom.
```
The region is 70% free, and takes no new block of any size, or even a duplicate. A sweep frees no handles, and none of its gaps holds a page of 792 bytes. With pairs of 200 bytes in 256 MiB, 46 more stores succeeded, and then even an empty block was refused, with 126 MB free. Tens of 60 bytes and twenties of 15 ended the same way. This is within README.md's rule for `OutOfRoom`, but its section on sweeps only warns of a small index. The ticket for sweeps said that a full region is "when I need it most".

**3. Should a sweep be able to turn a kind that pays into one that stops?** In 64 MiB, store 100,000 different titles, resume the kind, and store five notices of 200 bytes in turn, 1,000 times in all. It saves 214,920 bytes for an index of 72, with 100,000 unindexed, so README.md's example would sweep it. The sweep frees nothing, says that the kind is searched, and raises the overhead to 2,097,160. Of 100,000 more notices, 1,024 merge and then the kind stops, and 27.1 MB is in use. Without the sweep they all merge, and 5.7 MB is. The ticket asked for every block to be indexed. But a stopped kind is weighed first and a searched one isn't, and a survey doesn't show the cost.

**4. Is it enough that two new blocks may never merge in the smallest index?** NOTES.md warns of this, and the review above didn't meet it. In 16 MiB, store six notices ten times each. Allocate blocks of 40 bytes of another kind until one is refused, and free every other one. Then store "Ships in 0 days" and "Ships in 1 days" by turns, 50,000 times in all. None merges, which wastes 1.6 MB, and the report says that the kind is worth searching, though it counts them as `left_out`. With an index of 12 blocks or more, the same pair soon merged.

**5. Is a sweep for each kind too slow, where there are many?** Each sweep reads every kind's handles, as README.md says. Sweeping all of a million blocks took 0.1 s in one kind, 17 s in 1,000 kinds and 87 s in 5,000.
