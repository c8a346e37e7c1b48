# twinheap
An allocator that keeps one copy of equal blocks, for data such as a long shopping listing that repeats the same notices thousands of times. Allocate a block, fill it and seal it. If a sealed block of its kind has the same bytes, the two handles share that one until either is edited. Blocks, handles and indexes all live in one region, whose size you choose, from 1 KiB to 4 GiB.

Add it with `stet add DIR shop/twinheap`, where DIR is this folder.

```stet
import shop/twinheap { TwinHeap }

fn main() {
  var heap = TwinHeap.new(1 << 20)
  notices = heap.add_kind()

  first = heap.allocate(notices, 15)
  heap.writable(first).copy_from("Ships in 2 days")
  heap.seal(first)

  second = heap.store(notices, "Ships in 2 days")  // This is those three steps in one.
  Console.print("{heap.report(notices).balance.saved} bytes saved")  // 32 bytes saved

  edit bytes = heap.writable(second)  // It's shared, so it's copied first.
  bytes[9] = '5'
  heap.seal(second)
  Console.print(heap.bytes(first).utf8_lossy())  // Ships in 2 days
  Console.print(heap.bytes(second).utf8_lossy())  // Ships in 5 days

  heap.free(first)
  heap.free(second)
}
```

demo/main.stet keeps a listing of 10,000 products, and has a sweep rescue another. Build it with `stet build demo/main.stet -o tmp/demo`.

| Call | What it does |
|-|-|
| `add_kind(patience)` | Adds a kind of block, with an index of its own. There can be 65,536. |
| `allocate(kind, size)` | Returns a handle to an unsealed block of zeros. |
| `writable(handle)` | Unseals the block, and returns its bytes to change in place. It needs room only if the block is shared. |
| `revise(handle, change)` | Has `change` edit a copy, and keeps that, unsealed, only if it succeeds. It always needs room. |
| `seal(handle)` | Merges the block with an equal one, or else indexes it. It works even in a full region. |
| `store(kind, bytes)` | Allocates, fills and seals. A duplicate needs room only for its handle. |
| `bytes(handle)` | Returns the bytes to read, without a copy. |
| `free(handle)` | Ends the handle. The block goes with its last one. |
| `clear()` | Frees every handle, and starts each kind again. It can't fail, even in a full region. |
| `report(kind)` | Gives the savings, the overhead, the `unindexed` blocks and `is_worth_searching()`. |
| `resume(kind)` | Has a stopped kind searched again, starting from an empty index. |
| `sweep(kind)` | Merges all of the kind's equal sealed blocks, and has it searched again if that would pay. It can't fail, even in a full region. |
| `survey(kind)` | Returns what `sweep` would, and changes nothing. |
| `holders(handle)`, `is_sealed(handle)`, `free_bytes()` | Say how things stand. |

A call fails with `OutOfRoom` if no run of free bytes is long enough, and with `FreedHandle` if its handle has been freed. Blocks aren't moved to close gaps. `revise` also passes on whatever `change` fails with, which may be one of those two if it uses another heap.

Use a handle or a kind only with the heap that it came from. Every heap numbers them the same way, so another is likely to take it for one of its own, and to read, edit or free the wrong block.

## When a kind stops being searched
A kind's **savings** are the room that its duplicates would take up right now, if each had a block of its own. Its **overhead** is the room that its index takes up. The heap compares them after each search. An index that had no room to shrink as it was emptied tries again first, so a kind is never weighed against one that's an eighth full or less while a smaller one would fit. Once the savings have been the smaller 1,024 times in a row, the kind stops: its index is freed, its new blocks are sealed without being hashed, and what it already shares stays shared. The report's `stopped_at` keeps the two figures that decided it. If your repeats only begin after a long run of different blocks, pass a larger `patience` than 1,024 to `add_kind`, or sweep the kind later.

If an index is full and has no room to grow, each new block takes the place of an older one, the least shared of the eight that are near it. That one stays sealed and shared, but later blocks can't find it. If all those near them are shared, two new blocks that arrive by turns may keep replacing each other. A new block only goes without a place if its kind has no index yet, and there's no run of 72 bytes to start one in. The report counts both as `left_out`.

## Sweeping up missed duplicates
A search only finds blocks that are in the index. The report's `unindexed` counts the kind's sealed blocks that aren't, so you can watch it to choose when to sweep. The heap never sweeps by itself.

```stet
if heap.report(tables).unindexed > 10_000 {
  swept = heap.sweep(tables)
  Console.print("{swept.freed_blocks} blocks freed, or {swept.freed_room} bytes")
}
```

A sweep leaves one block of each set of equal ones, held by all of the set's handles, and the kind's savings rise by `freed_room`. It leaves unsealed blocks and other kinds alone, and isn't counted in `searches` or `merges`. Its `is_searched` says whether the kind is searched afterward:
- **A stopped kind** is searched again, with all of its patience, if its savings are now at least the room that an index of all its sealed blocks would take. That's 72 bytes for up to six, and 16,392 for 1,000. Otherwise, or if it has no sealed blocks, it stays stopped and keeps its `stopped_at`.
- **A searched kind** still is, with the patience that it had left.

A kind that's searched afterward has all of its sealed blocks in its index, with two exceptions. In both, the index holds the most shared blocks, and the others are added to `left_out`.
- **The kind pays for the index that it has, but wouldn't for one of them all.** The index then keeps its size, so savings that covered it before a sweep still do afterward.
- **No run of free bytes is long enough.** It gets the largest index that fits. That's likely in a full region whose duplicates were scattered, since each leaves only a short gap.

The room that a sweep frees takes new blocks that are no larger than those it freed, along with their handles, however scattered it is. Larger blocks may still be refused. The new handles and any index use some of that room, and there are three limits:
- **Handles need runs of 104 bytes,** which is what a freed block of 81 bytes or more leaves. Smaller blocks only make room for handles where several lay side by side.
- **The last two runs may go unused,** since a block, a head and a row may each need one.
- **A heap has at most 64 handles for each whole 792 bytes of its region,** so one of 1 KiB has 64.

## Clearing the heap for the next listing
`clear` frees every handle of every kind, whether its block is shared, sealed or still being filled, and whether or not you've kept the handle. The heap never clears itself.

```stet
for listing in listings {
  handles = listing.map(notice => heap.store(notices, notice))
  publish(heap, handles)
  heap.clear()
}
```

Afterward the heap has all the free bytes of a new one, in one run. It keeps its region, its seed and your kinds. Each kind is as if it had just been added with the patience that you gave it: it's searched, even if it had stopped, it has all of its patience left, and every figure in its report is 0.

A handle from before the clear fails with `FreedHandle`, however many new ones are made. The old bytes aren't wiped. No handle can read them, but they stay in the process's memory until they're overwritten.

## Costs
A block takes its size, rounded up to 8, and a header of 16 bytes. Handles come in pages of 64, at 792 bytes each, and 0.5% of the region is set aside to list those pages. If no run would hold a page, it's split into a head of 56 bytes and up to eight rows of 104, each for eight handles and made when it's needed. A page's room, whole or split, comes back with its last handle. An index has 8 bytes for each entry, and is normally from an eighth to three quarters full. Outside the region there are 5 KB of free lists, and a record for each kind.

Apart from the work on a block's bytes, calls other than `sweep`, `survey` and `clear` take constant time on average. However many gaps the region has, finding room for handles, for an index of any size or for a block of up to 8,176 bytes looks at just one or two. **The exception is a larger block, among gaps of over 8 KiB.** If only the region's largest gaps could hold it, the call may look through all those that are within a sixteenth of its size, whether it then succeeds or is refused.

**If other people choose the bytes, pass a random `seed`,** as in `TwinHeap.new(size, Random.bytes(8).load_le64(0))`, and keep it secret. The index then hashes with SipHash, which adds about 50 ns for a block of 200 bytes. With no seed it uses xxHash, and 80,000 blocks that were made to collide take over half a minute to store. A sweep and a survey use the same hash.

bench/main.stet times a million blocks of 200 bytes. These are rough nanoseconds for each, on a shared Xeon:

| Different blocks | Region used | Allocate, fill, seal | `store` | Read | Free |
|-|-:|-:|-:|-:|-:|
| 1,000 | 13 MB | 160 | 90 | 10 | 15 |
| 500,000, with more patience | 129 MB | 350 | 340 | 40 | 170 |
| All, so the kind stops | 228 MB | 110 | 90 | 40 | 80 |

Copying each to a List of its own takes 120 to 210. test/largest_region.stet fills a 4 GiB region with 33 million handles, checks them and frees them, in about 20 seconds.

**A sweep or a survey** takes time in proportion to the heap's handles, of every kind, and the bytes of the kind's sealed blocks. A shared block's bytes count once. It also reads 4 bytes for each 64 handles that the heap had at its fullest, since it was last cleared. While it runs, it borrows memory outside the region, whatever the blocks' sizes: about 16 bytes for each of the heap's handles, up to 50 more for each of the kind's sealed blocks, and up to 55 more for each of those that's kept. Here are a million unmerged blocks of 200 bytes:

| Different blocks | `survey` | `sweep` | Memory borrowed |
|-|-:|-:|-:|
| 1,000 | 0.2 s | 0.3 s | 47 MB |
| All | 0.3 s | 0.3 s | 89 MB |

Sweeping a full region of 4 GiB, with 19 million blocks in pairs, takes about 12 seconds and borrows about 1.2 GB.

**A clear** takes time in proportion to the number of kinds alone, and borrows no memory:

| Kinds | 10 handles | A million handles |
|-|-:|-:|
| 1 | 1 µs | 1 µs |
| 65,536 | 0.7 ms | 0.8 ms |

Clearing a full region of 4 GiB, with one kind and 33 million handles, also takes a microsecond or less.

## What's proved
These hold for every region size and every sequence of calls on one heap, with its own handles and kinds. The proofs go down to the region's bytes, through the allocator, the handle table and the indexes, and assume nothing of the hash.
- **One handle never reaches another.** Editing or freeing through one handle never changes what another reads, and nor does any other call but `clear`, which frees them all.
- **A handle reads the right bytes.** That's zeros after `allocate`, the given bytes after `store`, and whatever was written through `writable`, which starts from the bytes that the handle had. `seal` changes no handle's bytes. A handle only joins a block whose bytes are equal. That `revise` keeps what `change` wrote is only tested.
- **A failed call changes nothing.** After a `writable`, `revise`, `allocate` or `store` that fails, every handle leads to the same block, and all the bytes, holders, reports and `free_bytes()` are as they were.
- **A freed handle stays freed.** Every call on it fails with `FreedHandle`, and it's never given out again.
- **The figures on sharing are true.** A handle's block is always of the kind that it was made with. `holders` is the number of handles that lead to the block. A report's savings are the room that the kind's duplicates would take, its overhead is the room that its index has, and `unindexed` is the number of its sealed blocks that aren't in that index. The counting of `searches`, `merges` and `left_out` by `seal` and `store` is only tested.
- **A kind only stops if those savings are below that overhead.** The index that it's weighed against is more than an eighth full, unless it's the smallest or no run would hold a smaller one for its blocks. That it stops just when its patience runs out is only tested.
- **Until it stops, a kind goes on being indexed.** A block that `seal` or `store` has just sealed is in its kind's index, unless there's no room to start one. Adding a block to an index pushes out at most one other, and only if the index has no room to grow. That a block otherwise stays there until it's edited or freed, or its kind stops or is swept, is only tested.
- **A sweep leaves no duplicates, and changes nothing that a handle reads.** Afterward, no two sealed blocks of the kind have equal bytes. Its sealed handles are still sealed, and every other handle has the same block and holders. `freed_blocks` and `freed_room` are the blocks that went and their room, and the savings rise by exactly that room. The kind's `searches` and `merges`, and the other kinds' reports, are as they were.
- **A sweep leaves a kind searched or stopped as described above,** with the right patience and `stopped_at`. If it's searched, its index holds all its sealed blocks, or as many as the old one could where that's to keep its size. It only holds fewer if it's full and no run would hold a larger one. Any that it doesn't hold are added to `left_out`. That it picks the most shared, and that it never shrinks, are only tested.
- **Savings that cover a kind's index still cover it after a sweep.**
- **A survey returns exactly what a sweep would.** It only has the heap to read, so it can't change it.
- **A clear leaves the heap as good as new.** Every handle is freed, no block is left, and all the room that a new heap has is free, in one run. The heap has the same seed and kinds. Each kind is exactly as if it had just been added with the patience that you gave it: it's searched, has all of that patience left and reports only zeros. That a cleared heap then answers a run of calls just as a new one does is only tested.
- **No room is lost.** Once every handle is freed, all the room that a new heap has is free, in one run.
- **`OutOfRoom` means that room is short.** `writable` is refused exactly when its block is shared and no run of free bytes would hold a copy, and `revise` exactly when no run would, unless `change` fails. `allocate` and `store` succeed if one run would hold the block, along with a whole page if every slot for a handle is taken. Unless the heap has all the handles that it can, they also succeed if one run would hold the block and 160 bytes more, or if three runs of at least 104 bytes would each hold it. That a sweep leaves such runs, and what happens with fewer, are only tested. `seal` and `free` always succeed on a live handle.
- **Finding room never follows a list of gaps past its first,** for any size up to 8 KiB and for any index. That calls are quick as a result is only tested.
- **Nothing in the package panics,** apart from a kind that the heap doesn't have, your own code, and counters of 64 bits that could in theory overflow. A size or a patience that's out of range panics where you pass it. The machine also has to have the memory for the region, and for what a sweep or a survey borrows. Accesses to the region are proved to be in bounds, and most are still checked at run time.
- `allocate`, `store`, `seal`, `free`, `clear` and the copying that `writable` does always end, and allocate no memory outside the region. `sweep` and `survey` always end.

**That `seal` and `store` find an equal block is only tested.** The proofs say that every merge is right, but only a sweep is proved to miss none.

The claims are in twinheap.stet, and those on `writable` are in proved.stet. core/proofs/ says what makes each part valid and all that a sweep does, and has the lemmas. `revise` is generic, so it's proved for any closure, but with Int standing for your type of failure.

Your program's first `stet prove` or release proves part of this again, which can take up to a minute. `stet add` doesn't use the claims, so it still counts eight loops that "may not terminate", six guards on those counters, and one call of `panic`, for a sweep that overflows `left_out`. `stet prove deps` proves that the loops end.

## What's only tested
Random calls are compared with a model in which each handle has its own bytes. It has roomy and crowded regions, several pages of handles, three kinds and blocks of up to 1,100 bytes. Besides the rules above, it checks that:
- equal blocks of one kind do merge, and those of different kinds don't
- a stored duplicate needs room only for its handle
- `revise` gives `change` the handle's bytes, and keeps what it wrote if it succeeds
- `is_sealed` is right, and a kind stops and resumes at the right search
- a sweep indexes the most shared blocks, later blocks merge with those, and its index never shrinks
- the gaps that a sweep leaves take new blocks and their handles, and no page is split in a roomy region
- after a clear, the same calls leave the same reports and gaps as in a new heap

Examples check which block a full index gives up, that a seed defeats xxHash's collisions, a report's `searches` and `merges`, a block with 65,538 holders, the 65,536th kind and blocks of 64 KiB. `stet test --scripts` runs test/largest_region.stet, which needs about 6 GB of memory, test/quick_clear.stet, which checks that a million handles are cleared within a millisecond, test/quick_stores.stet, which times stores among gaps that are just too short, and test/hard_sweeps.stet, which times sweeps of colliding bytes, of a region of short gaps and of a large block with many holders. The allocator, the handle table and the index each have a model of their own too, and the index's uses hashes that collide. The times and the borrowed memory under Costs are only measured.
