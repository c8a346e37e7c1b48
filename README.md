# twinheap
twinheap is an allocator that keeps one copy of equal blocks of bytes. It's for data that repeats itself, such as a long shopping listing with the same shipping notice on thousands of products. You get a separate handle for each block that you store, and editing or freeing through one handle never changes what another reads. Everything lives in one region of memory, whose size you choose.

## Storing, reading and editing
Add the package with `stet add DIR shop/twinheap`, where DIR is this folder. The first add and build together take about a minute, and your first `stet prove` can take up to another.

```stet
import shop/twinheap { TwinHeap }

fn main() {
  var heap = TwinHeap.new(1 << 20)
  notices = heap.add_kind()

  first = heap.store(notices, "Ships in 2 days")
  second = heap.store(notices, "Ships in 2 days")  // It shares the first one's block.
  Console.print("{heap.report(notices).balance.saved} bytes saved")  // 32 bytes saved

  edit bytes = heap.writable(second)  // It's shared, so it's copied first.
  bytes[9] = '5'
  heap.seal(second)  // The edit is finished, so it can be shared again.
  Console.print(heap.bytes(first).utf8_lossy())  // Ships in 2 days
  Console.print(heap.bytes(second).utf8_lossy())  // Ships in 5 days

  heap.free(first)
  heap.free(second)
}
```

A **kind** is a family of blocks, such as notices or size tables. A block is only compared with others of its kind, and only once it's **sealed**, which says that you've finished writing it.

| Call | What it does |
|-|-|
| `store(kind, bytes)` | Returns a handle to a sealed block with those bytes. A duplicate needs room only for its handle. |
| `allocate(kind, size)` | Returns a handle to an unsealed block of zeros, for you to fill and seal. |
| `bytes(handle)` | Returns the bytes to read, without a copy. |
| `writable(handle)` | Unseals the block, and returns its bytes to change in place. It needs room only if the block is shared. |
| `revise(handle, change)` | Has `change` edit a copy, and keeps that, unsealed, only if `change` succeeds. It always needs room. |
| `seal(handle)` | Merges the block with an equal one, or else indexes it. It works even in a full region. |
| `free(handle)` | Ends the handle. The block goes with its last one. |
| `clear()` | Frees every handle for the next listing, and starts each kind again. It can't fail. |
| `report(kind)` | Says what sharing saves, what the index costs and whether the kind is still searched. |
| `holders(handle)`, `is_sealed(handle)`, `free_bytes()` | Say how things stand. |

A call fails with `OutOfRoom` if no run of free bytes is long enough, and with `FreedHandle` if its handle has been freed. A call that fails changes nothing.

## When sharing doesn't pay
Each kind has an index, which the heap searches for an equal block. The kind's **savings** are the room that its duplicates would take up right now, and its **overhead** is the room that its index takes up. Once the savings have been the smaller after 1,024 searches in a row, the kind **stops**. Its index is freed and its new blocks aren't merged, but what it already shares stays shared.

If your repeats begin late, you can pass a larger `patience` than 1,024 to `add_kind`, or call `resume(kind)` to search again from an empty index. You can also call `sweep(kind)`, which merges all of the kind's equal sealed blocks, even in a full region. It has a stopped kind searched again if the savings would now pay for an index. `survey(kind)` returns what a sweep would, and changes nothing.

The heap never sweeps by itself. A report's `unindexed` counts the sealed blocks that a search can't find, but a sweep doesn't lower it if those blocks all differ. So don't sweep whenever it's over a fixed number. Wait until it's twice what the last sweep left:

```stet
import shop/twinheap { TwinHeap }

fn main() {
  var heap = TwinHeap.new(16 << 20), next_sweep = 10_000
  tables = heap.add_kind()
  for product in 0..100_000 {
    _ = heap.store(tables, "Size table of brand {product % 2000}")
    if heap.report(tables).unindexed >= next_sweep {
      Console.print("{heap.sweep(tables).freed_blocks} blocks freed")  // 8000 blocks freed
      next_sweep = max(10_000, 2 * heap.report(tables).unindexed)
    }
  }
}
```

This sweeps once. If all 100,000 blocks differed, it would sweep four times.

## What's proved
These hold for every region size and every sequence of calls on one heap, with its own handles and kinds. The proofs go down to the region's bytes, and assume nothing of the hash.
- **One handle never reaches another.** No call on one handle changes what another reads, and a handle only joins a block whose bytes are equal.
- **A handle reads the right bytes.** Those are zeros after `allocate`, the given bytes after `store`, and whatever was written through `writable`.
- **A failed `allocate`, `store`, `writable` or `revise` changes nothing,** including the sharing, the reports and the free bytes.
- **A freed handle stays freed.** Every call on it fails, and it's never given out again.
- **The figures on sharing are true.** That covers `holders`, and a report's savings, overhead and `unindexed`.
- **A kind only stops if its savings are below its overhead.** Until then, each newly sealed block goes into its index, unless there's no room to start one.
- **A sweep leaves no duplicates among the kind's sealed blocks,** and changes nothing that a handle reads. Savings that covered the kind's index still cover it, and a survey returns exactly what a sweep would.
- **No room is lost.** Once every handle is freed or cleared, all the room of a new heap is free, in one run. After `clear`, each kind is as if it had just been added.
- **`OutOfRoom` means that room is short.** An edit is only refused if no run would hold the copy that it needs. `allocate` and `store` succeed if one run would hold the block, along with a page of handles if every slot is taken. Unless the heap has all the handles that it can, they also succeed if one run would hold the block and 160 bytes more, or if three runs of at least 104 bytes would each hold it.
- **`allocate`, `store`, `seal`, `free` and `clear` always end, and allocate no memory outside the region.** Finding room for an index, or for anything else of up to 8 KiB, never follows a list of gaps past its first.
- **Nothing in the package panics,** unless you pass it an unknown kind or a size or patience that's out of range, your own closure panics, the machine runs out of memory or a counter of 64 bits overflows.

`revise` is proved for any closure, but with Int standing for your type of failure. `stet add` doesn't use the claims, so it still lists eight loops that may not terminate, and six guards and one `panic` on those counters. `stet prove deps` proves that the loops end.

## What's only tested
Random calls, in roomy and crowded regions, are compared with a model in which each handle has its own bytes. That model and the example tests are all that check these:
- **`seal` and `store` find an equal block that's in the index.** Every merge is proved right, but only a sweep is proved to miss none.
- A block stays in its index until it has a reason to leave, and an index without room for all favors the most shared.
- `revise` keeps what `change` wrote, and `is_sealed` is right.
- A kind stops just when its patience runs out, and `seal` and `store` count `searches`, `merges` and `left_out` correctly.
- A sweep never shrinks an index, and the gaps that it leaves take new blocks.
- A cleared heap answers a run of calls just as a new one does.

Scripts check that the calls stay quick in hard cases. The times and the borrowed memory below are only measured.

## Limits
- A region has from 1 KiB to 4 GiB, and never grows. A heap has at most 65,536 kinds, and 64 handles for each whole 792 bytes of its region.
- **Use a handle or a kind only with the heap that it came from.** Another heap is likely to take it for one of its own, and to reach the wrong block.
- **If other people choose the bytes, pass a secret random seed,** as in `TwinHeap.new(size, Random.bytes(8).load_le64(0))`. It adds about 50 ns for a block of 200 bytes. Without it, 80,000 blocks that were made to collide take over half a minute to store.
- Blocks are never moved to close gaps. So the room that a sweep frees takes new blocks that are no larger than those it freed, and their handles need gaps of 104 bytes, which a freed block of 81 bytes or more leaves.
- An index with no room to grow gives up an old block for each new one, so some duplicates may be missed until a sweep. The report counts those blocks in `left_out`.
- Freed and cleared bytes aren't wiped. No handle can read them, but they stay in the process's memory until they're overwritten.

## Costs
A block takes its size, rounded up to 8, and a header of 16 bytes. Handles come in pages of 64, at 792 bytes each, and 0.5% of the region is set aside to list those pages. An index has 8 bytes for each entry, and is normally from an eighth to three quarters full.

Apart from the work on a block's bytes, a call on one block takes constant time on average. The exception is a block of over 8,176 bytes, which may have to look through many gaps of nearly its size. These are rough nanoseconds for each of a million blocks of 200 bytes, on a shared Xeon:

| Different blocks | Region used | Allocate, fill, seal | `store` | Read | Free |
|-|-:|-:|-:|-:|-:|
| 1,000 | 13 MB | 160 | 90 | 10 | 15 |
| 500,000, with more patience | 129 MB | 350 | 340 | 40 | 170 |
| All, so the kind stops | 228 MB | 110 | 90 | 40 | 80 |

A sweep or a survey reads the handles of every kind, and the bytes of its own kind's sealed blocks. For a million blocks of 200 bytes, it takes about 0.3 s, and borrows 50 to 90 MB outside the region. A clear's time depends only on the number of kinds, and is about a microsecond for one.

## Where things are
- twinheap.stet has the calls and their claims, and proved.stet has the claims on `writable`.
- core/ has the allocator, the handles, the index and the sweep, and core/proofs/ says why each stays valid.
- tests/ has the example tests and the model, and a module's own tests are beside it. `stet test` runs them all.
- test/ has the scripts, which `stet test --scripts` runs. The one that fills a region of 4 GiB needs about 6 GB of memory.
- demo/main.stet keeps a listing of 10,000 products, and bench/main.stet takes the times above. Build either as in `stet build demo/main.stet -o tmp/demo`.
- NOTES.md has the rules that must always hold, and the finer points that this page leaves out.
