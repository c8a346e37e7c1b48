// Fills a region of 4 GiB, where addresses need all of their 32 bits, and then empties it. Then
// it does the same with a sweep in between, and again with a clear.
import twinheap { Handle, Kind, TwinHeap }
import /tests/helpers { until_refused }
import ./checks { check, timed }

const block_size = 200

// Every other block repeats the one before it, until there's no room for more.
fn fill_with_pairs(edit heap: TwinHeap, kind: Kind) -> List<Handle> {
  until_refused(number => heap.store(kind, (number / 2).zero_pad(block_size)))
}

// No number has more than 8 digits.
fn check_and_free(edit heap: TwinHeap, listing: [Handle]) {
  for number, handle in listing {
    check(heap.bytes(handle)[block_size - 8..].to_int() == number / 2, "a block changed")
    heap.free(handle)
  }
}

fn try_small_blocks(edit heap: TwinHeap, kind: Kind) {
  listing = fill_with_pairs(edit heap, kind)
  report = heap.report(kind)
  Console.print("{listing.size.with_commas()} handles, {heap.free_bytes()} bytes free, {report}")

  // The index has outgrown 22 tables. Each left a gap, whose end may be too short for a block.
  check(listing.size > 33_000_000 and heap.free_bytes() < 23 * 216, "the region wasn't filled")
  check(report.balance.saved == report.merges * (16 + block_size), "the savings are wrong")
  check_and_free(edit heap, listing)
}

// The kind stops at once, so each pair has two blocks until the sweep.
fn try_sweep(edit heap: TwinHeap) {
  kind = heap.add_kind(patience: 1)
  listing = fill_with_pairs(edit heap, kind)
  (outcome, time) = timed(() => heap.sweep(kind))
  Console.print("{listing.size.with_commas()} handles, {outcome} in {time}, {heap.report(kind)}")

  check(listing.size > 18_000_000, "the region wasn't filled")
  check(outcome.freed_blocks == listing.size / 2 and outcome.is_searched, "the sweep missed some")
  check(outcome.freed_room == heap.report(kind).balance.saved, "the savings are wrong")

  // No gap holds a whole page now, so the new handles are all in rows.
  other = heap.add_kind(patience: 1)
  added = fill_with_pairs(edit heap, other)
  Console.print("{added.size.with_commas()} more blocks, {heap.free_bytes()} bytes free")
  check(added.size > outcome.freed_blocks / 10 * 9, "the freed room couldn't be used")
  check_and_free(edit heap, added)
  check_and_free(edit heap, listing)
}

// Larger blocks fill it sooner.
fn try_clear(edit heap: TwinHeap, kind: Kind) {
  listing = until_refused(_ => heap.allocate(kind, 4000))
  heap.clear()
  check(listing.size > 1_000_000, "the region wasn't filled")
  for handle in listing {
    _ = heap.bytes(handle) catch _ { continue }
    panic("a handle outlived the clear")
  }
}

fn try_one_block(edit heap: TwinHeap, kind: Kind) {
  // That leaves just enough for its header and its page of handles.
  size = heap.free_bytes() - 16 - 792
  whole = heap.allocate(kind, size)
  heap.seal(whole)
  check(heap.bytes(whole).size == size and heap.free_bytes() == 0, "the block has the wrong size")
  check(heap.bytes(whole).all(byte => byte == 0), "the block shows what others held")
  heap.free(whole)
}

fn main() {
  var heap = TwinHeap.new(1 << 32)
  kind = heap.add_kind()
  room = heap.free_bytes()
  try_small_blocks(edit heap, kind)
  check(heap.free_bytes() == room, "the small blocks lost room")
  try_sweep(edit heap)
  check(heap.free_bytes() == room, "the sweep lost room")
  try_clear(edit heap, kind)
  check(heap.free_bytes() == room, "the clear lost room")
  try_one_block(edit heap, kind)
  check(heap.free_bytes() == room, "the large block lost room")
}
