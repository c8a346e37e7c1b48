// Stores blocks among gaps that are just too short, which would take minutes if a call that
// succeeds looked through them.
import twinheap { Handle, TwinHeap }

// Each takes a tenth of this, or less.
const time_limit = 1s

fn timed<E>(name: Str, work: fn() fails E) {
  start = Clock.monotonic()
  work()
  time = Clock.monotonic() - start
  Console.print("{name}: {time}")
  if time >= time_limit { panic("{name}: too slow") }
}

// The first `count` tables are 8 bytes longer than the rest, whose gaps are listed after theirs.
fn try_putting_back(region_size: twinheap.RegionSize, size: Size, count: Size) {
  var heap = TwinHeap.new(region_size), tables = List<Handle>()
  title = heap.add_kind()
  table = heap.add_kind()
  loop {
    number = tables.size
    _ = heap.store(title, "Shirt {number}") catch _ { break }
    content = number.zero_pad(if number < count { size } else { size - 8 })
    tables.push(heap.store(table, content) catch _ { break })
  }

  for handle in tables { heap.free(handle) }
  contents = List.filled_by(count, number => number.zero_pad(size))
  timed("Putting back {count.with_commas()} blocks of {size} bytes", () => {
    for content in contents { _ = heap.store(table, content) }
  })
}

// The index is full, and every gap is 8 bytes too short for it to grow.
fn try_full_index(indexed: Size, filler_size: Size) {
  var heap = TwinHeap.new(256 << 20), fillers = List<Handle>()
  notice = heap.add_kind()
  other = heap.add_kind()
  for number in 0..indexed {
    for _ in 0..10 { _ = heap.store(notice, "old {number}") }
  }

  loop {
    fillers.push(heap.allocate(other, filler_size) catch _ { break })
  }

  for at in 0..fillers.size by 2 { heap.free(fillers[at]) }
  timed("Tiny stores into a full index of {indexed}", () => {
    for number in 0..10_000 { _ = heap.store(notice, "new {number}") }
  })
}

fn main() {
  try_putting_back(64 << 20, size: 248, count: 100_000)
  try_putting_back(256 << 20, size: 2040, count: 60_000)
  try_full_index(indexed: 12, filler_size: 240)

  // The same, with the longest gaps that README.md's promise covers for a block, and with longer
  // ones for an index.
  try_putting_back(512 << 20, size: 8176, count: 30_000)
  try_full_index(indexed: 768, filler_size: 16_368)
}
