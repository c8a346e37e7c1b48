// Stores blocks among gaps that are just too short, which would take minutes if a call that
// succeeds looked through them.
import twinheap { TwinHeap }
import /tests/helpers { until_refused }
import ./checks { check_time }

// Each takes a tenth of this, or less.
const time_limit = 1s

// The first `count` tables are 8 bytes longer than the rest, whose gaps are listed after theirs.
fn try_putting_back(region_size: twinheap.RegionSize, size: Size, count: Size) {
  var heap = TwinHeap.new(region_size)
  title = heap.add_kind()
  table = heap.add_kind()
  tables = until_refused(number => {
    _ = heap.store(title, "Shirt {number}")
    heap.store(table, number.zero_pad(if number < count { size } else { size - 8 }))
  })

  for handle in tables { heap.free(handle) }
  contents = List.filled_by(count, number => number.zero_pad(size))
  check_time("Putting back {count.with_commas()} blocks of {size} bytes", time_limit, () => {
    for content in contents { _ = heap.store(table, content) }
  })
}

// The index is full, and every gap is 8 bytes too short for it to grow.
fn try_full_index(indexed: Size, filler_size: Size) {
  var heap = TwinHeap.new(256 << 20)
  notice = heap.add_kind()
  other = heap.add_kind()
  for number in 0..indexed {
    for _ in 0..10 { _ = heap.store(notice, "old {number}") }
  }

  fillers = until_refused(_ => heap.allocate(other, filler_size))
  for at in 0..fillers.size by 2 { heap.free(fillers[at]) }
  check_time("Tiny stores into a full index of {indexed}", time_limit, () => {
    for number in 0..10_000 { _ = heap.store(notice, "new {number}") }
  })
}

fn main() {
  try_putting_back(64 << 20, size: 248, count: 100_000)
  try_putting_back(256 << 20, size: 2040, count: 60_000)
  try_full_index(indexed: 12, filler_size: 240)

  // The same, with the longest gaps that README.md's promise covers for a block, and with longer
  // ones for an index.
  try_putting_back(512 << 20, size: 8176, count: 30_000)
  try_full_index(indexed: 768, filler_size: 16_368)
}
