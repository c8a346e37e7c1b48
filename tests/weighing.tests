import twinheap { Balance, Handle, OutOfRoom, Report, TwinHeap }
import ./helpers { fill_up, until_refused }

// A block of this takes up 16 + 88 bytes, and the smallest index takes up 72.
const notice =
  "Ships in 2 days from our warehouse. Returns are free for a month after it has arrived."

test "the report gives the room that's really saved and spent" {
  var heap = TwinHeap.new(4096)
  kind = heap.add_kind()
  unsealed = heap.allocate(kind, notice.size)
  heap.writable(unsealed).copy_from(notice)
  room = heap.free_bytes()
  heap.seal(unsealed)
  expect heap.free_bytes() == room - 72

  copies = [heap.store(kind, notice), heap.store(kind, notice)]
  balance = Balance { saved: 208, overhead: 72 }
  expect heap.report(kind)
    == Report { balance, stopped_at: none, searches: 3, merges: 2, left_out: 0, unindexed: 0 }

  _ = heap.writable(copies[0]).size
  expect heap.report(kind).balance.saved == 104 and heap.free_bytes() == room - 72 - 104
  heap.free(copies[1])
  expect heap.report(kind).balance.saved == 0
}

test "a kind that never repeats stops after 1,024 searches, and the others go on" {
  var heap = TwinHeap.new(1 << 17)
  notices = heap.add_kind()
  titles = heap.add_kind()
  for number in 0..1100 {
    expect heap.report(titles).is_worth_searching() == (number < 1024)
    _ = heap.store(titles, "Item {number}")
    _ = heap.store(notices, notice)
  }

  expect heap.report(notices).is_worth_searching()
  expect heap.report(titles).stopped_at == Balance { saved: 0, overhead: 8 + 2048 * 8 }
  expect heap.report(titles).balance.overhead == 0 and heap.report(titles).searches == 1024
}

test "savings that just equal the overhead are enough" {
  var heap = TwinHeap.new(4096)
  kind = heap.add_kind(patience: 2)
  size = each(56, 48)
  for _ in 0..2 { _ = heap.store(kind, notice[..size]) }
  expect heap.report(kind).is_worth_searching() == (16 + size == 72)
}

test "a kind that pays in every listing isn't stopped by starting each one from nothing" {
  var heap = TwinHeap.new(4096)
  kind = heap.add_kind(patience: 2)
  for _ in 0..10 {
    for handle in [heap.store(kind, notice), heap.store(kind, notice)] { heap.free(handle) }
  }

  expect heap.report(kind).is_worth_searching()
}

test "a stopped kind keeps what it shares, and merges nothing more until it's resumed" {
  var heap = TwinHeap.new(4096)
  kind = heap.add_kind(patience: 3)
  first = heap.store(kind, "S")
  second = heap.store(kind, "S")
  _ = heap.store(kind, "M")
  expect heap.report(kind).stopped_at == Balance { saved: 24, overhead: 72 }
  _ = heap.store(kind, "S")
  expect heap.holders(first) == 2

  heap.resume(kind)
  _ = heap.store(kind, notice)
  heap.writable(second)[0] = 'L'
  expect heap.bytes(first) == "S"
  heap.free(first)
  again = heap.store(kind, notice)
  expect heap.holders(again) == 2 and heap.report(kind).is_worth_searching()
}

test "resuming a kind that's still searched doesn't give it more patience" {
  var heap = TwinHeap.new(64 << 10)
  kind = heap.add_kind(patience: 3)
  for content in ["a", "b"] { _ = heap.store(kind, content) }
  heap.resume(kind)
  expect heap.report(kind).is_worth_searching()

  _ = heap.store(kind, "c")
  report = heap.report(kind)
  expect report.stopped_at == Balance { saved: 0, overhead: 72 }
  expect report.searches == 3 and report.unindexed == 3
}

test "a store that's refused isn't counted as a search" {
  var heap = TwinHeap.new(1024)
  kind = heap.add_kind()
  for _ in 0..64 { _ = heap.store(kind, "Ships in 2 days") }
  balance = Balance { saved: 2016, overhead: 72 }
  full = Report { balance, stopped_at: none, searches: 64, merges: 63, left_out: 0, unindexed: 0 }
  expect heap.report(kind) == full and heap.free_bytes() == 112

  for content in ["Ships in 2 days", "a"] {
    expect heap.store(kind, content) fails OutOfRoom {}
    expect heap.report(kind) == full and heap.free_bytes() == 112
  }
}

test "the report counts each sealed block that isn't in the index once" {
  var heap = TwinHeap.new(4096)
  kind = heap.add_kind(patience: 3)
  shared = [heap.store(kind, "S"), heap.store(kind, "S")]
  _ = heap.allocate(kind, 1)
  expect heap.report(kind).unindexed == 0

  // This stops the kind, so both of its sealed blocks lose their places.
  alone = heap.store(kind, "M")
  expect heap.report(kind).unindexed == 2
  heap.resume(kind)
  _ = heap.store(kind, "L")
  heap.free(shared[0])
  expect heap.report(kind).unindexed == 2
  heap.free(shared[1])
  heap.writable(alone)[0] = 'X'
  expect heap.report(kind).unindexed == 0
}

test "a lack of room for the index is reported, and doesn't stop the kind" {
  var heap = TwinHeap.new(4096)
  kind = heap.add_kind(patience: 1)
  handle = heap.allocate(kind, 5)
  _ = fill_up(edit heap, kind)
  heap.seal(handle)
  expect heap.is_sealed(handle)
  expect heap.report(kind).left_out == 1 and heap.report(kind).is_worth_searching()
}

// Leaves a third of the region free, but in runs too short for an index of 256 entries.
fn break_up(edit heap: TwinHeap) {
  scratch = heap.add_kind()
  others = List.filled_by(heap.free_bytes() / 1016 - 2, _ => heap.allocate(scratch, 1000))
  _ = fill_up(edit heap, scratch)
  for at in 0..others.size by 2 { heap.free(others[at]) }
  expect heap.free_bytes() > 20_000
}

test "a kind that pays is still indexed when its index has no room to grow" {
  var heap = TwinHeap.new(1 << 16)
  notices = heap.add_kind()
  for number in 0..96 {
    for _ in 0..2 { _ = heap.store(notices, "{number}: {notice}") }
  }

  break_up(edit heap)
  copies = List.filled_by(100, _ => heap.store(notices, notice))
  report = heap.report(notices)
  expect report.is_worth_searching() and report.balance.overhead == 8 + 128 * 8
  expect heap.holders(copies[0]) == 100 and report.left_out == 1
}

test "blocks that never repeat don't push a shared one out of a full index" {
  var heap = TwinHeap.new(1 << 16)
  kind = heap.add_kind()
  table = notice.repeat(30)
  for _ in 0..2 { _ = heap.store(kind, table) }
  for number in 1..96 { _ = heap.store(kind, "Item {number}") }
  break_up(edit heap)
  for number in 96..496 { _ = heap.store(kind, "Item {number}") }
  expect heap.report(kind).left_out == 400

  // No run would hold another copy.
  third = heap.store(kind, table)
  expect heap.holders(third) == 3
}

test "a kind isn't stopped by an index that had no room to shrink as it was emptied" {
  set_time_limit(120s)
  var heap = TwinHeap.new(16 << 20), tables = List<Handle>()
  kind = heap.add_kind()
  other = heap.add_kind()
  kept = heap.store(kind, "Ships in 2 days")
  titles = until_refused(number => {
    tables.push(heap.store(kind, (number / 2).zero_pad(200)))
    heap.store(other, number.zero_pad(40))
  })

  for handle in tables + titles { heap.free(handle) }
  for _ in 0..100_000 { _ = heap.store(kind, "Ships in 2 days") }
  expect heap.holders(kept) == 100_001 and heap.report(kind).is_worth_searching()
  expect heap.report(kind).balance == Balance { saved: 3_200_000, overhead: 72 }
}
