import twinheap { Balance, FreedHandle, Handle, Kind, Report, SweepOutcome, TwinHeap }
import ./helpers { until_refused }

fn outcome(freed_blocks: Int, freed_room: Int, is_searched: Bool) -> SweepOutcome {
  SweepOutcome { freed_blocks, freed_room, is_searched }
}

// Stores `count` blocks, with `distinct` different ones in turn.
fn store_in_turn(
  edit heap: TwinHeap,
  kind: Kind,
  size: Size,
  distinct: Int,
  count: Size,
) -> List<Handle> {
  List.filled_by(count, number => heap.store(kind, (number % distinct).zero_pad(size)))
}

test "a sweep rescues a kind that stopped just as its repeats began" {
  set_time_limit(120s)
  var heap = TwinHeap.new(64 << 20)
  kind = heap.add_kind()
  tables = store_in_turn(edit heap, kind, size: 400, distinct: 1000, count: 100_000)
  (stopped, room) = (heap.report(kind), heap.free_bytes())
  expect not stopped.is_worth_searching() and stopped.unindexed == 99_976
  expect heap.survey(kind) == outcome(98_976, 41_174_016, true)
  expect heap.report(kind) == stopped and heap.free_bytes() == room

  expect heap.sweep(kind) == outcome(98_976, 41_174_016, true)
  expect heap.free_bytes() == room + 41_157_624
  for number, handle in tables {
    expect heap.holders(handle) == 100 and heap.bytes(handle) == (number % 1000).zero_pad(400).bytes
  }

  balance = Balance { saved: 41_184_000, overhead: 16_392 }
  expect heap.report(kind)
    == Report { balance, stopped_at: none, searches: 1024, merges: 24, left_out: 0, unindexed: 0 }

  again = heap.store(kind, 0.zero_pad(400))
  expect heap.holders(again) == 101
}

test "a stopped kind is weighed against the index that all of its blocks would need" {
  (distinct, overhead) = each((1, 72), (6, 72), (7, 136), (12, 136), (13, 264), (1000, 16_392))
  var heap = TwinHeap.new(1 << 17)
  kind = heap.add_kind(patience: 1)
  _ = store_in_turn(edit heap, kind, size: 8, distinct, count: distinct - 1)
  room = overhead + each(-8, 0)
  for _ in 0..2 { _ = heap.store(kind, List.filled(room - 16, u8(1))) }
  expect heap.survey(kind) == outcome(1, room, room == overhead)
}

test "a kind stays stopped until its savings equal its index" {
  var heap = TwinHeap.new(1 << 16)
  kind = heap.add_kind(patience: 1)
  copies = List.filled_by(3, _ => heap.store(kind, "a"))
  expect heap.sweep(kind) == outcome(2, 48, false)
  expect copies.all(handle => heap.holders(handle) == 3)
  report = heap.report(kind)
  expect report.balance == Balance { saved: 48, overhead: 0 } and report.unindexed == 1
  expect report.stopped_at == Balance { saved: 0, overhead: 72 }

  fourth = heap.store(kind, "a")
  expect heap.holders(fourth) == 1 and heap.report(kind).unindexed == 2
  expect heap.sweep(kind) == outcome(1, 24, true)
  expect heap.sweep(kind) == outcome(0, 0, true)
}

test "shared blocks merge too, and unsealed blocks and other kinds don't" {
  var heap = TwinHeap.new(1 << 16)
  kind = heap.add_kind(patience: 3)
  var five = List.filled_by(3, _ => heap.store(kind, "size M"))
  expect not heap.report(kind).is_worth_searching()
  heap.resume(kind)
  for _ in 0..2 { five.push(heap.store(kind, "size M")) }
  expect five.map(handle => heap.holders(handle)) == [3, 3, 3, 2, 2]
  expect heap.report(kind).unindexed == 1

  unsealed = heap.allocate(kind, 6)
  heap.writable(unsealed).copy_from("size M")
  other_kind = heap.add_kind()
  other = heap.store(other_kind, "size M")
  expect heap.sweep(kind) == outcome(1, 24, true)
  expect five.all(handle => heap.holders(handle) == 5)
  expect heap.report(kind).balance.saved == 96 and heap.report(kind).unindexed == 0
  expect heap.holders(unsealed) == 1 and heap.holders(other) == 1 and not heap.is_sealed(unsealed)

  heap.writable(five[0]).copy_from("size L")
  expect five[1..].all(handle => heap.bytes(handle) == "size M" and heap.holders(handle) == 4)
}

test "a sweep merges everything in a full region" {
  var heap = TwinHeap.new(1 << 20)
  kind = heap.add_kind(patience: 1)
  room = heap.free_bytes()
  var all = until_refused(number => heap.store(kind, (number % 20).zero_pad(400)))
  expected = outcome(all.size - 20, (all.size - 20) * 416, true)
  all.append(until_refused(_ => heap.allocate(kind, 0)))

  expect heap.survey(kind) == expected and heap.sweep(kind) == expected
  expect heap.report(kind).balance.overhead == 264 and heap.report(kind).unindexed == 0

  all.push(heap.allocate(kind, 2000))
  for handle in all { heap.free(handle) }
  expect heap.free_bytes() == room
}

test "an index with no room for every block holds as many as it can" {
  set_time_limit(120s)
  var heap = TwinHeap.new(1 << 20)
  kind = heap.add_kind(patience: 1)
  stored = until_refused(number => heap.store(kind, (number % 2000).zero_pad(8)))
  expect heap.sweep(kind) == outcome(stored.size - 2000, (stored.size - 2000) * 24, true)

  // The 64 blocks between two pages leave a run of 1,536 bytes, and a table of 1,032 holds 96.
  report = heap.report(kind)
  expect report.balance.overhead == 1032 and report.unindexed == 2000 - 96
  expect report.left_out == report.unindexed
}

test "a kind with no repeats stays as it is, unless it's been resumed" {
  var heap = TwinHeap.new(4 << 20)
  kind = heap.add_kind()
  stored = store_in_turn(edit heap, kind, size: 400, distinct: 2000, count: 2000)
  (stopped, room) = (heap.report(kind), heap.free_bytes())
  expect heap.sweep(kind) == outcome(0, 0, false)
  expect heap.report(kind) == stopped and stopped.unindexed == 2000 and heap.free_bytes() == room

  heap.free(stored[0])
  heap.writable(stored[1])[0] = 1
  expect heap.report(kind).unindexed == 1998
  heap.resume(kind)
  expect heap.sweep(kind) == outcome(0, 0, true)
  expect heap.report(kind).balance.overhead == 32_776 and heap.report(kind).unindexed == 0
}

test "a sweep of a kind with no blocks doesn't change whether it's searched" {
  var heap = TwinHeap.new(1024)
  kind = heap.add_kind(patience: 1)
  expect heap.sweep(kind) == outcome(0, 0, true)
  handle = heap.store(kind, "a")
  heap.free(handle)
  expect heap.sweep(kind) == outcome(0, 0, false)
  expect heap.bytes(handle) fails FreedHandle {}
}

test "a rescued kind has all of its patience, and a searched one has what it had left" {
  var heap = TwinHeap.new(1 << 16)
  kind = heap.add_kind(patience: 5)
  is_rescued = each(true, false)
  _ = store_in_turn(edit heap, kind, size: 8, distinct: 5, count: if is_rescued { 5 } else { 2 })
  copies = List.filled_by(if is_rescued { 4 } else { 0 }, _ => heap.store(kind, 0.zero_pad(8)))
  expect heap.sweep(kind) == outcome(copies.size, 24 * copies.size, true)

  for handle in copies { heap.free(handle) }
  for number in 0..if is_rescued { 5 } else { 3 } {
    expect heap.report(kind).is_worth_searching()
    _ = heap.store(kind, "Item {number}")
  }

  expect not heap.report(kind).is_worth_searching()
}

test "a sweep with nothing to do leaves a roomy index at its size" {
  var heap = TwinHeap.new(1 << 16)
  kind = heap.add_kind()
  stored = store_in_turn(edit heap, kind, size: 8, distinct: 13, count: 13)
  for handle in stored[5..] { heap.free(handle) }
  (report, room) = (heap.report(kind), heap.free_bytes())
  expect report.balance.overhead == 264 and heap.sweep(kind) == outcome(0, 0, true)
  expect heap.report(kind) == report and heap.free_bytes() == room
}

test "a sweep doesn't make a kind that pays stop" {
  set_time_limit(120s)
  var heap = TwinHeap.new(64 << 20)
  kind = heap.add_kind()
  for number in 0..100_000 { _ = heap.store(kind, "Shirt {number}") }
  expect not heap.report(kind).is_worth_searching()
  heap.resume(kind)
  for number in 0..1000 { _ = heap.store(kind, (number % 5).zero_pad(200)) }

  expect heap.survey(kind) == outcome(0, 0, true) and heap.sweep(kind) == outcome(0, 0, true)
  swept = heap.report(kind)
  expect swept.balance == Balance { saved: 214_920, overhead: 72 }
  expect swept.unindexed == 99_999 and swept.left_out == 99_999

  for number in 0..100_000 { _ = heap.store(kind, (number % 5).zero_pad(200)) }
  report = heap.report(kind)
  expect report.merges == swept.merges + 100_000 and report.is_worth_searching()
  expect report.balance.saved == 21_814_920
}

test "an index keeps its size if the savings cover it, but wouldn't cover one of every block" {
  (size, saved, overhead, left_out) =
    each((40, 56, 136, 0), (56, 72, 72, 2), (112, 128, 72, 2), (120, 136, 136, 0))
  var heap = TwinHeap.new(64 << 10)
  kind = heap.add_kind(patience: 3)
  for title in ["a", "b", "c", "d", "e", "f", "g"] { _ = heap.store(kind, title) }
  expect not heap.report(kind).is_worth_searching()
  heap.resume(kind)
  _ = store_in_turn(edit heap, kind, size, distinct: 1, count: 2)

  expect heap.sweep(kind) == outcome(0, 0, true)
  report = heap.report(kind)
  expect report.balance == Balance { saved, overhead }
  expect report.unindexed == left_out and report.left_out == left_out
  third = heap.store(kind, 0.zero_pad(size))
  expect heap.holders(third) == 3
}

test "each sweep counts what it leaves out, and an index that kept its size still grows" {
  var heap = TwinHeap.new(64 << 10)
  kind = heap.add_kind(patience: 3)
  for title in ["a", "b", "c", "d", "e", "f", "g"] { _ = heap.store(kind, title) }
  expect not heap.report(kind).is_worth_searching()
  heap.resume(kind)
  _ = store_in_turn(edit heap, kind, size: 112, distinct: 1, count: 2)

  for _ in 0..2 { expect heap.sweep(kind) == outcome(0, 0, true) }
  swept = heap.report(kind)
  expect swept.balance == Balance { saved: 128, overhead: 72 }
  expect swept.unindexed == 2 and swept.left_out == 4

  _ = heap.store(kind, "h")
  grown = heap.report(kind)
  expect grown.balance.overhead == 136 and grown.unindexed == 2 and grown.left_out == 4
}

// This is how README.md says to choose when to sweep.
test "waiting for twice what the last sweep left unindexed takes few sweeps" {
  set_time_limit(120s)
  brands = each(2000, 100_000)
  var heap = TwinHeap.new(16 << 20), next_sweep = 10_000, freed = List<Int>()
  tables = heap.add_kind()
  for product in 0..100_000 {
    _ = heap.store(tables, "Size table of brand {product % brands}")
    if heap.report(tables).unindexed >= next_sweep {
      freed.push(heap.sweep(tables).freed_blocks)
      next_sweep = max(10_000, 2 * heap.report(tables).unindexed)
    }
  }

  expected: List<Int> = if brands == 2000 { [8000] } else { [0, 0, 0, 0] }
  expect freed == expected
}
