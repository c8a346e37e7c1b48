import twinheap { Balance, FreedHandle, Report, SweepOutcome, TwinHeap }
import ./helpers { fill_up, until_refused }

const new_report = Report {
  balance: Balance { saved: 0, overhead: 0 },
  stopped_at: none,
  searches: 0,
  merges: 0,
  left_out: 0,
  unindexed: 0,
}

test "clearing frees shared, sealed and unsealed blocks, and clearing again changes nothing" {
  var heap = TwinHeap.new(64 << 10)
  kind = heap.add_kind()
  for content in ["size M", "size M", "size M", "size L"] { _ = heap.store(kind, content) }
  _ = heap.allocate(kind, 100)
  for _ in 0..2 {
    heap.clear()
    expect heap.free_bytes() == 65_200 and heap.report(kind) == new_report
  }
}

test "a kind that had stopped, or nearly had, gets all of its patience back" {
  var heap = TwinHeap.new(64 << 10)
  kind = heap.add_kind(patience: 3)
  count = each(2, 3)
  for content in ["a", "b", "c"].first_items(count) { _ = heap.store(kind, content) }
  expect heap.report(kind).is_worth_searching() == (count < 3)

  heap.clear()
  for content in ["d", "e"] { _ = heap.store(kind, content) }
  expect heap.report(kind).is_worth_searching()
  _ = heap.store(kind, "f")
  stopped_at = Balance { saved: 0, overhead: 72 }
  expect heap.report(kind) == Report { ..new_report, stopped_at, searches: 3, unindexed: 3 }
}

test "each kind keeps its own patience" {
  var heap = TwinHeap.new(64 << 10)
  patient = heap.add_kind(patience: 3)
  hasty = heap.add_kind(patience: 1)
  for content in ["a", "b"] { _ = heap.store(patient, content) }
  _ = heap.store(hasty, "a")

  heap.clear()
  twins = List.filled_by(2, _ => heap.store(patient, "a"))
  expect twins.all(handle => heap.holders(handle) == 2)
  balance = Balance { saved: 24, overhead: 72 }
  expect heap.report(patient) == Report { ..new_report, balance, searches: 2, merges: 1 }
  _ = heap.store(hasty, "a")
  expect not heap.report(hasty).is_worth_searching() and heap.report(hasty).searches == 1
  expect heap.free_bytes() == 64_288
}

test "a full region is cleared to one run, and a new block shows nothing of the old ones" {
  set_time_limit(120s)
  var heap = TwinHeap.new(1 << 20)
  kind = heap.add_kind()
  _ = until_refused(number => heap.store(kind, number.zero_pad(400)))

  heap.clear()
  expect heap.free_bytes() == 1_043_272
  whole = heap.allocate(kind, 1_042_464)
  expect heap.bytes(whole) == List.filled(1_042_464, u8(0)) and heap.free_bytes() == 0
}

test "a sweep finds only what was stored since the heap was cleared" {
  var heap = TwinHeap.new(64 << 10)
  kind = heap.add_kind(patience: 1)
  for _ in 0..3 { _ = heap.store(kind, "a") }

  heap.clear()
  nothing = SweepOutcome { freed_blocks: 0, freed_room: 0, is_searched: true }
  expect heap.survey(kind) == nothing and heap.sweep(kind) == nothing
  for _ in 0..2 { _ = heap.store(kind, "a") }
  expect heap.sweep(kind) == SweepOutcome { freed_blocks: 1, freed_room: 24, is_searched: false }
  report = heap.report(kind)
  expect not report.is_worth_searching() and report.balance.saved == 24 and report.unindexed == 1
}

test "a handle from before a clear doesn't reach the block that takes its place" {
  var heap = TwinHeap.new(4096)
  kind = heap.add_kind()
  cleared = heap.store(kind, "old")
  heap.clear()
  expect heap.bytes(cleared) fails FreedHandle {}

  successor = heap.store(kind, "new")
  expect successor != cleared
  expect heap.bytes(cleared) fails FreedHandle {}
  expect heap.holders(cleared) fails FreedHandle {}
  expect heap.is_sealed(cleared) fails FreedHandle {}
  expect heap.writable(cleared) fails FreedHandle {}
  expect heap.revise(cleared, (edit bytes) => bytes.fill(0)) fails FreedHandle {}
  expect heap.seal(cleared) fails FreedHandle {}
  expect heap.free(cleared) fails FreedHandle {}
  expect heap.bytes(successor) == "new".bytes
}

test "clearing needs no room, and forgets the blocks that were left out" {
  var heap = TwinHeap.new(4096)
  kind = heap.add_kind()
  room = heap.free_bytes()
  heap.seal(fill_up(edit heap, kind)[0])
  expect heap.free_bytes() == 0 and heap.report(kind).left_out == 1
  heap.clear()
  expect heap.free_bytes() == room and heap.report(kind) == new_report
}

test "a heap can be cleared before it has a kind, and given kinds afterward" {
  var heap = TwinHeap.new(1024)
  room = heap.free_bytes()
  heap.clear()
  kind = heap.add_kind()
  expect heap.free_bytes() == room and heap.report(kind) == new_report
}
