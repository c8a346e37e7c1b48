// Sweeps heaps that would take minutes or hours, if a sweep's time weren't in proportion to the
// handles and the kind's bytes.
import twinheap { Kind, SweepOutcome, TwinHeap }
import /tests/helpers { made_to_collide, until_refused }
import ./checks { check, check_time, timed }

// Each takes a second or less.
const time_limit = 20s

fn timed_sweep(edit heap: TwinHeap, kind: Kind, name: Str) -> SweepOutcome {
  check_time(name, time_limit, () => {
    foretold = heap.survey(kind)
    outcome = heap.sweep(kind)
    check(outcome == foretold, "{name}: the survey was wrong")
    outcome
  })
}

fn try_chosen_bytes() {
  var heap = TwinHeap.new(1 << 27, seed: 0x5eed_1234_abcd_9876)
  kind = heap.add_kind(patience: 1)
  for number in 0..1_000_000 { _ = heap.store(kind, made_to_collide(u64(number % 500_000))) }
  outcome = timed_sweep(edit heap, kind, "Chosen bytes")
  check(outcome.freed_blocks == 500_000 and heap.report(kind).unindexed == 0, "some were missed")
}

// Every gap is just too short for a table of 1,032 bytes.
fn try_short_gaps() {
  var heap = TwinHeap.new(1 << 28)
  kind = heap.add_kind(patience: 1)
  scratch = heap.add_kind()
  for number in 0..500_000 { _ = heap.store(kind, "{number}") }
  heap.resume(kind)

  var fillers = until_refused(_ => heap.allocate(scratch, 1008))
  fillers.append(until_refused(_ => heap.allocate(scratch, 0)))
  for at in 0..fillers.size by 2 { heap.free(fillers[at]) }
  _ = timed_sweep(edit heap, kind, "Short gaps")
  report = heap.report(kind)
  check(report.balance.overhead == 520 and report.unindexed == 500_000 - 48, "the index is wrong")
}

// Reading the block once for each of its holders would come to 1,000 GB.
fn try_shared_giant() {
  var heap = TwinHeap.new(1 << 22)
  kind = heap.add_kind()
  content = List.filled(1 << 20, u8(7))
  for _ in 0..2000 { _ = heap.store(kind, content) }
  var total = 0s
  for _ in 0..500 {
    (outcome, time) = timed(() => heap.sweep(kind))
    total += time
    check(outcome.freed_blocks == 0, "the giant had a twin")
    check(total < time_limit, "a shared giant: too slow")
  }
}

fn main() {
  try_shared_giant()
  try_chosen_bytes()
  try_short_gaps()
}
