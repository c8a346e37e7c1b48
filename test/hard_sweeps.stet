// Sweeps heaps that would take minutes or hours, if a sweep's time weren't in proportion to the
// handles and the kind's bytes.
import twinheap { Handle, Kind, SweepOutcome, TwinHeap }

// Each takes a second or less.
const time_limit = 20s

fn check(holds: Bool, problem: Str) {
  if not holds { panic("{problem}") }
}

fn timed_sweep(edit heap: TwinHeap, kind: Kind, name: Str) -> SweepOutcome {
  start = Clock.monotonic()
  foretold = heap.survey(kind)
  outcome = heap.sweep(kind)
  time = Clock.monotonic() - start
  Console.print("{name}: {outcome} in {time}")
  check(outcome == foretold, "{name}: the survey was wrong")
  check(time < time_limit, "{name}: too slow")
  outcome
}

// As in twinheap.tests, these have the same xxHash whatever its seed.
fn made_to_collide(number: u64) -> [u8; 64] {
  prime_1: u64 = 0x9e37_79b1_85eb_ca87
  inverse_of_prime_2: u64 = 0x0ba7_9078_168d_4baf
  var content = [u8(0); 64]
  content.store_le64(0, (number << 33) *% inverse_of_prime_2)
  content.store_le64(32, (u64(0) -% number *% prime_1) *% inverse_of_prime_2)
  content
}

fn try_chosen_bytes() {
  var heap = TwinHeap.new(1 << 27, seed: 0x5eed_1234_abcd_9876)
  kind = heap.add_kind(patience: 1)
  for number in 0..1_000_000 { _ = heap.store(kind, made_to_collide(u64(number % 500_000))) }
  outcome = timed_sweep(edit heap, kind, "Chosen bytes")
  check(outcome.freed_blocks == 500_000 and heap.report(kind).unindexed == 0, "some were missed")
}

// Every gap is just too short for a table of 1,032 bytes.
fn try_short_gaps() {
  var heap = TwinHeap.new(1 << 28)
  kind = heap.add_kind(patience: 1)
  scratch = heap.add_kind()
  for number in 0..500_000 { _ = heap.store(kind, "{number}") }
  heap.resume(kind)

  var fillers = List<Handle>()
  for size in [1008, 0] {
    loop {
      fillers.push(heap.allocate(scratch, size) catch _ { break })
    }
  }

  for at in 0..fillers.size by 2 { heap.free(fillers[at]) }
  _ = timed_sweep(edit heap, kind, "Short gaps")
  report = heap.report(kind)
  check(report.balance.overhead == 520 and report.unindexed == 500_000 - 48, "the index is wrong")
}

// Reading the block once for each of its holders would come to 1,000 GB.
fn try_shared_giant() {
  var heap = TwinHeap.new(1 << 22)
  kind = heap.add_kind()
  content = List.filled(1 << 20, u8(7))
  for _ in 0..2000 { _ = heap.store(kind, content) }
  start = Clock.monotonic()
  for _ in 0..500 {
    check(heap.sweep(kind).freed_blocks == 0, "the giant had a twin")
    check(Clock.monotonic() - start < time_limit, "a shared giant: too slow")
  }
}

fn main() {
  try_shared_giant()
  try_chosen_bytes()
  try_short_gaps()
}
