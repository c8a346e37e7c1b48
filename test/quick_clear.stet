// Clears a million handles, which would take far longer if a clear visited them or their bytes.
import twinheap { TwinHeap }
import ./checks { check, timed }

const time_limit = 1ms

fn main() {
  var heap = TwinHeap.new(256 << 20)
  kind = heap.add_kind()

  // A busy machine may pause any one of them, so the quickest is judged.
  times = List.filled_by(3, _ => {
    for number in 0..1_000_000 { _ = heap.store(kind, number.zero_pad(200)) }
    (_, time) = timed(() => heap.clear())
    check(heap.free_bytes() == 267_079_712, "the clear lost room")
    time
  })

  Console.print("A million handles were cleared in {times}")
  check(times.any(time => time < time_limit), "too slow")
}
