// Clears a million handles, which would take far longer if a clear visited them or their bytes.
import twinheap { TwinHeap }

const time_limit = 1ms

fn check(holds: Bool, problem: Str) {
  if not holds { panic("{problem}") }
}

fn main() {
  var heap = TwinHeap.new(256 << 20), content = [u8(0); 200]
  kind = heap.add_kind()

  // A busy machine may pause any one of them, so the quickest is judged.
  times = List.filled_by(3, _ => {
    for number in 0..1_000_000 {
      content.store_le32(0, u32(number))
      _ = heap.store(kind, content)
    }

    start = Clock.monotonic()
    heap.clear()
    time = Clock.monotonic() - start
    check(heap.free_bytes() == 267_079_712, "the clear lost room")
    time
  })

  Console.print("A million handles were cleared in {times}")
  check(times.any(time => time < time_limit), "too slow")
}
