// Regions with plenty of room, but none of it in a run that would hold a whole page of handles.
import twinheap { FreedHandle, Handle, Kind, SweepOutcome, TwinHeap }
import ./helpers { until_refused }

fn product(number: Int) -> List<Text> {
  ["Shirt {number}", (number % 1100).zero_pad(200), (number % 1100).zero_pad(400)]
}

// If one of its blocks is refused, those before it stay stored.
fn store_product(edit heap: TwinHeap, kinds: [Kind], edit stored: List<List<Handle>>) {
  contents = product(stored.size)
  stored.push([])
  for at, content in contents { stored[stored.size - 1].push(heap.store(kinds[at], content)) }
}

test "a full listing goes on once it's been swept" {
  set_time_limit(120s)
  var heap = TwinHeap.new(16 << 20), stored = List<List<Handle>>()
  kinds = List.filled_by(3, _ => heap.add_kind())
  _ = until_refused(_ => store_product(edit heap, kinds, edit stored))
  for kind in kinds[1..] { _ = heap.sweep(kind) }

  for _ in 0..10_000 { store_product(edit heap, kinds, edit stored) }
  for number, handles in stored {
    contents = product(number)
    for at, handle in handles { expect heap.bytes(handle) == contents[at].bytes }
  }
}

test "the room that a sweep frees takes new blocks, which can be edited and freed" {
  set_time_limit(120s)
  var heap = TwinHeap.new(16 << 20)
  kind = heap.add_kind(patience: 1)
  room = heap.free_bytes()
  pairs = until_refused(number => heap.store(kind, (number / 2).zero_pad(200)))

  expect heap.sweep(kind).freed_blocks > 36_000
  added = List.filled_by(25_000, number => heap.store(kind, (1_000_000 + number).zero_pad(200)))
  for number, handle in added {
    expect heap.bytes(handle) == (1_000_000 + number).zero_pad(200).bytes
    heap.writable(handle)[0] = 'x'
    expect heap.bytes(handle) == "x{(1_000_000 + number).zero_pad(199)}".bytes
    heap.free(handle)
    expect heap.bytes(handle) fails FreedHandle {}
  }

  for handle in pairs { heap.free(handle) }
  expect heap.free_bytes() == room
  _ = heap.allocate(kind, room - 792 - 16)
}

test "a freed block of 81 bytes leaves room for a row of handles, and one of 80 doesn't" {
  (size, freed_blocks, freed_room, taken) = each((81, 4481, 466_024, 3929), (80, 4810, 461_760, 43))
  var heap = TwinHeap.new(1 << 20)
  first = heap.add_kind(patience: 1)
  second = heap.add_kind(patience: 1)
  _ = until_refused(number => heap.store(first, (number / 2).zero_pad(size)))
  expect heap.sweep(first) == SweepOutcome { freed_blocks, freed_room, is_searched: true }
  expect until_refused(number => heap.store(second, number.zero_pad(size))).size == taken
}
