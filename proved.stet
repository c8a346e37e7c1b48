// The rules that take more than one call to state. Nothing needs to call these functions.
import ./twinheap { FreedHandle, Handle, OutOfRoom, TwinHeap }

// Whatever is written through `writable`, that handle then reads it, and no other handle's bytes
// change. If `writable` fails, the heap is as it was.
pub fn overwrite(edit heap: TwinHeap, handle: Handle, content: [u8]) fails FreedHandle | OutOfRoom {
  proved require content.size == heap.content(handle).size
  claim heap.others_read_same(old heap, handle) and heap.keeps_rules_since(old heap)
  claim if succeeds {
    heap.is_live(handle) and heap.content(handle) == content
  } else {
    heap.is_unchanged(old heap)
  }

  claim (fails FreedHandle(_)) == not (old heap).is_live(handle)
  claim (fails OutOfRoom(_))
    == ((old heap).is_shared(handle) and not (old heap).has_room_for_copy(handle))

  heap.writable(handle).copy_from(content)
  proof heap.shows_what_was_written()
}

// An edit starts from the bytes that the handle read.
pub fn bytes_to_edit(edit heap: TwinHeap, handle: Handle) -> List<u8>
    fails FreedHandle | OutOfRoom {
  claim if succeeds { result == (old heap).content(handle) }
  claim heap.all_read_same(old heap)

  copy heap.writable(handle)
}

// An importer has to prove the heap's claims after it writes through `writable`. This one has no
// claim of its own, and fails to prove if a change makes that need help in a loop.
pub fn follow_trail(edit heap: TwinHeap, handle: Handle) fails FreedHandle | OutOfRoom {
  edit bytes = heap.writable(handle)
  var at = 0
  while at < bytes.size and bytes[at] != 0 {
    bytes[at..].reverse()
    at += Int(bytes[at]) + 1
    if at == 7 { return }
  }

  bytes.sort()
}
