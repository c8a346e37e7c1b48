// What the tests here and the scripts in test/ share. Scripts can't import a .tests file.
import twinheap { Handle, Kind, OutOfRoom, TwinHeap }

// Allocates a block, fills it and seals it.
pub fn sealed(edit heap: TwinHeap, kind: Kind, content: [u8]) -> Handle {
  handle = heap.allocate(kind, content.size)
  heap.writable(handle).copy_from(content)
  heap.seal(handle)
  handle
}

// Calls `add` with 0, 1, 2 and so on until it's refused, and returns what it gave before that.
pub fn until_refused<T: Owned>(add: fn(Int) -> T fails OutOfRoom) -> List<T> {
  var added = List<T>()
  loop {
    added.push(add(added.size) catch _ { return added })
  }
}

// Allocates until not even an empty block fits, and returns the handles that did it.
pub fn fill_up(edit heap: TwinHeap, kind: Kind) -> List<Handle> {
  var fillers = List<Handle>(), size = heap.free_bytes()
  while size >= 0 {
    fillers.append(until_refused(_ => heap.allocate(kind, size)))
    size -= 8
  }

  fillers
}

// These all have the same xxHash, whatever its seed. The second stripe undoes what the first did to
// its state.
pub fn made_to_collide(number: u64) -> [u8; 64] {
  prime_1: u64 = 0x9e37_79b1_85eb_ca87
  inverse_of_prime_2: u64 = 0x0ba7_9078_168d_4baf
  var content = [u8(0); 64]
  content.store_le64(0, (number << 33) *% inverse_of_prime_2)
  content.store_le64(32, (u64(0) -% number *% prime_1) *% inverse_of_prime_2)
  content
}
