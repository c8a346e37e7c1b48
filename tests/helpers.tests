import twinheap { Handle, Kind, TwinHeap }

// Allocates a block, fills it and seals it.
pub fn sealed(edit heap: TwinHeap, kind: Kind, content: [u8]) -> Handle {
  handle = heap.allocate(kind, content.size)
  heap.writable(handle).copy_from(content)
  heap.seal(handle)
  handle
}

// Allocates until not even an empty block fits, and returns the handles that did it.
pub fn fill_up(edit heap: TwinHeap, kind: Kind) -> List<Handle> {
  var fillers = List<Handle>(), size = heap.free_bytes()
  while size >= 0 {
    fillers.push(heap.allocate(kind, size) catch _ {
      size -= 8
      continue
    })
  }

  fillers
}
