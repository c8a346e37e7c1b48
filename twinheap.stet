// An allocator that keeps its blocks, and the handles that lead to them, in one region of bytes.

pub module

import ./core/arena { Arena }
import ./core/blocks
import ./core/handles { Handles }
import ./core/links { Address }

// From 1 KiB, which holds one page of handles and a few blocks, to 4 GiB.
pub type RegionSize = arena.RegionSize

// Refers to a block until it's freed, and to nothing afterward. A copy of a handle is the same
// handle. Nothing ties it to one heap, so use it only with the heap that it came from.
pub type Handle = handles.Handle

// No run of free bytes in the region is long enough.
pub data OutOfRoom {}

OutOfRoom is Shown {
  fn text(self) -> Text { "the heap's region has no room left" }
}

pub data FreedHandle {}

FreedHandle is Shown {
  fn text(self) -> Text { "the handle has been freed" }
}

pub type TwinHeap { arena: Arena, handles: Handles = Handles() }

pub fn TwinHeap.new(size: RegionSize) -> TwinHeap {
  TwinHeap { arena: Arena.new(size, reserved: handles.directory_size(size)) }
}

// The free bytes may not all be in one run.
pub fn TwinHeap.free_bytes(self) -> Int { @arena.free_bytes }

// Returns a handle to a new block of zeros.
pub fn TwinHeap.allocate(edit self, size: Size) -> Handle fails OutOfRoom {
  block = blocks.create(edit @arena, size) else fail OutOfRoom {}
  handle = @handles.add(edit @arena, block) else {
    @arena.free(block)
    fail OutOfRoom {}
  }

  blocks.bytes(edit @arena, block).fill(0)
  handle
}

pub fn TwinHeap.bytes(self, handle: Handle) -> [u8] fails FreedHandle {
  blocks.bytes(@arena, @block_of(handle))
}

// Returns the block's bytes, to fill or change in place.
pub fn TwinHeap.writable(edit self, handle: Handle) -> edit [u8] fails FreedHandle {
  block = @block_of(handle)
  blocks.bytes(edit @arena, block)
}

pub fn TwinHeap.free(edit self, handle: Handle) fails FreedHandle {
  block = @block_of(handle)
  @handles.remove(edit @arena, handle)
  @arena.free(block)
}

fn TwinHeap.block_of(self, handle: Handle) -> Address {
  @handles.block_of(@arena.region, handle) else fail FreedHandle {}
}
