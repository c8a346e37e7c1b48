// Blocks on their own, before any sharing.
import twinheap { FreedHandle, OutOfRoom, TooManyKinds, TwinHeap }

test "a block has the size that was asked for, and keeps what's written to it" {
  size = each(0..20)
  var heap = TwinHeap.new(4096)
  kind = heap.add_kind()
  handle = heap.allocate(kind, size)
  heap.writable(handle).fill(7)
  expect heap.bytes(handle) == List.filled(size, u8(7))
}

test "a new block doesn't show what a freed one held" {
  var heap = TwinHeap.new(4096)
  kind = heap.add_kind()
  secret = heap.allocate(kind, 6)
  heap.writable(secret).copy_from("secret")
  heap.free(secret)
  handle = heap.allocate(kind, 6)
  expect heap.bytes(handle) == [0, 0, 0, 0, 0, 0]
}

test "a freed handle doesn't reach the block that takes its place" {
  var heap = TwinHeap.new(4096)
  kind = heap.add_kind()
  freed = heap.allocate(kind, 3)
  heap.free(freed)
  successor = heap.allocate(kind, 3)
  expect heap.bytes(freed) fails FreedHandle {}
  expect heap.writable(freed) fails FreedHandle {}
  expect heap.free(freed) fails FreedHandle {}
  expect heap.bytes(successor) == [0, 0, 0]
}

test "an allocation that's refused takes no room" {
  var heap = TwinHeap.new(1024)
  kind = heap.add_kind()
  room = heap.free_bytes()

  // The first two would fit, but not with the 160 bytes that a split page of handles starts with.
  expect heap.allocate(kind, each(833, 992, 1024, 1 << 32, 1 << 56)) fails OutOfRoom {}
  expect heap.free_bytes() == room
  _ = heap.allocate(kind, 832)
}

test "a heap has at most 65,536 kinds" {
  var heap = TwinHeap.new(1024)
  for _ in 0..65_536 { _ = heap.add_kind() }
  expect heap.add_kind() fails TooManyKinds {}
}

test "each failure says what went wrong" {
  expect "{OutOfRoom {}}" == "the heap's region has no room left"
  expect "{FreedHandle {}}" == "the handle has been freed"
  expect "{TooManyKinds {}}" == "a heap can have at most 65,536 kinds"
}
