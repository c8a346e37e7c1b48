// Counts and sizes that don't fit in a byte or two, which random calls seldom reach.
import random
import twinheap { TwinHeap }
import ./helpers { sealed }

const notice = "Ships in 2 days"

test "a block with more than 65,536 holders is still copied for an edit, and outlasts them" {
  set_time_limit(120s)
  var heap = TwinHeap.new(1 << 20)
  kind = heap.add_kind()
  room = heap.free_bytes()
  last = heap.store(kind, notice)
  others = List.filled_by(65_537, _ => heap.store(kind, notice))
  expect heap.holders(last) == 65_538 and heap.report(kind).balance.saved == 65_537 * 32

  for done, handle in others {
    expect heap.holders(last) == 65_538 - done
    heap.writable(handle)[9] = '5'
    heap.free(handle)
    expect heap.bytes(last) == notice.bytes
  }

  heap.free(last)
  expect heap.free_bytes() == room
}

test "a block keeps its kind through a copy, however many kinds there are" {
  var heap = TwinHeap.new(4096)
  kinds = List.filled_by(65_536, _ => heap.add_kind())
  number = each(256, 32_768, 65_535)
  (low, high) = (kinds[number % 256], kinds[number])
  other = sealed(edit heap, low, notice)
  first = sealed(edit heap, high, notice)
  second = heap.store(high, notice)
  heap.writable(second)[0] = 'S'
  heap.seal(second)
  expect heap.holders(other) == 1 and heap.holders(first) == 2
  expect heap.report(low).searches == 1 and heap.report(low).balance.saved == 0
  expect heap.report(high).searches == 3 and heap.report(high).balance.saved == 32
}

const large_sizes = [257, 4099, 65_537]

test "a large block is copied whole" {
  content = random.new(1).bytes(each(large_sizes))
  var heap = TwinHeap.new(1 << 18)
  kind = heap.add_kind()
  all = List.filled_by(3, _ => heap.store(kind, content))
  expect heap.writable(all[0]) == content
  heap.revise(all[1], (edit bytes) => { expect bytes == content })
  expect all.all(handle => heap.bytes(handle) == content and heap.holders(handle) == 1)
}

test "a large new block is all zeros, wherever it's put" {
  size = each(large_sizes)
  var heap = TwinHeap.new(1 << 17)
  kind = heap.add_kind()
  secret = heap.allocate(kind, heap.free_bytes() - 1000)
  heap.writable(secret).fill(0xff)
  heap.free(secret)
  handle = heap.allocate(kind, size)
  expect heap.bytes(handle) == List.filled(size, u8(0))
}
