import twinheap { Balance, OutOfRoom, TwinHeap }
import xxh
import ./helpers { fill_up, sealed }

const notice = "Ships in 2 days"

test "a duplicate has a handle of its own, and takes no more room" {
  var heap = TwinHeap.new(4096)
  kind = heap.add_kind()
  content = each(notice, "")
  first = sealed(edit heap, kind, content)
  room = heap.free_bytes()
  second = sealed(edit heap, kind, content)
  expect first != second and heap.holders(first) == 2 and heap.free_bytes() == room
  expect heap.bytes(second) == content.bytes
}

test "empty blocks are shared too, which saves their headers" {
  var heap = TwinHeap.new(64 << 10)
  kind = heap.add_kind()
  all = List.filled_by(6, _ => heap.store(kind, ""))
  expect all.all(handle => heap.holders(handle) == 6) and heap.free_bytes() == 64_320
  expect heap.report(kind).balance == Balance { saved: 80, overhead: 72 }
}

test "editing a shared block leaves the other holder's bytes alone" {
  var heap = TwinHeap.new(4096)
  kind = heap.add_kind()
  both = [sealed(edit heap, kind, notice), sealed(edit heap, kind, notice)]
  which = each(0, 1)
  heap.writable(both[which])[9] = '5'
  expect heap.bytes(both[which]) == "Ships in 5 days" and not heap.is_sealed(both[which])
  expect heap.bytes(both[1 - which]) == notice.bytes and heap.holders(both[1 - which]) == 1
}

test "a shared block lasts until its last holder is freed" {
  var heap = TwinHeap.new(4096)
  kind = heap.add_kind()
  room = heap.free_bytes()
  both = [sealed(edit heap, kind, notice), sealed(edit heap, kind, notice)]
  which = each(0, 1)
  heap.free(both[which])
  fillers = fill_up(edit heap, kind)
  expect heap.bytes(both[1 - which]) == notice.bytes
  for handle in fillers + [both[1 - which]] { heap.free(handle) }
  expect heap.free_bytes() == room
}

test "nothing merges with a block that's being edited, until it's sealed again" {
  var heap = TwinHeap.new(4096)
  kind = heap.add_kind()
  edited = sealed(edit heap, kind, notice)
  heap.writable(edited)[0] = 'S'
  other = sealed(edit heap, kind, notice)
  expect heap.holders(other) == 1
  heap.seal(edited)
  heap.seal(edited)
  expect heap.holders(other) == 2
}

test "blocks of different kinds don't merge" {
  var heap = TwinHeap.new(4096)
  kinds = [heap.add_kind(), heap.add_kind()]
  _ = sealed(edit heap, kinds[0], notice)
  other = sealed(edit heap, kinds[1], notice)
  expect heap.holders(other) == 1
}

test "blocks with the same hash don't merge unless their bytes are equal" {
  (one, other) = ("order 189750", "order 238674")
  expect u32.wrap(xxh.xxh64(one)) == u32.wrap(xxh.xxh64(other))

  var heap = TwinHeap.new(4096)
  kind = heap.add_kind()
  for round in 1..=2 {
    for content in [one, other] {
      handle = sealed(edit heap, kind, content)
      expect heap.bytes(handle) == content.bytes and heap.holders(handle) == round
    }
  }
}

test "an edit with no room for its copy leaves the sharing intact" {
  var heap = TwinHeap.new(4096)
  kind = heap.add_kind()
  first = sealed(edit heap, kind, notice)
  second = sealed(edit heap, kind, notice)
  _ = fill_up(edit heap, kind)
  expect heap.writable(second) fails OutOfRoom {}
  expect heap.holders(first) == 2 and heap.is_sealed(second) and heap.bytes(second) == notice.bytes

  // The last holder needs no copy.
  heap.free(first)
  heap.writable(second)[9] = '5'
  expect heap.bytes(second) == "Ships in 5 days"
}

test "a duplicate can be stored when there's no room for another block" {
  var heap = TwinHeap.new(4096)
  kind = heap.add_kind()
  first = sealed(edit heap, kind, notice)
  _ = fill_up(edit heap, kind)
  expect heap.store(kind, "Ships in 5 days") fails OutOfRoom {}
  second = heap.store(kind, notice)
  expect heap.holders(first) == 2 and heap.bytes(second) == notice.bytes
}

test "a duplicate with no room for its handle isn't counted as a holder" {
  var heap = TwinHeap.new(1024)
  kind = heap.add_kind()
  first = heap.store(kind, notice)
  for _ in 1..64 { _ = heap.store(kind, notice) }
  expect heap.store(kind, notice) fails OutOfRoom {}
  expect heap.holders(first) == 64
}

data GaveUp {}

test "a revision that's given up halfway changes nothing" {
  var heap = TwinHeap.new(4096)
  kind = heap.add_kind()
  holders = each(1, 2)
  first = heap.store(kind, notice)
  for _ in 1..holders { _ = heap.store(kind, notice) }
  room = heap.free_bytes()
  expect heap.revise(first, (edit bytes) => {
    bytes[9] = '5'
    fail GaveUp {}
  }) fails GaveUp {}

  expect heap.bytes(first) == notice.bytes and heap.free_bytes() == room
  later = heap.store(kind, notice)
  expect heap.holders(later) == holders + 1
}

test "a revision that succeeds reaches only its own handle" {
  var heap = TwinHeap.new(4096)
  kind = heap.add_kind()
  first = heap.store(kind, notice)
  second = heap.store(kind, notice)
  heap.revise(second, (edit bytes) => { bytes[9] = '5' })
  expect heap.bytes(first) == notice.bytes and heap.bytes(second) == "Ships in 5 days"
  expect heap.holders(first) == 1 and not heap.is_sealed(second)
}

test "a block that isn't shared needs room to be revised, but not to be made writable" {
  var heap = TwinHeap.new(1024)
  kind = heap.add_kind()
  content = List.filled(100, u8(7))
  handle = heap.store(kind, content)
  expect heap.free_bytes() == 24
  expect heap.revise(handle, (edit bytes) => bytes.fill(0)) fails OutOfRoom {}
  expect heap.is_sealed(handle) and heap.bytes(handle) == content

  expect heap.writable(handle) == content
  expect not heap.is_sealed(handle)
  expect heap.report(kind).balance.overhead == 0 and heap.free_bytes() == 96
}
