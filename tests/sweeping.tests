import twinheap { Handle, Kind, SweepOutcome, TwinHeap }

fn outcome(freed_blocks: Int, freed_room: Int, is_searched: Bool) -> SweepOutcome {
  SweepOutcome { freed_blocks, freed_room, is_searched }
}

fn numbered(number: Int, size: Size) -> List<u8> {
  var content = List.filled(size, u8(0))
  content.store_le32(size - 4, u32(number))
  content
}

// Stores `count` blocks, with `distinct` different ones in turn.
fn store_in_turn(
  edit heap: TwinHeap,
  kind: Kind,
  size: Size,
  distinct: Int,
  count: Size,
) -> List<Handle> {
  List.filled_by(count, number => heap.store(kind, numbered(number % distinct, size)))
}

test "a sweep rescues a kind that stopped just as its repeats began" {
  set_time_limit(120s)
  var heap = TwinHeap.new(64 << 20)
  kind = heap.add_kind()
  _ = store_in_turn(edit heap, kind, size: 400, distinct: 1000, count: 100_000)
  (stopped, room) = (heap.report(kind), heap.free_bytes())
  expect not stopped.is_worth_searching() and stopped.unindexed == 99_976
  expect heap.survey(kind) == outcome(98_976, 41_174_016, true)
  expect heap.report(kind) == stopped and heap.free_bytes() == room
}

test "a stopped kind is weighed against the index that all of its blocks would need" {
  (distinct, overhead) = each((1, 72), (6, 72), (7, 136), (12, 136), (13, 264), (1000, 16_392))
  var heap = TwinHeap.new(1 << 17)
  kind = heap.add_kind(patience: 1)
  _ = store_in_turn(edit heap, kind, size: 8, distinct, count: distinct - 1)
  room = overhead + each(-8, 0)
  for _ in 0..2 { _ = heap.store(kind, List.filled(room - 16, u8(1))) }
  expect heap.survey(kind) == outcome(1, room, room == overhead)
}
