// What needs the heap's private names: the model's view of the region, and the tests of the hash.
// The other tests are in tests/.
import ./tests/helpers { made_to_collide }

// The model doesn't choose addresses, so it reads the pages and the gaps from the region's bytes.
// It doesn't use the lists that the heap finds them by.
fn span_sizes(heap: TwinHeap, are_gaps: Bool) -> List<Int> {
  region = heap.state.arena.region[..]

  // The directory comes first, with 4 bytes for each page of 792 that could fit.
  var sizes = List<Int>(), at = (region.size / 792 * 4).round_up(8)
  loop {
    tag: Int = region.load_le32(at)
    size = tag / 8 * 8
    if size == 0 { return sizes }
    if (tag % 2 == 1) == are_gaps { sizes.push(size) }
    at += size
  }
}

pub fn chunk_sizes(heap: TwinHeap) -> List<Int> { span_sizes(heap, are_gaps: false) }
pub fn gap_sizes(heap: TwinHeap) -> List<Int> { span_sizes(heap, are_gaps: true) }
pub fn region_size(heap: TwinHeap) -> Int { heap.state.arena.region.size }

pub fn can_find(heap: TwinHeap, kind: Kind, content: [u8]) -> Bool {
  heap.state.search(kind.number, content) is :found(_)
}

fn TwinHeap.stored_hash(edit self, kind: Kind, content: [u8]) -> u32 {
  handle = @store(kind, content)
  blocks.hash(@state.arena, @state.block_of(handle))
}

test "someone who doesn't know the seed can't pile blocks onto one place in the index" {
  seed: u64 = each(0, 1, 0x5eed_1234_abcd_9876)
  contents = List.filled_by(200, number => made_to_collide(u64(number)))
  expect Set.of(contents.map(content => xxh.xxh64(content, seed))).size == 1

  var heap = TwinHeap.new(1 << 16, seed)
  kind = heap.add_kind()
  expect Set.of(contents.map(content => heap.stored_hash(kind, content))).size == 200
}

test "a cleared heap keeps its seed" {
  seed: u64? = each(none, some(0x5eed_1234_abcd_9876))
  var heap = TwinHeap.new(4096, seed)
  kind = heap.add_kind()
  heap.clear()
  expect heap.stored_hash(kind, "size M") == hash_of("size M", seed)
}

test "a sweep only merges blocks with the same hash if their bytes are equal" {
  var heap = TwinHeap.new(1 << 16)
  kind = heap.add_kind(patience: 1)
  contents = List.filled_by(60, number => made_to_collide(u64(number % 20)))
  expect Set.of(contents.map(content => hash_of(content, none))).size == 1
  stored = contents.map(content => heap.store(kind, content))
  expect heap.sweep(kind) == SweepOutcome { freed_blocks: 40, freed_room: 3200, is_searched: true }
  for at, handle in stored {
    expect heap.bytes(handle) == contents[at] and heap.holders(handle) == 3
  }
}

test "every bit of the seed changes the hash" {
  expect hash_of("size M", u64(1) << each(0..64)) != hash_of("size M", 0)
}
