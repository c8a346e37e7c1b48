import random

data Span { start: Int, end: Int }

// The model is the chunks in use, in order of address. Whatever lies between them is free.
fn largest_gap(used: [Span], whole: Span) -> Int {
  var largest = 0, at = whole.start
  for span in used {
    largest = max(largest, span.start - at)
    at = span.end
  }

  max(largest, whole.end - at)
}

test "chunks never overlap, and one is refused only if no gap would hold it" (seed: u32) {
  var rng = random.new(seed), arena = Arena.new(16_384, 8), used = List<Span>()
  whole = Span { start: 8, end: 16_376 }
  for _ in 0..300 {
    if used.is_empty() or rng.chance(0.6) {
      size = 16 + 8 * rng.below(if rng.chance(0.5) { 6 } else { 200 })
      chunk = arena.allocate(size, :blocks) else {
        expect largest_gap(used, whole) < size
        continue
      }

      expect whole.start <= chunk and chunk + size <= whole.end and chunk % 8 == 0
      expect used.all(span => span.end <= chunk or chunk + size <= span.start)
      arena.region[chunk + 4..chunk + size].fill(0xff)
      used.insert(used.count(span => span.start < chunk), Span { start: chunk, end: chunk + size })
    } else {
      span = used.remove(rng.below(used.size))
      expect arena.size_of(span.start) == span.end - span.start
      expect arena.region[span.start + 4..span.end].all(byte => byte == 0xff)
      arena.free(span.start)
    }

    expect arena.free_bytes == whole.end - whole.start - used.sum(span => span.end - span.start)
  }

  for span in used { arena.free(span.start) }
  expect arena.allocate(whole.end - whole.start, :blocks) == whole.start
}

test "a gap that fits is found behind a smaller one of its class" {
  var arena = Arena.new(1 << 15, 8)
  larger = try arena.allocate(8280, :blocks)
  _ = try arena.allocate(16, :blocks)
  smaller = try arena.allocate(8224, :blocks)
  _ = try arena.allocate(arena.free_bytes, :blocks)
  arena.free(larger)
  arena.free(smaller)
  expect class_of(8280) == class_of(8224)
  expect arena.allocate(8280, :blocks) == larger
}

test "a cleared arena forgets its chunks and its gaps, whatever bytes they left" {
  size = each(1024, 4099)
  var arena = Arena.new(size, 12), fresh = Arena.new(size, 12), chunks = List<Address>()
  while arena.allocate(24, :blocks) is some(chunk) { chunks.push(chunk) }
  for at in 0..chunks.size by 2 { arena.free(chunks[at]) }
  arena.region.fill(0xff)

  arena.clear()
  room = fresh.free_bytes
  expect arena.free_bytes == room
  chunk = try arena.allocate(24, :blocks)
  expect fresh.allocate(24, :blocks) == chunk
  arena.free(chunk)
  expect arena.allocate(room, :blocks) == 16 and arena.allocate(16, :blocks) is none
}

test "a size that no address could reach is refused" {
  var arena = Arena.new(1024, 8)
  expect arena.allocate(1 << 32, :blocks) is none and arena.allocate((1 << 32) - 8, :blocks) is none
}

test "a larger size never has a lower class" (a: ChunkSize, b: ChunkSize) {
  expect class_of(min(a, b)) <= class_of(max(a, b))
}

expect class_of((1 << 32) - 8) == bins.class_count - 1

// So the first gap of the class is sure to hold it.
test "a size that's quick to place is the least of its class" {
  sizes = List.filled_by(1023, units => 16 + 8 * units) + List.filled_by(19, n => 8 + (8192 << n))
  for size in sizes { expect class_of(size - 8) < class_of(size) }
}
