import random

fn block_of(edit arena: Arena, content: [u8]) -> Address {
  block = blocks.create(edit arena, 0, content.size) else panic("the test's region is too small")
  span = blocks.span(arena, block)
  arena.region[span.start..span.end].copy_from(content)
  block
}

test "a block with the same hash is only found if its bytes are equal" {
  var arena = Arena.new(1024, 8), index = Index(0)
  block = block_of(edit arena, "size M")
  expect index.add(edit arena, 5, block)
  expect index.find(arena, 5, "size M") == block
  expect index.find(arena, 5, each("size L", "size M\0", "size ", "")) is none
}

// There are few of these, so they collide, and they're at the table's end, so searches wrap around.
fn crowded_hash(number: Int) -> u32 { u32.wrap(3 - number % 11) }

test "it finds what a Map finds, as it grows and shrinks" (seed: u32) {
  var rng = random.new(seed), arena = Arena.new(8192, 8), index = Index(0)
  var model = Map<Int, Address>()
  addresses = List.filled_by(60, number => block_of(edit arena, "{number}"))
  room = arena.free_bytes
  for chance_to_add in [0.9, 0.05, 0.5, 0.0] {
    for _ in 0..150 {
      number = rng.below(addresses.size)
      hash = crowded_hash(number)
      expect index.find(arena, hash, "{number}") == model.get(number)
      if not rng.chance(chance_to_add) {
        index.remove(edit arena, hash, addresses[number])
        _ = model.swap_remove(number)
      } else if not model.has(number) {
        expect index.add(edit arena, hash, addresses[number])
        model[number] = addresses[number]
      }

      expect index.footprint() == room - arena.free_bytes
      expect index.footprint() <= 8 + 64 * model.size
    }
  }
}

test "the footprint that's foretold for a number of blocks is what adding them leads to" {
  var arena = Arena.new(1 << 14, 8), index = Index(0)
  for count in 1..=200 {
    block = block_of(edit arena, "{count}")
    expect index.add(edit arena, u32(count), block) and index.footprint() == footprint_for(count)
  }
}

test "a table with no room to grow gives up one block for each new one" {
  var arena = Arena.new(1024, 8), index = Index(0)
  addresses = List.filled_by(30, number => block_of(edit arena, "{number}"))
  for number in 0..6 {
    expect index.add(edit arena, crowded_hash(number), addresses[number])
  }

  _ = try arena.allocate(arena.free_bytes, :blocks)
  for newest in 6..30 {
    expect not index.add(edit arena, crowded_hash(newest), addresses[newest])
    found = List.filled_by(30, number => index.find(arena, crowded_hash(number), "{number}"))
    expect found[newest] == addresses[newest] and found.count(block => block is not none) == 6
  }
}

test "two blocks with the same home can both get a place among blocks that aren't shared" {
  var arena = Arena.new(4096, 8), index = Index(0)
  for number in 0..6 {
    block = block_of(edit arena, "{number}")
    expect index.add(edit arena, u32(number), block)
  }

  contents = ["S", "M"]
  copies = List.filled_by(20, number => block_of(edit arena, contents[number % 2]))
  _ = try arena.allocate(arena.free_bytes, :blocks)
  hash = u32(each(0..8))
  for number, block in copies {
    if index.find(arena, hash, contents[number % 2]) is none {
      _ = index.add(edit arena, hash, block)
    }
  }

  expect contents.all(content => index.find(arena, hash, content) is not none)
}

test "a table with no room to shrink still gives its chunk back once it's empty" {
  var arena = Arena.new(1024, 8), index = Index(0)
  addresses = List.filled_by(7, number => block_of(edit arena, "{number}"))
  for number, block in addresses { expect index.add(edit arena, u32(number), block) }
  while arena.allocate(16, :blocks) is not none {}
  room = arena.free_bytes + index.footprint()
  for number, block in addresses { index.remove(edit arena, u32(number), block) }
  expect index.footprint() == 0 and arena.free_bytes == room
}

test "filling takes the largest table that fits, and the most shared blocks" {
  var arena = Arena.new(4096, 8), index = Index(0)
  addresses = List.filled_by(20, number => block_of(edit arena, "{number}"))
  holders = List.filled_by(20, number => 1 + number * 7 % 20)
  for number, block in addresses {
    blocks.seal(edit arena, block, crowded_hash(number))
    blocks.set_holders(edit arena, block, u32(holders[number]))
  }

  (room, footprint, count) =
    each((64, 0, 0), (72, 72, 6), (128, 72, 6), (256, 136, 12), (264, 264, 20), (1000, 264, 20))
  _ = try arena.allocate(arena.free_bytes - room, :blocks)
  index.fill(edit arena, addresses, planned: 20)
  expect index.footprint() == footprint and index.count == count
  expect arena.free_bytes == room - footprint
  for number in 0..20 {
    is_found = index.find(arena, crowded_hash(number), "{number}") == addresses[number]
    expect is_found == (holders[number] > 20 - count)
  }
}
