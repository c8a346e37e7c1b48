import random

fn new_arena(size: RegionSize) -> Arena { Arena.new(size, directory_size(size)) }

// Leaves only gaps of up to 1,000 bytes, most too short for a whole page, and dirties them.
fn broken_up_arena(edit rng: random.Rng) -> Arena {
  var arena = new_arena(16_384), chunks = List<Address>()
  while arena.allocate(16 + 8 * rng.below(124), :blocks) is some(chunk) {
    arena.region[chunk + 4..chunk + arena.size_of(chunk)].fill(0xff)
    if arena.allocate(16, :blocks) is not none { chunks.push(chunk) }
  }

  for chunk in chunks { arena.free(chunk) }
  arena
}

test "a handle finds its block until it's removed, and nothing afterward" (seed: u32) {
  var rng = random.new(seed), table = Handles {}
  var arena = if each(true, false) { new_arena(4096) } else { broken_up_arena(edit rng) }
  var live = List<(Handle, Address)>(), removed = List<Handle>()
  room = arena.free_bytes

  // The count rises and falls by whole pages, so that their entries are vacated and used again.
  for target in [rng.below(320), rng.below(4), rng.below(320), rng.below(100), 320, 0] {
    while live.size < target {
      block = rng.below(1 << 32)
      live.push((try table.add(edit arena, block), block))
    }

    while live.size > target {
      (handle, _) = live.swap_remove(rng.below(live.size))
      table.remove(edit arena, handle)
      removed.push(handle)
    }

    expect live.all(((handle, block)) => table.block_of(arena, handle) == block)
    expect removed.all(handle => table.block_of(arena, handle) is none)
    expect table.list(arena) == live.map(((handle, _)) => handle).sorted_by(handle => handle.index)
  }

  expect arena.free_bytes == room
}

test "a region that's full of handles refuses another, until one is removed" {
  var arena = new_arena(1024), table = Handles {}
  first = try table.add(edit arena, 8)
  for _ in 1..64 { _ = try table.add(edit arena, 8) }
  expect table.add(edit arena, 8) is none
  table.remove(edit arena, first)
  expect table.add(edit arena, 8) is not none
}

test "redirecting a handle leaves its neighbor alone" {
  var arena = new_arena(1024), table = Handles {}
  moved = try table.add(edit arena, 8)
  neighbor = try table.add(edit arena, 8)
  table.redirect(edit arena, moved, 16)
  expect table.block_of(arena, moved) == 16 and table.block_of(arena, neighbor) == 8
}

test "bytes left in a page's memory don't revive a handle" {
  var arena = new_arena(1024), table = Handles {}
  first = try table.add(edit arena, 8)
  second = try table.add(edit arena, 8)
  page = page_of(arena, 0)
  slot = try slot_of(arena, second.index)
  table.remove(edit arena, first)
  table.remove(edit arena, second)

  expect arena.allocate(page_size, :blocks) == page
  arena.region.store_le64(slot + serial_offset, second.serial)
  arena.free(page)
  _ = try table.add(edit arena, 8)
  expect table.block_of(arena, second) is none
}

test "a handle from before a clear finds nothing, even once its slot is used again" {
  var arena = new_arena(4096), table = Handles {}
  cleared = List.filled_by(200, _ => table.add(edit arena, 8) else panic("there's room"))
  for handle in cleared[64..128] { table.remove(edit arena, handle) }
  arena.clear()
  table.clear()

  added = List.filled_by(each(0, 1, 65, 320), _ => {
    table.add(edit arena, 16) else panic("there's room")
  })

  expect cleared.all(handle => table.block_of(arena, handle) is none)
  expect added.all(handle => table.block_of(arena, handle) == 16) and table.list(arena) == added
}

test "bytes left in a row's memory don't revive a handle" {
  var arena = new_arena(1024), table = Handles {}
  _ = try arena.allocate(arena.free_bytes - head_size - row_size, :blocks)
  first = try table.add(edit arena, 8)
  second = try table.add(edit arena, 8)
  slot = try slot_of(arena, second.index)
  table.remove(edit arena, first)
  table.remove(edit arena, second)

  chunk = try arena.allocate(head_size + row_size, :blocks)
  arena.region.store_le64(slot + serial_offset, second.serial)
  arena.free(chunk)
  _ = try table.add(edit arena, 8)
  expect slot_of(arena, second.index) == slot and table.block_of(arena, second) is none
}

test "a vacant slot is used before a split page is given another row" {
  var arena = new_arena(2048), table = Handles {}
  _ = try arena.allocate(arena.free_bytes - page_size - head_size - row_size, :blocks)
  all = List.filled_by(72, _ => table.add(edit arena, 8) else panic("there's room"))
  expect table.add(edit arena, 8) is none
  table.remove(edit arena, all[each(0, 63, 64, 71)])
  expect table.add(edit arena, 8) is not none and table.add(edit arena, 8) is none
}

test "split pages don't use up the entries that whole ones need" {
  var arena = new_arena(1 << 16), table = Handles {}, chunks = List<Address>()
  half = try arena.allocate(1 << 15, :blocks)
  while arena.allocate(row_size, :blocks) is some(chunk) {
    if arena.allocate(16, :blocks) is not none { chunks.push(chunk) }
  }

  for chunk in chunks { arena.free(chunk) }
  while table.add(edit arena, 8) is not none {}
  expect table.list(arena).size > 7 * chunks.size

  arena.free(half)
  while table.add(edit arena, 8) is not none {}
  expect not arena.can_allocate(head_size + row_size)
}
