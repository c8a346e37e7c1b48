import random

fn new_arena(size: RegionSize) -> Arena { Arena.new(size, directory_size(size)) }

test "a handle finds its block until it's removed, and nothing afterward" (seed: u32) {
  var rng = random.new(seed), arena = new_arena(4096), table = Handles {}
  var live = List<(Handle, Address)>(), removed = List<Handle>()
  room = arena.free_bytes

  // The count rises and falls by whole pages, so that their entries are vacated and used again.
  for target in [rng.below(320), rng.below(4), rng.below(320), rng.below(100), 320, 0] {
    while live.size < target {
      block = rng.below(1 << 32)
      live.push((try table.add(edit arena, block), block))
    }

    while live.size > target {
      (handle, _) = live.swap_remove(rng.below(live.size))
      table.remove(edit arena, handle)
      removed.push(handle)
    }

    expect live.all(((handle, block)) => table.block_of(arena, handle) == block)
    expect removed.all(handle => table.block_of(arena, handle) is none)
    expect table.list(arena) == live.map(((handle, _)) => handle).sorted_by(handle => handle.index)
  }

  expect arena.free_bytes == room
}

test "a region that's full of handles refuses another, until one is removed" {
  var arena = new_arena(1024), table = Handles {}
  first = try table.add(edit arena, 8)
  for _ in 1..64 { _ = try table.add(edit arena, 8) }
  expect table.add(edit arena, 8) is none
  table.remove(edit arena, first)
  expect table.add(edit arena, 8) is not none
}

test "redirecting a handle leaves its neighbor alone" {
  var arena = new_arena(1024), table = Handles {}
  moved = try table.add(edit arena, 8)
  neighbor = try table.add(edit arena, 8)
  table.redirect(edit arena, moved, 16)
  expect table.block_of(arena, moved) == 16 and table.block_of(arena, neighbor) == 8
}

test "bytes left in a page's memory don't revive a handle" {
  var arena = new_arena(1024), table = Handles {}
  first = try table.add(edit arena, 8)
  second = try table.add(edit arena, 8)
  page: Address = page_of(arena, second)
  table.remove(edit arena, first)
  table.remove(edit arena, second)

  expect arena.allocate(page_size, :blocks) == page
  arena.region.store_le64(slot_in(page, 1) + serial_offset, second.serial)
  arena.free(page)
  _ = try table.add(edit arena, 8)
  expect table.block_of(arena, second) is none
}

test "a handle from before a clear finds nothing, even once its slot is used again" {
  var arena = new_arena(4096), table = Handles {}
  cleared = List.filled_by(200, _ => table.add(edit arena, 8) else panic("there's room"))
  for handle in cleared[64..128] { table.remove(edit arena, handle) }
  arena.clear()
  table.clear()

  added = List.filled_by(each(0, 1, 65, 320), _ => {
    table.add(edit arena, 16) else panic("there's room")
  })

  expect cleared.all(handle => table.block_of(arena, handle) is none)
  expect added.all(handle => table.block_of(arena, handle) == 16) and table.list(arena) == added
}
