// What a write to the region leaves alone. The lemmas on slots, rows and pages all build on these.
part of handles

spec fn is_zeroed(region: [u8], from: Int, to: Int) -> Bool {
  every i in 0..region.size {
    if from <= i < to { region[i] == 0 }
  }
}

spec fn has_new_chunk(arena: Arena, was: Arena, chunk: Int, size: Int) -> Bool {
  arena.changed_only(was, chunk) and was.owner(chunk) == :nobody and is_chunk(arena, chunk, size)
}

spec fn Handles.has_slots_of(self, before: Handles) -> Bool {
  @last_serial == before.last_serial
    and (every index: Int {
      @serial_at(index) == before.serial_at(index)
        and item_at(@targets, index) == item_at(before.targets, index)
    })
    and every block: Int {
      block == nowhere or @targets.count_of(block) == before.targets.count_of(block)
    }
}

spec fn Handles.keeps_other_pages(self, before: Handles, number: Int) -> Bool {
  (every other: Int {
    other == number
      or (item_at(@pages, other) == item_at(before.pages, other)
        and @is_split(other) == before.is_split(other))
  })
    and every row_number: Int {
      row_number / rows_per_page == number
        or item_at(@rows, row_number) == item_at(before.rows, row_number)
    }
}

spec fn Handles.keeps_last_open(self, before: Handles) -> Bool {
  last = last_of(before.open_pages)
  last == nowhere or not @open_pages.has(last) or last_of(@open_pages) == last
}

proof fn Handles.uses_pages(self, arena: Arena) {
  require @has_contents(arena)
  claim every page in @open_pages { is_page(arena, page) and @uses(page) }
  claim every page in @pages { page == nowhere or (is_page(arena, page) and @uses(page)) }
  claim every row in @rows {
    row == nowhere or (is_chunk(arena, row, row_size) and @uses(row))
  }

  claim every chunk: Int {
    if @uses(chunk) { arena.owner(chunk) == :pages }
  }

  prove @has_chunks(arena)
}

proof fn Handles.header_is_kept(self, region: [u8], before: Handles, was: [u8], number: Int) {
  spec page = item_at(before.pages, number)

  require before.has_header(was, number), item_at(@pages, number) == page
  require @is_split(number) == before.is_split(number)
  require every index in number * slots_per_page..(number + 1) * slots_per_page {
    @serial_at(index) == before.serial_at(index)
  }

  require every row_number in number * rows_per_page..(number + 1) * rows_per_page {
    item_at(@rows, row_number) == item_at(before.rows, row_number)
  }

  require page == nowhere
    or (same_between(region, was, page + links_end, header_end(page, @is_split(number)))
      and @open_pages.has(page) == before.open_pages.has(page))

  claim @has_header(region, number)
}

proof fn Handles.directory_is_kept(self, region: [u8], before: Handles, was: [u8]) {
  require before.has_directory(was), same_between(region, was, 0, @entry_count * entry_size)
  require @pages == before.pages, @splits == before.splits, @vacant_entries == before.vacant_entries
  require @vacant_entry == before.vacant_entry, @entry_count == before.entry_count
  claim @has_directory(region)
}

// Nothing matters but the reserved bytes and the chunks that it uses.
proof fn Handles.keeps_contents(self, arena: Arena, was: Arena) {
  require was.is_valid(), @has_contents(was), arena.has_shape_of(was), arena.keeps_reserved(was)
  require every chunk: Int {
    if @uses(chunk) { arena.keeps(was, chunk) }
  }

  claim @has_contents(arena)

  @uses_pages(was)

  links.list_is_kept(arena.region, was.region, @open_page, @open_pages)
  @keeps_chunks(arena, was)
  prove every number: Int { @has_header(arena.region, number) } by {
    @header_is_kept(arena.region, self, was.region, number)
  }

  prove every index: Int { @has_slot_in(arena.region, index) } by { @is_placed(was, index) }
}

proof fn Handles.keeps_chunks(self, arena: Arena, was: Arena) {
  require @has_chunks(was),
    every chunk: Int {
      if @uses(chunk) { arena.keeps(was, chunk) }
    }

  claim @has_chunks(arena)
}

proof fn Handles.ignores(self, arena: Arena, was: Arena, chunk: Int) {
  require was.is_valid(), @has_contents(was), arena.changed_only(was, chunk), not @uses(chunk)
  claim @has_contents(arena)

  @uses_pages(was)
  @keeps_contents(arena, was)
}

// A chunk has been allocated and written to, but isn't in the table yet.
proof fn Handles.took_chunk(self, arena: Arena, allocated: Arena, was: Arena, chunk: Int) {
  spec size = allocated.chunk_size(chunk)

  require was.is_valid(), @is_stored_in(was), allocated.is_valid()
  require has_new_chunk(allocated, was, chunk, size), arena.has_layout_of(allocated)
  require same_outside(arena.region, allocated.region, chunk + 4, chunk + size)

  claim arena.is_valid() and @has_spare(arena, chunk) and arena.changed_only_for(was, :pages)

  @uses_pages(was)
  allocated.holds(chunk)
  @ignores(allocated, was, chunk)
  arena.wrote_in(allocated, chunk)
  allocated.changed_one(was, chunk, :pages)
}

proof fn Handles.wrote_in_spare(self, arena: Arena, was: Arena, chunk: Int) {
  require was.is_valid(), @has_spare(was, chunk), arena.has_layout_of(was)
  require same_outside(arena.region, was.region, chunk + 4, chunk + was.chunk_size(chunk))
  claim arena.is_valid() and @has_spare(arena, chunk) and arena.changed_only_for(was, :pages)

  arena.wrote_in(was, chunk)
  @ignores(arena, was, chunk)
}

proof fn Handles.gave_chunk(self, arena: Arena, was: Arena, chunk: Int) {
  require was.is_valid(), @has_spare(was, chunk), arena.is_valid()
  require arena.changed_only(was, chunk), arena.owner(chunk) == :nobody
  claim @is_stored_in(arena) and arena.changed_only_for(was, :pages)

  @ignores(arena, was, chunk)
}

// Since it was relinked, nothing was written but one entry of the directory, one page's header and
// one slot, if that isn't nowhere.
spec fn wrote_to_page(arena: Arena, linked: [u8], page: Int, number: Int, slot: Int) -> Bool {
  end = header_end_in(arena, page)
  arena.region.size == linked.size and every i in 0..linked.size {
    arena.region[i] == linked[i]
      or page + links_end <= i < end
      or number * entry_size <= i < (number + 1) * entry_size
      or (slot != nowhere and slot <= i < slot + slot_size)
  }
}

spec fn keeps_headers(region: [u8], was: Arena, page: Int) -> Bool {
  every other: Int {
    end = header_end_in(was, other)
    if is_page(was, other) and other != page {
      same_between(region, was.region, other + links_end, end)
    }
  }
}

spec fn keeps_slots(region: [u8], was: Arena, slot: Int) -> Bool {
  every chunk: Int {
    every other: Int {
      is_apart = slot == nowhere or other + slot_size <= slot or slot + slot_size <= other
      if holds_slot(was, chunk, other) and is_apart {
        same_between(region, was.region, other, other + slot_size)
      }
    }
  }
}

proof fn wrote_to_pages(
  arena: Arena,
  was: Arena,
  linked: [u8],
  open: [Int],
  page: Int,
  number: Int,
  chunk: Int,
  slot: Int,
) {
  require was.is_valid(), arena.has_layout_of(was), is_page(was, page)
  require (number + 1) * entry_size <= was.start, slot == nowhere or holds_slot(was, chunk, slot)
  require every other in open { is_page(was, other) }
  require links.only_links_differ(linked, was.region, open),
    wrote_to_page(arena, linked, page, number, slot)
  claim arena.is_valid() and arena.changed_only_for(was, :pages)
  claim keeps_headers(arena.region, was, page) and keeps_slots(arena.region, was, slot)
  claim every other in open {
    same_between(arena.region, linked, other + links.next_offset, other + links_end)
  }

  claim same_between(linked, was.region, 0, was.start)
  claim same_between(linked, was.region, page + links_end, header_end_in(was, page))
  claim same_between(arena.region, was.region, 0, number * entry_size)
  claim same_between(arena.region, was.region, (number + 1) * entry_size, was.start)

  was.keeps_chunks_apart()

  arena.wrote_in_pages(was)
}

// All that one entry's change leaves alone is still stored.
proof fn Handles.changed_entry(
  self,
  arena: Arena,
  before: Handles,
  was: Arena,
  number: Int,
  page: Int,
) {
  require was.is_valid(), before.has_contents(was), arena.has_layout_of(was)
  require @fits(was), @has_valid_slots(), @has_directory(arena.region), @has_chunks(was)
  require is_list(arena.region, @open_page, @open_pages), @has_header(arena.region, number)
  require every index: Int { @has_slot_in(arena.region, index) }
  require @keeps_other_pages(before, number), keeps_headers(arena.region, was, page)
  require every index: Int {
    index / slots_per_page == number or @serial_at(index) == before.serial_at(index)
  }

  require every other: Int {
    other == page or @open_pages.has(other) == before.open_pages.has(other)
  }

  require page != nowhere, page == item_at(@pages, number) or page == item_at(before.pages, number)
  claim @has_contents(arena)

  prove every other: Int { @has_header(arena.region, other) } by {
    if other != number and item_at(@pages, other) != nowhere {
      @header_is_kept(arena.region, before, was.region, other)
    }
  }
}

// One page's slots have come, gone or stayed, and all that have come are zeros.
proof fn Handles.changed_places(self, region: [u8], before: Handles, was: Arena, number: Int) {
  require before.has_contents(was), @fits(was), @has_chunks(was), keeps_slots(region, was, nowhere)
  require @has_slots_of(before), @keeps_other_pages(before, number), number >= 0
  require every index in number * slots_per_page..(number + 1) * slots_per_page {
    slot = @slot_at(index)
    slot == before.slot_at(index)
      or (@serial_at(index) == 0
        and (slot == nowhere or is_zeroed(was.region, slot, slot + slot_size)))
  }

  claim every index: Int { @has_slot_in(region, index) } by { @is_placed(was, index) }
}
