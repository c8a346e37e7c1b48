// What makes a table of handles valid. The other files in this folder are lemmas about that.
part of handles

// The region holds the table, and no page is kept without a handle in it. Unless this is opaque,
// the proof of `survey` gets lost in a program that imports the package.
pub spec fn Handles.is_valid(self, arena: Arena) -> Bool {
  opaque
  @is_stored_in(arena)
    and @is_in_order()
    and every number: Int { item_at(@pages, number) == nowhere or @is_in_use(number) }
}

spec fn Handles.is_in_use(self, number: Int) -> Bool {
  opaque
  any index: Int { @is_taken(index) and index / slots_per_page == number }
}

spec fn Handles.is_taken(self, index: Int) -> Bool {
  opaque
  @serial_at(index) != 0
}

spec fn Handles.serial_at(self, index: Int) -> Int {
  if 0 <= index < @serials.size { @serials[index] } else { 0 }
}

spec fn Handles.is_split(self, number: Int) -> Bool {
  0 <= number < @splits.size and @splits[number]
}

// The page or the row that has a slot, or nowhere.
spec fn Handles.chunk_of(self, index: Int) -> Int {
  number = index / slots_per_page
  if index < 0 or item_at(@pages, number) == nowhere { return nowhere }
  if @is_split(number) { item_at(@rows, index / slots_per_row) } else { item_at(@pages, number) }
}

spec fn Handles.slot_at(self, index: Int) -> Int {
  opaque
  if @chunk_of(index) == nowhere { return nowhere }
  if @is_split(index / slots_per_page) {
    @chunk_of(index) + row_slots_offset + index % slots_per_row * slot_size
  } else {
    @chunk_of(index) + slots_offset + index % slots_per_page * slot_size
  }
}

spec fn Handles.lacks_row(self, row_number: Int) -> Bool {
  row_number >= 0
    and item_at(@pages, row_number / rows_per_page) != nowhere
    and @is_split(row_number / rows_per_page)
    and item_at(@rows, row_number) == nowhere
}

// Only the last open page lacks any rows, and those are its last. So they're needed last.
spec fn Handles.is_in_order(self) -> Bool {
  opaque
  every row_number: Int {
    number = row_number / rows_per_page
    if @lacks_row(row_number) {
      item_at(@pages, number) == last_of(@open_pages)
        and every later in row_number..(number + 1) * rows_per_page {
          item_at(@rows, later) == nowhere
        }
    }
  }
}

spec fn Handles.is_stored_in(self, arena: Arena) -> Bool {
  @has_contents(arena) and @uses_all_but(arena, nowhere)
}

// It's stored, but for a chunk that it's about to use or to free.
spec fn Handles.has_spare(self, arena: Arena, chunk: Int) -> Bool {
  @has_contents(arena)
    and @uses_all_but(arena, chunk)
    and arena.owner(chunk) == :pages
    and not @uses(chunk)
}

spec fn Handles.uses(self, chunk: Int) -> Bool {
  opaque
  chunk != nowhere and (@pages.has(chunk) or @rows.has(chunk))
}

spec fn Handles.uses_all_but(self, arena: Arena, spare: Int) -> Bool {
  opaque
  every chunk: Int {
    if arena.owner(chunk) == :pages { @uses(chunk) or (chunk == spare and spare != nowhere) }
  }
}

spec fn Handles.has_contents(self, arena: Arena) -> Bool {
  opaque
  @fits(arena)
    and @has_valid_slots()
    and @has_directory(arena.region)
    and is_list(arena.region, @open_page, @open_pages)
    and @has_chunks(arena)
    and (every number: Int { @has_header(arena.region, number) })
    and every index: Int { @has_slot_in(arena.region, index) }
}

spec fn Handles.fits(self, arena: Arena) -> Bool {
  most = arena.region.size / page_size
  arena.region.size <= 1 << 32
    and @entry_count <= most
    and most * entry_size <= arena.start
    and @pages.size == @entry_count
    and @splits.size == @entry_count
    and @rows.size == @entry_count * rows_per_page
    and @targets.size == @entry_count * slots_per_page
    and @serials.size == @entry_count * slots_per_page
}

spec fn Handles.has_valid_slots(self) -> Bool {
  every index: Int {
    @serial_at(index) <= @last_serial
      and (@serial_at(index) == 0) == (item_at(@targets, index) == nowhere)
  }
}

spec fn Handles.vacant_entry_at(self, position: Int) -> Int {
  if 0 <= position < @vacant_entries.size { @vacant_entries[position] } else { @entry_count }
}

spec fn Handles.entry_for(self, number: Int) -> Int {
  item_at(@pages, number) + if @is_split(number) { Int(split_entry_flag) } else { 0 }
}

spec fn Handles.has_directory(self, region: [u8]) -> Bool {
  opaque
  @vacant_entry == @vacant_entry_at(0)
    and (every position in 0..@vacant_entries.size {
      number = @vacant_entries[position]
      0 <= number < @entry_count
        and item_at(@pages, number) == nowhere
        and word(region, number * entry_size) == @vacant_entry_at(position + 1) * 2 + 1
    })
    and (every later in 0..@vacant_entries.size {
      every position in 0..later { @vacant_entries[position] != @vacant_entries[later] }
    })
    and every number in 0..@entry_count {
      if item_at(@pages, number) == nowhere {
        @vacant_entries.has(number)
      } else {
        word(region, number * entry_size) == @entry_for(number)
      }
    }
}

// Each page and each row is a chunk of its own, and only a split page has rows.
spec fn Handles.has_chunks(self, arena: Arena) -> Bool {
  opaque
  (every number: Int {
    page = item_at(@pages, number)
    page == nowhere or is_chunk(arena, page, size_of_page(@is_split(number)))
  })
    and (every row_number: Int {
      row = item_at(@rows, row_number)
      number = row_number / rows_per_page
      row == nowhere
        or (is_chunk(arena, row, row_size)
          and item_at(@pages, number) != nowhere
          and @is_split(number))
    })
    and are_different(@pages)
    and are_different(@rows)
    and every page in @open_pages { page != nowhere and @pages.has(page) }
}

spec fn size_of_page(is_split: Bool) -> Int {
  if is_split { head_size } else { page_size }
}

spec fn is_chunk(arena: Arena, chunk: Int, size: Int) -> Bool {
  arena.owner(chunk) == :pages and arena.chunk_size(chunk) == size
}

spec fn is_page(arena: Arena, chunk: Int) -> Bool {
  is_chunk(arena, chunk, page_size) or is_chunk(arena, chunk, head_size)
}

spec fn are_different(chunks: [Int]) -> Bool {
  every one: Int {
    every other: Int {
      one == other
        or item_at(chunks, one) == nowhere
        or item_at(chunks, one) != item_at(chunks, other)
    }
  }
}

// A head's links count as part of its header.
spec fn header_end(page: Int, is_split: Bool) -> Int {
  page + if is_split { head_size } else { slots_offset }
}

// The same, for the lemmas that range over an arena's chunks, and so have no directory to ask.
spec fn header_end_in(arena: Arena, page: Int) -> Int {
  header_end(page, arena.chunk_size(page) == head_size)
}

spec fn holds_slot(arena: Arena, chunk: Int, slot: Int) -> Bool {
  slot + slot_size <= chunk + arena.chunk_size(chunk)
    and ((is_chunk(arena, chunk, page_size) and chunk + slots_offset <= slot)
      or (is_chunk(arena, chunk, row_size) and chunk + row_slots_offset <= slot))
}

spec fn vacancies(region: [u8], page: Int) -> u64 { long_word(region, page + vacant_offset) }

spec fn link_at(head: Int, row_number: Int) -> Int {
  head + slots_offset + row_number % rows_per_page * link_size
}

spec fn Handles.has_header(self, region: [u8], number: Int) -> Bool {
  opaque
  page = item_at(@pages, number)
  page == nowhere
    or (word(region, page + number_offset) == number
      and @open_pages.has(page) == (vacancies(region, page) != 0)
      and @has_bits(vacancies(region, page), number)
      and (not @is_split(number) or @has_links(region, page, number)))
}

spec fn Handles.has_bits(self, vacant: u64, number: Int) -> Bool {
  opaque
  every position in 0..slots_per_page {
    has_bit(vacant, position) == (@serial_at(number * slots_per_page + position) == 0)
  }
}

spec fn Handles.has_links(self, region: [u8], head: Int, number: Int) -> Bool {
  opaque
  every position in 0..rows_per_page {
    word(region, head + slots_offset + position * link_size)
      == item_at(@rows, number * rows_per_page + position)
  }
}

spec fn Handles.has_slot_in(self, region: [u8], index: Int) -> Bool {
  opaque
  slot = @slot_at(index)
  if slot == nowhere { return @serial_at(index) == 0 }
  long_word(region, slot + serial_offset) == @serial_at(index)
    and (@serial_at(index) == 0 or word(region, slot) == item_at(@targets, index))
}
